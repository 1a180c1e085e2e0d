// The built-in list of words. words.txt has one to a line, in lower case and in alphabetical order.

const source: Str = embed "words.txt"

pub const longest_word = 8
pub const words: List<Text> = source.lines().map(line => copy line)

pub fn is_word(text: Str) -> Bool { words.any(word => word == text) }

// A whole word counts as beginning itself.
pub fn begins_word(text: Str) -> Bool { words.any(word => word.starts_with(text)) }
