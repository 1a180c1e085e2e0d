// The built-in list of words. words.txt has one to a line, in lower case and in alphabetical order.

const source: Str = embed "words.txt"

pub const longest_word = 8
pub const words: List<Text> = source.lines().map(line => copy line)

pub fn is_word(text: Str) -> Bool { words.any(word => word == text) }

// A whole word counts as beginning itself.
pub fn begins_word(text: Str) -> Bool { words.any(word => word.starts_with(text)) }

// The letters that can follow this text in some word.
pub fn letters_after(text: Str) -> Set<u8> {
  claim every letter: u8 {
    result.has(letter) == any word in words { word.bytes.starts_with(text.bytes + [letter]) }
  }

  var letters = Set<u8>()
  for word in words {
    if word.size > text.size and word.starts_with(text) { letters.add(word[text.size]) }
  }

  letters
}
