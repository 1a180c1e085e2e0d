// The built-in list of words. words.txt has one to a line, in lower case and in alphabetical order.

const source: Str = embed "words.txt"

pub const longest_word = 8
pub const words: List<Text> = source.lines().map(line => copy line)

// The words that begin with byte b are those from starts[b] up to starts[b + 1].
type Sections { starts: [Size; 257] }
  claim every at, word in words { is_in_section(at, word, @starts) }

const sections = Sections()

// The build runs this, and so fails if the list is out of order or has an empty word.
fn Sections.new() -> Sections {
  var starts: [Size; 257] = [0; 257]
  for initial in 0..257 {
    starts[initial] = words.partition_point(word => word[0] < initial)
  }

  for at, word in words {
    if not is_in_section(at, word, starts) { panic("words.txt is out of order") }
  }

  Sections { starts }
}

fn is_in_section(at: Int, word: Str, starts: [Size; 257]) -> Bool {
  not word.is_empty() and starts[word[0]] <= at < starts[Int(word[0]) + 1]
}

pub proof fn no_word_is_empty() {
  claim every word in words { word.size > 0 }

  prove every at, word in words { is_in_section(at, word, sections.starts) }
}

// Each key takes several searches, so they look only at the words that share the text's first
// letter.
pub fn section_for(text: Str) -> [Text] {
  claim every word in result { words.has(word) }
  claim every word in words {
    if word.starts_with(text) { result.has(word) }
  }

  if text.is_empty() { return words }
  words[sections.starts[text[0]]..sections.starts[Int(text[0]) + 1]]
}

pub fn is_word(text: Str) -> Bool {
  claim result == words.has(text)

  section_for(text).any(word => word == text)
}

// A whole word counts as beginning itself.
pub fn begins_word(text: Str) -> Bool {
  claim result == any word in words { word.starts_with(text) }

  section_for(text).any(word => word.starts_with(text))
}

// The letters that can follow this text in some word.
pub fn letters_after(text: Str) -> Set<u8> {
  claim every letter: u8 {
    result.has(letter) == any word in words { word.bytes.starts_with(text.bytes + [letter]) }
  }

  var letters = Set<u8>()
  section = section_for(text)
  for at, word in section {
    invariant every letter: u8 {
      letters.has(letter)
        == any seen in section[..at] { seen.bytes.starts_with(text.bytes + [letter]) }
    }

    if word.size > text.size and word.starts_with(text) { letters.add(word[text.size]) }
  }

  letters
}
