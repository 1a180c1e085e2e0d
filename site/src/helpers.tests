import ./phrase { Key, Letter }

pub fn keys_for(text: Str) -> List<Key> {
  text.bytes.map(byte => if Letter.of(byte) is some(letter) { :letter(letter) } else { :space })
}

// The shortest phrases for the eight cars of day shift 1.
pub const perfect_day: List<Text> = [
  "ow a tiler", "trim unset", "wig brakes", "shrimp nose", "patch faint", "wait choker",
  "widen treads", "cool seat runts",
]
