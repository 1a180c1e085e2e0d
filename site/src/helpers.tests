import ./phrase { Key, Letter }

pub fn keys_for(text: Str) -> List<Key> {
  text.bytes.map(byte => if Letter.of(byte) is some(letter) { :letter(letter) } else { :space })
}
