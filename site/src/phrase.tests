fn typed(text: Str) -> Phrase {
  var phrase = Phrase()
  for key in keys_for(text) { expect phrase.press(key) is none }
  phrase
}

test "one letter advances everyone who needs it" {
  phrase = typed("wa")
  expect (phrase.progress("oil"), phrase.progress("air"), phrase.progress("water")) == (0, 1, 2)
}

test "progress carries over from word to word" {
  phrase = typed("ow a til")
  expect phrase.words() == ["ow", "a", "til"]
  expect (phrase.progress("oil"), phrase.progress("air"), phrase.progress("water")) == (3, 2, 3)
}

test "a letter that leads to no word is refused" {
  var phrase = typed("oil wa")
  expect phrase.press(:letter('q')) == :dead_end("waq")
  expect phrase == typed("oil wa")
}

test "a space is refused in the middle of a word" {
  var phrase = typed("wat")
  expect phrase.press(:space) == :not_a_word("wat")
  expect phrase == typed("wat")
}

test "extra spaces add no empty words" { expect typed("  oil   air ").words() == ["oil", "air"] }

test "backspace undoes one key at a time, and stops at the start" {
  var phrase = typed("a oh")
  for left in ["a o", "a ", "a", "", ""] {
    expect phrase.press(:backspace) is none
    expect phrase == typed(left)
  }
}

test "clear starts over" {
  var phrase = typed("oil wa")
  expect phrase.press(:clear) is none and phrase == Phrase()
}

test "a phrase stops at 24 letters" {
  var phrase = typed("tire ".repeat(6))
  expect phrase.press(:letter('a')) == :too_long
}

test "any word in the list can be typed" (pick: u16) {
  word = dictionary.words[Int(pick) % dictionary.words.size]
  expect typed("{word} ").finished == [word]
}
