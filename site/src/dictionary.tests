test "the list is sorted, has no word twice, and uses only the letters on the keyboard" {
  expect words.size > 39_000
  for i in 1..words.size { expect words[i - 1] < words[i] }
  for word in words {
    expect 1 <= word.size <= longest_word and word.bytes.all(letter => letter is 'a'..='z')
  }
}

test "only real words are one letter long" {
  expect words.filter(word => word.size == 1) == ["a", "i"]
}

expect is_word("waiter") and is_word("a") and is_word("zoo")
expect not is_word("") and not is_word("wai") and not is_word("rpm")
expect begins_word("") and begins_word("wai") and begins_word("waiter")
expect not begins_word("wq") and not begins_word("waiterz")

test "the letters after some text are just those that keep it the start of a word" {
  text = each("", "q", "wat", "waiter", "waitress", "zz")
  for letter in "abcdefghijklmnopqrstuvwxyz".bytes {
    expect letters_after(text).has(letter) == begins_word("{text}{Char(letter)}")
  }
}
