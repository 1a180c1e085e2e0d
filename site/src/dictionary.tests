test "the list is sorted, has no word twice, and uses only the letters on the keyboard" {
  expect words.size > 39_000
  for i in 1..words.size { expect words[i - 1] < words[i] }
  for word in words {
    expect 1 <= word.size <= longest_word and word.bytes.all(letter => letter is 'a'..='z')
  }
}

test "only real words are one letter long" {
  expect words.filter(word => word.size == 1) == ["a", "i"]
}

expect is_word("waiter") and is_word("a") and is_word("zoo")
expect not is_word("") and not is_word("wai") and not is_word("rpm")
expect begins_word("") and begins_word("wai") and begins_word("waiter")
expect not begins_word("wq") and not begins_word("waiterz")

test "a section has just the words that share a first letter" {
  for letter in "abcdefghijklmnopqrstuvwxyz A~".chars {
    expect section_for("{letter}q") == words.filter(word => word.starts_with("{letter}"))
  }

  expect section_for("").size == words.size and section_for("é").is_empty()
}

test "the letters after some text are just those that keep it the start of a word" {
  text = each("", "q", "wat", "waiter", "waitress", "zz")
  for letter in "abcdefghijklmnopqrstuvwxyz".bytes {
    expect letters_after(text).has(letter) == begins_word("{text}{Char(letter)}")
  }
}

// A word that also has a common, harmless sense, such as CRACKER or QUEER, stays in the list.
const slurs = """
  abo beaner chinky coloreds coolie coon dago darkie darky dyke fag faggot fatso gimp golliwog gook
  goy gringo gyp gypsy homo honkie honky injun jap kaffir kike kraut lesbo limey mammy mick midget
  mulatto negro paleface papist polack ponce poof pouf redneck redskin retard schizo sheeny spastic
  spaz squaw tranny welsh wetback whitey wog wop yid
  """

fn forms_of(word: Str) -> List<Text> {
  var forms = ["", "s", "es", "d", "ed", "er", "ers", "ing", "y"].map(ending => "{word}{ending}")
  if word.strip_suffix("y") is some(stem) { forms.extend(["{stem}ies", "{stem}ier"]) }
  if word.strip_suffix("e") is some(stem) { forms.push("{stem}ing") }
  forms
}

test "no slur is listed, with any ending" {
  forms = Set.of(slurs.words().list().flat_map(slur => forms_of(slur)))
  look_alikes: List<Text> = ["japed", "japes", "japing", "retarder"]
  expect words.filter(word => forms.has(word) and not look_alikes.has(word)) == []
}

const everyday_words = """
  aced acing ad axe bros dojo donut exes faux geez grey greys hewn ids lite loch mag mags med meds
  mown noir oiler oilers ok oohs orca sawn soya spec stat tics tiki tsar whys yay
  """

test "short everyday words are listed, and forms of an abbreviation aren't" {
  expect everyday_words.words().list().filter(word => not is_word(word)).is_empty()
  expect not begins_word("ftp")
}
