// Why following Show me always ends at Ring up. Backspace shortens the phrase, and the empty one
// can be finished as a shortest phrase. Any other key that it names leaves the same finish within
// reach.
part of coach

spec fn gets_nearer(key: Key, visit: Visit) -> Bool {
  visit.phrase.accepts(key) and every after: Phrase {
    if after.follows(visit.phrase, key) {
      0 <= distance(after, visit) < distance(visit.phrase, visit)
    }
  }
}

proof fn backing_up_gets_nearer(visit: Visit) {
  claim if length_of(visit.first_shortest) <= 24 and not can_finish_within(1, visit.phrase, visit) {
    gets_nearer(:backspace, visit)
  } by {
    prove if visit.phrase.is_empty() { is_finish(visit.first_shortest, visit.phrase, visit) }
    prove not visit.phrase.is_empty()
  }
}

proof fn spelling_gets_nearer(finish: List<Text>, visit: Visit) {
  spec (typed, at) = (visit.phrase, visit.phrase.finished.size)

  require is_finish(finish, typed, visit)
    and length_of(finish) <= length_of(visit.first_shortest) + 1

  claim if at == finish.size { finish == typed.typed_words() }
  claim if at + 1 == finish.size and finish[at].size <= typed.current.size {
    finish == typed.typed_words()
  }

  claim if at + 1 < finish.size and finish[at].size <= typed.current.size {
    gets_nearer(:space, visit)
  } by {
    space_gets_nearer(finish, visit)
  }

  claim every letter: Letter {
    if at < finish.size and finish[at].bytes.get(typed.current.size) == letter {
      gets_nearer(:letter(letter), visit)
    }
  } by {
    letter_gets_nearer(finish, letter, visit)
  }

  dictionary.no_word_is_empty()
}

proof fn space_gets_nearer(finish: List<Text>, visit: Visit) {
  spec (typed, at) = (visit.phrase, visit.phrase.finished.size)

  require is_finish(finish, typed, visit)
    and length_of(finish) <= length_of(visit.first_shortest) + 1
  require at < finish.size and finish[at].size <= typed.current.size

  claim gets_nearer(:space, visit)

  dictionary.no_word_is_empty()
  prove finish[at] == typed.current and not typed.current.is_empty()
  prove every after: Phrase {
    if after.follows(typed, :space) {
      is_finish(finish, after, visit) and after.typed().size == typed.typed().size
    }
  }
}

proof fn letter_gets_nearer(finish: List<Text>, letter: Letter, visit: Visit) {
  spec (typed, at) = (visit.phrase, visit.phrase.finished.size)

  require is_finish(finish, typed, visit)
    and length_of(finish) <= length_of(visit.first_shortest) + 1
  require at < finish.size and finish[at].bytes.get(typed.current.size) == letter

  claim gets_nearer(:letter(letter), visit)

  jobs.length_counts_letters(typed.finished)
  prove finish == typed.finished + [finish[at]] + finish[at + 1..]
  prove typed.typed().size < 24
  prove finish[at].bytes.starts_with(typed.current.bytes + [letter])
  prove every after: Phrase {
    if after.follows(typed, :letter(letter)) { is_finish(finish, after, visit) }
  }
}
