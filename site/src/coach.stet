// What can still be made of the phrase that the player has started. README.md defines the terms.
import ./dictionary
import ./jobs { continues, length_of, letter_count, serves }
import ./phrase { Key, Letter, Phrase, most_letters }
import ./shift { Move }
import ./visit { Visit }

part proofs/coach

// What the coach shows: the best finish's length, the on-track part, and Show me's key.
pub data Guidance { from_here: Int?, on_track: Phrase, move: Move? }

// The limit is written out, as a check on `most_letters`.
pub spec fn is_finish(finish: [Text], start: Phrase, visit: Visit) -> Bool {
  continues(finish, start.finished, start.current)
    and serves(finish, visit.car.order, dictionary.words)
    and length_of(finish) <= 24
}

// Whether this start has a finish that's no more than `spare` letters over the shortest phrase.
pub spec fn can_finish_within(spare: Int, start: Phrase, visit: Visit) -> Bool {
  any finish: List<Text> {
    is_finish(finish, start, visit) and length_of(finish) <= length_of(visit.first_shortest) + spare
  }
}

pub fn guidance_for(visit: Visit) -> Guidance? {
  // Nothing is given away until it has been bought.
  claim (result is none) == (visit.coaching == :off)
  claim if result is some(shown) { (shown.move is not none) == (visit.coaching == :show_me) }

  // The number "from here" is exact: some finish has that many letters, and none has fewer.
  claim if result is some(shown) and shown.from_here is some(letters) {
    any finish: List<Text> {
      is_finish(finish, visit.phrase, visit) and length_of(finish) == letters
    }
  }

  claim every finish: List<Text> {
    if result is some(shown) and is_finish(finish, visit.phrase, visit) {
      shown.from_here is some(letters) and letters <= length_of(finish)
    }
  }

  if visit.coaching == :off { return none }
  Guidance {
    from_here: best_finish(visit.phrase, visit).map(finish => letter_count(finish)),
    on_track: on_track_part(visit),
    move: if visit.coaching == :show_me { next_move(visit) } else { none },
  }
}

pub fn best_finish(start: Phrase, visit: Visit) -> List<Text>? {
  claim if result is some(best) { is_finish(best, start, visit) }
  claim every rival: List<Text> {
    if is_finish(rival, start, visit) {
      result is some(best) and length_of(best) <= length_of(rival)
    }
  }

  best = try shortest_from(start.finished, start.current, visit)
  if letter_count(best) <= most_letters { best } else { none }
}

fn shortest_from(finished: [Text], current: Str, visit: Visit) -> List<Text>? {
  proved require every word in finished { dictionary.words.has(word) }

  section = dictionary.section_for(current)
  visit.plans.shortest_from(visit.car.order, dictionary.words, finished, current, section)
}

fn is_on_track(start: Phrase, visit: Visit) -> Bool {
  claim result == can_finish_within(0, start, visit)

  // Finishing a word takes a pass over the list, so first see if the earlier ones have gone wrong.
  ties(shortest_from(start.finished, "", visit), visit) and ties(best_finish(start, visit), visit)
}

fn ties(finish: List<Text>?, visit: Visit) -> Bool {
  finish is some(words) and letter_count(words) <= letter_count(visit.first_shortest)
}

pub fn on_track_part(visit: Visit) -> Phrase {
  claim visit.phrase.begins_with(result)
  claim result.is_empty() or can_finish_within(0, result, visit)
  claim every start: Phrase {
    if visit.phrase.begins_with(start) and can_finish_within(0, start, visit) {
      result.begins_with(start)
    }
  }

  var part = visit.phrase
  while not part.is_empty() and not is_on_track(part, visit) { _ = part.press(:backspace) }

  part
}

// The key that Show me names.
pub fn next_move(visit: Visit) -> Move {
  spec typed = visit.phrase

  // It backs up just when every finish would bring a car, and otherwise never takes a key back.
  claim (result == :press(:backspace)) == not can_finish_within(1, typed, visit)

  // It names Ring up only when the car can leave, and no car would join the line for it.
  claim if result == :ring_up {
    serves(typed.typed_words(), visit.car.order, dictionary.words) and shift.cars_owed(visit) == 0
  }

  // Any other key is accepted and brings Ring up nearer, so following them can't go on forever.
  claim if result is :press(key) and length_of(visit.first_shortest) <= 24 {
    typed.accepts(key) and every after: Phrase {
      if after.follows(typed, key) { 0 <= distance(after, visit) < distance(typed, visit) }
    }
  }

  proof backing_up_gets_nearer(visit)
  finish = best_finish(visit.phrase, visit) else return :press(:backspace)
  if letter_count(finish) > letter_count(visit.first_shortest) + 1 { return :press(:backspace) }
  proof spelling_gets_nearer(finish, visit)
  at = visit.phrase.finished.size
  word = finish.get(at) else return :ring_up
  if word.bytes.get(visit.phrase.current.size) is some(letter) {
    return :press(:letter(Letter(letter)))
  }

  if at + 1 < finish.size { :press(:space) } else { :ring_up }
}

// No more keys than this are named before Ring up: a Backspace for each key of a phrase that has
// gone wrong, and then a letter and a space for each letter that there's room for.
pub spec fn distance(typed: Phrase, visit: Visit) -> Int {
  if can_finish_within(1, typed, visit) {
    2 * (24 - typed.typed().size) + (if typed.current.is_empty() { 0 } else { 1 })
  } else {
    50 + typed.typed().size + typed.finished.size
  }
}
