// How the page puts things into words.
import ./coach { Guidance }
import ./crew { Attendant }
import ./dictionary
import ./orders
import ./phrase { Phrase, Refusal, most_letters }
import ./shift { Move, Shift, room_in_line }
import ./visit { Visit }

pub fn capital(letter: u8) -> Text { "{Char(letter)}".upper_ascii() }

pub fn in_capitals(phrase: [Text]) -> Text { phrase.join(" ").upper_ascii() }

pub fn letters(count: Int) -> Text { count.with_noun("letter", "letters") }

pub fn more_cars(count: Int) -> Text { count.with_noun("more car", "more cars") }

pub fn line_count(shift: Shift) -> Text {
  if shift.is_gridlocked() { "JAMMED" } else { "{shift.line} of {room_in_line}" }
}

pub fn dollars(cents: Int) -> Text { "${cents / 100}.{(cents % 100).zero_pad(2)}" }

pub fn price(cents: Int) -> Text {
  if cents < 100 { "{cents}¢" } else { dollars(cents) }
}

pub fn explain(refusal: Refusal) -> Text {
  match refusal {
    :dead_end(refused) => explain_dead_end(refused)
    :not_a_word(refused) => "{refused.upper_ascii()} isn't in the word list."
    :too_long => "A phrase can't be longer than {most_letters} letters."
  }
}

fn explain_dead_end(refused: Str) -> Text {
  problem = if refused.size > dictionary.longest_word {
    "No word in the list is longer than {dictionary.longest_word} letters."
  } else {
    "No word in the list begins with {refused.upper_ascii()}."
  }

  if dictionary.is_word(refused.first_bytes(refused.size - 1)) {
    "{problem} Press Space to start another."
  } else {
    problem
  }
}

pub fn explain_staying(visit: Visit) -> Text { "Not yet! {what_is_left(visit)}" }

// What the player should know about the phrase so far.
pub fn advice(shift: Shift) -> Text {
  if shift.visit.can_leave() { return verdict(shift) }
  if shift.mode == :rush and shift.countdown is none {
    return "In rush hour the clock brings cars too. It starts with your first letter."
  }

  if shift.visit.phrase.letters().is_empty() {
    // The coach would answer WAITER with "Start over to tie".
    is_nudged = shift.visit.car.order == orders.first_order and shift.visit.coaching == :off
    nudge = if is_nudged { " Try WAITER." } else { "" }
    return "Type real words. Each letter goes to every attendant who needs it next.{nudge}"
  }

  what_is_left(shift.visit)
}

fn what_is_left(visit: Visit) -> Text {
  if visit.are_jobs_done() {
    return "The jobs are done, but {visit.phrase.current.upper_ascii()} isn't a whole word."
  }

  wishes = Attendant.all.filter_map(attendant => {
    "{attendant.title} needs {capital(try attendant.next_letter(visit))}"
  })

  "{wishes.join(", ")}."
}

fn verdict(shift: Shift) -> Text {
  spare = shift.visit.spare_letters()
  at_stake = shift.cars_at_stake()
  if spare == 0 { return "That's as short as it gets. Ring it up!" }

  if at_stake == 0 { return "Just 1 letter over. Ring it up, or try for shorter." }

  if shift.is_street_at_stake() {
    return "{letters(spare)} over. Ringing this up would block the street and end the shift!"
  }

  "{letters(spare)} over. Ringing this up would bring {more_cars(at_stake)} into the line."
}

pub fn from_here(guidance: Guidance) -> Text {
  if guidance.from_here is some(count) { "{count} from here" } else { "No finish from here" }
}

pub fn direction(guidance: Guidance, typed: Phrase) -> Text {
  if guidance.move is some(move) { return "Press {key_name(move)}" }
  if guidance.on_track == typed { return "On track" }
  if guidance.on_track.is_empty() { return "Start over to tie" }
  "Back up to {in_capitals(guidance.on_track.words())}"
}

fn key_name(move: Move) -> Text {
  match move {
    :press(:letter(letter)) => capital(letter)
    :press(:space) => "Space"
    :press(:backspace) => "Backspace"
    :press(:clear) => "Start over"
    :ring_up => "Ring up"
  }
}

// Where a phrase that's over the shortest went wrong, and how it could have gone on from there.
pub fn lesson(visit: Visit) -> Text? {
  if visit.spare_letters() <= 0 { return none }
  part = coach.on_track_part(visit)
  if part.is_empty() {
    return "No shortest phrase starts with {capital(visit.phrase.letters()[0])}"
  }

  finish = coach.best_finish(part, visit) else panic("a part that's on track has a finish")
  "On track through {in_capitals(part.words())}: {in_capitals(finish)}"
}
