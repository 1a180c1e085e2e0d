// Brings a day shift back from its log by typing each phrase again, so nothing that's saved can get
// around the rules.
import ./attempt { Attempt }
import ./day_log { DayLog }
import ./phrase
import ./save_format { Entry }
import ./shift { Shift }
import ./visit { Coaching, HintCount, Visit }

pub fn resume(log: DayLog, is_linked: Bool) -> Attempt {
  claim result.shift.number == log.number and result.repeats == log.repeats
  claim result.kind == if is_linked { :linked } else { :own }

  Attempt(play_on(log, Shift(:day, log.number)), is_linked, repeats: log.repeats)
}

// Each car takes a search to deal, so a tab that's only behind plays just the ones that it lacks.
pub fn catch_up(log: DayLog, behind: Attempt) -> Attempt? {
  if not log.covers(behind.log()) { return none }
  caught_up = Attempt { ..behind, shift: play_on(log, behind.shift) }
  if caught_up.log() == log { caught_up } else { none }
}

// Given an earlier copy of the visit at the pump, types its phrase and buys any help that it had.
pub fn carry_over(visit: Visit, edit shift: Shift) {
  for key in visit.phrase.keys() { _ = shift.press(key) }
  take_help_up_to(edit shift, visit.hints, visit.coaching)
}

// Takes the shift from a point that the log passed through to where the log has got.
fn play_on(log: DayLog, take from: Shift) -> Shift {
  claim result.number == (old from).number

  from.move_on()
  _ = from.press(:clear)
  missing = log.entries[from.receipts.size..]
  var shift = serve_all(from, missing)
  if shift.receipts.size == log.entries.size {
    take_help_up_to(edit shift, log.hints, log.coaching)
  }

  shift
}

// Stops at the first entry that doesn't serve its car, as may happen if the word list has changed.
fn serve_all(take shift: Shift, entries: [Entry]) -> Shift {
  claim result.number == (old shift).number

  for entry in entries {
    if not phrase.keys_for(entry.phrase).all(key => shift.press(key) is none) { break }
    if not shift.visit.can_leave() { break }
    take_help_up_to(edit shift, entry.hints, entry.coaching)
    if not shift.ring_up() { break }
    shift.move_on()
  }

  _ = shift.press(:clear)
  shift
}

fn take_help_up_to(edit shift: Shift, hints: HintCount, coaching: Coaching) {
  claim shift.number == (old shift).number

  taken = copy shift.visit.hints
  steps_taken = Int(shift.visit.coaching)
  for _ in taken..hints { shift.take_hint() }
  for _ in steps_taken..Int(coaching) { shift.take_coaching() }
}
