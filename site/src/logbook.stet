// What's kept between loads of the page. A day shift is kept as the phrases that were rung up, and
// is brought back by typing them again, so nothing that's saved can get around the rules.
import json { Json }
import ./cars { Mode, ShiftNumber }
import ./phrase
import ./shift { Shift }
import ./visit { Coaching, HintCount }

pub data Entry { phrase: Text, hints: HintCount, coaching: Coaching = :off }
pub Entry is Json

// How far one try at a day shift has got. The hints and the coaching are for the car after the last
// entry.
pub data DayLog {
  number: ShiftNumber,
  repeats: Size = 0,
  entries: List<Entry> = [],
  hints: HintCount = 0,
  coaching: Coaching = :off,
}

pub DayLog is Json

pub data Logbook {
  day_number: ShiftNumber = 1,
  day_repeats: Size = 0,
  day_entries: List<Entry> = [],
  day_hints: HintCount = 0,
  day_coaching: Coaching = :off,
  best_day_cents: Size = 0,
  rush_number: ShiftNumber = 1,
  best_rush_cents: Size = 0,
  // Of the day shifts that came from links, the one that was played last.
  linked_day: DayLog? = none,
  // The shifts whose answers have been shown by a try that doesn't count. No try at one of these
  // counts, whether it's under way or the player's own number has yet to reach it.
  spoiled: List<(Mode, ShiftNumber)> = [],
}

pub Logbook is Json { spoiled as "seen_by_link" }

// One try at a shift, which is the player's own unless it came from a link to some other.
pub data Attempt {
  shift: Shift,
  is_linked: Bool = false,
  repeats: Size = 0,
  // Whether this is a rush hour that was the first to show its answers. The logbook can't say,
  // since its number moves on at that moment.
  came_first: Bool = false,
}

fn Attempt.log(self) -> DayLog {
  entries = @shift.receipts.map(paid => {
    Entry { phrase: paid.phrase.join(" "), hints: paid.hints, coaching: paid.coaching }
  })

  hints = if @shift.has_paid() { 0 } else { @shift.visit.hints }
  coaching = if @shift.has_paid() { Coaching.off } else { @shift.visit.coaching }
  DayLog { number: @shift.number, repeats: @repeats, entries, hints, coaching }
}

// Whether this is the same try as the other, with every car, hint and step of coaching that the
// other has.
fn DayLog.covers(self, other: DayLog) -> Bool {
  (@number, @repeats) == (other.number, other.repeats)
    and @entries.starts_with(other.entries)
    and (@entries.get(other.entries.size)?.hints else @hints) >= other.hints
    and Int(@entries.get(other.entries.size)?.coaching else @coaching) >= Int(other.coaching)
}

// This is the same idea as `covers`, said separately as a check on it.
spec fn is_all_in(before: DayLog, after: DayLog) -> Bool {
  after.number == before.number
    and after.repeats == before.repeats
    and after.entries.size >= before.entries.size
    and (every place, entry in before.entries { after.entries[place] == entry })
    and if after.entries.size == before.entries.size {
      after.hints >= before.hints and keeps(before.coaching, after.coaching)
    } else {
      after.entries[before.entries.size].hints >= before.hints
        and keeps(before.coaching, after.entries[before.entries.size].coaching)
    }
}

spec fn keeps(before: Coaching, after: Coaching) -> Bool {
  before == :off or after == before or after == :show_me
}

// Whether nothing that a reload would bring back of `before` is missing from `after`.
spec fn loses_nothing(before: DayLog, after: DayLog) -> Bool {
  is_all_in(before, after) or is_all_in(before.resume(is_linked: false).log(), after)
}

fn Logbook.own_day(self) -> DayLog {
  DayLog {
    number: @day_number,
    repeats: @day_repeats,
    entries: @day_entries,
    hints: @day_hints,
    coaching: @day_coaching,
  }
}

fn Logbook.keep_day(edit self, take log: DayLog, is_linked: Bool) {
  if is_linked {
    @linked_day = log
    return
  }

  @day_number = log.number
  @day_repeats = log.repeats
  @day_entries = log.entries
  @day_hints = log.hints
  @day_coaching = log.coaching
}

// A rush hour that another tab has already left behind doesn't move the number.
fn Logbook.leave_rush(edit self, number: ShiftNumber) {
  if @rush_number == number { @rush_number = cars.number_after(number) }
}

// Whether this is the first try at one of the player's own shifts, and no other has shown its
// answers, as far as this browser knows.
pub fn Logbook.counts(self, attempt: Attempt) -> Bool {
  claim if attempt.is_linked or attempt.repeats > 0 { not result }

  (mode, number) = (attempt.shift.mode, attempt.shift.number)
  is_first = attempt.repeats == 0 and (attempt.came_first or number == @own_number(mode))
  is_first and not attempt.is_linked and not @spoiled.has((mode, number))
}

// Returns the attempt to play on with. Saves nothing if another tab has taken it further.
pub fn Logbook.record(edit self, attempt: Attempt) -> ignorable Attempt {
  spec is_behind = (old self).newer_than(attempt) is not none
  spec played = attempt.shift
  claim identical(result, Attempt { ..attempt, came_first: result.came_first })

  // However far behind a tab is, it undoes no car, refunds no hint or coach and sets no number
  // back.
  claim loses_nothing(old @own_day(), @own_day()) and @day_number == old @day_number
  claim @rush_number == old @rush_number or @rush_number == cars.number_after(old @rush_number)

  // A poor shift never replaces a best one, and a repeated or linked one never does.
  claim @best_day_cents >= old @best_day_cents and @best_rush_cents >= old @best_rush_cents
  claim if attempt.is_linked or attempt.repeats > 0 { @has_bests_of(old self) }

  // A first try counts toward its own mode's best, and leaves the other mode's records alone.
  spec earned = if (old self).counts(attempt) { played.tip_cents() } else { 0 }
  claim if is_behind {
    identical(self, old self)
  } else if played.mode == :day {
    @best_day_cents == max(old @best_day_cents, earned)
      and @best_rush_cents == old @best_rush_cents
      and @rush_number == old @rush_number
      and (if attempt.is_linked { @linked_day } else { some(@own_day()) }) == attempt.log()
  } else {
    @best_rush_cents == max(old @best_rush_cents, earned)
      and @best_day_cents == old @best_day_cents
      and @own_day() == old @own_day()
      and @linked_day == old @linked_day
  }

  // A linked shift never changes the player's own day shift, or either shift number.
  claim if attempt.is_linked {
    @own_day() == old @own_day() and @rush_number == old @rush_number
  }

  // Once a rush hour or a link has shown an answer, a fresh try at the same cars doesn't count.
  claim if not is_behind and played.has_shown_an_answer() {
    if attempt.is_linked or played.mode == :rush { not @counts(Attempt { shift: played }) }
  }

  // Nor does any other that's under way. At most this one is left, if it came first.
  claim every other: Attempt {
    if not is_behind and shows_answers_to(attempt, other) and @counts(other) {
      other.came_first and result.came_first
    }
  }

  // Only one try comes first, since the number moves on as it does.
  claim if result.came_first and not attempt.came_first {
    played.number == old @rush_number and @rush_number != played.number
  }

  claim @revives_nothing_from(old self)
  claim @counts(result) == (old self).counts(attempt)

  if @newer_than(attempt) is not none { return attempt }
  shift = attempt.shift
  counts = @counts(attempt)
  cents = if counts { shift.tip_cents() } else { 0 }
  match shift.mode {
    :day => {
      @keep_day(attempt.log(), attempt.is_linked)
      @best_day_cents = max(@best_day_cents, cents)
    }
    :rush => @best_rush_cents = max(@best_rush_cents, cents)
  }

  if not shift.has_shown_an_answer() { return attempt }
  if shift.mode == :day and not attempt.is_linked { return attempt }
  shown = (shift.mode, shift.number)
  if not counts and not @spoiled.has(shown) { @spoiled.push(shown) }

  // A rush hour isn't resumed, so the next load of the page gets new cars.
  if not attempt.is_linked { @leave_rush(shift.number) }
  Attempt { ..attempt, came_first: attempt.came_first or counts }
}

// Every tab plays the same try at the player's own day shift, so that has no others to spoil.
spec fn shows_answers_to(attempt: Attempt, other: Attempt) -> Bool {
  (attempt.is_linked or attempt.shift.mode == :rush)
    and attempt.shift.has_shown_an_answer()
    and other.shift.mode == attempt.shift.mode
    and other.shift.number == attempt.shift.number
}

// Whether each try that had stopped counting still has, unless the player's own number has only now
// come round to its shift.
spec fn Logbook.revives_nothing_from(self, before: Logbook) -> Bool {
  every other: Attempt {
    if @counts(other) and not before.counts(other) {
      not other.came_first and other.shift.number != before.own_number(other.shift.mode)
    }
  }
}

spec fn Logbook.has_bests_of(self, other: Logbook) -> Bool {
  @best_day_cents == other.best_day_cents and @best_rush_cents == other.best_rush_cents
}

// A new start replaces the player's day shift only from that shift's own summary, and so only once
// every saved car has been seen there.
spec fn Logbook.may_close_day(self, finished: Attempt) -> Bool {
  finished.shift.mode == :day
    and not finished.is_linked
    and loses_nothing(@own_day(), finished.log())
}

// Returns the player's own shift: the next one, unless this was linked or another tab has moved on.
pub fn Logbook.start_next(edit self, finished: Attempt) -> Attempt {
  require finished.shift.stage == :over
  claim @has_bests_of(old self) and not result.is_linked
  claim @revives_nothing_from(old self) and not result.came_first
  claim @own_day() == old @own_day()
    or ((old self).may_close_day(finished) and @day_number == cars.number_after(old @day_number))
  claim @rush_number == old @rush_number
    or (not finished.is_linked and @rush_number == cars.number_after(old @rush_number))

  (mode, number) = (finished.shift.mode, finished.shift.number)
  if not finished.is_linked and @newer_than(finished) is none {
    match mode {
      :day => @keep_day(DayLog { number: cars.number_after(number) }, is_linked: false)
      :rush => @leave_rush(number)
    }
  }

  @resume(mode)
}

// Returns a new try at the same shift, unless another tab has moved on.
pub fn Logbook.start_again(edit self, finished: Attempt) -> Attempt {
  require finished.shift.stage == :over
  claim @has_bests_of(old self) and @revives_nothing_from(old self)
  claim @day_number == old @day_number and @rush_number == old @rush_number
  claim @own_day() == old @own_day() or ((old self).may_close_day(finished) and @day_repeats > 0)
  claim if (old self).newer_than(finished) is none { not @counts(result) }

  if @newer_than(finished) is some(newer) { return newer }
  shift = Shift(finished.shift.mode, finished.shift.number)
  again = Attempt { shift, is_linked: finished.is_linked, repeats: finished.repeats + 1 }
  if again.shift.mode == :day { @keep_day(again.log(), again.is_linked) }
  again
}

// Where another tab has taken this day shift, if it has. As long as the same car is still at the
// pump, a half-typed phrase comes along, and so does any help that only this tab has bought.
pub fn Logbook.newer_than(self, attempt: Attempt) -> Attempt? {
  // A rush hour plays on, and so does a day shift of the player's own that lacks nothing saved.
  claim if attempt.shift.mode == :rush { result is none }
  claim if attempt.shift.mode == :day and not attempt.is_linked {
    if is_all_in(@own_day(), attempt.log()) { result is none }
  }

  if attempt.shift.mode == :rush { return none }
  saved = if attempt.is_linked { try @linked_log(attempt.shift.number) } else { @own_day() }
  log = attempt.log()
  if log.covers(saved) { return none }

  // An entry that no longer serves its car isn't progress, and mustn't hold up every later save.
  var newer = saved.catch_up(attempt) else saved.resume(attempt.is_linked)
  if log.covers(newer.log()) { return none }

  (was, now) = (attempt.shift.visit, newer.shift.visit.car)
  if (saved.number, saved.repeats) == (log.number, log.repeats) and now == was.car {
    for key in was.phrase.keys() { _ = newer.shift.press(key) }
    take_help_up_to(edit newer.shift, was.hints, was.coaching)
  }

  newer
}

fn Logbook.linked_log(self, number: ShiftNumber) -> DayLog? {
  log = try @linked_day
  if log.number == number { log } else { none }
}

pub fn Logbook.best_cents(self, mode: Mode) -> Int {
  match mode {
    :day => @best_day_cents
    :rush => @best_rush_cents
  }
}

fn Logbook.own_number(self, mode: Mode) -> ShiftNumber {
  match mode {
    :day => @day_number
    :rush => @rush_number
  }
}

// The player's own shift.
pub fn Logbook.resume(self, mode: Mode) -> Attempt {
  claim not result.came_first

  match mode {
    :day => @own_day().resume(is_linked: false)
    :rush => Attempt { shift: Shift(:rush, @rush_number) }
  }
}

pub fn Logbook.open_link(self, mode: Mode, number: ShiftNumber) -> Attempt {
  claim result.shift.number == number and result.is_linked == (number != @own_number(mode))
  claim not result.came_first

  if number == @own_number(mode) { return @resume(mode) }
  if mode == :day and @linked_log(number) is some(log) { return log.resume(is_linked: true) }
  Attempt { shift: Shift(mode, number), is_linked: true }
}

fn DayLog.resume(self, is_linked: Bool) -> Attempt {
  claim result.shift.number == @number and result.repeats == @repeats
  claim result.is_linked == is_linked and not result.came_first

  Attempt { shift: @play_on(Shift(:day, @number)), is_linked, repeats: @repeats }
}

// Each car takes a search to deal, so a tab that's only behind plays just the ones that it lacks.
fn DayLog.catch_up(self, behind: Attempt) -> Attempt? {
  if not @covers(behind.log()) { return none }
  caught_up = Attempt { ..behind, shift: @play_on(behind.shift) }
  if caught_up.log() == self { caught_up } else { none }
}

// Takes the shift from a point that this log passed through to where it has got.
fn DayLog.play_on(self, take from: Shift) -> Shift {
  claim result.number == (old from).number

  from.move_on()
  _ = from.press(:clear)
  missing = @entries[from.receipts.size..]
  var shift = replay(from, missing)
  if shift.receipts.size == @entries.size { take_help_up_to(edit shift, @hints, @coaching) }
  shift
}

fn take_help_up_to(edit shift: Shift, hints: HintCount, coaching: Coaching) {
  claim shift.number == (old shift).number

  taken = copy shift.visit.hints
  steps_taken = Int(shift.visit.coaching)
  for _ in taken..hints { shift.take_hint() }
  for _ in steps_taken..Int(coaching) { shift.take_coaching() }
}

// Stops at the first entry that doesn't serve its car, as may happen if the word list has changed.
fn replay(take shift: Shift, entries: [Entry]) -> Shift {
  claim result.number == (old shift).number

  for entry in entries {
    if not phrase.keys_for(entry.phrase).all(key => shift.press(key) is none) { break }
    if not shift.visit.can_leave() { break }
    take_help_up_to(edit shift, entry.hints, entry.coaching)
    if not shift.ring_up() { break }
    shift.move_on()
  }

  _ = shift.press(:clear)
  shift
}
