// What's kept between visits to the page. A day shift is kept as the phrases that were rung up, and
// is brought back by typing them again, so nothing that's saved can get around the rules.
import json { Json }
import ./cars { Mode, ShiftNumber }
import ./phrase
import ./shift { Shift }
import ./visit { HintCount }

pub data Entry { phrase: Text, hints: HintCount }
pub Entry is Json

// How far a day shift has got. The hints are for the car after the last entry.
pub data DayLog { number: ShiftNumber, entries: List<Entry> = [], hints: HintCount = 0 }
pub DayLog is Json

pub data Logbook {
  day_number: ShiftNumber = 1,
  day_entries: List<Entry> = [],
  day_hints: HintCount = 0,
  best_day_cents: Size = 0,
  rush_number: ShiftNumber = 1,
  best_rush_cents: Size = 0,
  // Of the day shifts that came from links, the one that was played last.
  linked_day: DayLog? = none,
}

pub Logbook is Json

// One try at a shift, which is the player's own unless it came from a link to some other.
pub data Attempt { shift: Shift, is_linked: Bool = false }

fn Attempt.log(self) -> DayLog {
  entries = @shift.receipts.map(paid => Entry { phrase: paid.phrase.join(" "), hints: paid.hints })
  hints = if @shift.has_paid() { 0 } else { @shift.visit.hints }
  DayLog { number: @shift.number, entries, hints }
}

fn Logbook.own_day(self) -> DayLog {
  DayLog { number: @day_number, entries: @day_entries, hints: @day_hints }
}

fn Logbook.set_own_day(edit self, take log: DayLog) {
  @day_number = log.number
  @day_entries = log.entries
  @day_hints = log.hints
}

pub fn Logbook.record(edit self, attempt: Attempt) {
  // A poor shift never replaces a best one.
  claim @best_day_cents >= old @best_day_cents and @best_rush_cents >= old @best_rush_cents

  // A shift counts toward its own mode's best, and leaves the other mode's records alone.
  claim if attempt.shift.mode == :day {
    @best_day_cents == max(old @best_day_cents, attempt.shift.tip_cents())
      and @best_rush_cents == old @best_rush_cents
      and @rush_number == old @rush_number
  } else {
    @best_rush_cents == max(old @best_rush_cents, attempt.shift.tip_cents())
      and @best_day_cents == old @best_day_cents
      and @own_day() == old @own_day()
      and @linked_day == old @linked_day
  }

  // A linked shift never changes the player's own day shift, or either shift number.
  claim if attempt.is_linked {
    @own_day() == old @own_day() and @rush_number == old @rush_number
  }

  shift = attempt.shift
  match shift.mode {
    :day => {
      if attempt.is_linked { @linked_day = attempt.log() } else { @set_own_day(attempt.log()) }
      @best_day_cents = max(@best_day_cents, shift.tip_cents())
    }
    :rush => {
      // A rush hour isn't resumed, so once it has shown an answer, the next visit gets new cars.
      if not attempt.is_linked {
        @rush_number = if shift.has_shown_an_answer() {
          cars.number_after(shift.number)
        } else {
          shift.number
        }
      }

      @best_rush_cents = max(@best_rush_cents, shift.tip_cents())
    }
  }
}

pub fn Logbook.best_cents(self, mode: Mode) -> Int {
  match mode {
    :day => @best_day_cents
    :rush => @best_rush_cents
  }
}

fn Logbook.own_number(self, mode: Mode) -> ShiftNumber {
  match mode {
    :day => @day_number
    :rush => @rush_number
  }
}

// The player's own shift.
pub fn Logbook.resume(self, mode: Mode) -> Attempt {
  match mode {
    :day => @own_day().resume(is_linked: false)
    :rush => Attempt { shift: Shift(:rush, @rush_number) }
  }
}

pub fn Logbook.open_link(self, mode: Mode, number: ShiftNumber) -> Attempt {
  if number == @own_number(mode) { return @resume(mode) }
  if mode == :day and @linked_day is some(log) and log.number == number {
    return log.resume(is_linked: true)
  }

  Attempt { shift: Shift(mode, number), is_linked: true }
}

fn DayLog.resume(self, is_linked: Bool) -> Attempt {
  var shift = replay(Shift(:day, @number), @entries)
  if shift.receipts.size == @entries.size {
    for _ in 0..@hints { shift.take_hint() }
  }

  Attempt { shift, is_linked }
}

// Stops at the first entry that doesn't serve its car, as may happen if the word list has changed.
fn replay(take shift: Shift, entries: [Entry]) -> Shift {
  for entry in entries {
    if not phrase.keys_for(entry.phrase).all(key => shift.press(key) is none) { break }
    if not shift.visit.can_leave() { break }
    for _ in 0..entry.hints { shift.take_hint() }
    if not shift.ring_up() { break }
    shift.move_on()
  }

  _ = shift.press(:clear)
  shift
}
