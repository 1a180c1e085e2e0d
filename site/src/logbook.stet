// What's kept between visits to the page. A day shift is kept as the phrases that were rung up, and
// is brought back by typing them again, so nothing that's saved can get around the rules.
import json { Json }
import ./cars { Mode, ShiftNumber }
import ./phrase
import ./shift { Shift }
import ./visit { HintCount }

pub data Entry { phrase: Text, hints: HintCount }
pub Entry is Json

pub data Logbook {
  day_number: ShiftNumber = 1,
  day_entries: List<Entry> = [],
  best_day_cents: Size = 0,
  rush_number: ShiftNumber = 1,
  best_rush_cents: Size = 0,
}

pub Logbook is Json

pub fn Logbook.record(edit self, shift: Shift) {
  // A poor shift never replaces a best one.
  claim @best_day_cents >= old @best_day_cents and @best_rush_cents >= old @best_rush_cents

  // A shift counts toward its own mode's best, and leaves the other mode's records alone.
  claim if shift.mode == :day {
    @best_day_cents == max(old @best_day_cents, shift.tip_cents())
      and @best_rush_cents == old @best_rush_cents
      and @rush_number == old @rush_number
  } else {
    @best_rush_cents == max(old @best_rush_cents, shift.tip_cents())
      and @best_day_cents == old @best_day_cents
      and @day_number == old @day_number
      and @day_entries == old @day_entries
  }

  match shift.mode {
    :day => {
      @day_number = shift.number
      @day_entries =
        shift.receipts.map(paid => Entry { phrase: paid.phrase.join(" "), hints: paid.hints })
      @best_day_cents = max(@best_day_cents, shift.tip_cents())
    }
    :rush => {
      // A rush hour isn't resumed, so once it has shown an answer, the next visit gets new cars.
      @rush_number = if shift.receipts.is_empty() {
        shift.number
      } else {
        cars.number_after(shift.number)
      }

      @best_rush_cents = max(@best_rush_cents, shift.tip_cents())
    }
  }
}

pub fn Logbook.best_cents(self, mode: Mode) -> Int {
  match mode {
    :day => @best_day_cents
    :rush => @best_rush_cents
  }
}

pub fn Logbook.resume(self, mode: Mode) -> Shift {
  match mode {
    :day => replay(Shift(:day, @day_number), @day_entries)
    :rush => Shift(:rush, @rush_number)
  }
}

// Stops at the first entry that doesn't serve its car, as may happen if the word list has changed.
fn replay(take shift: Shift, entries: [Entry]) -> Shift {
  for entry in entries {
    if not phrase.keys_for(entry.phrase).all(key => shift.press(key) is none) { break }
    if not shift.visit.can_leave() { break }
    for _ in 0..entry.hints { shift.take_hint() }
    if not shift.ring_up() { break }
    shift.move_on()
  }

  _ = shift.press(:clear)
  shift
}
