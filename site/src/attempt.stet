// One try at a shift, and how it came about.
import ./day_log { DayLog }
import ./save_format { Entry }
import ./shift { Shift }
import ./visit { Coaching }

// One try at a shift, which is the player's own unless it came from a link to some other.
pub data Attempt {
  shift: Shift,
  is_linked: Bool = false,
  repeats: Size = 0,
  // Whether this is a rush hour that was the first to show its answers. The logbook can't say,
  // since its number moves on at that moment.
  came_first: Bool = false,
}

pub fn Attempt.log(self) -> DayLog {
  entries = @shift.receipts.map(paid => {
    Entry { phrase: paid.phrase.join(" "), hints: paid.hints, coaching: paid.coaching }
  })

  hints = if @shift.has_paid() { 0 } else { @shift.visit.hints }
  coaching = if @shift.has_paid() { Coaching.off } else { @shift.visit.coaching }
  DayLog { number: @shift.number, repeats: @repeats, entries, hints, coaching }
}
