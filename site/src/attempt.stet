// One try at a shift, and how it came about.
import ./day_log { DayLog }
import ./save_format { Entry }
import ./shift { Shift }
import ./visit { Coaching }

// One try at a shift, which is the player's own unless it came from a link to some other.
pub data Attempt {
  shift: Shift,
  is_linked: Bool = false,
  repeats: Size = 0,
  // Whether this is a rush hour that was the first to show its answers. The logbook can't say,
  // since its number moves on at that moment.
  came_first: Bool = false,
}

// Whether this has shown answers that another try at the same cars could use. Every tab plays the
// same try at the player's own day shift, so that one has no other to give them to.
pub fn Attempt.gives_answers_away(self) -> Bool {
  @shift.has_shown_an_answer() and (@is_linked or @shift.mode == :rush)
}

pub fn Attempt.log(self) -> DayLog {
  entries = @shift.receipts.map(paid => {
    Entry { phrase: paid.phrase.join(" "), hints: paid.hints, coaching: paid.coaching }
  })

  hints = if @shift.has_paid() { 0 } else { @shift.visit.hints }
  coaching = if @shift.has_paid() { Coaching.off } else { @shift.visit.coaching }
  DayLog { number: @shift.number, repeats: @repeats, entries, hints, coaching }
}
