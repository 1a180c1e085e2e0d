// One try at a shift. A shift may have several: in other tabs, by a link, or as a repeat.
import ./day_log { DayLog }
import ./save_format { Entry }
import ./shift { Shift }
import ./visit { Coaching }

pub type Kind =
  // It came from a link to some other shift than the player's own.
  | linked
  // It was dealt as the player's own shift.
  | own
  // It's the player's own rush hour, and showed its answers before any other try did. The logbook's
  // number moves on at that moment, so from then on only this tells it apart from a later try.
  | first_to_show

pub data Attempt { shift: Shift, kind: Kind = :own, repeats: Size = 0 }

pub fn Attempt.new(take shift: Shift, is_linked: Bool, repeats: Size = 0) -> Attempt {
  Attempt { shift, kind: if is_linked { :linked } else { :own }, repeats }
}

pub fn Attempt.is_linked(self) -> Bool { @kind == :linked }

// Whether this has shown answers that another try at the same cars could use. Every tab plays the
// same try at the player's own day shift, so that one has no other to give them to.
pub fn Attempt.gives_answers_away(self) -> Bool {
  @shift.has_shown_an_answer() and (@is_linked() or @shift.mode == :rush)
}

pub fn Attempt.log(self) -> DayLog {
  entries = @shift.receipts.map(paid => {
    Entry { phrase: paid.phrase.join(" "), hints: paid.hints, coaching: paid.coaching }
  })

  hints = if @shift.has_paid() { 0 } else { @shift.visit.hints }
  coaching = if @shift.has_paid() { Coaching.off } else { @shift.visit.coaching }
  DayLog { number: @shift.number, repeats: @repeats, entries, hints, coaching }
}
