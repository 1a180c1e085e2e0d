// The terms that the logbook's claims use.
part of logbook

// Whether nothing that a reload would bring back of `before` is missing from `after`.
spec fn loses_nothing(before: DayLog, after: DayLog) -> Bool {
  is_all_in(before, after) or is_all_in(replay.resume(before, is_linked: false).log(), after)
}

spec fn Logbook.has_bests_of(self, other: Logbook) -> Bool {
  @best_day_cents == other.best_day_cents and @best_rush_cents == other.best_rush_cents
}

// This says `gives_answers_away` again, as a check on it, of another try at the same shift.
spec fn shows_answers_to(attempt: Attempt, other: Attempt) -> Bool {
  (attempt.kind == :linked or attempt.shift.mode == :rush)
    and attempt.shift.has_shown_an_answer()
    and other.shift.mode == attempt.shift.mode
    and other.shift.number == attempt.shift.number
}

// Whether each try that had stopped counting still has, unless the player's own number has only now
// come round to its shift.
spec fn Logbook.revives_nothing_from(self, before: Logbook) -> Bool {
  every other: Attempt {
    if @counts(other) and not before.counts(other) {
      other.kind != :first_to_show and other.shift.number != before.own_number(other.shift.mode)
    }
  }
}

// A new start replaces the player's day shift only from that shift's own summary, and so only once
// every saved car has been seen there.
spec fn Logbook.may_close_day(self, finished: Attempt) -> Bool {
  finished.shift.mode == :day
    and finished.kind != :linked
    and loses_nothing(@own_day, finished.log())
}
