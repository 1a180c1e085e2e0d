// What the browser keeps between loads of the page, and which tries may change it.
import ./attempt { Attempt }
import ./cars { Mode, ShiftNumber }
import ./day_log { DayLog, is_all_in }
import ./replay
import ./save_format { SavedLogbook }
import ./shift { Shift }

part proofs/logbook

pub data Logbook {
  own_day: DayLog = DayLog { number: 1 },
  best_day_cents: Size = 0,
  rush_number: ShiftNumber = 1,
  best_rush_cents: Size = 0,
  // Of the day shifts that came from links, the one that was played last.
  linked_day: DayLog? = none,
  // The shifts whose answers have been shown by a try that doesn't count. No try at one of these
  // counts, whether it's under way or the player's own number has yet to reach it.
  spoiled: List<(Mode, ShiftNumber)> = [],
}

pub Logbook is StandIn {
  fn stand_in(self) -> SavedLogbook { save_format.to_saved(self) }
  fn from_stand_in(take saved: SavedLogbook) -> Logbook? { save_format.from_saved(saved) }
}

// Why a try doesn't count toward the best.
pub type Uncounted = linked | not_first_try | answers_shown_since

// Returns none if this is the first try at one of the player's own shifts, and no other has shown
// its answers, as far as this browser knows.
pub fn Logbook.why_uncounted(self, attempt: Attempt) -> Uncounted? {
  (mode, number) = (attempt.shift.mode, attempt.shift.number)
  is_spoiled = @spoiled.has((mode, number))
  match attempt.kind {
    :linked => :linked
    _ if attempt.repeats > 0 => :not_first_try
    :own => if is_spoiled or number != @own_number(mode) { :not_first_try } else { none }
    :first_to_show => if is_spoiled { :answers_shown_since } else { none }
  }
}

fn Logbook.counts(self, attempt: Attempt) -> Bool {
  claim if attempt.kind == :linked or attempt.repeats > 0 { not result }

  @why_uncounted(attempt) is none
}

// Returns the attempt to play on with. Saves nothing if another tab has taken it further.
pub fn Logbook.record(edit self, attempt: Attempt) -> ignorable Attempt {
  spec is_behind = (old self).newer_than(attempt) is not none
  spec played = attempt.shift
  claim identical(result, attempt)
    or (attempt.kind == :own and identical(result, Attempt { ..attempt, kind: :first_to_show }))

  // However far behind a tab is, it undoes no car, refunds no hint or coach and sets no number
  // back.
  claim loses_nothing(old @own_day, @own_day) and @own_day.number == old @own_day.number
  claim @rush_number == old @rush_number or @rush_number == cars.number_after(old @rush_number)

  // A poor shift never replaces a best one, and a repeated or linked one never does.
  claim @best_day_cents >= old @best_day_cents and @best_rush_cents >= old @best_rush_cents
  claim if attempt.kind == :linked or attempt.repeats > 0 { @has_bests_of(old self) }

  // A first try counts toward its own mode's best, and leaves the other mode's records alone.
  spec earned = if (old self).counts(attempt) { played.tip_cents() } else { 0 }
  claim if is_behind {
    identical(self, old self)
  } else if played.mode == :day {
    @best_day_cents == max(old @best_day_cents, earned)
      and @best_rush_cents == old @best_rush_cents
      and @rush_number == old @rush_number
      and (if attempt.kind == :linked { @linked_day } else { some(@own_day) }) == attempt.log()
  } else {
    @best_rush_cents == max(old @best_rush_cents, earned)
      and @best_day_cents == old @best_day_cents
      and @own_day == old @own_day
      and @linked_day == old @linked_day
  }

  // A linked shift never changes the player's own day shift, or either shift number.
  claim if attempt.kind == :linked {
    @own_day == old @own_day and @rush_number == old @rush_number
  }

  // Once a rush hour or a link has shown an answer, a fresh try at the same cars doesn't count.
  claim if not is_behind and played.has_shown_an_answer() {
    if attempt.kind == :linked or played.mode == :rush { not @counts(Attempt { shift: played }) }
  }

  // Nor does any other that's under way. At most this one is left, if it came first.
  claim every other: Attempt {
    if not is_behind and shows_answers_to(attempt, other) and @counts(other) {
      other.kind == :first_to_show and result.kind == :first_to_show
    }
  }

  // Only one try comes first, since the number moves on as it does.
  claim if result.kind == :first_to_show and attempt.kind != :first_to_show {
    played.number == old @rush_number and @rush_number != played.number
  }

  claim @revives_nothing_from(old self)
  claim @counts(result) == (old self).counts(attempt)

  if @newer_than(attempt) is not none { return attempt }
  if @counts(attempt) { @raise_best(attempt.shift) }
  if attempt.shift.mode == :day { @keep_day(attempt) }
  if attempt.gives_answers_away() { @shut_out_other_tries(attempt) } else { attempt }
}

fn Logbook.raise_best(edit self, shift: Shift) {
  match shift.mode {
    :day => @best_day_cents = max(@best_day_cents, shift.tip_cents())
    :rush => @best_rush_cents = max(@best_rush_cents, shift.tip_cents())
  }
}

fn Logbook.keep_day(edit self, attempt: Attempt) {
  if attempt.is_linked() { @linked_day = attempt.log() } else { @own_day = attempt.log() }
}

// Stops every other try at this shift from counting, and returns this one to play on with. The
// player's own rush hour does that by moving the number on, so a reload also deals new cars. Any
// try that doesn't count spoils the shift, which stops the one that came first too.
fn Logbook.shut_out_other_tries(edit self, attempt: Attempt) -> Attempt {
  (mode, number) = (attempt.shift.mode, attempt.shift.number)
  counts = @counts(attempt)
  if not counts and not @spoiled.has((mode, number)) { @spoiled.push((mode, number)) }
  if not attempt.is_linked() { @leave_rush(number) }
  if counts { Attempt { ..attempt, kind: :first_to_show } } else { attempt }
}

// A rush hour that another tab has already left behind doesn't move the number.
fn Logbook.leave_rush(edit self, number: ShiftNumber) {
  if @rush_number == number { @rush_number = cars.number_after(number) }
}

// Returns the player's own shift: the next one, unless this was linked or another tab has moved on.
pub fn Logbook.start_next(edit self, finished: Attempt) -> Attempt {
  require finished.shift.stage == :over
  claim @has_bests_of(old self) and @revives_nothing_from(old self) and result.kind == :own
  claim @own_day == old @own_day
    or ((old self).may_close_day(finished)
      and @own_day.number == cars.number_after(old @own_day.number))
  claim @rush_number == old @rush_number
    or (finished.kind != :linked and @rush_number == cars.number_after(old @rush_number))

  (mode, number) = (finished.shift.mode, finished.shift.number)
  if not finished.is_linked() and @newer_than(finished) is none {
    match mode {
      :day => @own_day = DayLog { number: cars.number_after(number) }
      :rush => @leave_rush(number)
    }
  }

  @resume(mode)
}

// Returns a new try at the same shift, unless another tab has moved on.
pub fn Logbook.start_again(edit self, finished: Attempt) -> Attempt {
  require finished.shift.stage == :over
  claim @has_bests_of(old self) and @revives_nothing_from(old self)
  claim @own_day.number == old @own_day.number and @rush_number == old @rush_number
  claim @own_day == old @own_day or ((old self).may_close_day(finished) and @own_day.repeats > 0)
  claim if (old self).newer_than(finished) is none { not @counts(result) }

  if @newer_than(finished) is some(newer) { return newer }
  shift = Shift(finished.shift.mode, finished.shift.number)
  again = Attempt(shift, finished.is_linked(), repeats: finished.repeats + 1)
  if again.shift.mode == :day { @keep_day(again) }
  again
}

// Where another tab has taken this day shift, if it has. As long as the same car is still at the
// pump, a half-typed phrase comes along, and so does any help that only this tab has bought.
pub fn Logbook.newer_than(self, attempt: Attempt) -> Attempt? {
  // A rush hour plays on, and so does a day shift of the player's own that lacks nothing saved.
  claim if attempt.shift.mode == :rush { result is none }
  claim if attempt.shift.mode == :day and attempt.kind != :linked {
    if is_all_in(@own_day, attempt.log()) { result is none }
  }

  if attempt.shift.mode == :rush { return none }
  saved = if attempt.is_linked() { try @linked_log(attempt.shift.number) } else { @own_day }
  log = attempt.log()
  if log.covers(saved) { return none }

  // An entry that no longer serves its car isn't progress, and mustn't hold up every later save.
  var newer = replay.catch_up(saved, attempt) else replay.resume(saved, attempt.is_linked())
  if log.covers(newer.log()) { return none }

  (was, now) = (attempt.shift.visit, newer.shift.visit.car)
  if (saved.number, saved.repeats) == (log.number, log.repeats) and now == was.car {
    replay.carry_over(was, edit newer.shift)
  }

  newer
}

fn Logbook.linked_log(self, number: ShiftNumber) -> DayLog? {
  log = try @linked_day
  if log.number == number { log } else { none }
}

pub fn Logbook.best_cents(self, mode: Mode) -> Int {
  match mode {
    :day => @best_day_cents
    :rush => @best_rush_cents
  }
}

fn Logbook.own_number(self, mode: Mode) -> ShiftNumber {
  match mode {
    :day => @own_day.number
    :rush => @rush_number
  }
}

// The player's own shift.
pub fn Logbook.resume(self, mode: Mode) -> Attempt {
  claim result.kind == :own

  match mode {
    :day => replay.resume(@own_day, is_linked: false)
    :rush => Attempt { shift: Shift(:rush, @rush_number) }
  }
}

pub fn Logbook.open_link(self, mode: Mode, number: ShiftNumber) -> Attempt {
  claim result.shift.number == number
  claim result.kind == if number == @own_number(mode) { :own } else { :linked }

  if number == @own_number(mode) { return @resume(mode) }
  if mode == :day and @linked_log(number) is some(log) {
    return replay.resume(log, is_linked: true)
  }

  Attempt { shift: Shift(mode, number), kind: :linked }
}
