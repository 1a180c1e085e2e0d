// A shift at the station: one car at the pump, the line behind it, and the receipts so far.
import ./cars { Mode, ShiftNumber }
import ./dictionary
import ./jobs { length_of, reached, serves }
import ./phrase { Key, Refusal }
import ./visit { Receipt, Visit }

// One more car than this blocks the street, which ends the shift.
pub const room_in_line = 5
const opening_line = 2

// While a car is paying, its receipt is showing and the next car hasn't pulled in.
pub type Stage = serving | paying | over

// What a typing key does, on the screen or the keyboard.
pub type Move = press(Key) | ring_up

pub type Shift {
  pub readonly mode: Mode,
  pub readonly number: ShiftNumber,
  pub readonly visit: Visit,
  pub readonly receipts: List<Receipt> = [],
  pub readonly line: Int = opening_line,
  pub readonly stage: Stage = :serving,
  // The seconds until the clock brings another car. A day shift has no clock, and a rush hour's
  // starts with the first letter.
  pub readonly countdown: Int? = none,
}
  // No car leaves the pump without its own receipt, and none pays twice.
  claim every place, receipt in @receipts { receipt.car.place == place }
  claim @receipts.size - 1 <= @visit.car.place <= @receipts.size
  claim if @stage == :serving { @visit.car.place == @receipts.size }
  claim if @stage == :paying { @visit.car.place == @receipts.size - 1 }
  claim if @stage == :paying { @receipts.last() is some(receipt) and receipt.is_for(@visit) }

  // Each car is the one that the shift's number deals, however the cars before it were served.
  claim @visit.car == cars.car_at(@mode, @number, @visit.car.place)
  claim every receipt in @receipts {
    receipt.car == cars.car_at(@mode, @number, receipt.car.place)
  }

  // Nobody is served while the street is blocked.
  claim @line >= 0 and (@stage != :serving or @line <= room_in_line)

  // A shift never ends early, and a day shift has no clock and no ninth car. The claims in this
  // file write their numbers out as README.md gives them, as a check on the constants.
  claim if @stage == :over { @line > 5 or (@mode == :day and @receipts.size == 8) }
  claim if @mode == :day { @countdown is none and @visit.car.place < 8 }
  claim if @countdown is some(seconds) { 1 <= seconds <= 45 }

pub fn Shift.new(mode: Mode, number: ShiftNumber) -> Shift {
  claim result.mode == mode and result.number == number and result.stage == :serving
  claim result.line == 2 and result.receipts.is_empty() and result.countdown is none

  Shift { mode, number, visit: Visit(cars.car_at(mode, number, 0)) }
}

// The line forgives one spare letter, and each one after that lets another car join it.
pub fn cars_drawn_by(spare_letters: Int) -> Int { max(spare_letters - 1, 0) }

// The same rule in full, for the claims that ringing up brings just the cars that were warned of.
pub spec fn cars_owed(visit: Visit) -> Int {
  spare = length_of(visit.phrase.typed_words()) - length_of(visit.first_shortest)
  if spare <= 1 { 0 } else { spare - 1 }
}

pub fn Shift.press(edit self, key: Key) -> Refusal? {
  // One keystroke advances each attendant by at most one letter, and never sends the car away.
  claim every job in @visit.car.order {
    reached(job, 0, @visit.phrase.typed()) <= reached(job, 0, (old @visit).phrase.typed()) + 1
  }

  claim @visit.car == (old @visit).car and @stage == old @stage

  // A letter that's accepted advances everyone who needs it next, and nobody else.
  claim if @stage == :serving and key is :letter(letter) and result is none {
    every job in @visit.car.order {
      spec before = reached(job, 0, (old @visit).phrase.typed())
      reached(job, 0, @visit.phrase.typed())
        == before + (if job.bytes.get(before) == letter { 1 } else { 0 })
    }
  }

  // While a car is being served, each key is typed just as it was pressed, or is rightly refused.
  claim if @stage == :serving {
    (result is none) == (old @visit).phrase.accepts(key)
      and if result is none {
        @visit.phrase.follows((old @visit).phrase, key)
      } else {
        identical(@visit, old @visit)
      }
  } else {
    identical(self, old self)
  }

  // Typing costs nothing and refunds nothing.
  claim @visit.hints == (old @visit).hints and @visit.coaching == (old @visit).coaching
  claim identical(self, Shift { ..old self, visit: @visit, countdown: @countdown })

  // A rush hour's first letter starts the clock, and no later key winds it back.
  claim if @mode == :rush and @stage == :serving and key is :letter(_) and old @countdown is none {
    @countdown == @arrival_gap()
  } else {
    @countdown == old @countdown
  }

  if @stage != :serving { return none }
  if @mode == :rush and @countdown is none and key is :letter(_) { @countdown = @arrival_gap() }
  @visit.press(key)
}

// The seconds between arrivals, which shrink with each car that's served.
fn Shift.arrival_gap(self) -> Int {
  claim result == if @receipts.size < 15 { 45 - 2 * @receipts.size } else { 15 }

  max(45 - 2 * @receipts.size, 15)
}

pub fn Shift.seconds_to_arrival(self) -> Int { @countdown else @arrival_gap() }

// The clock waits while the player reads a receipt.
pub fn Shift.is_clock_running(self) -> Bool { @countdown is not none and @stage == :serving }

pub fn Shift.pass_a_second(edit self) {
  // Time can make the line grow, but it never sends a car away.
  claim identical(@visit, old @visit) and identical(@receipts, old @receipts)
  claim @mode == old @mode and @number == old @number

  // The clock brings one car as it runs out, and then starts again.
  claim if old @stage == :serving and old @countdown is some(seconds) {
    if seconds > 1 {
      @countdown == seconds - 1 and @line == old @line
    } else {
      @countdown == @arrival_gap() and @line == old @line + 1
    }
  } else {
    identical(self, old self)
  }

  claim if old @stage == :serving {
    @stage == if @line > 5 { :over } else { :serving }
  }

  if not @is_clock_running() { return }
  if @countdown is some(seconds) and seconds > 1 {
    @countdown = seconds - 1
    return
  }

  @countdown = @arrival_gap()
  if @line == room_in_line { @stage = :over }
  @line += 1
}

pub fn Shift.take_hint(edit self) {
  // A hint types nothing for the player, and can't be taken once the car has paid.
  spec is_on_offer = old @stage == :serving and (old @visit).has_hint_left()
  claim @visit.hints == (old @visit).hints + (if is_on_offer { 1 } else { 0 })
  claim identical(@visit.phrase, (old @visit).phrase) and @visit.car == (old @visit).car
  claim @visit.coaching == (old @visit).coaching
  claim identical(self, Shift { ..old self, visit: @visit })

  if @stage == :serving { @visit.take_hint() }
}

// Buys the coach's next step.
pub fn Shift.take_coaching(edit self) {
  // It can't be bought once the car has paid.
  claim if @stage == :serving {
    @visit.coaching == if (old @visit).coaching == :off { :coach } else { :show_me }
  } else {
    identical(self, old self)
  }

  // It types nothing, changes no hint, and neither starts nor stops the clock.
  claim identical(@visit.phrase, (old @visit).phrase) and @visit.car == (old @visit).car
  claim @visit.hints == (old @visit).hints
  claim identical(self, Shift { ..old self, visit: @visit })

  if @stage == :serving { @visit.take_coaching() }
}

// Sends the car at the pump on its way. Returns false if it isn't ready to go.
pub fn Shift.ring_up(edit self) -> Bool {
  spec typed = (old @visit).phrase.typed_words()
  claim result == (old @stage == :serving and serves(typed, @visit.car.order, dictionary.words))
  claim if result { @receipts.size == old @receipts.size + 1 } else { identical(self, old self) }

  // The new receipt is for this car and what was typed, and the earlier ones stay as they were.
  claim if result {
    @stage == :paying and @receipts[old @receipts.size].is_for(old @visit)
  }

  claim every place, earlier in old @receipts { identical(@receipts[place], earlier) }
  claim identical(@visit, old @visit) and @countdown == old @countdown
  claim @mode == old @mode and @number == old @number

  // The best that a player can do never makes the line grow.
  claim if jobs.is_shortest(typed, @visit.car.order, dictionary.words) { @line == old @line }
  claim if result { @line == old @line + cars_owed(old @visit) }

  if @stage != :serving { return false }
  receipt = @visit.ring_up() else return false
  @line += cars_drawn_by(receipt.spare_letters())
  @receipts.push(receipt)
  @stage = :paying
  true
}

// The receipt that the player is reading, if any.
pub fn Shift.receipt_showing(self) -> read Receipt? {
  claim (result is not none) == (@stage == :paying)
  claim if result is some(receipt) { receipt.is_for(@visit) }

  if @stage == :paying { @receipts.last() } else { none }
}

// Puts the receipt away. The next car pulls in, straight off the street if nobody is waiting.
pub fn Shift.move_on(edit self) {
  claim @receipts == old @receipts

  // A car that hasn't paid stays at the pump, and the next one starts with nothing typed or bought.
  claim if old @stage != :paying { identical(self, old self) }
  claim if old @stage == :paying and @stage == :serving {
    @visit.phrase.typed_words().is_empty() and @visit.hints == 0 and @visit.coaching == :off
  }

  // The shift goes on, with one car fewer in line, unless the street is blocked or the day is done.
  claim if old @stage == :paying {
    if old @line > 5 or (@mode == :day and @receipts.size == 8) {
      identical(self, Shift { ..old self, stage: :over })
    } else {
      @stage == :serving and @line == max(old @line - 1, 0)
    }
  }

  claim @mode == old @mode and @number == old @number and @countdown == old @countdown

  if @stage != :paying { return }
  if @is_ending() {
    @stage = :over
    return
  }

  @visit = Visit(cars.car_at(@mode, @number, @receipts.size))
  @line = max(@line - 1, 0)
  @stage = :serving
}

// Whether the latest car to reach the pump has been rung up.
pub fn Shift.has_paid(self) -> Bool { @visit.car.place < @receipts.size }

// A hint or the coach gives away part of a shortest phrase, and a receipt all of it.
pub fn Shift.has_shown_an_answer(self) -> Bool {
  // It has just when this car has had help or been rung up, or isn't the first.
  claim result
    == (@visit.hints > 0 or @visit.coaching != :off or @has_paid() or @visit.car.place > 0)

  @visit.hints > 0 or @visit.coaching != :off or not @receipts.is_empty()
}

pub fn Shift.is_gridlocked(self) -> Bool { @line > room_in_line }

pub fn Shift.is_ending(self) -> Bool { @is_gridlocked() or @mode.cars == @receipts.size }

// How many cars the phrase would add to the line, if the car were rung up with no more letters.
pub fn Shift.cars_at_stake(self) -> Int {
  claim result == if @stage == :serving { cars_owed(@visit) } else { 0 }

  if @stage != :serving { return 0 }
  cars_drawn_by(@visit.spare_letters())
}

pub fn Shift.is_street_at_stake(self) -> Bool {
  claim if @stage == :serving { result == (@line + cars_owed(@visit) > 5) }

  @line + @cars_at_stake() > room_in_line
}

pub fn Shift.tip_cents(self) -> Int {
  claim 0 <= result <= 100 * @receipts.size

  @receipts.sum(receipt => receipt.tip_cents())
}
