import ./helpers { perfect_day }
import ./phrase { keys_for }

fn enter(edit shift: Shift, text: Str) {
  for key in keys_for(text) { expect shift.press(key) is none }
}

fn serve(edit shift: Shift, text: Str) {
  enter(edit shift, text)
  expect shift.ring_up()
  shift.move_on()
}

fn plainly(shift: Shift) -> Text { shift.visit.car.order.join(" ") }

test "each spare letter after the first brings a car" {
  (text, line) =
    each(("ow a tiler", 2), ("waiter oil", 2), ("waiter boil", 3), ("oil air water", 4))
  var shift = Shift(:day, 1)
  enter(edit shift, text)
  expect shift.line == 2 and shift.cars_at_stake() == line - 2
  expect shift.ring_up()
  expect shift.line == line and shift.cars_at_stake() == 0
  shift.move_on()
  expect shift.line == line - 1
}

test "a perfect day empties the line, and ends after eight cars" {
  var shift = Shift(:day, 1)
  for text in perfect_day {
    expect shift.stage == :serving
    serve(edit shift, text)
  }

  expect shift.stage == :over and not shift.is_gridlocked()
  expect shift.line == 0 and shift.tip_cents() == 800
}

test "five cars fit in the line, and a sixth ends the shift" {
  var shift = Shift(:day, 1)
  serve(edit shift, "oil air waters")
  expect shift.stage == :serving and shift.line == 4
  serve(edit shift, "tune rim rinse")
  expect shift.stage == :over and shift.is_gridlocked() and shift.line == 6
}

test "typing the jobs out never gets through a day" {
  var shift = Shift(:day, each(1, 2, 999_999))
  while shift.stage == :serving { serve(edit shift, plainly(shift)) }
  expect shift.is_gridlocked() and shift.receipts.size <= 3
}

test "a car can't be skipped, rung up twice or typed at once it has paid" {
  var shift = Shift(:day, 1)
  shift.move_on()
  expect not shift.ring_up() and shift == Shift(:day, 1)
  enter(edit shift, "waiter oil")
  expect shift.ring_up()
  paid = copy shift
  expect not shift.ring_up() and shift.press(:clear) is none and shift == paid
}

test "the car at the front of the line is the one that pulls in" {
  var shift = Shift(:day, 1)
  next = cars.look_at(1, 1)
  serve(edit shift, "waiter oil")
  expect shift.visit.car.look == next
}

test "a day shift has no clock" {
  var shift = Shift(:day, 1)
  enter(edit shift, "oil")
  for _ in 0..500 { shift.pass_a_second() }
  expect shift.line == 2 and not shift.is_clock_running()
}

test "a rush hour has no last car, and its cars come faster down to one in 15 seconds" {
  var shift = Shift(:rush, 1), gaps = List<Int>()
  for _ in 0..18 {
    gaps.push(shift.arrival_gap())
    serve(edit shift, shift.visit.first_shortest.join(" "))
  }

  expect shift.stage == :serving and gaps[..3] == [45, 43, 41] and gaps[14..] == [17, 15, 15, 15]
}

test "the coach is for one car, and can't be bought once that has paid" {
  var shift = Shift(:day, 1)
  shift.take_coaching()
  enter(edit shift, "waiter boil")
  expect shift.ring_up() and shift.line == 3
  shift.take_coaching()
  expect shift.visit.coaching == :coach and shift.receipts[0].coaching == :coach
  shift.move_on()
  expect shift.visit.coaching == :off
}
