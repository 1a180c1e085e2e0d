// The page's use of the logbook is tested in keeping.tests and two_tabs.tests.
import ./phrase { keys_for }

// The player's own first shift, after one car.
fn after_one_car(mode: Mode, text: Str) -> Attempt {
  var shift = Shift(mode, 1)
  for key in keys_for(text) { expect shift.press(key) is none }
  expect shift.ring_up()
  shift.move_on()
  Attempt { shift }
}

test "each mode has its own best" {
  var logbook = Logbook {}
  logbook.record(after_one_car(:day, "waiter oil"))
  logbook.record(after_one_car(:rush, "chef gains"))
  expect (logbook.best_cents(:day), logbook.best_cents(:rush)) == (75, 100)
}

test "a rush hour's cars are dealt again after a reload until it has shown an answer" {
  var logbook = Logbook {}
  logbook.record(Attempt { shift: Shift(:rush, 1) })
  expect logbook.resume(:rush).shift == Shift(:rush, 1)
  logbook.record(after_one_car(:rush, "chef gains"))
  expect logbook.resume(:rush).shift == Shift(:rush, 2)
}
