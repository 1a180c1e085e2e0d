import json
import ./cars { ShiftNumber }
import ./logbook { Logbook }

// How a car is served: with its shortest phrase, after some spare letters, hints and coaching.
data Service { spare: u8 where it <= 3, hints: HintCount, coaching: Coaching = :off }
type Services = List<Service> where it.size <= 8

fn play(number: ShiftNumber, services: [Service]) -> Shift {
  var shift = Shift(:day, number)
  for service in services {
    if shift.stage == :over { break }
    for _ in 0..service.hints { shift.take_hint() }
    for _ in 0..Int(service.coaching) { shift.take_coaching() }
    text = "a ".repeat(service.spare) + shift.visit.first_shortest.join(" ")
    for key in phrase.keys_for(text) { expect shift.press(key) is none }
    expect shift.ring_up()
    shift.move_on()
  }

  shift
}

fn saved_and_resumed(shift: Shift) -> Shift {
  var logbook = Logbook { own_day: DayLog { number: shift.number } }
  logbook.record(Attempt { shift })
  json.decode<Logbook>(json.encode(logbook)).resume(:day).shift
}

test "a day shift comes back just as it was left" (
  number: ShiftNumber,
  services: Services,
  hints: HintCount,
  coaching: Coaching,
) {
  set_time_limit(120s)
  var shift = play(number, services)
  for _ in 0..hints { shift.take_hint() }
  for _ in 0..Int(coaching) { shift.take_coaching() }
  resumed = saved_and_resumed(shift)
  expect resumed.receipts == shift.receipts and resumed.visit.car == shift.visit.car
  expect resumed.visit.hints == shift.visit.hints and resumed.visit.coaching == shift.visit.coaching
  expect (resumed.number, resumed.line, resumed.stage) == (number, shift.line, shift.stage)
}

test "a shift that's behind catches up to just what a reload would bring back" {
  set_time_limit(120s)
  (hints, is_paying) = each((0, false), (1, false), (1, true))
  served = each(0..3)
  services = List.filled(3, Service { spare: 2, hints: 1 })
  var shift = play(12, services[..served]), ahead = play(12, services)
  ahead.take_hint()
  if hints == 1 { shift.take_hint() }
  for key in phrase.keys_for("a a " + shift.visit.first_shortest.join(" ")) { _ = shift.press(key) }
  if is_paying { expect shift.ring_up() }
  log = Attempt { shift: ahead }.log()
  expect catch_up(log, Attempt { shift }) == resume(log, is_linked: false)
}

test "a whole day comes back finished, and an entry too many adds no car" {
  set_time_limit(120s)
  shift = play(12, List.filled_by(8, place => Service { spare: 1, hints: HintCount(place % 4) }))
  expect shift.stage == :over and saved_and_resumed(shift) == shift

  var logbook = Logbook { own_day: DayLog { number: 12 } }
  logbook.record(Attempt { shift })
  logbook.own_day.entries.push(copy logbook.own_day.entries[7])
  expect logbook.resume(:day).shift == shift
}
