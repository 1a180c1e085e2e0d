import json
import test_tabs { css, open_tab }
import ./helpers {
  buy, coaching, counts, hint, hint_button, jobs_wanted, ring_up, serve_car, standing, tip,
  tip_line, totals, type_keys, typed,
}

test "a reload brings back the day's tips, hints and line" with test_tabs {
  tab = open_tab("/")
  tab.click(hint_button)
  ring_up(tab, "waiter boil")
  tab.reload()
  expect standing(tab) == "Shift 1, Car 2 of 8, Tips $0.30" and tab.is_visible("2 of 5")
  expect jobs_wanted(tab) == "TUNE RIMS RINSE"
}

test "the best tips and the shift's number outlast the shift" with test_tabs {
  tab = open_tab("/")
  serve_car(tab, "waiter oil")
  serve_car(tab, "tune rims rinse it")
  tab.click("Try this one again")
  serve_car(tab, "oil fair waters")
  tab.reload()
  expect totals(tab) == ["1", "0", "$0.10", "$0.85"]
  tab.click("Next shift")
  tab.reload()
  expect standing(tab) == "Shift 2, Car 1 of 8, Tips $0.00"
}

test "a rush hour isn't resumed, and leaves the day shift alone" with test_tabs {
  tab = open_tab("/")
  serve_car(tab, "waiter oil")
  tab.click("Rush hour")
  serve_car(tab, "chef gains")
  tab.reload()
  expect standing(tab) == "Shift 1, Car 2 of 8, Tips $0.75"
  tab.click("Rush hour")
  expect standing(tab) == "Shift 2, Car 1, Tips $0.00, Next in 45s"
}

test "saved text that's damaged or made up serves no car" with test_tabs {
  saved = each(
    "not json",
    `{"day_number": -4}`,
    `{"day_entries": [{"phrase": "woaitelr", "hints": 0}]}`,
    `{"day_entries": [{"phrase": "waiter", "hints": 2}, {"phrase": "oil", "hints": 0}]}`,
    `{"day_entries": [{"phrase": "waiter", "hints": 0}], "day_hints": 2}`,
  )
  tab = open_tab("/")
  tab.store(:local, "logbook", saved)
  tab.reload()
  expect standing(tab) == "Shift 1, Car 1 of 8, Tips $0.00" and typed(tab) == ""
  expect hint(tab) is none
}

test "a tab drops its half-typed phrase only if the car has changed" with test_tabs {
  (first, second) = (open_tab("/"), open_tab("/"))
  type_keys(second, "oil fair ")
  first.click(hint_button)
  expect hint(second) == "O_ A T____"
  type_keys(second, "w")
  expect second.attribute(css(".slots"), "aria-label") == "Your phrase: oil fair w"
  serve_car(first, "ow a tiler")
  expect standing(second) == "Shift 1, Car 2 of 8, Tips $0.80" and typed(second) == ""
}

test "a day shift that's set aside follows another tab too" with test_tabs {
  (first, second) = (open_tab("/"), open_tab("/"))
  type_keys(second, "oil")
  second.click("Rush hour")
  first.click(hint_button)
  second.click("Day shift")
  expect typed(second) == "OIL" and hint(second) == "O_ A T____"
  second.click("Rush hour")
  serve_car(first, "ow a tiler")
  second.click("Day shift")
  expect standing(second) == "Shift 1, Car 2 of 8, Tips $0.80" and typed(second) == ""
}

test "a receipt stays up until another tab changes that shift, and the keys still work"
    with test_tabs {
  (first, second) = (open_tab("/"), open_tab("/"))
  ring_up(first, "ow a tiler")
  for address in ["/?rush=1", "/?day=3"] { open_tab(address).click(hint_button) }
  expect first.is_visible("Next car")
  serve_car(second, "trim unset")
  serve_car(first, "wig brakes")
  expect standing(second) == "Shift 1, Car 4 of 8, Tips $3.00"
}

test "a tab that missed a hint shows it before the car pays" with test_tabs {
  tab = open_tab("/")
  tab.store(:local, "logbook", `{"day_hints": 3}`, is_heard: false)
  ring_up(tab, "ow a tiler")
  expect hint(tab) == "OW A TIL__" and typed(tab) == "OWATILER"
  tab.press("enter")
  expect tip_line(tab) == ["Tip, less 3 hints", "$0.40"]
}

test "a tab that missed the coach shows it before the car pays" with test_tabs {
  (step, shown, paid) = each(("coach", "On track", "$0.50"), ("show_me", "Press Ring up", "$0.00"))
  tab = open_tab("/")
  tab.store(:local, "logbook", "\{\"day_coaching\": \"{step}\"}", is_heard: false)
  ring_up(tab, "ow a tiler")
  expect coaching(tab) == "8 from here, {shown}" and typed(tab) == "OWATILER"
  tab.press("enter")
  expect tip(tab) == paid
}

test "two tabs on different links each keep their own shift" with test_tabs {
  (first, second) = (open_tab("/?day=3"), open_tab("/?day=2"))
  serve_car(first, "fan mirror")
  serve_car(second, "pain tuner")
  expect standing(first) == "Shift 3, Car 2 of 8, Tips $1.00"
  expect standing(second) == "Shift 2, Car 2 of 8, Tips $1.00"
}

test "a saved car that no longer serves doesn't stop later ones from being saved" with test_tabs {
  tab = open_tab("/")
  entries = `[{"phrase": "waiter oil", "hints": 0}, {"phrase": "trimx unset", "hints": 0}]`
  tab.store(:local, "logbook", "\{\"day_entries\": {entries}}")
  tab.reload()
  serve_car(tab, "trim unset")
  tab.reload()
  expect standing(tab) == "Shift 1, Car 3 of 8, Tips $1.75"
}

// The player's own first shift, after one car.
fn after_one_car(mode: Mode, phrase: Str) -> Attempt {
  Attempt { shift: replay(Shift(mode, 1), [Entry { phrase, hints: 0 }]) }
}

test "each mode has its own best" {
  var logbook = Logbook {}
  logbook.record(after_one_car(:day, "waiter oil"))
  logbook.record(after_one_car(:rush, "chef gains"))
  expect (logbook.best_cents(:day), logbook.best_cents(:rush)) == (75, 100)
}

// How a car is served: with its benchmark, after some spare letters, hints and coaching.
data Service { spare: u8 where it <= 3, hints: HintCount, coaching: Coaching = :off }
type Services = List<Service> where it.size <= 8

fn play(number: ShiftNumber, services: [Service]) -> Shift {
  var shift = Shift(:day, number)
  for service in services {
    if shift.stage == :over { break }
    for _ in 0..service.hints { shift.take_hint() }
    for _ in 0..Int(service.coaching) { shift.take_coaching() }
    text = "a ".repeat(service.spare) + shift.visit.benchmark.join(" ")
    for key in phrase.keys_for(text) { expect shift.press(key) is none }
    expect shift.ring_up()
    shift.move_on()
  }

  shift
}

fn saved_and_resumed(shift: Shift) -> Shift {
  var logbook = Logbook { day_number: shift.number }
  logbook.record(Attempt { shift })
  json.decode<Logbook>(json.encode(logbook)).resume(:day).shift
}

test "a day shift comes back just as it was left" (
  number: ShiftNumber,
  services: Services,
  hints: HintCount,
  coaching: Coaching,
) {
  set_time_limit(120s)
  var shift = play(number, services)
  for _ in 0..hints { shift.take_hint() }
  for _ in 0..Int(coaching) { shift.take_coaching() }
  resumed = saved_and_resumed(shift)
  expect resumed.receipts == shift.receipts and resumed.visit.car == shift.visit.car
  expect resumed.visit.hints == shift.visit.hints and resumed.visit.coaching == shift.visit.coaching
  expect (resumed.number, resumed.line, resumed.stage) == (number, shift.line, shift.stage)
}

test "a shift that's behind catches up to just what a reload would bring back" {
  set_time_limit(120s)
  (hints, is_paying) = each((0, false), (1, false), (1, true))
  served = each(0..3)
  services = List.filled(3, Service { spare: 2, hints: 1 })
  var shift = play(12, services[..served]), ahead = play(12, services)
  ahead.take_hint()
  if hints == 1 { shift.take_hint() }
  for key in phrase.keys_for("a a " + shift.visit.benchmark.join(" ")) { _ = shift.press(key) }
  if is_paying { expect shift.ring_up() }
  log = Attempt { shift: ahead }.log()
  expect log.catch_up(Attempt { shift }) == log.resume(is_linked: false)
}

test "a whole day comes back finished, and an entry too many adds no car" {
  set_time_limit(120s)
  shift = play(12, List.filled_by(8, place => Service { spare: 1, hints: HintCount(place % 4) }))
  expect shift.stage == :over and saved_and_resumed(shift) == shift

  var logbook = Logbook { day_number: 12 }
  logbook.record(Attempt { shift })
  logbook.day_entries.push(copy logbook.day_entries[7])
  expect logbook.resume(:day).shift == shift
}

test "a rush hour's cars are kept for the next visit until it has shown an answer" {
  var logbook = Logbook {}
  logbook.record(Attempt { shift: Shift(:rush, 1) })
  expect logbook.resume(:rush).shift == Shift(:rush, 1)
  logbook.record(after_one_car(:rush, "chef gains"))
  expect logbook.resume(:rush).shift == Shift(:rush, 2)
}

test "a second tab follows the first, and adds to its cars" with test_tabs {
  (first, second) = (open_tab("/"), open_tab("/"))
  serve_car(first, "ow a tiler")
  serve_car(first, "trim unset")
  expect standing(second) == "Shift 1, Car 3 of 8, Tips $2.00"
  serve_car(second, "wig brakes")
  for tab in [first, second] {
    tab.reload()
    expect standing(tab) == "Shift 1, Car 4 of 8, Tips $3.00"
  }
}

test "an older rush hour plays on in its tab, and never sets the number back" with test_tabs {
  (older, newer) = (open_tab("/?rush=1"), open_tab("/"))
  serve_car(older, "chef gains")
  type_keys(older, "boil")
  newer.click("Rush hour")
  newer.click(hint_button)
  serve_car(older, " seats")
  expect standing(older).starts_with("Shift 1, Car 3, Tips $2.00")
  serve_car(older, jobs_wanted(older).lower_ascii() + " wow wow")
  older.click(each("Next shift", "Try this one again"))
  newer.reload()
  newer.click("Rush hour")
  expect standing(newer).starts_with("Shift 3, Car 1,")
}

test "the linked day shift that's kept is the last one played, and not just opened" with test_tabs {
  tab = open_tab("/?day=3")
  ring_up(tab, "fan mirror")
  tab.visit("/?day=2")
  type_keys(tab, "pain tuner")
  tab.visit("/?day=3")
  expect standing(tab) == "Shift 3, Car 2 of 8, Tips $1.00"
  tab.visit("/?day=2")
  ring_up(tab, "pain tuner")
  tab.reload()
  expect standing(tab) == "Shift 2, Car 2 of 8, Tips $1.00"
  tab.visit("/?day=3")
  expect standing(tab) == "Shift 3, Car 1 of 8, Tips $0.00"
}

test "the summary shows the best tips of its own mode" with test_tabs {
  tab = open_tab("/")
  serve_car(tab, "ow a tiler")
  tab.click("Rush hour")
  serve_car(tab, "fan chains gas wow")
  expect totals(tab) == ["1", "0", "$0.10", "$0.10"]
}

test "the game goes on when the browser has no room to save it" with test_tabs {
  tab = open_tab("/")
  tab.set_storage_full(true)
  serve_car(tab, "waiter oil")
  expect standing(tab) == "Shift 1, Car 2 of 8, Tips $0.75"
  serve_car(tab, "tune rims rinse it")
  expect totals(tab) == ["2", "0", "$0.85", "$0.85"]
  tab.click("Try this one again")
  serve_car(tab, "oil fair waters")
  tab.click("Next shift")
  serve_car(tab, "pain tuner")
  expect standing(tab) == "Shift 2, Car 2 of 8, Tips $1.00"
  tab.set_storage_full(false)
  tab.click(hint_button)
  tab.reload()
  expect standing(tab) == "Shift 2, Car 2 of 8, Tips $1.00"
}

test "a reload keeps the hints, with their letters and their cost" with test_tabs {
  tab = open_tab("/")
  for _ in 0..3 { buy(tab, hint_button) }
  type_keys(tab, "ow a")
  tab.reload()
  expect hint(tab) == "OW A TIL__" and typed(tab) == ""
  ring_up(tab, "ow a tiler")
  expect tip_line(tab) == ["Tip, less 3 hints", "$0.40"]
}

test "a rush hour that has shown a hint isn't dealt again" with test_tabs {
  tab = open_tab(each("/", "/?rush=1"))
  tab.click("Rush hour")
  tab.click(hint_button)
  tab.reload()
  tab.click("Rush hour")
  expect standing(tab) == "Shift 2, Car 1, Tips $0.00, Next in 45s"
}

test "of two tabs with one rush hour, the first to show an answer counts until the other does"
    with test_tabs {
  (first, second) = (open_tab("/?rush=1"), open_tab("/?rush=1"))
  first.click(hint_button)
  serve_car(first, "chef gains")
  serve_car(second, "chef gains")
  serve_car(second, "oil bolts seats wow")
  expect totals(second) == ["2", "1", "$1.10", "$0.80"] and not counts(second)
  serve_car(first, "oil bolts seats wow")
  expect totals(first) == ["2", "1", "$0.90", "$0.80"] and not counts(first)
}

test "a game that was saved before links were kept apart opens, with its bests" with test_tabs {
  tab = open_tab("/")
  tab.store(
    :local,
    "logbook",
    `{"day_number":3,"day_entries":[{"phrase":"fan mirror","hints":1}],"best_day_cents":85,"rush_number":3,"best_rush_cents":725}`,
  )
  tab.reload()
  expect standing(tab) == "Shift 3, Car 2 of 8, Tips $0.80"
  tab.click("Rush hour")
  serve_car(tab, "valve axle wax wow")
  expect totals(tab) == ["1", "0", "$0.10", "$7.25"]
  tab.click("Day shift")
  serve_car(tab, "hose spare gas wow wow")
  expect totals(tab) == ["2", "1", "$0.90", "$0.90"]
}

fn first_car_with(hints: HintCount, coaching: Coaching) -> Attempt {
  var shift = Shift(:day, 1)
  take_help_up_to(edit shift, hints, coaching)
  Attempt { shift }
}

test "of two tabs at one car, neither loses a hint or a step of coaching to the other" {
  set_time_limit(120s)
  helps: List<(HintCount, Coaching)> = [
    (0, :off), (1, :off), (0, :coach), (2, :coach), (1, :show_me),
  ]
  (saved, late) = (each(helps), each(helps))
  var logbook = Logbook {}
  logbook.record(first_car_with(saved.0, saved.1))
  behind = first_car_with(late.0, late.1)
  logbook.record(behind)
  expect logbook.day_hints >= saved.0 and Int(logbook.day_coaching) >= Int(saved.1)

  logbook.record(logbook.newer_than(behind) else behind)
  expect logbook.day_hints == max(saved.0, late.0)
  expect Int(logbook.day_coaching) == max(Int(saved.1), Int(late.1))
}

test "a game that was saved before there was a coach opens, with no car coached" {
  logbook = json.decode<Logbook>(
    `{"day_number":1,"day_repeats":0,"day_entries":[{"phrase":"waiter oil","hints":1}],"day_hints":2,"best_day_cents":85,"rush_number":3,"best_rush_cents":725,"linked_day":{"number":3,"repeats":0,"entries":[{"phrase":"fan mirror","hints":0}],"hints":1},"seen_by_link":[["day",3]]}`
  )
  (own, linked) = (logbook.resume(:day).shift, logbook.open_link(:day, 3).shift)
  expect (own.tip_cents(), own.visit.hints, own.visit.coaching) == (55, 2, :off)
  expect (linked.tip_cents(), linked.visit.hints, linked.visit.coaching) == (100, 1, :off)
  expect (logbook.best_cents(:day), logbook.best_cents(:rush)) == (85, 725)
  expect logbook.spoiled == [(:day, 3)]
}
