// The exact text that this page saves, and what earlier pages saved.
import test_tabs { open_tab, wait }
import ./helpers { buy, coach_button, coaching, hint, hint_button, serve_car, standing, totals }

// This has a value in every field.
const saved_text = `{"day_number":1,"day_repeats":1,"day_entries":[{"phrase":"waiter oil","hints":1,"coaching":"off"}],"day_hints":2,"day_coaching":"coach","best_day_cents":10,"rush_number":2,"best_rush_cents":100,"linked_day":{"number":3,"repeats":0,"entries":[{"phrase":"fan mirror","hints":0,"coaching":"coach"}],"hints":1,"coaching":"off"},"seen_by_link":[["day",3]]}`

test "the saved text keeps its form" with test_tabs {
  set_time_limit(120s)
  tab = open_tab("/")
  serve_car(tab, "oil fair waters")
  tab.click("Try this one again")
  buy(tab, hint_button)
  serve_car(tab, "waiter oil")
  tab.click(hint_button)
  wait(1s)
  tab.click(hint_button)
  tab.click(coach_button)
  tab.click("Rush hour")
  serve_car(tab, "chef gains")
  tab.visit("/?day=3")
  tab.click(coach_button)
  serve_car(tab, "fan mirror")
  tab.click(hint_button)
  expect tab.stored(:local, "logbook") == saved_text
}

test "that text opens at the same cars, with their help and the best" with test_tabs {
  set_time_limit(120s)
  tab = open_tab("/")
  tab.store(:local, "logbook", saved_text)
  tab.reload()
  expect standing(tab) == "Shift 1, Car 2 of 8, Tips $0.55" and hint(tab) == "TR__ UN___"
  expect coaching(tab) == "9 from here, On track"
  serve_car(tab, "tune rims rinse wow")
  expect totals(tab)[2..] == ["$0.55", "$0.10"]
  tab.click("Rush hour")
  expect standing(tab).starts_with("Shift 2,")
  tab.visit("/?day=3")
  expect standing(tab) == "Shift 3, Car 2 of 8, Tips $0.50" and hint(tab) == "H__ S_____"
}

test "a game that was saved before links were kept apart opens, with its bests" with test_tabs {
  tab = open_tab("/")
  tab.store(
    :local,
    "logbook",
    `{"day_number":3,"day_entries":[{"phrase":"fan mirror","hints":1}],"best_day_cents":85,"rush_number":3,"best_rush_cents":725}`,
  )
  tab.reload()
  expect standing(tab) == "Shift 3, Car 2 of 8, Tips $0.80"
  tab.click("Rush hour")
  serve_car(tab, "valve axle wax wow")
  expect totals(tab) == ["1", "0", "$0.10", "$7.25"]
  tab.click("Day shift")
  serve_car(tab, "hose spare gas wow wow")
  expect totals(tab) == ["2", "1", "$0.90", "$0.90"]
}

test "a game that was saved before there was a coach opens, with no car coached" {
  logbook = json.decode<Logbook>(
    `{"day_number":1,"day_repeats":0,"day_entries":[{"phrase":"waiter oil","hints":1}],"day_hints":2,"best_day_cents":85,"rush_number":3,"best_rush_cents":725,"linked_day":{"number":3,"repeats":0,"entries":[{"phrase":"fan mirror","hints":0}],"hints":1},"seen_by_link":[["day",3]]}`
  )
  (own, linked) = (logbook.resume(:day).shift, logbook.open_link(:day, 3).shift)
  expect (own.tip_cents(), own.visit.hints, own.visit.coaching) == (55, 2, :off)
  expect (linked.tip_cents(), linked.visit.hints, linked.visit.coaching) == (100, 1, :off)
  expect (logbook.best_cents(:day), logbook.best_cents(:rush)) == (85, 725)
  expect logbook.spoiled == [(:day, 3)]
}
