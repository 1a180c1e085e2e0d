import test_tabs { css, open_tab }
import ./helpers { jobs_wanted, ring_up, serve_car, standing, type_keys, typed }

test "a reload brings back the day's tips, hints and line" with test_tabs {
  tab = open_tab("/")
  tab.click("Hint −20¢")
  ring_up(tab, "waiter boil")
  tab.reload()
  expect standing(tab) == "Shift 1, Car 2 of 8, Tips $0.30" and tab.is_visible("2 of 5")
  expect jobs_wanted(tab) == "TUNE RIMS RINSE"
}

test "the best tips and the shift's number outlast the shift" with test_tabs {
  tab = open_tab("/")
  serve_car(tab, "waiter oil")
  serve_car(tab, "tune rims rinse it")
  tab.click("Try this one again")
  serve_car(tab, "oil fair waters")
  tab.reload()
  expect tab.texts(css(".summary dd")) == ["1", "0", "$0.10", "$0.85"]
  tab.click("Next shift")
  tab.reload()
  expect standing(tab) == "Shift 2, Car 1 of 8, Tips $0.00"
}

test "a rush hour isn't resumed, and leaves the day shift alone" with test_tabs {
  tab = open_tab("/")
  serve_car(tab, "waiter oil")
  tab.click("Rush hour")
  serve_car(tab, "chef gains")
  tab.reload()
  expect standing(tab) == "Shift 1, Car 2 of 8, Tips $0.75"
  tab.click("Rush hour")
  expect standing(tab) == "Shift 2, Car 1, Tips $0.00, Next in 45s"
}

test "saved text that's damaged or made up serves no car" with test_tabs {
  saved = each(
    "not json",
    `{"day_number": -4}`,
    `{"day_entries": [{"phrase": "woaitelr", "hints": 0}]}`,
    `{"day_entries": [{"phrase": "waiter", "hints": 2}, {"phrase": "oil", "hints": 0}]}`,
  )
  tab = open_tab("/")
  tab.store(:local, "logbook", saved)
  tab.reload()
  expect standing(tab) == "Shift 1, Car 1 of 8, Tips $0.00" and typed(tab) == ""
  expect tab.texts(css(".hint span")).is_empty()
}

test "two tabs that play at once keep their own shifts, and the better tips" with test_tabs {
  (first, second) = (open_tab("/"), open_tab("/"))
  type_keys(second, "oil fair")
  serve_car(first, "ow a tiler")
  serve_car(second, " waters")
  expect standing(first) == "Shift 1, Car 2 of 8, Tips $1.00"
  expect second.texts(css(".summary dd")) == ["1", "0", "$0.10", "$1.00"]
}

test "each mode has its own best" {
  var logbook = Logbook {}
  logbook.record(replay(Shift(:day, 1), [Entry { phrase: "waiter oil", hints: 0 }]))
  logbook.record(replay(Shift(:rush, 1), [Entry { phrase: "chef gains", hints: 0 }]))
  expect (logbook.best_cents(:day), logbook.best_cents(:rush)) == (75, 100)
}
