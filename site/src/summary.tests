import test_tabs { css, open_tab }
import ./helpers {
  buy, counts, hint_button, jobs_wanted, note, perfect_day, ring_up, serve_car, standing, totals,
}

with test_tabs

test "a whole day ends at closing time, with its totals" {
  set_time_limit(120s)
  tab = open_tab("/")
  expect standing(tab) == "Shift 1, Car 1 of 8, Tips $0.00"
  serve_car(tab, "waiter boil")
  expect standing(tab) == "Shift 1, Car 2 of 8, Tips $0.50"
  serve_car(tab, "trim sunset")
  for phrase in perfect_day[2..] { serve_car(tab, phrase) }
  tab.press("enter")
  expect tab.texts(css("h2")) == ["Closing time!"] and tab.is_visible("CLOSED")
  expect totals(tab) == ["8", "6", "$7.25", "$7.25"]
  expect standing(tab) == "Shift 1, Car 8 of 8, Tips $7.25"

  tab.click("Next shift")
  expect standing(tab) == "Shift 2, Car 1 of 8, Tips $0.00" and jobs_wanted(tab) != "OIL AIR WATER"
}

test "typing the jobs out ends in gridlock, and the shift can be tried again" {
  tab = open_tab("/")
  serve_car(tab, "oil air water")
  serve_car(tab, "tune rims rinse")
  expect tab.texts(css("h2")) == ["Gridlock!"] and tab.count(css(".waiting")) == 6
  expect tab.texts(css(".ledger td")) == [
    "1", "OIL, AIR, WATER", "OIL AIR WATER", "OW A TILER", "3", "$0.25",
    "2", "TUNE, RIMS, RINSE", "TUNE RIMS RINSE", "TRIM UNSET", "4", "$0.10",
  ]

  tab.click("Try this one again")
  expect standing(tab) == "Shift 1, Car 1 of 8, Tips $0.00" and jobs_wanted(tab) == "OIL AIR WATER"
  expect tab.count(css(".waiting")) == 2
}

test "the ledger shows what each receipt showed, with or without a reload" {
  tab = open_tab("/")
  serve_car(tab, "waiter oil")
  serve_car(tab, "trim unset")
  if each(true, false) { tab.reload() }
  serve_car(tab, "wig brakes wow wow wow")
  for _ in 0..2 {
    expect tab.texts(css(".ledger td:nth-child(4)")) == ["OW A TILER", "RIM TUNS BE", "WIG BRAKES"]
    expect totals(tab) == ["3", "1", "$1.85", "$1.85"]
    tab.click("Challenge a friend")
    expect (tab.copied() else "").lines()[1] == "🟨🟩🟥🚧 $1.85 in tips"
    tab.reload()
  }
}

test "hints come off the ledger's tips, but add no cars and don't spoil a perfect phrase" {
  tab = open_tab("/?day=3")
  for _ in 0..2 { buy(tab, hint_button) }
  ring_up(tab, "fan mirror")
  expect tab.texts(css("#outcome p")) == ["No phrase is shorter. Nobody joined the line for that."]
  tab.click("Next car")
  serve_car(tab, jobs_wanted(tab).lower_ascii() + " wow")
  expect totals(tab) == ["2", "1", "$0.70", "$0.00"]
  expect tab.texts(css(".ledger td:last-child")) == ["$0.60", "$0.10"]

  tab.click("Try this one again")
  expect standing(tab) == "Shift 3, Car 1 of 8, Tips $0.00" and jobs_wanted(tab) == "FAN AIR MIRROR"
}

test "a repeated shift pays tips but leaves the best alone, even after a reload" {
  tab = open_tab("/")
  serve_car(tab, "oil fair waters")
  expect totals(tab) == ["1", "0", "$0.10", "$0.10"] and counts(tab)
  tab.click("Try this one again")
  serve_car(tab, "ow a tiler")
  tab.reload()
  serve_car(tab, "tune rims rinse it")
  expect totals(tab) == ["2", "1", "$1.10", "$0.10"] and not counts(tab)
  tab.click("Next shift")
  serve_car(tab, "pain tuner")
  serve_car(tab, "oil spare soda wow wow")
  expect totals(tab) == ["2", "1", "$1.10", "$1.10"] and counts(tab)
}

test "a linked shift pays tips but leaves the best alone" {
  tab = open_tab("/?rush=3")
  serve_car(tab, "valve axle wax wow")
  expect totals(tab) == ["1", "0", "$0.10", "$0.00"] and not counts(tab)
}

test "a link's summary says why it doesn't count, and so does my own shift's with that number" {
  tab = open_tab("/?day=2")
  serve_car(tab, "tune air paint wow wow")
  expect note(tab) == "This shift doesn't count toward your best, since it came from a link."
  tab.click("Back to my shift")
  serve_car(tab, "oil fair waters")
  tab.click("Next shift")
  serve_car(tab, "pain tuner")
  serve_car(tab, "oil spare soda wow wow")
  expect totals(tab)[2..] == ["$1.10", "$0.10"]
  expect note(tab)
    == "This shift doesn't count toward your best, since it wasn't your first try at it."
}
