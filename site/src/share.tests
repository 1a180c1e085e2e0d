import test_tabs { open_tab }
import ./helpers { jobs_wanted, perfect_day, serve_car, standing }

with test_tabs

test "a result has a square for each car, and a link to the same shift" {
  tab = open_tab("/")
  for phrase in ["ow a tiler", "trim sunset", "twig a brakes", "hose rims shine it at"] {
    serve_car(tab, phrase)
  }

  tab.click("Challenge a friend")
  lines = (tab.copied() else "").lines()
  expect lines[..2] == ["Full Service Typing: Day shift 1", "🟩🟨🟧🟥🚧 $2.35 in tips"]
  expect lines[2].starts_with("http") and lines[2].ends_with("/?day=1")
  expect tab.is_visible("Copied your result, with a link to the same cars.")
}

test "a whole day's result ends with a flag" {
  set_time_limit(120s)
  tab = open_tab("/")
  for phrase in perfect_day { serve_car(tab, phrase) }
  tab.click("Challenge a friend")
  expect (tab.copied() else "").lines()[1] == "🟩".repeat(8) + "🏁 $8.00 in tips"
}

test "a rush hour's result links to that rush hour, and the last shift is followed by the first" {
  tab = open_tab("/")
  tab.store(:local, "logbook", `{"rush_number": 999999}`)
  tab.visit("/?rush=999999")
  serve_car(tab, jobs_wanted(tab).lower_ascii() + " wow")
  tab.click("Challenge a friend")
  lines = (tab.copied() else "").lines()
  expect lines[0] == "Full Service Typing: Rush hour 999999" and lines[2].ends_with("/?rush=999999")
  tab.click("Next shift")
  expect standing(tab) == "Shift 1, Car 1, Tips $0.00, Next in 45s"
}
