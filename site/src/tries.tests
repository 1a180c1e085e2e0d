// Several tries at one rush hour in one browser, and which of their cars raise the best.
import test_tabs { BrowserTab, css, open_tab }
import ./helpers { counts, ring_up, serve_car, type_keys }

with test_tabs

fn open_rush_hour() -> BrowserTab {
  tab = open_tab("/")
  tab.click("Rush hour")
  tab
}

fn tips_and_best(tab: BrowserTab) -> List<Text> { tab.texts(css(".summary dd"))[2..] }

test "my rush hour stops counting once another tab has shown its answers" {
  mine = open_rush_hour()
  early = if each(false, true) { some(open_rush_hour()) } else { none }
  serve_car(mine, "chef gains")
  other = early else open_tab("/?rush=1")
  serve_car(other, "chef gains")
  ring_up(other, "oil bolts seats")
  serve_car(mine, "boil seats")
  serve_car(mine, "oil spare soda wow wow")
  expect tips_and_best(mine) == ["$2.10", "$1.00"] and not counts(mine)
}

test "typing on a link to my rush hour changes nothing, and nor does my own hint" {
  mine = open_rush_hour()
  serve_car(mine, "chef gains")
  type_keys(open_tab("/?rush=1"), "chef")
  mine.click("Hint −20¢")
  serve_car(mine, "boil seats")
  serve_car(mine, "oil spare soda wow wow")
  expect tips_and_best(mine) == ["$1.90", "$1.90"] and counts(mine)
}

// A page that's waiting behind the Back button isn't told of what the link saves.
test "my rush hour stops counting after a link and Back too" {
  (mine, ahead) = (open_rush_hour(), open_tab("/?rush=1", browser: "ahead"))
  for tab in [mine, ahead] { serve_car(tab, "chef gains") }
  ahead.visit("/?rush=1")
  ahead.click("Hint −20¢")
  mine.store(:local, "logbook", ahead.stored(:local, "logbook"), is_heard: false)
  serve_car(mine, "boil seats")
  serve_car(mine, "oil spare soda wow wow")
  expect tips_and_best(mine) == ["$2.10", "$1.00"] and not counts(mine)
}
