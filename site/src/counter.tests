import test_tabs { BrowserTab, css, open_tab }
import ./helpers { perfect_day, serve_car }

with test_tabs

// No order has a longer hint than the last car of day shift 1.
fn open_longest_hint() -> BrowserTab {
  tab = open_tab("/")
  for phrase in perfect_day[..7] { serve_car(tab, phrase) }
  tab.click("Hint −20¢")
  expect tab.texts(css(".hint span")) == ["C___ S___ R____"]
  tab
}

test "a long hint doesn't cover the shortest count on a narrow phone" {
  set_time_limit(120s)
  tab = open_longest_hint()
  tab.resize(320, 640)
  shortest = tab.bounding_box(css(".tally", text: "13 shortest"))
  expect not tab.bounding_box(css(".hint span")).overlaps(shortest)
}
