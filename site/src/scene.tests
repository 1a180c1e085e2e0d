import test_tabs { BrowserTab, css, open_tab }
import ./helpers { type_keys }

with test_tabs

fn line(tab: BrowserTab) -> (Int, List<Text>) {
  (tab.count(css(".waiting")), tab.texts(css(".line-sign .count")))
}

test "the picture shows the line, the spaces that are at stake, and the car leaving" {
  tab = open_tab("/")
  expect tab.attribute(css(".scene svg"), "aria-label")
    == "A sedan at the pump wants oil, air, water, with 2 cars in line"
  expect line(tab) == (2, ["2 of 5"]) and tab.count(css(".at-stake")) == 0

  type_keys(tab, "oil air water")
  expect line(tab) == (2, ["2 of 5"]) and tab.count(css(".at-stake")) == 2
  expect tab.count(css(".at-pump .paint-cherry")) == 1

  tab.press("enter")
  expect line(tab) == (4, ["4 of 5"]) and tab.count(css(".at-pump, .at-stake")) == 0

  tab.press("enter")
  expect line(tab) == (3, ["3 of 5"]) and tab.count(css(".at-pump .paint-mint")) == 1
}
