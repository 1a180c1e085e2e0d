import test_tabs { BrowserTab, css, open_tab }
import ./helpers { type_keys }

with test_tabs

fn line(tab: BrowserTab) -> (Int, List<Text>) {
  (tab.count(css(".waiting")), tab.texts(css(".line-sign .count")))
}

test "the picture shows the line, the spaces that are at stake, and the car leaving" {
  tab = open_tab("/")
  expect tab.attribute(css(".scene svg"), "aria-label")
    == "A sedan at the pump wants oil, air, water, with 2 cars in line"
  expect line(tab) == (2, ["2 of 5"]) and tab.count(css(".at-stake")) == 0

  type_keys(tab, "oil air water")
  expect line(tab) == (2, ["2 of 5"]) and tab.count(css(".at-stake")) == 2
  expect tab.count(css(".at-pump .paint-cherry")) == 1

  tab.press("enter")
  expect line(tab) == (4, ["4 of 5"]) and tab.count(css(".at-pump, .at-stake")) == 0

  tab.press("enter")
  expect line(tab) == (3, ["3 of 5"]) and tab.count(css(".at-pump .paint-mint")) == 1
}

test "each attendant calls for their next letter, and waves when they're done" {
  tab = open_tab("/")
  expect tab.texts(css(".bubble text")) == ["O", "A", "W"]
  type_keys(tab, "wai")
  expect tab.texts(css(".bubble text")) == ["O", "R", "T"]
  type_keys(tab, "ver")
  expect tab.texts(css(".bubble text")) == ["O", "T"]
  expect tab.count(css(".waving")) == 1 and tab.count(css(".crew-dot .waving")) == 1
}
