import test_tabs { BrowserTab, css, open_tab, wait }
import ./helpers { ring_up, type_keys }

with test_tabs

fn line(tab: BrowserTab) -> (Int, List<Text>) {
  (tab.count(css(".waiting")), tab.texts(css(".line-sign .count")))
}

test "the picture shows the line, the spaces that are at stake, and the car leaving" {
  tab = open_tab("/")
  expect tab.attribute(css(".scene svg"), "aria-label")
    == "A sedan at the pump wants oil, air, water, with 2 cars in line"
  expect line(tab) == (2, ["2 of 5"]) and tab.count(css(".at-stake")) == 0

  type_keys(tab, "oil air water")
  expect line(tab) == (2, ["2 of 5"]) and tab.count(css(".at-stake")) == 2
  expect tab.count(css(".at-pump .paint-cherry")) == 1

  tab.press("enter")
  expect line(tab) == (4, ["4 of 5"]) and tab.count(css(".at-pump, .at-stake")) == 0

  tab.press("enter")
  expect line(tab) == (3, ["3 of 5"]) and tab.count(css(".at-pump .paint-mint")) == 1
}

test "each attendant calls for their next letter, and waves when they're done" {
  tab = open_tab("/")
  expect tab.texts(css(".bubble text")) == ["O", "A", "W"]
  type_keys(tab, "wai")
  expect tab.texts(css(".bubble text")) == ["O", "R", "T"]
  type_keys(tab, "ver")
  expect tab.texts(css(".bubble text")) == ["O", "T"]
  expect tab.count(css(".waving")) == 1 and tab.count(css(".crew-dot .waving")) == 1
}

test "the cars stand in order, and each one moves up when the car at the pump drives off" {
  set_time_limit(120s)
  tab = open_tab("/")
  wait(3s)
  red = tab.bounding_box(css(".paint-cherry"))
  green = tab.bounding_box(css(".paint-mint"))
  yellow = tab.bounding_box(css(".paint-butter"))
  expect 0.0 < red.x and red.x + red.width < green.x and green.x + green.width < yellow.x

  type_keys(tab, "waiter oil")
  tab.press("enter")
  wait(3s)
  expect tab.bounding_box(css(".paint-cherry")).x < -red.width

  tab.press("enter")
  wait(3s)
  expect (tab.bounding_box(css(".paint-mint")).x - red.x).abs() < 1.0
  expect (tab.bounding_box(css(".paint-butter")).x - green.x).abs() < 1.0
}

test "the spaces that are at stake are the ones behind the line" {
  tab = open_tab("/")
  type_keys(tab, "oil air water")
  spaces = [1, 2, 3, 4, 5].map(n => tab.count(css("rect.space[x='{space_x(n) - 52}'].at-stake")))
  expect spaces == [0, 0, 1, 1, 0]
}

test "the car that's drawn at the pump is the shift's own" {
  tab = open_tab("/?day=3")
  expect tab.attribute(css(".scene svg"), "aria-label")
    == "A wagon at the pump wants fan, air, mirror, with 2 cars in line"
  expect tab.count(css(".at-pump .paint-mint")) == 1
}

test "the sign reads JAMMED at gridlock, and the receipt still counts the cars" {
  tab = open_tab("/")
  type_keys(tab, "oil air water wow wow wow wow a")
  tab.press("enter")
  expect line(tab) == (17, ["JAMMED"])
  expect tab.has_text(css("#outcome p"), "15 more cars joined the line")
}

test "JAMMED fits on its sign" {
  tab = open_tab("/")
  ring_up(tab, "oil fair waters")
  expect line(tab) == (6, ["JAMMED"])
  board = tab.bounding_box(css(".line-sign .signboard"))
  expect tab.bounding_box(css(".line-sign .count")).width < board.width
}
