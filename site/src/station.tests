import test_tabs { BrowserTab, css, open_tab, wait }
import ./helpers { advice, jobs_wanted, standing, type_keys, typed }

with test_tabs

fn open_rush_hour() -> BrowserTab {
  tab = open_tab("/")
  tab.click("Rush hour")
  tab
}

fn signs(tab: BrowserTab) -> List<Text> {
  tab.texts(css(".line-sign .count, .clock-sign .seconds"))
}

test "rush hour's clock starts with the first letter, and then brings a car every 45 seconds" {
  tab = open_rush_hour()
  wait(100s)
  expect signs(tab) == ["2 of 5", "45s"]
    and advice(tab).ends_with("It starts with your first letter.")
  type_keys(tab, "a")
  wait(44500ms)
  expect signs(tab) == ["2 of 5", "1s"]
    and standing(tab) == "Shift 1, Car 1, Tips $0.00, Next in 1s"
  wait(1s)
  expect signs(tab) == ["3 of 5", "45s"]
}

test "the clock ends the shift at the sixth car, and the unserved car stays at the pump" {
  tab = open_rush_hour()
  type_keys(tab, "a")
  wait(179500ms)
  expect signs(tab) == ["5 of 5", "1s"] and typed(tab) == "A"
  wait(1s)
  expect tab.texts(css("h2")) == ["Gridlock!"] and tab.is_visible("No car was served.")
  expect tab.count(css(".at-pump")) == 1
    and tab.texts(css(".summary dd")) == ["0", "0", "$0.00", "$0.00"]
}

test "the clock waits for a receipt, for a hidden tab and for the other mode" {
  tab = open_rush_hour()
  helpers.ring_up(tab, jobs_wanted(tab).lower_ascii())
  wait(60s)
  tab.click("Next car")
  tab.hide()
  wait(60s)
  tab.show()
  tab.click("Day shift")
  wait(60s)
  tab.click("Rush hour")
  wait(3500ms)
  expect signs(tab)[1] == "42s"
}

test "each mode keeps its phrase while the other is showing" {
  tab = open_tab("/")
  type_keys(tab, "wait")
  tab.click("Rush hour")
  expect typed(tab) == "" and jobs_wanted(tab) != "OIL AIR WATER"
  type_keys(tab, "a b")
  tab.click("Day shift")
  tab.click("Day shift")
  expect typed(tab) == "WAIT" and jobs_wanted(tab) == "OIL AIR WATER"
  tab.click("Rush hour")
  expect typed(tab) == "AB"
}

test "a complaint about one mode's phrase doesn't follow the player to the other" {
  tab = open_tab("/")
  type_keys(tab, "wq")
  tab.click("Rush hour")
  expect advice(tab).starts_with("In rush hour")
}
