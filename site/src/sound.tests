import test_tabs { open_tab }
import ./helpers { ring_up, tip_line }

with test_tabs

test "the sound is off until it's turned on, and stays that way after a reload" {
  tab = open_tab("/")
  expect tab.attribute("Sound", "aria-pressed") == "false"
  tab.click("Sound")
  tab.reload()
  expect tab.attribute("Sound", "aria-pressed") == "true"
  tab.click("Sound")
  expect tab.attribute("Sound", "aria-pressed") == "false"
}

test "a car can be served with every sound playing" {
  set_time_limit(120s)
  tab = open_tab("/")
  tab.click("Sound")
  ring_up(tab, "waiterq boil")
  expect tip_line(tab) == ["Tip", "$0.50"]
}
