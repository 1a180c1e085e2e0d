// Typing on a touch screen.
import test_tabs { BrowserTab, css, open_blank_tab, role, wait }
import ./helpers { typed }

with test_tabs

fn open_phone(width: Int, height: Int) -> BrowserTab {
  tab = open_blank_tab()
  tab.add_touch_screen()
  tab.resize(width, height)
  tab.visit("/")
  tab
}

fn tap_out(tab: BrowserTab, text: Str) {
  for key in text.chars {
    tab.tap(role(:button, if key == ' ' { "Space" } else { "{key}" }))
  }
}

fn touch(tab: BrowserTab, key: Str, finger: Int) {
  tab.finger_down(role(:button, key), 14.0, 14.0, finger: finger)
}

test "two thumbs that overlap type both letters, in the order that they went down" {
  set_time_limit(120s)
  (width, height) = each((390, 844), (844, 390))
  tab = open_phone(width, height)
  tap_out(tab, "WA")
  touch(tab, "I", 1)
  touch(tab, "T", 2)
  for finger in [1, 2] { tab.finger_up(finger: finger) }
  tap_out(tab, "ER")
  expect typed(tab) == "WAITER"

  tab.tap("Start over")
  touch(tab, "O", 1)
  touch(tab, "W", 2)
  for finger in [2, 1] { tab.finger_up(finger: finger) }
  expect typed(tab) == "OW"
}

test "Ring up follows a letter that's still down, and its receipt stays on the screen" {
  set_time_limit(120s)
  (width, height) = each((390, 844), (375, 553))
  tab = open_phone(width, height)
  tap_out(tab, "OIL AIR WATE")
  touch(tab, "R", 1)
  touch(tab, "Ring up", 2)
  for finger in [1, 2] { tab.finger_up(finger: finger) }
  wait(1s)
  expect tab.count(css(".weave[aria-label='oil air water']")) == 1
  expect tab.texts(css(".entry span"))[2..]
    == ["Yours", "11 letters", "Shortest", "8 letters", "Tip", "$0.25"]
}
