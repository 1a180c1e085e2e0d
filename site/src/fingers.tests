// Typing on a touch screen.
import random
import test_tabs { BrowserTab, css, open_tab, role, wait }
import ./helpers { coach_button, hint, hint_button, open_phone, ring_up, typed }

with test_tabs

fn tap_out(tab: BrowserTab, text: Str) {
  for key in text.chars {
    tab.tap(role(:button, if key == ' ' { "Space" } else { "{key}" }))
  }
}

fn touch(tab: BrowserTab, key: Str, finger: Int) {
  tab.finger_down(role(:button, key), 14.0, 14.0, finger: finger)
}

test "two thumbs that overlap type both letters, in the order that they went down" {
  set_time_limit(120s)
  (width, height) = each((390, 844), (844, 390))
  tab = open_phone(width, height)
  tap_out(tab, "WA")
  touch(tab, "I", 1)
  touch(tab, "T", 2)
  for finger in [1, 2] { tab.finger_up(finger: finger) }
  tap_out(tab, "ER")
  expect typed(tab) == "WAITER"

  tab.tap("Start over")
  touch(tab, "O", 1)
  touch(tab, "W", 2)
  for finger in [2, 1] { tab.finger_up(finger: finger) }
  expect typed(tab) == "OW"
}

test "Ring up follows a letter that's still down, and its receipt stays on the screen" {
  set_time_limit(120s)
  (width, height) = each((390, 844), (375, 553))
  tab = open_phone(width, height)
  tap_out(tab, "OIL AIR WATE")
  touch(tab, "R", 1)
  touch(tab, "Ring up", 2)
  for finger in [1, 2] { tab.finger_up(finger: finger) }
  wait(1s)
  expect tab.count(css(".weave[aria-label='oil air water']")) == 1
  expect tab.texts(css(".entry span"))[2..]
    == ["Yours", "11 letters", "Shortest", "8 letters", "Tip", "$0.25"]
}

test "a tap on Hint that overlaps another finger buys nothing" {
  set_time_limit(120s)
  tab = open_phone(390, 844)
  touch(tab, "O", 1)
  touch(tab, hint_button, 2)
  for finger in [1, 2] { tab.finger_up(finger: finger) }
  wait(1s)
  expect typed(tab) == "O" and hint(tab) is none
  tab.tap(hint_button)
  expect hint(tab) == "O_ A T____"
}

// Every kind of typing key is here, some twice running, and each press changes what the page shows.
const keys_to_tap: List<Text> = [
  "T", "O", "O", "Start over", "W", "E", "Ring up", "L", "L", "Backspace", "Backspace", "Backspace",
  "A", "I", "T", "E", "R", "Space", "O", "I", "L", "Ring up",
]

// Up to three fingers are down at once, and they lift in any order. Some are held, and some rest on
// the jobs, away from the keys.
test "however fingers overlap, they type what a mouse would, in the order that they went down" {
  set_time_limit(120s)
  var rng = random.new(each(0..12)), down = List<Int>(), tapped = 0
  (phone, desktop) = (open_phone(390, 844), open_tab("/", browser: "desktop"))
  desktop.resize(390, 844)
  for tab in [phone, desktop] { tab.set_frame_rate(4) }
  while tapped < keys_to_tap.size or not down.is_empty() {
    if tapped < keys_to_tap.size and rng.below(3) >= down.size {
      finger = [1, 2, 3].first_where(n => not down.has(n)) else panic("a finger is free")
      down.push(finger)
      if rng.below(6) == 0 {
        phone.finger_down(css(".jobs"), 30.0, 20.0, finger: finger)
      } else {
        touch(phone, keys_to_tap[tapped], finger)
        desktop.click(role(:button, keys_to_tap[tapped]))
        tapped += 1
      }
    } else {
      phone.finger_up(finger: down.remove(rng.below(down.size)))
      if down.is_empty() { expect phone.screen() == desktop.screen() }
    }

    wait([0ms, 0ms, 30ms, 700ms][rng.below(4)])
  }

  expect phone.count(css(".weave[aria-label='waiter oil']")) == 1
}

test "a finger that swipes from a key, or is interrupted, types nothing" {
  set_time_limit(120s)
  tab = open_phone(390, 844)
  touch(tab, "W", 1)
  wait(each(0s, 1s))
  if each(true, false) {
    tab.finger_move(role(:button, "W"), 14.0, -100.0)
    tab.finger_up()
  } else {
    tab.cancel_touch()
  }

  touch(tab, "O", 2)
  touch(tab, "I", 1)
  for finger in [1, 2] { tab.finger_up(finger: finger) }
  expect typed(tab) == "OI"
}

test "a double tap on Next car doesn't type the letter that comes up under it" {
  set_time_limit(120s)
  tab = open_phone(844, 390)
  letter = tab.bounding_box(role(:button, "J"))
  ring_up(tab, "ow a tiler")
  wait(1s)
  button = tab.bounding_box("Next car")
  expect button.overlaps(letter)
  (x, y) = (max(button.x, letter.x) + 5.0, max(button.y, letter.y) + 5.0)
  for (pause, shown) in [(150ms, ""), (1s, ""), (0s, "J")] {
    tab.finger_down(css("main"), x, y)
    tab.finger_up()
    expect tab.count(css(".keyboard")) == 1 and typed(tab) == shown
    wait(pause)
  }
}

test "nor does a double tap on Coach, where the coach's row pushes a letter under it" {
  set_time_limit(120s)
  tab = open_phone(768, 1024)
  button = tab.bounding_box(coach_button)
  letter = tab.bounding_box(role(:button, "C"))
  for (pause, shown) in [(150ms, ""), (1s, ""), (0s, "C")] {
    tab.finger_down(css("main"), letter.x + 20.0, button.y + 5.0)
    tab.finger_up()
    expect tab.count(css(".coach")) == 1 and typed(tab) == shown
    wait(pause)
  }
}
