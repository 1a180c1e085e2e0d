// The whole page's layout, in windows of many sizes. site/layout.css lists the layouts.
import random
import test_tabs { BrowserTab, css, open_tab, role, wait }
import ./helpers {
  buy, coach_button, coaching, hint, hint_button, open_phone, perfect_day, ring_up, serve_car,
  show_me_button, tip_line, type_keys,
}

with test_tabs

// All that a player has to see, at the counter or at a receipt. A part that isn't showing has no
// box.
const needed_parts: List<Text> = [
  ".standing span", ".top-bar button", ".line-count", ".tally", ".slot", ".hint span", ".advice",
  ".coach span", ".key", ".paper", ".outcome h2", ".outcome p", ".outcome button",
]

// These are needed too. The second lie inside the first, so they take turns at being checked.
const frames = ".job, .line-sign"
const framed = ".patch, .tile, .line-sign .count"

// In a window of this size, all that's needed shows with no scrolling, and nothing covers any of
// it.
fn expect_in_view(tab: BrowserTab, width: Int, height: Int) {
  tab.resize(width, height)
  for layer in [frames, framed] {
    parts = tab.bounding_boxes(css("{needed_parts.join(", ")}, {layer}"))
    for i, part in parts {
      expect part.x >= 0.0 and part.x + part.width <= F64(width)
      expect part.y >= 0.0 and part.y + part.height <= F64(height)
      expect not parts[..i].any(earlier => earlier.overlaps(part))
    }
  }

  expect tab.bounding_box(css("html")).height <= F64(height)
  expect not tab.overflows_horizontally(css("html"))

  // The top bar has to count the line if the picture's sign has gone, or is too small to read.
  expect has_picture(tab) == (height >= if width <= 680 { 620 } else { 600 })
  if not has_line_count(tab) {
    expect tab.bounding_box(css(".line-sign .count")).height >= 10.0
  }

  // At the counter, every key is there, and the labels of Hint, Coach and Ring up fit on theirs.
  if tab.count(css(".checkout")) == 1 { return }
  expect tab.texts(css(".key")).size == 32
  for place in [1, 2, 4] {
    expect not tab.overflows_horizontally(css(".keys:last-child .key:nth-child({place})"))
  }
}

fn has_picture(tab: BrowserTab) -> Bool { tab.texts(css(".line-sign")).size == 1 }

fn has_line_count(tab: BrowserTab) -> Bool { tab.texts(css(".line-count b")).size == 1 }

const sideways_phones: List<(Int, Int)> = [
  (568, 320), (667, 375), (740, 360), (844, 330), (844, 390), (932, 430),
]

// Receipts are tried on just these. README.md promises smaller windows only the counter and keys.
const usual_phones: List<(Int, Int)> = [(360, 640), (844, 390), (667, 375)]

// This first waits for the letters, the cars and the receipt to stop moving.
fn expect_in_view_on(tab: BrowserTab, phones: [(Int, Int)]) {
  wait(3s)
  for (width, height) in phones { expect_in_view(tab, width, height) }
}

// No order has a longer hint than the last car of day shift 1.
fn open_longest_hint() -> BrowserTab {
  tab = open_tab("/")
  for phrase in perfect_day[..7] { serve_car(tab, phrase) }
  tab.click(hint_button)
  expect hint(tab) == "C___ S___ R____"
  tab
}

test "a long hint doesn't cover the shortest count on a narrow phone" {
  set_time_limit(120s)
  tab = open_longest_hint()
  tab.resize(320, 640)
  shortest = tab.bounding_box(css(".tally", text: "13 shortest"))
  expect not tab.bounding_box(css(".hint span")).overlaps(shortest)
}

test "nothing on the counter covers anything else, at any width" {
  set_time_limit(120s)
  tab = open_longest_hint()
  type_keys(tab, "coolant struts seats waiter")
  wait(1s)
  for width in [280, 320, 360, 480, 680, 681, 1280] {
    tab.resize(width, 640)
    parts = tab.bounding_boxes(css(".tile, .tally, .slot, .hint span, .advice"))
    for i, part in parts { expect not parts[..i].any(earlier => earlier.overlaps(part)) }

    expect not tab.overflows_horizontally(css(".tray"))
  }
}

test "a car can be served on a phone that's held sideways" {
  set_time_limit(120s)
  (width, height) = each((844, 390), (667, 375))
  tab = open_phone(width, height)
  tab.tap(hint_button)
  type_keys(tab, "waiter o")
  wait(1s)
  for part in tab.bounding_boxes(css(".job, .tray, .hint span, .advice, .key")) {
    expect part.y >= 0.0 and part.y + part.height <= F64(height)
  }

  expect tab.is_visible("2 of 5")
  for key in ["I", "L", "Ring up"] { tab.tap(role(:button, key)) }
  expect tip_line(tab) == ["Tip, less 1 hint", "$0.55"]
}

test "all that's needed to play is in view and uncovered on any phone that's held sideways" {
  set_time_limit(120s)
  tab = open_longest_hint()
  expect_in_view_on(tab, sideways_phones)
  type_keys(tab, "coolant struts seats waiter")
  expect_in_view_on(tab, sideways_phones)
  tab.click(coach_button)
  expect_in_view_on(tab, sideways_phones)
  tab.visit("/?rush=999999")
  expect_in_view_on(tab, sideways_phones)
  type_keys(tab, "waitresse")
  expect_in_view_on(tab, sideways_phones)
}

test "the picture goes, and the top bar counts the line, at just these sizes" {
  set_time_limit(120s)
  tab = open_tab("/")
  for (width, height, picture, line_count) in [
    (1280, 600, true, false),
    (1280, 599, false, true),
    (681, 619, true, false),
    (680, 619, false, true),
    (360, 619, false, true),
    (360, 620, true, true),
    (360, 662, true, true),
    (360, 663, true, false),
  ] {
    tab.resize(width, height)
    expect (has_picture(tab), has_line_count(tab)) == (picture, line_count)
  }
}

test "held sideways, the top bar counts the line as the sign would" {
  tab = open_tab("/")
  expect tab.texts(css(".line-count b")).is_empty()
  tab.resize(844, 390)
  serve_car(tab, "oil air waters")
  expect tab.texts(css(".line-count b")) == ["4 of 5"]
  serve_car(tab, "tune rims rinse")
  expect tab.texts(css(".line-count.full b")) == ["JAMMED"]
}

test "the coach, Show me and their receipt fit a phone, upright or sideways" {
  set_time_limit(120s)
  tab = open_tab("/")
  tab.click(hint_button)
  expect_in_view_on(tab, usual_phones)
  tab.click(coach_button)
  type_keys(tab, "ow at file")
  expect coaching(tab) == "9 from here, Back up to OW A"
  expect_in_view_on(tab, usual_phones)
  tab.click(show_me_button)
  expect coaching(tab) == "9 from here, Press R"
  expect_in_view_on(tab, usual_phones)
  ring_up(tab, "r")
  expect tab.is_visible("On track through OW A: OW A TILER")
  expect_in_view_on(tab, usual_phones)
}

test "the coach's longest messages and the longest receipt fit a phone too" {
  set_time_limit(120s)
  tab = open_longest_hint()
  tab.click(coach_button)
  type_keys(tab, "cool seat runts wow wow wow wr")
  expect coaching(tab) == "No finish from here, Back up to COOL SEAT RUNTS"
  expect_in_view_on(tab, usual_phones)
  tab.press("escape")
  ring_up(tab, "cool seat runts " + each("a", "it", "wow wow wow we"))
  expect tab.is_visible("On track through COOL SEAT RUNTS: COOL SEAT RUNTS")
  expect_in_view_on(tab, usual_phones)
}

test "a receipt that shows the runner-up fits a phone" {
  set_time_limit(120s)
  (place, runner_up) = each((1, "rim tuns be"), (7, "cools eat runts"))
  tab = open_tab("/")
  serve_car(tab, "waiter oil")
  for phrase in perfect_day[1..place] { serve_car(tab, phrase) }
  ring_up(tab, perfect_day[place])
  expect tab.count(css(".weave[aria-label='{runner_up}']")) == 1
  expect_in_view_on(tab, usual_phones)
}

test "buying the coach leaves the bottom row of keys where it was" {
  set_time_limit(120s)
  (width, height) = each((360, 640), (375, 553), (1280, 560), (1280, 600), (1280, 800))
  tab = open_tab("/")
  tab.resize(width, height)
  before = tab.bounding_box("Ring up")
  tab.click(coach_button)
  expect tab.bounding_box("Ring up") == before
}

test "the whole game is in view on a small upright phone, and in a laptop's short window" {
  set_time_limit(120s)
  (width, height) = each((375, 553), (320, 568), (360, 640), (1280, 600))
  tab = open_tab("/")
  expect_in_view(tab, width, height)
  tab.click("Rush hour")
  for _ in 0..3 { buy(tab, hint_button) }
  tab.click(coach_button)
  type_keys(tab, "chef gains wow wow wow wow wow")
  wait(1s)
  expect_in_view(tab, width, height)
  expect tab.texts(css(".standing [role=timer]")) == ["Next in 44s"]
}

type Crowding = first_screen | longest_coaching | longest_complaint | longest_top_bar

fn open_crowded(crowding: Crowding) -> BrowserTab {
  tab = match crowding {
    :first_screen => open_tab("/")
    :longest_coaching | :longest_complaint => open_longest_hint()
    :longest_top_bar => open_tab("/?rush=999999")
  }

  if crowding != :first_screen { tab.click(coach_button) }
  match crowding {
    :first_screen => {}
    :longest_coaching => type_keys(tab, "cool seat runts wow wow wow wr")
    :longest_complaint => type_keys(tab, "cool seat runts mammothsw")
    :longest_top_bar => tab.click(hint_button)
  }

  wait(1s)
  tab
}

// A phone that's held sideways is shorter still, and has its own tests above.
test "the whole game is in view in any window of at least 320 by 501" {
  set_time_limit(240s)
  crowding = each(Crowding.all)
  tab = open_crowded(crowding)
  var rng = random.new(Int(crowding))
  for (width, spread) in [(320, 60), (380, 301), (681, 900)] {
    for height in 501..800 by 50 {
      expect_in_view(tab, width, height)
      expect_in_view(tab, width + rng.below(spread), height + rng.below(50))
    }
  }
}

test "every screen fits a small phone, even with the longest phrase" {
  set_time_limit(120s)
  tab = open_tab("/")
  tab.resize(360, 640)
  type_keys(tab, "oil fair water wow wow wow wow")
  for button in ["Ring up", "Close up", "Next shift"] {
    wait(3s)
    expect not tab.overflows_horizontally(css("html"))
    tab.click(button)
  }
}
