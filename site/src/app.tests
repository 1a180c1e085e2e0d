// The real keyboard and the focus, on every screen.
import test_tabs { BrowserTab, css, open_tab, wait }
import ./helpers {
  advice, hint_button, progress, ring_up, serve_car, standing, tip, type_keys, typed,
}

with test_tabs

test "the first car is served as README.md shows" {
  tab = open_tab("/")
  type_keys(tab, "waiter")
  expect progress(tab) == "/AIR/WATER"
  type_keys(tab, " oil")
  expect progress(tab) == "OIL/AIR/WATER" and typed(tab).size == 9
  tab.press("enter")
  expect tip(tab) == "$0.75" and tab.count(css(".weave[aria-label='ow a tiler']")) == 1
  tab.press("enter")
  expect standing(tab) == "Shift 1, Car 2 of 8, Tips $0.75"
}

test "Backspace takes back a letter's progress, and Escape takes back all of it" {
  tab = open_tab("/")
  type_keys(tab, "ow a")
  tab.press("backspace")
  expect progress(tab) == "O//W"
  tab.press("escape")
  expect progress(tab) == "//" and typed(tab) == ""
}

test "capitals count, and other keys and shortcuts don't" {
  tab = open_tab("/")
  for key in ["O", "1", "é", "left", "ctrl+i", "alt+i", "meta+i"] { tab.press(key) }
  expect typed(tab) == "O"
}

test "everyday words can be typed, and slurs can't" {
  (text, kept) = each(("ad axe donut ok a", "ad axe donut ok a"), ("wop", "wo"), ("krau", "kra"))
  tab = open_tab("/")
  type_keys(tab, text)
  expect tab.attribute(css(".slots"), "aria-label") == "Your phrase: {kept}"
}

test "WAIT OILER serves the first car, whose shortest phrase still has 8 letters" {
  tab = open_tab("/")
  ring_up(tab, "wait oiler")
  expect tab.texts(css(".entry span")).join(", ").ends_with("Shortest, 8 letters, Tip, $0.75")
}

test "Space and Enter still work after a click on the picture" {
  tab = open_tab("/")
  type_keys(tab, "waiter")
  tab.click(css(".scene"))
  tab.press("space")
  type_keys(tab, "oil")
  tab.click(css(".tray"))
  tab.press("enter")
  expect tab.is_visible("Nicely done!")
}

test "Space and Enter still work after the receipt's button has gone" {
  tab = open_tab("/")
  type_keys(tab, "waiter")
  tab.click("Rush hour")
  ring_up(tab, "chef gains")
  tab.click("Day shift")
  type_keys(tab, " oil")
  expect typed(tab) == "WAITEROIL"

  serve_car(tab, "")
  tab.press("enter")
  expect advice(tab) == "Not yet! Mo needs T, Dot needs R, Gus needs R."
}

test "a long press of Space, Enter or Esc does just what a short one does, on every screen" {
  set_time_limit(120s)
  key = each("space", "enter", "escape")
  buttons = each<List<Text>>(
    [],
    ["How to play"],
    ["Ring up"],
    ["Ring up", "How to play"],
    ["Ring up", "Close up"],
  )
  screens = [0, 3].map(repeats => {
    tab = open_tab("/", browser: "{repeats} repeats")
    type_keys(tab, "oil fair waters")
    for button in buttons { tab.click(button) }
    tab.key_down(key)
    for _ in 0..repeats { tab.key_repeat(key) }
    tab.key_up(key)
    tab.screen()
  })

  expect screens[0] == screens[1]
}

table Control | label: Str {
  day         | "Day shift"
  rush        | "Rush hour"
  help        | "How to play"
  leave_help  | "Back to work"
  start_over  | "Start over"
  backspace   | "Backspace"
  hint        | hint_button
  space       | "Space"
  ring_up     | "Ring up"
  next_car    | "Next car"
}

data Use { control: Control, times: Int where 1 <= it <= 4, with_keyboard: Bool }
type Uses = List<Use> where 4 <= it.size <= 8

fn is_usable(tab: BrowserTab, control: Control) -> Bool {
  if tab.is_visible("Back to work") { return control == :leave_help }
  tab.is_visible(control.label) and tab.is_enabled(control.label)
}

test "Enter reaches the game whenever no working button has the focus" (uses: Uses) {
  set_time_limit(120s)
  tab = open_tab("/")
  type_keys(tab, "waiter oil")
  for use in uses {
    for _ in 0..use.times {
      if not is_usable(tab, use.control) { break }
      label = use.control.label
      if use.with_keyboard { tab.press_in(label, "enter") } else { tab.click(label) }

      // The last hint disables its button, and this test has to get that far.
      if use.control == :hint { wait(500ms) }
    }

    wait(100ms)
    if tab.count(css("dialog, .checkout, button:enabled:focus")) > 0 { continue }
    tab.press("enter")
    expect tab.is_visible("Next car") or advice(tab).starts_with("Not yet!")
  }
}

test "no run of clicks, keys and reloads breaks the page" {
  set_time_limit(120s)
  open_tab(each("/", "/?rush=1")).run_random_steps(60)
}
