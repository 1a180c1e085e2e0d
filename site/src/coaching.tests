// The coach, as the page shows it.
import test_tabs { BrowserTab, css, open_tab, role }
import ./helpers { coach_button, coaching, marked, ring_up, show_me_button, type_keys, typed }

with test_tabs

test "the coach follows each key, and marks the letters that are off track" {
  tab = open_tab("/")
  tab.click(coach_button)
  expect coaching(tab) == "8 from here, On track"
  type_keys(tab, "ow a")
  expect coaching(tab) == "8 from here, On track" and marked(tab) == ""
  type_keys(tab, "t")
  expect coaching(tab) == "9 from here, Back up to OW A" and marked(tab) == "T"
  tab.press("backspace")
  type_keys(tab, " tile")
  expect coaching(tab) == "8 from here, On track"
  type_keys(tab, " ")
  expect coaching(tab) == "9 from here, Back up to OW A TILE" and marked(tab) == ""
  tab.press("backspace")
  ring_up(tab, "r")
  expect tab.texts(css(".total span"))[1] == "$0.50"
}

test "the coach starts from what's typed, outlasts Esc, and knows when there's no finish" {
  tab = open_tab("/")
  type_keys(tab, "wait")
  expect coaching(tab) == "" and marked(tab) == ""
  tab.click(coach_button)
  expect coaching(tab) == "9 from here, Start over to tie" and marked(tab) == "WAIT"
  expect tab.count(css(".named")) == 0
  tab.press("escape")
  expect coaching(tab) == "8 from here, On track"
  type_keys(tab, "wow ".repeat(6))
  expect coaching(tab) == "24 from here, Start over to tie"
  type_keys(tab, "w")
  expect coaching(tab) == "No finish from here, Start over to tie"
}

// Clicks the one key that's highlighted, which has to be the one that's named, until the car has
// paid.
fn follow_show_me(tab: BrowserTab) -> Text {
  var keys = List<Text>()
  while tab.count(css(".counter")) == 1 {
    key = tab.name_of(css(".key.named"))
    expect coaching(tab).ends_with("from here, Press {key}") and keys.size < 100
    tab.click(css(".key.named"))
    keys.push(key)
  }

  keys.join(", ")
}

test "Show me backs up only as far as it must, and costs the whole tip" {
  tab = open_tab("/")
  type_keys(tab, "oil air")
  tab.click(coach_button)
  expect coaching(tab) == "11 from here, Back up to O"
  tab.click(show_me_button)
  expect typed(tab) == "OILAIR" and marked(tab) == "ILAIR" and tab.is_disabled(show_me_button)
  expect follow_show_me(tab) == "Backspace, Backspace, Backspace, W, A, I, T, E, R, Ring up"
  expect tab.count(css(".weave[aria-label='oil waiter']")) == 1
  expect tab.texts(css(".total span"))[1] == "$0.00"
  expect tab.has_text(css("#outcome"), "Nobody joined the line")
  expect tab.texts(css(".lesson")) == ["On track through O: OW A TILER"]
}

test "Show me outlasts a reload but not its car, and follows a key that it didn't name" {
  tab = open_tab("/")
  tab.click(coach_button)
  tab.click(show_me_button)
  tab.reload()
  expect follow_show_me(tab) == "O, W, Space, A, Space, T, I, L, E, R, Ring up"
  expect tab.texts(css(".total span"))[1] == "$0.00"
  tab.click("Next car")
  expect coaching(tab) == "" and tab.count(css(".named")) == 0
  tab.click(coach_button)
  tab.click(show_me_button)
  type_keys(tab, "rim tuns ")
  expect coaching(tab) == "9 from here, Press B"
  type_keys(tab, "h")
  expect coaching(tab) == "9 from here, Press E"
}

test "Space and Enter still work after both steps were bought from the keyboard" {
  tab = open_tab("/")
  type_keys(tab, "waiter")
  tab.press_in(coach_button, "enter")
  tab.press("enter")
  expect coaching(tab) == "9 from here, Press Space"
  ring_up(tab, " oil")
  expect tab.is_visible("Next car")
}
