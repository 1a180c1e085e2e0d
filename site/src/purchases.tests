// The wait after Hint or Coach has bought something.
import test_tabs { BrowserTab, css, open_tab, wait }
import ./helpers { coach_button, coaching, ring_up, show_me_button }

with test_tabs

fn hint(tab: BrowserTab) -> Text { tab.texts(css(".hint span")).join("") }

test "a double click or tap on Coach buys only the coach, and Show me is on offer a second later" {
  (is_tap, wants_more) = (each(false, true), each(false, true))
  tab = open_tab("/")
  if is_tap { tab.tap(coach_button) } else { tab.click(coach_button) }
  wait(150ms)
  if is_tap { tab.tap(show_me_button) } else { tab.click(show_me_button) }
  expect coaching(tab) == "8 from here, On track" and tab.is_enabled(show_me_button)
  if wants_more {
    wait(1s)
    tab.click(show_me_button)
    expect coaching(tab) == "8 from here, Press O"
  }

  ring_up(tab, "ow a tiler")
  expect tab.texts(css(".total span"))[1] == if wants_more { "$0.00" } else { "$0.50" }
}

test "a click on Hint that's ignored doesn't lengthen the wait, and isn't saved" {
  tab = open_tab("/")
  for pause in [0ms, 300ms, 400ms] {
    wait(pause)
    tab.click("Hint −20¢")
  }

  expect hint(tab) == "OW A TI___"
  tab.reload()
  expect hint(tab) == "OW A TI___"
  ring_up(tab, "ow a tiler")
  expect tab.texts(css(".total span")) == ["Tip, less 2 hints", "$0.60"]
}
