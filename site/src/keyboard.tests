import test_tabs { css, open_tab, role, wait }
import ./helpers { advice, buy, hint, hint_button, progress, ring_up, tip_line, type_keys, typed }

with test_tabs

test "the keys on the screen type, erase and start over" {
  tab = open_tab("/")
  for key in ["O", "W", "Space", "A", "X", "Backspace"] { tab.click(role(:button, key)) }
  expect typed(tab) == "OWA" and progress(tab) == "O/A/WA"
  tab.click("Ring up")
  expect advice(tab) == "Not yet! Mo needs I, Dot needs I, Gus needs T."
  tab.click("Start over")
  expect typed(tab) == ""
}

test "the real Space bar still types a space after a key on the screen was clicked" {
  tab = open_tab("/")
  tab.click(role(:button, "A"))
  type_keys(tab, " oil")
  expect typed(tab) == "AOIL" and tab.texts(css(".starts-word")) == ["A", "O"]
}

test "Enter on a key that has the focus presses only that key" {
  tab = open_tab("/")
  type_keys(tab, "waiter oil")
  tab.press_in("Backspace", "enter")
  expect typed(tab) == "WAITEROI"
}

test "the keys show who needs them, and which lead to a word" {
  tab = open_tab("/")
  type_keys(tab, "waite")
  wanted = ["mo", "dot", "gus"].map(name => tab.texts(css(".key:has(.crew-{name})")).join(""))
  expect wanted == ["O", "R", "R"]
  expect tab.texts(css(".key[tabindex]:not(.dead-end)")) == ["R", "D"]
}

test "each of three hints uncovers more of the shortest phrase, and costs 20¢ of that car's tip" {
  tab = open_tab("/")
  expect hint(tab) is none
  for shown in ["O_ A T____", "OW A TI___", "OW A TIL__"] {
    buy(tab, hint_button)
    expect hint(tab) == shown
  }

  expect tab.is_disabled(hint_button)
  ring_up(tab, "ow a tiler")
  expect tip_line(tab) == ["Tip, less 3 hints", "$0.40"]
  tab.click("Next car")
  expect hint(tab) is none and tab.is_enabled(hint_button)
}

test "Space and Enter still work after the last hint was taken from the keyboard" {
  tab = open_tab("/")
  type_keys(tab, "waiter")
  for _ in 0..3 {
    tab.press_in(hint_button, "enter")
    wait(1s)
  }

  type_keys(tab, " oil")
  expect typed(tab) == "WAITEROIL"
  tab.press("enter")
  expect tip_line(tab) == ["Tip, less 3 hints", "$0.15"]
}

test "taking back keys or starting over doesn't refund a hint" {
  key = each("backspace", "escape")
  tab = open_tab("/")
  type_keys(tab, "a")
  tab.click(hint_button)
  tab.press(key)
  expect typed(tab) == "" and hint(tab) == "O_ A T____"
  ring_up(tab, "ow a tiler")
  expect tip_line(tab) == ["Tip, less 1 hint", "$0.80"]
}

test "each letter's key types that letter, on the screen and on the keyboard" {
  tab = open_tab("/")
  for letter in "abcdefghijklmnopqrstuvwxyz".chars {
    capital = "{letter}".upper_ascii()
    tab.click(role(:button, capital))
    expect typed(tab) == capital
    tab.press("backspace")
    tab.press("{letter}")
    expect typed(tab) == capital
    tab.press("backspace")
  }
}

test "no letter is lit once the phrase is full, until one is taken back" {
  tab = open_tab("/")
  type_keys(tab, "oil air water wow wow wow wow a")
  expect tab.count(css(".key[tabindex]:not(.dead-end)")) == 0
  tab.press("backspace")
  expect tab.count(css(".key[tabindex]:not(.dead-end)")) == 26
}

test "a letter is lit just when it would be accepted" {
  set_time_limit(120s)
  (words, ending) = (each(0, 5, 6), each("", "q", "wai", "wait"))
  tab = open_tab("/")
  type_keys(tab, "tire ".repeat(words) + ending)
  (before, lit) = (typed(tab), tab.texts(css(".key[tabindex]:not(.dead-end)")))
  for letter in "ABCDEFGHIJKLMNOPQRSTUVWXYZ".chars {
    tab.press("{letter}")
    is_accepted = typed(tab) != before
    expect lit.has("{letter}") == is_accepted
    if is_accepted { tab.press("backspace") }
  }
}
