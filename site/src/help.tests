import test_tabs { css, open_tab, role, wait }
import ./helpers { type_keys, typed }

with test_tabs

test "the example does what its caption says" {
  tab = open_tab("/")
  tab.click("How to play")
  threads = ["mo", "dot", "gus"].map(name => tab.texts(css(".bead.crew-{name}")).join(""))
  expect threads == ["TUNE", "AIR", "WATER"] and tab.count(css(".weave .letter")) == 9
}

test "keys don't reach the game while the help is open, and do again once it's closed" {
  tab = open_tab("/")
  type_keys(tab, "waiter")
  tab.click("How to play")
  type_keys(tab, "s")
  tab.press("escape")
  expect not tab.is_visible("Back to work") and typed(tab) == "WAITER"
  type_keys(tab, " oil")
  expect typed(tab) == "WAITEROIL"
}

test "the clock waits while the help is open" {
  tab = open_tab("/?rush=1")
  type_keys(tab, "a")
  tab.click("How to play")
  wait(60s)
  tab.click("Back to work")
  wait(2500ms)
  expect tab.texts(role(:timer)) == ["Next in 43s"]
}

test "closing the help with a long press of Esc keeps the phrase" {
  tab = open_tab("/")
  type_keys(tab, "waiter")
  tab.click("How to play")
  tab.key_down("escape")
  wait(500ms)
  tab.key_repeat("escape")
  tab.key_up("escape")
  expect not tab.is_visible("Back to work") and typed(tab) == "WAITER"
}

test "the help explains both steps of the coach, with their prices" {
  tab = open_tab("/")
  tab.click("How to play")
  expect tab.has_text(css(".help"), "Ask the coach. For 50¢ of the tip")
  expect tab.has_text(css(".help"), "Show me then names each key, for the whole tip.")
}
