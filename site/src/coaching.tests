// The coach, as the page shows it.
import test_tabs { BrowserTab, css, open_tab, wait }
import ./helpers {
  advice, buy, coach_button, coaching, counts, hint, hint_button, marked, open_rush_hour, ring_up,
  serve_car, show_me_button, standing, tip, tip_line, totals, type_keys, typed,
}

with test_tabs

test "the coach follows each key, and marks the letters that are off track" {
  tab = open_tab("/")
  tab.click(coach_button)
  expect coaching(tab) == "8 from here, On track"
  type_keys(tab, "ow a")
  expect coaching(tab) == "8 from here, On track" and marked(tab) == ""
  type_keys(tab, "t")
  expect coaching(tab) == "9 from here, Back up to OW A" and marked(tab) == "T"
  tab.press("backspace")
  type_keys(tab, " tile")
  expect coaching(tab) == "8 from here, On track"
  type_keys(tab, " ")
  expect coaching(tab) == "9 from here, Back up to OW A TILE" and marked(tab) == ""
  tab.press("backspace")
  ring_up(tab, "r")
  expect tip_line(tab) == ["Tip, less 50¢ for the coach", "$0.50"]
  expect tab.is_visible("Well coached!") and not tab.screen().lower_ascii().contains("perfect")
}

test "the coach starts from what's typed, outlasts Esc, and knows when there's no finish" {
  tab = open_tab("/")
  type_keys(tab, "wait")
  expect coaching(tab) == "" and marked(tab) == ""
  tab.click(coach_button)
  expect coaching(tab) == "9 from here, Start over to tie" and marked(tab) == "WAIT"
  expect tab.count(css(".named")) == 0
  tab.press("escape")
  expect coaching(tab) == "8 from here, On track"
  type_keys(tab, "wow ".repeat(6))
  expect coaching(tab) == "24 from here, Start over to tie"
  type_keys(tab, "w")
  expect coaching(tab) == "No finish from here, Start over to tie"
}

test "the first car's advice drops its nudge once the coach is on" {
  plain = "Type real words. Each letter goes to every attendant who needs it next."
  tab = open_tab("/")
  expect advice(tab) == "{plain} Try WAITER."
  tab.click(hint_button)
  expect advice(tab) == "{plain} Try WAITER."
  buy(tab, coach_button)
  expect advice(tab) == plain
  tab.click(show_me_button)
  expect advice(tab) == plain
}

// Clicks the one key that's highlighted, which has to be the one that's named, until the car has
// paid.
fn follow_show_me(tab: BrowserTab) -> Text {
  var keys = List<Text>()
  while tab.count(css(".counter")) == 1 {
    key = tab.name_of(css(".key.named"))
    expect coaching(tab).ends_with("from here, Press {key}") and keys.size < 100
    tab.click(css(".key.named"))
    keys.push(key)
  }

  keys.join(", ")
}

test "Show me backs up only as far as it must, and costs the whole tip" {
  tab = open_tab("/")
  type_keys(tab, "oil air")
  buy(tab, coach_button)
  expect coaching(tab) == "11 from here, Back up to O"
  tab.click(show_me_button)
  expect typed(tab) == "OILAIR" and marked(tab) == "ILAIR" and tab.is_disabled(show_me_button)
  expect follow_show_me(tab) == "Backspace, Backspace, Backspace, W, A, I, T, E, R, Ring up"
  expect tab.count(css(".weave[aria-label='oil waiter']")) == 1
  expect tip_line(tab) == ["Tip, less 75¢ for the coach", "$0.00"]
  expect tab.has_text(css("#outcome"), "Nobody joined the line")
  expect tab.texts(css(".lesson")) == ["On track through O: OW A TILER"]
}

test "Show me outlasts a reload but not its car, and follows a key that it didn't name" {
  tab = open_tab("/")
  buy(tab, coach_button)
  tab.click(show_me_button)
  tab.reload()
  expect follow_show_me(tab) == "O, W, Space, A, Space, T, I, L, E, R, Ring up"
  expect tip_line(tab) == ["Tip, less $1.00 for the coach", "$0.00"]
  expect tab.is_visible("Well coached!")
  tab.click("Next car")
  expect coaching(tab) == "" and tab.count(css(".named")) == 0
  buy(tab, coach_button)
  tab.click(show_me_button)
  type_keys(tab, "rim tuns ")
  expect coaching(tab) == "9 from here, Press B"
  type_keys(tab, "h")
  expect coaching(tab) == "9 from here, Press E"
}

test "hints and Show me spell the first phrase, and its receipt shows the runner-up" {
  tab = open_tab("/?day=2")
  for _ in 0..2 { buy(tab, hint_button) }
  expect hint(tab) == "PA__ TU___"
  buy(tab, coach_button)
  tab.click(show_me_button)
  expect follow_show_me(tab) == "P, A, I, N, Space, T, U, N, E, R, Ring up"
  expect tab.attribute(css(".phrase:nth-of-type(2) .weave"), "aria-label") == "paint rune"
  expect tip(tab) == "$0.00"
}

test "Space and Enter still work after both steps were bought from the keyboard" {
  tab = open_tab("/")
  type_keys(tab, "waiter")
  tab.press_in(coach_button, "enter")
  wait(500ms)
  tab.press("enter")
  expect coaching(tab) == "9 from here, Press Space"
  ring_up(tab, " oil")
  expect tab.is_visible("Next car")
}

test "a coached car's tip counts, but the car isn't perfect, in any tab" {
  (first, second) = (open_tab("/"), open_tab("/"))
  first.click(hint_button)
  first.click(coach_button)
  expect hint(second) == "O_ A T____"
  expect coaching(second) == "8 from here, On track"
  second.reload()
  ring_up(second, "ow a tiler")
  expect tip_line(second) == ["Tip, less 1 hint and 50¢ for the coach", "$0.30"]
  second.press("enter")
  serve_car(second, "trim unset")
  second.click(coach_button)
  ring_up(second, "wig brakes wow wow wow")
  expect tip_line(second) == ["Tip, less 10¢ for the coach", "$0.00"]
  second.press("enter")
  for tab in [first, second] {
    expect tab.is_visible("Gridlock!")
    expect totals(tab) == ["3", "1", "$1.30", "$1.30"]
    expect tab.texts(css(".ledger td:nth-child(3)"))
      == ["OW A TILER coached", "TRIM UNSET", "WIG BRAKES WOW WOW WOW coached"]
    tab.click("Challenge a friend")
    expect (tab.copied() else "").lines()[1] == "⬜🟩⬜🚧 $1.30 in tips"
  }
}

test "a car that Show me served is marked as coached too" {
  tab = open_tab("/")
  buy(tab, coach_button)
  tab.click(show_me_button)
  serve_car(tab, "ow a tiler")
  serve_car(tab, "tune rims rinse wow")
  expect totals(tab) == ["2", "0", "$0.10", "$0.10"]
  expect tab.texts(css(".ledger td:nth-child(3)")) == ["OW A TILER coached", "TUNE RIMS RINSE WOW"]
  tab.click("Challenge a friend")
  expect (tab.copied() else "").lines()[1] == "⬜🟥🚧 $0.10 in tips"
}

test "the coach stays with its own mode's car, and counts as having seen an answer" {
  tab = open_rush_hour()
  tab.click(coach_button)
  wait(60s)
  expect standing(tab) == "Shift 1, Car 1, Tips $0.00, Next in 45s"
  tab.click("Day shift")
  expect coaching(tab) == "" and tab.is_enabled(coach_button)
  tab.click("Rush hour")
  expect coaching(tab) == "9 from here, On track"
  tab.reload()
  tab.click("Rush hour")
  expect standing(tab).starts_with("Shift 2,") and coaching(tab) == ""

  tab.visit("/?day=2")
  tab.click(coach_button)
  tab.visit("/")
  serve_car(tab, "oil fair waters")
  expect counts(tab)
  tab.click("Next shift")
  serve_car(tab, "tune air paint wow wow")
  expect tab.is_visible("Gridlock!") and not counts(tab)
}

test "the clock runs on through both steps" {
  tab = open_tab("/?rush=1")
  type_keys(tab, "a")
  for button in [coach_button, show_me_button] {
    wait(1700ms)
    tab.click(button)
  }

  wait(1700ms)
  expect standing(tab).ends_with("Next in 40s")
}
