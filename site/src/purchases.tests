// The wait after Hint or Coach has bought something.
import random
import test_tabs { BrowserTab, css, open_tab, role, wait }
import ./cars { Mode }
import ./helpers {
  coach_button, coaching, hint, hint_button, perfect_day, perfect_rush, ring_up, serve_car,
  show_me_button, tip, tip_line, typed,
}

with test_tabs

test "a double click or tap on Coach buys only the coach, and Show me is on offer a second later" {
  (is_tap, wants_more) = (each(false, true), each(false, true))
  tab = open_tab("/")
  if is_tap { tab.tap(coach_button) } else { tab.click(coach_button) }
  wait(150ms)
  if is_tap { tab.tap(show_me_button) } else { tab.click(show_me_button) }
  expect coaching(tab) == "8 from here, On track" and tab.is_enabled(show_me_button)
  if wants_more {
    wait(1s)
    tab.click(show_me_button)
    expect coaching(tab) == "8 from here, Press O"
  }

  ring_up(tab, "ow a tiler")
  expect tip(tab) == if wants_more { "$0.00" } else { "$0.50" }
}

test "a click on Hint that's ignored doesn't lengthen the wait, and isn't saved" {
  tab = open_tab("/")
  for pause in [0ms, 300ms, 400ms] {
    wait(pause)
    tab.click(hint_button)
  }

  expect hint(tab) == "OW A TI___"
  tab.reload()
  expect hint(tab) == "OW A TI___"
  ring_up(tab, "ow a tiler")
  expect tip_line(tab) == ["Tip, less 2 hints", "$0.60"]
}

type Means = click | enter | space
type Action = hint | coach | type_a_letter | switch_mode | next_car

// What one mode's car has been sold, and when.
data Bill { hints_at_ms: List<Int> = [], coaching_at_ms: List<Int> = [] }

fn press_by(tab: BrowserTab, button: Str, means: Means) {
  if means == :click { tab.click(button) } else { tab.press_in(button, means.name) }
}

fn add_if_due(edit sales_at_ms: List<Int>, now_ms: Int) {
  if sales_at_ms.all(earlier => now_ms - earlier >= 500) { sales_at_ms.push(now_ms) }
}

// The pauses add up to times on both sides of half a second, and to just that.
test "a press buys just when its button has sold that car nothing for half a second" {
  set_time_limit(120s)
  tab = open_tab("/")
  var rng = random.new(each(0..16)), now_ms = 0, bills = [Bill {}, Bill {}], showing = 0
  var to_serve: List<List<Text>> = [perfect_day[..2], perfect_rush[..2]]
  for _ in 0..24 {
    pause_ms = [0, 0, 1, 100, 250, 499][rng.below(6)]
    wait(1ms * pause_ms)
    now_ms += pause_ms
    means = Means.all[rng.below(3)]
    others = [Action.type_a_letter, :switch_mode, :switch_mode, :next_car]
    match [Action.hint, :coach, others[rng.below(4)]][rng.below(3)] {
      :hint => if bills[showing].hints_at_ms.size < 3 {
        press_by(tab, hint_button, means)
        add_if_due(edit bills[showing].hints_at_ms, now_ms)
      }
      :coach => if bills[showing].coaching_at_ms.size < 2 {
        press_by(
          tab,
          if tab.is_visible(coach_button) { coach_button } else { show_me_button },
          means,
        )
        add_if_due(edit bills[showing].coaching_at_ms, now_ms)
      }
      :type_a_letter => {
        for key in ["Start over", "Z"] { tab.click(role(:button, key)) }
        expect typed(tab) == "Z"
      }
      :switch_mode => {
        showing = 1 - showing
        tab.click(Mode.all[showing].title)
      }
      :next_car => if not to_serve[showing].is_empty() {
        tab.press("escape")
        serve_car(tab, to_serve[showing].remove(0))
        bills[showing] = Bill {}
      }
    }

    // Each of these cars has a word of four letters or more, which shows one for each hint.
    uncovered = (hint(tab) else "").words().list().map(word => word.replace("_", "").size)
    expect (uncovered.max() else 0) == bills[showing].hints_at_ms.size
    expect tab.count(css(".coach, .key.named")) == bills[showing].coaching_at_ms.size
  }
}
