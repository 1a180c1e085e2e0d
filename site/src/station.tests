// Rush hour's clock, and changing between the modes.
import test_tabs { css, open_tab, wait }
import ./helpers {
  advice, jobs_wanted, open_rush_hour, perfect_rush, serve_car, signs, standing, totals, type_keys,
  typed,
}

with test_tabs

test "rush hour's clock starts with the first letter, and then brings a car every 45 seconds" {
  tab = open_rush_hour()
  wait(100s)
  expect signs(tab) == ["2 of 5", "45s"]
    and advice(tab).ends_with("It starts with your first letter.")
  type_keys(tab, "a")
  wait(44500ms)
  expect signs(tab) == ["2 of 5", "1s"]
    and standing(tab) == "Shift 1, Car 1, Tips $0.00, Next in 1s"
  wait(1s)
  expect signs(tab) == ["3 of 5", "45s"]
}

test "the clock ends the shift at the sixth car, and the unserved car stays at the pump" {
  tab = open_rush_hour()
  type_keys(tab, "a")
  wait(179500ms)
  expect signs(tab) == ["5 of 5", "1s"] and typed(tab) == "A"
  wait(1s)
  expect tab.texts(css("h2")) == ["Gridlock!"] and tab.is_visible("No car was served.")
  expect tab.count(css(".at-pump")) == 1 and totals(tab) == ["0", "0", "$0.00", "$0.00"]
}

test "the clock waits for a receipt, for a hidden tab and for the other mode" {
  tab = open_rush_hour()
  helpers.ring_up(tab, jobs_wanted(tab).lower_ascii())
  wait(60s)
  tab.click("Next car")
  tab.hide()
  wait(60s)
  tab.show()
  tab.click("Day shift")
  wait(60s)
  tab.click("Rush hour")
  wait(3500ms)
  expect signs(tab)[1] == "42s"
}

test "short spells of play between looks at the help add up on the clock" {
  tab = open_rush_hour()
  type_keys(tab, "a")
  for _ in 0..5 {
    wait(700ms)
    tab.click("How to play")
    tab.press("escape")
  }

  expect signs(tab)[1] == "42s"
}

type Pause = help | other_mode | hidden_tab | receipt

// A spell of play, and then a pause.
data Spell { play_ms: Int where 0 <= it <= 3000, pause: Pause, pause_ms: Int where 0 <= it <= 3000 }
type Spells = List<Spell> where 2 <= it.size <= 5

test "the clock counts all the time that's played, and none that's paused" (spells: Spells) {
  set_time_limit(120s)
  tab = open_tab("/?rush=1")
  type_keys(tab, "a")
  var played_ms = 0, served = 0
  for spell in spells {
    wait(1ms * spell.play_ms)
    played_ms += spell.play_ms
    match spell.pause {
      :help => tab.click("How to play")
      :other_mode => tab.click("Day shift")
      :hidden_tab => tab.hide()
      :receipt => {
        tab.press("escape")
        helpers.ring_up(tab, perfect_rush[served])
        served += 1
      }
    }

    wait(1ms * spell.pause_ms)
    match spell.pause {
      :help => tab.click("Back to work")
      :other_mode => tab.click("Rush hour")
      :hidden_tab => tab.show()
      :receipt => tab.click("Next car")
    }

    expect signs(tab)[1] == "{45 - played_ms / 1000}s"
  }
}

test "a new rush hour starts with a whole first second" {
  tab = open_rush_hour()
  type_keys(tab, "a")
  wait(900ms)
  serve_car(tab, " fan chains gas wow")
  tab.click("Try this one again")
  type_keys(tab, "a")
  wait(999ms)
  expect signs(tab)[1] == "45s"
}

test "each mode keeps its phrase while the other is showing" {
  tab = open_tab("/")
  type_keys(tab, "wait")
  tab.click("Rush hour")
  expect typed(tab) == "" and jobs_wanted(tab) != "OIL AIR WATER"
  type_keys(tab, "a b")
  tab.click("Day shift")
  tab.click("Day shift")
  expect typed(tab) == "WAIT" and jobs_wanted(tab) == "OIL AIR WATER"
  tab.click("Rush hour")
  expect typed(tab) == "AB"
}

test "a complaint about one mode's phrase doesn't follow the player to the other" {
  tab = open_tab("/")
  type_keys(tab, "wq")
  tab.click("Rush hour")
  expect advice(tab).starts_with("In rush hour")
}
