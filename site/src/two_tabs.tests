// Two tabs in one browser, which share a logbook.
import json
import random
import test_tabs { BrowserTab, css, open_tab, wait }
import ./attempt { Attempt }
import ./helpers {
  buy, coach_button, coaching, counts, hint, hint_button, jobs_wanted, note, open_rush_hour,
  perfect_rush, ring_up, serve_car, standing, tip, tip_line, totals, type_keys, typed,
}
import ./logbook { Logbook }
import ./playing { Step, draw_steps, take_step }
import ./shift { Shift }
import ./visit { Coaching, HintCount }

with test_tabs

// Tabs that hear each other's saves of a day shift.

test "a second tab follows the first, and adds to its cars" {
  (first, second) = (open_tab("/"), open_tab("/"))
  serve_car(first, "ow a tiler")
  serve_car(first, "trim unset")
  expect standing(second) == "Shift 1, Car 3 of 8, Tips $2.00"
  serve_car(second, "wig brakes")
  for tab in [first, second] {
    tab.reload()
    expect standing(tab) == "Shift 1, Car 4 of 8, Tips $3.00"
  }
}

test "a tab drops its half-typed phrase only if the car has changed" {
  (first, second) = (open_tab("/"), open_tab("/"))
  type_keys(second, "oil fair ")
  first.click(hint_button)
  expect hint(second) == "O_ A T____"
  type_keys(second, "w")
  expect second.attribute(css(".slots"), "aria-label") == "Your phrase: oil fair w"
  serve_car(first, "ow a tiler")
  expect standing(second) == "Shift 1, Car 2 of 8, Tips $0.80" and typed(second) == ""
}

test "a day shift that's set aside follows another tab too" {
  (first, second) = (open_tab("/"), open_tab("/"))
  type_keys(second, "oil")
  second.click("Rush hour")
  first.click(hint_button)
  second.click("Day shift")
  expect typed(second) == "OIL" and hint(second) == "O_ A T____"
  second.click("Rush hour")
  serve_car(first, "ow a tiler")
  second.click("Day shift")
  expect standing(second) == "Shift 1, Car 2 of 8, Tips $0.80" and typed(second) == ""
}

test "a receipt stays up until another tab changes that shift, and the keys still work" {
  (first, second) = (open_tab("/"), open_tab("/"))
  ring_up(first, "ow a tiler")
  for address in ["/?rush=1", "/?day=3"] { open_tab(address).click(hint_button) }
  expect first.is_visible("Next car")
  serve_car(second, "trim unset")
  serve_car(first, "wig brakes")
  expect standing(second) == "Shift 1, Car 4 of 8, Tips $3.00"
}

test "each tab times its own buttons" {
  (first, second) = (open_tab("/"), open_tab("/"))
  first.click(hint_button)
  wait(200ms)
  second.click(hint_button)
  for tab in [first, second] { expect hint(tab) == "OW A TI___" }
}

test "two tabs on different links each keep their own shift" {
  (first, second) = (open_tab("/?day=3"), open_tab("/?day=2"))
  serve_car(first, "fan mirror")
  serve_car(second, "pain tuner")
  expect standing(first) == "Shift 3, Car 2 of 8, Tips $1.00"
  expect standing(second) == "Shift 2, Car 2 of 8, Tips $1.00"
}

test "two tabs that take turns at a day shift play it as one tab would" {
  set_time_limit(120s)
  (address, seed) = (each("/", "/?day=3"), each(0..3))
  (tabs, alone) = ([open_tab(address), open_tab(address)], open_tab(address, browser: "one tab"))
  var rng = random.new(seed)
  for step in draw_steps(seed, 8) {
    // That would take just one of the tabs off the linked shift.
    if step == :go_on and address != "/" { continue }
    take_step(tabs[rng.below(2)], step)
    take_step(alone, step)
    for tab in tabs { expect tab.screen() == alone.screen() }
  }
}

// A tab that's frozen, or waiting behind the Back button, isn't told of other tabs' saves.

test "a tab that missed some saves undoes none of them, and catches up" {
  set_time_limit(120s)
  (before, missed, late) = each<(List<Step>, List<Step>, Step)>(
    ([], [:serve_well, :serve_well], :serve_badly),
    ([], [:serve_well], :hint),
    ([], [:hint, :hint], :hint),
    ([], [:coach, :coach], :coach),
    ([], [:serve_well], :coach),
    ([], [:coach, :serve_well], :hint),
    ([], [:go_on], :serve_well),
    ([:serve_well], [:try_again], :serve_well),
    ([:serve_badly], [:go_on, :serve_well], :go_on),
    ([:serve_badly], [:go_on, :serve_well], :try_again),
    ([:serve_badly], [:try_again, :serve_well], :go_on),
    ([:serve_badly], [:try_again, :serve_well], :try_again),
  )
  (behind, ahead) = (open_tab("/"), open_tab("/", browser: "ahead"))
  for step in before { take_step(behind, step) }
  for step in before + missed { take_step(ahead, step) }
  newest = ahead.stored(:local, "logbook")
  behind.store(:local, "logbook", newest, is_heard: false)
  take_step(behind, late)
  expect behind.stored(:local, "logbook") == newest and standing(behind) == standing(ahead)
}

test "a tab that missed a hint shows it before the car pays" {
  tab = open_tab("/")
  tab.store(:local, "logbook", `{"day_hints": 3}`, is_heard: false)
  ring_up(tab, "ow a tiler")
  expect hint(tab) == "OW A TIL__" and typed(tab) == "OWATILER"
  tab.press("enter")
  expect tip_line(tab) == ["Tip, less 3 hints", "$0.40"]
}

test "a tab that missed the coach shows it before the car pays" {
  (step, shown, paid) = each(("coach", "On track", "$0.50"), ("show_me", "Press Ring up", "$0.00"))
  tab = open_tab("/")
  tab.store(:local, "logbook", "\{\"day_coaching\": \"{step}\"}", is_heard: false)
  ring_up(tab, "ow a tiler")
  expect coaching(tab) == "8 from here, {shown}" and typed(tab) == "OWATILER"
  tab.press("enter")
  expect tip(tab) == paid
}

test "a tab that missed a hint or the coach, and buys the other, keeps both" {
  (missed, late) = each((Step.hint, Step.coach), (Step.coach, Step.hint))
  address = each("/", "/?day=3")
  (behind, ahead) = (open_tab(address), open_tab(address, browser: "ahead"))
  take_step(ahead, missed)
  behind.store(:local, "logbook", ahead.stored(:local, "logbook"), is_heard: false)
  for tab in [behind, ahead] { take_step(tab, late) }
  expect behind.screen() == ahead.screen()
  behind.reload()
  expect behind.screen() == ahead.screen() and coaching(behind).ends_with("On track")
}

fn first_car_with(hints: HintCount, coaching_bought: Coaching) -> Attempt {
  var shift = Shift(:day, 1)
  for _ in 0..hints { shift.take_hint() }
  for _ in 0..Int(coaching_bought) { shift.take_coaching() }
  Attempt { shift }
}

test "of two tabs at one car, neither loses a hint or a step of coaching to the other" {
  set_time_limit(120s)
  helps: List<(HintCount, Coaching)> = [
    (0, :off), (1, :off), (0, :coach), (2, :coach), (1, :show_me),
  ]
  (saved, late) = (each(helps), each(helps))
  var logbook = Logbook {}
  logbook.record(first_car_with(saved.0, saved.1))
  behind = first_car_with(late.0, late.1)
  logbook.record(behind)
  expect logbook.own_day.hints >= saved.0 and Int(logbook.own_day.coaching) >= Int(saved.1)

  logbook.record(logbook.newer_than(behind) else behind)
  expect logbook.own_day.hints == max(saved.0, late.0)
  expect Int(logbook.own_day.coaching) == max(Int(saved.1), Int(late.1))
}

// Several tries at one rush hour, and which of their cars raise the best.

test "an older rush hour plays on in its tab, and never sets the number back" {
  (older, newer) = (open_tab("/?rush=1"), open_tab("/"))
  serve_car(older, "chef gains")
  type_keys(older, "boil")
  newer.click("Rush hour")
  newer.click(hint_button)
  serve_car(older, " seats")
  expect standing(older).starts_with("Shift 1, Car 3, Tips $2.00")
  serve_car(older, jobs_wanted(older).lower_ascii() + " wow wow")
  older.click(each("Next shift", "Try this one again"))
  newer.reload()
  newer.click("Rush hour")
  expect standing(newer).starts_with("Shift 3, Car 1,")
}

test "of two tabs with one rush hour, the first to show an answer counts until the other does" {
  (first, second) = (open_tab("/?rush=1"), open_tab("/?rush=1"))
  first.click(hint_button)
  serve_car(first, "chef gains")
  serve_car(second, "chef gains")
  serve_car(second, "oil bolts seats wow")
  expect totals(second) == ["2", "1", "$1.10", "$0.80"] and not counts(second)
  serve_car(first, "oil bolts seats wow")
  expect totals(first) == ["2", "1", "$0.90", "$0.80"] and not counts(first)
}

test "my rush hour stops counting once another tab has shown its answers" {
  mine = open_rush_hour()
  early = if each(false, true) { some(open_rush_hour()) } else { none }
  serve_car(mine, "chef gains")
  other = early else open_tab("/?rush=1")
  serve_car(other, "chef gains")
  ring_up(other, "oil bolts seats")
  serve_car(mine, "boil seats")
  serve_car(mine, "oil spare soda wow wow")
  expect totals(mine)[2..] == ["$2.10", "$1.00"] and not counts(mine)
  expect note(mine).contains("since another try at it has shown answers.")
}

test "an open summary stops counting once another tab shows an answer, and the best stays" {
  mine = open_rush_hour()
  serve_car(mine, "chef gains")
  serve_car(mine, "oil bolts seats wow")
  expect totals(mine)[2..] == ["$1.10", "$1.10"] and counts(mine)
  open_tab("/?rush=1").click(hint_button)
  expect note(mine)
    == "This shift doesn't count toward your best, since another try at it has shown answers. "
      + "What you'd earned by then is kept."
  expect totals(mine)[2..] == ["$1.10", "$1.10"]
}

test "typing on a link to my rush hour changes nothing, and nor does my own hint" {
  mine = open_rush_hour()
  serve_car(mine, "chef gains")
  type_keys(open_tab("/?rush=1"), "chef")
  mine.click(hint_button)
  serve_car(mine, "boil seats")
  serve_car(mine, "oil spare soda wow wow")
  expect totals(mine)[2..] == ["$1.90", "$1.90"] and counts(mine)
}

// A page that's waiting behind the Back button isn't told of what the link saves.
test "my rush hour stops counting after a link and Back too" {
  (mine, ahead) = (open_rush_hour(), open_tab("/?rush=1", browser: "ahead"))
  for tab in [mine, ahead] { serve_car(tab, "chef gains") }
  ahead.visit("/?rush=1")
  ahead.click(hint_button)
  mine.store(:local, "logbook", ahead.stored(:local, "logbook"), is_heard: false)
  serve_car(mine, "boil seats")
  serve_car(mine, "oil spare soda wow wow")
  expect totals(mine)[2..] == ["$2.10", "$1.00"] and not counts(mine)
}

type RushStep = serve | hint | coach | type_a_word | open_link | try_again

// What the test keeps of the try that a tab has open, to work out the best for itself.
data Try {
  tab: BrowserTab,
  is_counting: Bool,
  served: Int = 0,
  cents: Int = 0,
  help_cents: Int = 0,
}

data Tries { open: List<Try>, is_any_answer_out: Bool = false, best_cents: Int = 0 }

fn Tries.show_answer(edit self, by: Int) {
  @is_any_answer_out = true
  for index, edit other in @open {
    if index != by { other.is_counting = false }
  }
}

fn Tries.pay(edit self, index: Int, cents: Int) {
  @show_answer(index)
  edit paid = @open[index]
  paid.served += 1
  paid.cents += max(cents - paid.help_cents, 0)
  paid.help_cents = 0
  if paid.is_counting { @best_cents = max(@best_cents, paid.cents) }
}

fn Tries.finish(edit self, index: Int) {
  tab = copy @open[index].tab
  serve_car(tab, jobs_wanted(tab).lower_ascii() + " wow wow")
  @pay(index, 10)
  expect counts(tab) == @open[index].is_counting
}

fn Tries.take_step(edit self, index: Int, step: RushStep) {
  tab = copy @open[index].tab
  match step {
    :serve => if perfect_rush.get(@open[index].served) is some(answer) {
      serve_car(tab, answer)
      @pay(index, 100)
    }
    :hint | :coach => if @open[index].help_cents == 0 {
      buy(tab, if step == :hint { hint_button } else { coach_button })
      @open[index].help_cents = if step == :hint { 20 } else { 50 }
      @show_answer(index)
    }
    :type_a_word => {
      type_keys(tab, "chef")
      tab.press("escape")
    }
    :open_link => {
      tab.visit("/?rush=1")
      @open[index] = Try { tab, is_counting: not @is_any_answer_out }
    }
    :try_again => {
      @finish(index)
      tab.click("Try this one again")
      @open[index] = Try { tab, is_counting: false }
    }
  }
}

test "the best is the most that a first try had earned before any other showed an answer" {
  set_time_limit(120s)
  var rng = random.new(each(0..16))
  var tries = Tries {
    open: List.filled_by(2, _ => Try { tab: open_rush_hour(), is_counting: true }),
  }

  for _ in 0..8 {
    // The first tab mostly serves, so that it has tips to count when the second gets round to it.
    if rng.below(3) > 0 {
      tries.take_step(0, [RushStep.serve, :serve, :serve, :hint, :coach][rng.below(5)])
    } else {
      tries.take_step(1, RushStep.all[rng.below(RushStep.all.size)])
    }

    saved = tries.open[0].tab.stored(:local, "logbook") else `{"best_rush_cents": 0}`
    expect json.parse(saved).at("best_rush_cents").int() == tries.best_cents
  }

  for index in [0, 1] { tries.finish(index) }
}
