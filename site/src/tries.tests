// Several tries at one rush hour in one browser, and which of their cars raise the best.
import json
import random
import test_tabs { BrowserTab, css, open_tab }
import ./helpers {
  buy, coach_button, counts, hint_button, jobs_wanted, open_rush_hour, perfect_rush, ring_up,
  serve_car, totals, type_keys,
}

with test_tabs

test "my rush hour stops counting once another tab has shown its answers" {
  mine = open_rush_hour()
  early = if each(false, true) { some(open_rush_hour()) } else { none }
  serve_car(mine, "chef gains")
  other = early else open_tab("/?rush=1")
  serve_car(other, "chef gains")
  ring_up(other, "oil bolts seats")
  serve_car(mine, "boil seats")
  serve_car(mine, "oil spare soda wow wow")
  expect totals(mine)[2..] == ["$2.10", "$1.00"] and not counts(mine)
  expect mine.has_text(css(".uncounted"), "since another try at it has shown answers.")
}

test "typing on a link to my rush hour changes nothing, and nor does my own hint" {
  mine = open_rush_hour()
  serve_car(mine, "chef gains")
  type_keys(open_tab("/?rush=1"), "chef")
  mine.click(hint_button)
  serve_car(mine, "boil seats")
  serve_car(mine, "oil spare soda wow wow")
  expect totals(mine)[2..] == ["$1.90", "$1.90"] and counts(mine)
}

// A page that's waiting behind the Back button isn't told of what the link saves.
test "my rush hour stops counting after a link and Back too" {
  (mine, ahead) = (open_rush_hour(), open_tab("/?rush=1", browser: "ahead"))
  for tab in [mine, ahead] { serve_car(tab, "chef gains") }
  ahead.visit("/?rush=1")
  ahead.click(hint_button)
  mine.store(:local, "logbook", ahead.stored(:local, "logbook"), is_heard: false)
  serve_car(mine, "boil seats")
  serve_car(mine, "oil spare soda wow wow")
  expect totals(mine)[2..] == ["$2.10", "$1.00"] and not counts(mine)
}

type Step = serve | hint | coach | type_a_word | open_link | try_again

// What the test keeps of the try that a tab has open, to work out the best for itself.
data Try {
  tab: BrowserTab,
  is_counting: Bool,
  served: Int = 0,
  cents: Int = 0,
  help_cents: Int = 0,
}

data Tries { open: List<Try>, is_any_answer_out: Bool = false, best_cents: Int = 0 }

fn Tries.show_answer(edit self, by: Int) {
  @is_any_answer_out = true
  for index, edit other in @open {
    if index != by { other.is_counting = false }
  }
}

fn Tries.pay(edit self, index: Int, cents: Int) {
  @show_answer(index)
  edit paid = @open[index]
  paid.served += 1
  paid.cents += max(cents - paid.help_cents, 0)
  paid.help_cents = 0
  if paid.is_counting { @best_cents = max(@best_cents, paid.cents) }
}

fn Tries.finish(edit self, index: Int) {
  tab = copy @open[index].tab
  serve_car(tab, jobs_wanted(tab).lower_ascii() + " wow wow")
  @pay(index, 10)
  expect counts(tab) == @open[index].is_counting
}

fn Tries.take_step(edit self, index: Int, step: Step) {
  tab = copy @open[index].tab
  match step {
    :serve => if perfect_rush.get(@open[index].served) is some(answer) {
      serve_car(tab, answer)
      @pay(index, 100)
    }
    :hint | :coach => if @open[index].help_cents == 0 {
      buy(tab, if step == :hint { hint_button } else { coach_button })
      @open[index].help_cents = if step == :hint { 20 } else { 50 }
      @show_answer(index)
    }
    :type_a_word => {
      type_keys(tab, "chef")
      tab.press("escape")
    }
    :open_link => {
      tab.visit("/?rush=1")
      @open[index] = Try { tab, is_counting: not @is_any_answer_out }
    }
    :try_again => {
      @finish(index)
      tab.click("Try this one again")
      @open[index] = Try { tab, is_counting: false }
    }
  }
}

test "the best is the most that a first try had earned before any other showed an answer" {
  set_time_limit(120s)
  var rng = random.new(each(0..16))
  var tries = Tries {
    open: List.filled_by(2, _ => Try { tab: open_rush_hour(), is_counting: true }),
  }

  for _ in 0..8 {
    // The first tab mostly serves, so that it has tips to count when the second gets round to it.
    if rng.below(3) > 0 {
      tries.take_step(0, [Step.serve, :serve, :serve, :hint, :coach][rng.below(5)])
    } else {
      tries.take_step(1, Step.all[rng.below(Step.all.size)])
    }

    saved = tries.open[0].tab.stored(:local, "logbook") else `{"best_rush_cents": 0}`
    expect json.parse(saved).at("best_rush_cents").int() == tries.best_cents
  }

  for index in [0, 1] { tries.finish(index) }
}
