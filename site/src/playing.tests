// Plays whichever shift a tab is showing, a step at a time, for keeping.tests and two_tabs.tests.
import random
import test_tabs { BrowserTab, css }
import ./dictionary
import ./helpers {
  buy, coach_button, hint_button, jobs_wanted, serve_car, shortest_phrase, show_me_button,
}

// Each of these can be done at the counter or at a summary. The last two end the shift first.
pub type Step = serve_well | serve_badly | hint | coach | go_on | try_again

// Hints and good service come oftener, so that shifts get past their first car.
pub fn draw_steps(seed: Int, count: Size) -> List<Step> {
  choices = Step.all.list() + [:hint, :hint, :serve_well]
  var rng = random.new(seed)
  List.filled_by(count, _ => choices[rng.below(choices.size)])
}

pub fn is_over(tab: BrowserTab) -> Bool { tab.count(css(".summary")) == 1 }

pub fn take_step(tab: BrowserTab, step: Step) {
  if step is :go_on | :try_again {
    while not is_over(tab) { take_step(tab, :serve_badly) }
    tab.click(if step == :go_on { css(".choices .primary") } else { "Try this one again" })
    return
  }

  if is_over(tab) { return }
  jobs = jobs_wanted(tab).lower_ascii()
  tab.press("escape")
  match step {
    :serve_well => serve_car(tab, shortest_for(jobs))
    :serve_badly => serve_car(tab, "{jobs} wow")
    :coach => if tab.is_visible(coach_button) {
      buy(tab, coach_button)
    } else if tab.is_enabled(show_me_button) {
      buy(tab, show_me_button)
    }
    else => if tab.is_enabled(hint_button) { buy(tab, hint_button) }
  }
}

fn shortest_for(jobs: Str) -> Text {
  [first, second, third] = jobs.split(' ').list() else panic("a car has three jobs")
  best = shortest_phrase([copy first, copy second, copy third], dictionary.words)
  (best else panic("no phrase")).join(" ")
}
