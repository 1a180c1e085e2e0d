// Generated play, to check what the browser keeps of it.
import random
import test_tabs { BrowserTab, css, open_tab }
import ./cars { Mode }
import ./dictionary
import ./helpers {
  buy, coach_button, coaching, counts, hint_button, jobs_wanted, serve_car, shortest_phrase,
  show_me_button, standing, totals,
}

with test_tabs

// Each of these can be done at the counter or at a summary. The last two end the shift first.
type Step = serve_well | serve_badly | hint | coach | go_on | try_again

// Hints and good service come oftener, so that shifts get past their first car.
fn draw_steps(seed: Int, count: Size) -> List<Step> {
  choices = Step.all.list() + [:hint, :hint, :serve_well]
  var rng = random.new(seed)
  List.filled_by(count, _ => choices[rng.below(choices.size)])
}

fn is_over(tab: BrowserTab) -> Bool { tab.count(css(".summary")) == 1 }

fn take_step(tab: BrowserTab, step: Step) {
  if step is :go_on | :try_again {
    while not is_over(tab) { take_step(tab, :serve_badly) }
    tab.click(if step == :go_on { css(".choices .primary") } else { "Try this one again" })
    return
  }

  if is_over(tab) { return }
  jobs = jobs_wanted(tab).lower_ascii()
  tab.press("escape")
  match step {
    :serve_well => serve_car(tab, shortest_for(jobs))
    :serve_badly => serve_car(tab, "{jobs} wow")
    :coach => if tab.is_visible(coach_button) {
      buy(tab, coach_button)
    } else if tab.is_enabled(show_me_button) {
      buy(tab, show_me_button)
    }
    else => if tab.is_enabled(hint_button) { buy(tab, hint_button) }
  }
}

fn shortest_for(jobs: Str) -> Text {
  [first, second, third] = jobs.split(' ').list() else panic("a car has three jobs")
  best = shortest_phrase([copy first, copy second, copy third], dictionary.words)
  (best else panic("no phrase")).join(" ")
}

// The day shift that the plain address opens, and the number of the rush hour that it offers.
fn own_shifts(tab: BrowserTab) -> (Text, Text) {
  tab.visit("/")
  day = "{standing(tab)}: {tab.texts(css(".tile, .hint, .coach, .count, .ledger")).join(" ")}"
  tab.click("Rush hour")
  (day, standing(tab))
}

test "nothing that's done on a link changes my own shifts" {
  set_time_limit(120s)
  (mode, last) = (each(Mode.day, Mode.rush), each(Step.all))
  tab = open_tab("/")
  take_step(tab, :serve_well)
  before = own_shifts(tab)
  linked = open_tab("/?{mode.name}=3")
  for step in [each(Step.hint, :serve_well, :try_again), last] {
    take_step(linked, step)
    expect own_shifts(tab) == before
  }
}

test "a day shift looks and pays the same whether or not it's reloaded" {
  set_time_limit(120s)
  address = each("/", "/?day=3")
  (steady, reloaded) = (open_tab(address), open_tab(address, browser: "reloaded"))
  for step in draw_steps(each(0..4), 8) {
    take_step(steady, step)
    take_step(reloaded, step)
    reloaded.reload()
    expect reloaded.screen() == steady.screen()
  }
}

test "two tabs that take turns at a day shift play it as one tab would" {
  set_time_limit(120s)
  (address, seed) = (each("/", "/?day=3"), each(0..3))
  (tabs, alone) = ([open_tab(address), open_tab(address)], open_tab(address, browser: "one tab"))
  var rng = random.new(seed)
  for step in draw_steps(seed, 8) {
    // That would take just one of the tabs off the linked shift.
    if step == :go_on and address != "/" { continue }
    take_step(tabs[rng.below(2)], step)
    take_step(alone, step)
    for tab in tabs { expect tab.screen() == alone.screen() }
  }
}

// A tab that's frozen, or waiting behind the Back button, isn't told of other tabs' saves.
test "a tab that missed some saves undoes none of them, and catches up" {
  set_time_limit(120s)
  (before, missed, late) = each<(List<Step>, List<Step>, Step)>(
    ([], [:serve_well, :serve_well], :serve_badly),
    ([], [:serve_well], :hint),
    ([], [:hint, :hint], :hint),
    ([], [:coach, :coach], :coach),
    ([], [:serve_well], :coach),
    ([], [:coach, :serve_well], :hint),
    ([], [:go_on], :serve_well),
    ([:serve_well], [:try_again], :serve_well),
    ([:serve_badly], [:go_on, :serve_well], :go_on),
    ([:serve_badly], [:go_on, :serve_well], :try_again),
    ([:serve_badly], [:try_again, :serve_well], :go_on),
    ([:serve_badly], [:try_again, :serve_well], :try_again),
  )
  (behind, ahead) = (open_tab("/"), open_tab("/", browser: "ahead"))
  for step in before { take_step(behind, step) }
  for step in before + missed { take_step(ahead, step) }
  newest = ahead.stored(:local, "logbook")
  behind.store(:local, "logbook", newest, is_heard: false)
  take_step(behind, late)
  expect behind.stored(:local, "logbook") == newest and standing(behind) == standing(ahead)
}

test "a tab that missed a hint or the coach, and buys the other, keeps both" {
  (missed, late) = each((Step.hint, Step.coach), (Step.coach, Step.hint))
  address = each("/", "/?day=3")
  (behind, ahead) = (open_tab(address), open_tab(address, browser: "ahead"))
  take_step(ahead, missed)
  behind.store(:local, "logbook", ahead.stored(:local, "logbook"), is_heard: false)
  for tab in [behind, ahead] { take_step(tab, late) }
  expect behind.screen() == ahead.screen()
  behind.reload()
  expect behind.screen() == ahead.screen() and coaching(behind).ends_with("On track")
}

test "a coached car pays the same whether or not it's reloaded after each purchase" {
  set_time_limit(120s)
  (steps, tips) = each<(List<Step>, Text)>(
    ([:coach], "$0.50"),
    ([:coach, :hint], "$0.30"),
    ([:hint, :coach, :hint], "$0.10"),
    ([:coach, :coach], "$0.00"),
  )
  (address, is_reloaded) = (each("/", "/?day=3"), each(false, true))
  tab = open_tab(address)
  for step in steps + [:serve_well] {
    take_step(tab, step)
    if is_reloaded { tab.reload() }
  }

  expect standing(tab).ends_with("Car 2 of 8, Tips {tips}") and coaching(tab) == ""
}

// How the player gets from a summary to another shift. The link is to the shift after their own.
type Way = onward | again | link

test "the best is the most that was earned on a first try at one of my own shifts" {
  set_time_limit(120s)
  (mode, ways) = (each(Mode.day, Mode.rush), [each(Way.all), each(Way.all)])
  tab = open_tab("/?{mode.name}=1")
  var own = 1, number = 1, tried = Set<Int>(), best = ""
  for round in 0..=ways.size {
    // Each round earns more than the last, so it would show in the best if it counted.
    for _ in 0..round { take_step(tab, :serve_well) }
    if mode == :day { tab.reload() }
    while not is_over(tab) { take_step(tab, :serve_badly) }

    [_, _, tips, shown_best] = totals(tab) else panic("a summary has four totals")
    is_first_try = number == own and not tried.has(number)
    if is_first_try { best = tips }
    expect standing(tab).starts_with("Shift {number},")
    expect shown_best == best and counts(tab) == is_first_try
    tried.add(number)

    // A rush hour moves the number on as it's played, and a day shift only as it's left.
    if mode == :rush and number == own { own += 1 }
    way = ways.get(round) else break
    match way {
      :onward => {
        // A link leads back to the player's own day shift, which is over too.
        if mode == :day and number != own { take_step(tab, :go_on) }
        take_step(tab, :go_on)
        if mode == :day { own += 1 }
        number = own
      }
      :again => take_step(tab, :try_again)
      :link => {
        number = own + 1
        tab.visit("/?{mode.name}={number}")
      }
    }
  }
}
