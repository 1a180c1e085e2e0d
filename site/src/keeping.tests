// What the browser keeps of one tab's play, through reloads and links.
import test_tabs { BrowserTab, css, open_tab, wait }
import ./cars { Mode }
import ./helpers {
  buy, coaching, counts, hint, hint_button, jobs_wanted, open_rush_hour, ring_up, serve_car,
  standing, tip_line, totals, type_keys, typed,
}
import ./playing { Step, draw_steps, is_over, take_step }

with test_tabs

test "a reload brings back the day's tips, hints and line" {
  tab = open_tab("/")
  tab.click(hint_button)
  ring_up(tab, "waiter boil")
  tab.reload()
  expect standing(tab) == "Shift 1, Car 2 of 8, Tips $0.30" and tab.is_visible("2 of 5")
  expect jobs_wanted(tab) == "TUNE RIMS RINSE"
}

test "a reload keeps the hints, with their letters and their cost" {
  tab = open_tab("/")
  for _ in 0..3 { buy(tab, hint_button) }
  type_keys(tab, "ow a")
  tab.reload()
  expect hint(tab) == "OW A TIL__" and typed(tab) == ""
  ring_up(tab, "ow a tiler")
  expect tip_line(tab) == ["Tip, less 3 hints", "$0.40"]
}

test "the best tips and the shift's number outlast the shift" {
  tab = open_tab("/")
  serve_car(tab, "waiter oil")
  serve_car(tab, "tune rims rinse it")
  tab.click("Try this one again")
  serve_car(tab, "oil fair waters")
  tab.reload()
  expect totals(tab) == ["1", "0", "$0.10", "$0.85"]
  tab.click("Next shift")
  tab.reload()
  expect standing(tab) == "Shift 2, Car 1 of 8, Tips $0.00"
}

test "a rush hour isn't resumed, and leaves the day shift alone" {
  tab = open_tab("/")
  serve_car(tab, "waiter oil")
  tab.click("Rush hour")
  serve_car(tab, "chef gains")
  tab.reload()
  expect standing(tab) == "Shift 1, Car 2 of 8, Tips $0.75"
  tab.click("Rush hour")
  expect standing(tab) == "Shift 2, Car 1, Tips $0.00, Next in 45s"
}

test "a rush hour that has shown a hint isn't dealt again" {
  tab = open_tab(each("/", "/?rush=1"))
  tab.click("Rush hour")
  tab.click(hint_button)
  tab.reload()
  tab.click("Rush hour")
  expect standing(tab) == "Shift 2, Car 1, Tips $0.00, Next in 45s"
}

test "a rush hour that showed no answer counts afresh after a repeat and a reload" {
  set_time_limit(120s)
  tab = open_rush_hour()
  type_keys(tab, "a")
  wait(181s)
  tab.click("Try this one again")
  tab.reload()
  tab.click("Rush hour")
  expect standing(tab).starts_with("Shift 1,")
  serve_car(tab, "chef gains")
  serve_car(tab, "oil bolts seats wow")
  expect totals(tab)[2..] == ["$1.10", "$1.10"] and counts(tab)
}

test "the linked day shift that's kept is the last one played, and not just opened" {
  tab = open_tab("/?day=3")
  ring_up(tab, "fan mirror")
  tab.visit("/?day=2")
  type_keys(tab, "pain tuner")
  tab.visit("/?day=3")
  expect standing(tab) == "Shift 3, Car 2 of 8, Tips $1.00"
  tab.visit("/?day=2")
  ring_up(tab, "pain tuner")
  tab.reload()
  expect standing(tab) == "Shift 2, Car 2 of 8, Tips $1.00"
  tab.visit("/?day=3")
  expect standing(tab) == "Shift 3, Car 1 of 8, Tips $0.00"
}

test "the summary shows the best tips of its own mode" {
  tab = open_tab("/")
  serve_car(tab, "ow a tiler")
  tab.click("Rush hour")
  serve_car(tab, "fan chains gas wow")
  expect totals(tab) == ["1", "0", "$0.10", "$0.10"]
}

test "saved text that's damaged or made up serves no car" {
  saved = each(
    "not json",
    `{"day_number": -4}`,
    `{"day_entries": [{"phrase": "woaitelr", "hints": 0}]}`,
    `{"day_entries": [{"phrase": "waiter", "hints": 2}, {"phrase": "oil", "hints": 0}]}`,
    `{"day_entries": [{"phrase": "waiter", "hints": 0}], "day_hints": 2}`,
  )
  tab = open_tab("/")
  tab.store(:local, "logbook", saved)
  tab.reload()
  expect standing(tab) == "Shift 1, Car 1 of 8, Tips $0.00" and typed(tab) == ""
  expect hint(tab) is none
}

test "a saved car that no longer serves doesn't stop later ones from being saved" {
  tab = open_tab("/")
  entries = `[{"phrase": "waiter oil", "hints": 0}, {"phrase": "trimx unset", "hints": 0}]`
  tab.store(:local, "logbook", "\{\"day_entries\": {entries}}")
  tab.reload()
  serve_car(tab, "trim unset")
  tab.reload()
  expect standing(tab) == "Shift 1, Car 3 of 8, Tips $1.75"
}

test "the game goes on when the browser has no room to save it" {
  tab = open_tab("/")
  tab.set_storage_full(true)
  serve_car(tab, "waiter oil")
  expect standing(tab) == "Shift 1, Car 2 of 8, Tips $0.75"
  serve_car(tab, "tune rims rinse it")
  expect totals(tab) == ["2", "0", "$0.85", "$0.85"]
  tab.click("Try this one again")
  serve_car(tab, "oil fair waters")
  tab.click("Next shift")
  serve_car(tab, "pain tuner")
  expect standing(tab) == "Shift 2, Car 2 of 8, Tips $1.00"
  tab.set_storage_full(false)
  tab.click(hint_button)
  tab.reload()
  expect standing(tab) == "Shift 2, Car 2 of 8, Tips $1.00"
}

// The day shift that the plain address opens, and the number of the rush hour that it offers.
fn own_shifts(tab: BrowserTab) -> (Text, Text) {
  tab.visit("/")
  day = "{standing(tab)}: {tab.texts(css(".tile, .hint, .coach, .count, .ledger")).join(" ")}"
  tab.click("Rush hour")
  (day, standing(tab))
}

test "nothing that's done on a link changes my own shifts" {
  set_time_limit(120s)
  (mode, last) = (each(Mode.day, Mode.rush), each(Step.all))
  tab = open_tab("/")
  take_step(tab, :serve_well)
  before = own_shifts(tab)
  linked = open_tab("/?{mode.name}=3")
  for step in [each(Step.hint, :serve_well, :try_again), last] {
    take_step(linked, step)
    expect own_shifts(tab) == before
  }
}

test "a day shift looks and pays the same whether or not it's reloaded" {
  set_time_limit(120s)
  address = each("/", "/?day=3")
  (steady, reloaded) = (open_tab(address), open_tab(address, browser: "reloaded"))
  for step in draw_steps(each(0..4), 8) {
    take_step(steady, step)
    take_step(reloaded, step)
    reloaded.reload()
    expect reloaded.screen() == steady.screen()
  }
}

test "a coached car pays the same whether or not it's reloaded after each purchase" {
  set_time_limit(120s)
  (steps, tips) = each<(List<Step>, Text)>(
    ([:coach], "$0.50"),
    ([:coach, :hint], "$0.30"),
    ([:hint, :coach, :hint], "$0.10"),
    ([:coach, :coach], "$0.00"),
  )
  (address, is_reloaded) = (each("/", "/?day=3"), each(false, true))
  tab = open_tab(address)
  for step in steps + [:serve_well] {
    take_step(tab, step)
    if is_reloaded { tab.reload() }
  }

  expect standing(tab).ends_with("Car 2 of 8, Tips {tips}") and coaching(tab) == ""
}

// How the player gets from a summary to another shift. The link is to the shift after their own.
type Way = onward | again | link

test "the best is the most that was earned on a first try at one of my own shifts" {
  set_time_limit(120s)
  (mode, ways) = (each(Mode.day, Mode.rush), [each(Way.all), each(Way.all)])
  tab = open_tab("/?{mode.name}=1")
  var own = 1, number = 1, tried = Set<Int>(), best = ""
  for round in 0..=ways.size {
    // Each round earns more than the last, so it would show in the best if it counted.
    for _ in 0..round { take_step(tab, :serve_well) }
    if mode == :day { tab.reload() }
    while not is_over(tab) { take_step(tab, :serve_badly) }

    [_, _, tips, shown_best] = totals(tab) else panic("a summary has four totals")
    is_first_try = number == own and not tried.has(number)
    if is_first_try { best = tips }
    expect standing(tab).starts_with("Shift {number},")
    expect shown_best == best and counts(tab) == is_first_try
    tried.add(number)

    // A rush hour moves the number on as it's played, and a day shift only as it's left.
    if mode == :rush and number == own { own += 1 }
    way = ways.get(round) else break
    match way {
      :onward => {
        // A link leads back to the player's own day shift, which is over too.
        if mode == :day and number != own { take_step(tab, :go_on) }
        take_step(tab, :go_on)
        if mode == :day { own += 1 }
        number = own
      }
      :again => take_step(tab, :try_again)
      :link => {
        number = own + 1
        tab.visit("/?{mode.name}={number}")
      }
    }
  }
}
