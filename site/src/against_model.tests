// Plays the page and the plain model in model.tests side by side, and compares them after each
// step.
import random
import test_tabs { BrowserTab, css, open_tab, wait }
import ./cars { Mode, ShiftNumber }
import ./crew { Attendant }
import ./helpers {
  advice, coach_button, coaching, hint, hint_button, jobs_wanted, marked, pips, progress,
  show_me_button, signs, standing, totals, type_keys, typed,
}
import ./model { Game, Tutor }
import ./phrase { Letter }

with test_tabs

type Step =
  | letter(Letter)
  | space
  | backspace
  | escape
  | hint
  | coach
  | enter
  | type_job(Attendant)
  | type_shortest
  | serve
  | pause(seconds: u8)
  | switch_mode

type Steps = List<Step> where 12 <= it.size <= 24

fn type_both(tab: BrowserTab, edit game: Game, text: Str) {
  // Past the counter, Space would press the button that has the focus.
  if game.screen != :counter { return }
  type_keys(tab, text)
  for key in text.chars {
    if key == ' ' { game.space() } else { game.type_letter(key) }
  }
}

fn take_step(tab: BrowserTab, edit game: Game, edit other: Game, step: Step) {
  match step {
    :letter(letter) => {
      tab.press("{Char(letter)}")
      game.type_letter(Char(letter))
    }
    :space => type_both(tab, edit game, " ")
    :backspace => {
      tab.press("backspace")
      game.backspace()
    }
    :escape => {
      tab.press("escape")
      game.escape()
    }
    :hint => if game.has_hint() {
      tab.click(hint_button)
      game.press_hint()
    }
    :coach => if game.screen == :counter and game.coach_steps < 2 {
      tab.click([coach_button, show_me_button][game.coach_steps])
      game.press_coach()
    }
    :enter => {
      tab.press("enter")
      game.enter()
    }
    :type_job(who) => type_both(tab, edit game, " {game.jobs[Int(who)]}")
    :type_shortest => type_both(tab, edit game, " {game.best.join(" ")}")
    :serve => for part in [Step.escape, :type_shortest, :enter] {
      take_step(tab, edit game, edit other, part)
    }
    :pause(seconds) => {
      wait(1s * seconds)
      for _ in 0..seconds {
        game.tick()
        game.end_waits()
        other.end_waits()
      }
    }
    :switch_mode => {
      tab.click(other.mode.title)
      swap(edit game, edit other)
    }
  }
}

fn expect_showing(tab: BrowserTab, game: Game) {
  is_rush = game.mode == :rush
  tips = "${game.cents / 100}.{(game.cents % 100).zero_pad(2)}"
  car = if is_rush { "{game.place + 1}" } else { "{game.place + 1} of 8" }
  clock = if is_rush { ", Next in {game.seconds else game.gap()}s" } else { "" }
  expect standing(tab) == "Shift {game.number}, Car {car}, Tips {tips}{clock}"
  expect signs(tab)[0] == if game.line > 5 { "JAMMED" } else { "{game.line} of 5" }
  expect tab.count(css(".waiting")) == game.line
  expect tab.count(css(".counter, .checkout, .summary")) == 1

  had = game.jobs.map(job => game.had(job).upper_ascii())
  match game.screen {
    :counter => {
      expect jobs_wanted(tab) == game.jobs.join(" ").upper_ascii()
      expect typed(tab) == game.letters().upper_ascii()
      expect tab.attribute(css(".slots"), "aria-label") == "Your phrase: {game.text.trim()}"
      expect progress(tab) == had.join("/") and pips(tab) == had
      expect tab.texts(css(".tally")) == ["{game.letters().size} typed", "{game.fewest()} shortest"]
      expect (hint(tab) else "").bytes.count(byte => byte is 'A'..='Z')
        == game.best.sum(word => min(word.size, game.hints))
      expect tab.is_enabled(hint_button) == game.has_hint()
      expect tab.is_visible(coach_button) == (game.coach_steps == 0)
      expect tab.count(css(".coach")) == min(game.coach_steps, 1)
      expect tab.count(css(".key.named")) == game.coach_steps / 2
      if game.coach_steps == 0 { expect marked(tab) == "" }
    }
    :receipt => {
      shortest = game.printed[game.served - 1]
      expect tab.texts(css(".heading span"))[1] == game.jobs.join(", ")
      expect tab.texts(css(".weave .letter")).join("")
        == (game.letters() + shortest.replace(" ", "")).upper_ascii()
      expect tab.attribute(css(".phrase:nth-of-type(2) .weave"), "aria-label") == shortest
    }
    :summary => {
      expect totals(tab)[0] == "{game.served}" and totals(tab)[2] == tips
      expect tab.texts(css(".ledger td:nth-child(4)"))
        == game.printed.first_items(25).map(phrase => phrase.upper_ascii())
      expect tab.texts(css("h2")) == [if game.line > 5 { "Gridlock!" } else { "Closing time!" }]
    }
  }
}

fn play(mode: Mode, number: ShiftNumber, steps: [Step]) -> BrowserTab {
  tab = open_tab("/?{mode.name}={number}")
  var game = Game(mode, number), other = Game(if mode == :day { :rush } else { :day }, 1)
  for step in steps {
    take_step(tab, edit game, edit other, step)
    expect_showing(tab, game)
  }

  tab
}

test "the page agrees with a plain model" (mode: Mode, number: ShiftNumber, steps: Steps) {
  set_time_limit(120s)
  _ = play(mode, number, steps)
}

fn step_for(key: Str) -> Step {
  match key {
    "Backspace" => :backspace
    "Space" => :space
    "Ring up" => :enter
    else => :letter(Letter(key.lower_ascii()[0]))
  }
}

// Keys are a mix of the best ones and stray ones, so that the phrase leaves the track and comes
// back.
test "the coach, Show me and the receipt's lesson agree with the model" {
  set_time_limit(240s)
  (mode, number, place) =
    each<(Mode, ShiftNumber, Int)>((:day, 1, 1), (:day, 3, 0), (:rush, 1, 0), (:day, 1, 6))
  tab = open_tab("/?{mode.name}={number}")
  var game = Game(mode, number), other = copy game, rng = random.new(number + place)
  for _ in 0..place {
    for step in [Step.serve, :enter] { take_step(tab, edit game, edit other, step) }
  }

  var tutor = Tutor(game)
  for turn in 0..200 {
    if game.screen != :counter { break }
    best = step_for(tutor.key(game))
    strays = [Step.space, :backspace, :letter(Letter('a' + u8(rng.below(26)))), :type_job(:dot)]
    step = if turn == 0 or turn == 50 {
      Step.coach
    } else if turn < 80 and (best == :enter or rng.below(4) == 0) {
      strays[rng.below(if turn % 25 < 20 { 3 } else { 4 })]
    } else {
      best
    }

    if step == :coach { take_step(tab, edit game, edit other, :pause(1)) }
    take_step(tab, edit game, edit other, step)
    expect_showing(tab, game)
    if game.screen != :counter { break }
    expect coaching(tab) == tutor.says(game) and marked(tab) == tutor.marked(game)
    if game.coach_steps == 2 { expect tab.name_of(css(".key.named")) == tutor.key(game) }
  }

  expect tab.has_text(css("#outcome"), "Nobody joined the line")
  expect tab.texts(css(".lesson")).first() == tutor.lesson(game)
}

test "the page agrees with the model on a full phrase" {
  tab = play(:day, 1, List.filled(5, Step.type_job(:gus)))
  expect typed(tab).size == 24 and advice(tab) == "A phrase can't be longer than 24 letters."
}

test "the page agrees with the model through a long rush hour, and lists every receipt" {
  set_time_limit(240s)
  var steps = List<Step>()
  for _ in 0..30 { steps.extend([:serve, :enter, :pause(9)]) }
  tab = play(:rush, 1, steps + [:pause(100)])
  expect totals(tab) == ["30", "30", "$30.00", "$30.00"]
  first_page = tab.texts(css(".ledger td:first-child"))
  tab.click("Next page")
  expect first_page + tab.texts(css(".ledger td:first-child")) == List.filled_by(30, i => "{i + 1}")
}
