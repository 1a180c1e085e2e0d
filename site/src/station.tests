import random
import test_tabs { BrowserTab, css, open_tab, wait }
import ./crew { Attendant }
import ./helpers {
  advice, coach_button, coaching, hint, hint_button, jobs_wanted, marked, open_rush_hour,
  perfect_rush, pips, progress, serve_car, show_me_button, standing, totals, type_keys, typed,
}
import ./model { Game, Tutor }
import ./phrase { Letter }

with test_tabs

fn signs(tab: BrowserTab) -> List<Text> {
  tab.texts(css(".line-sign .count, .clock-sign .seconds"))
}

test "rush hour's clock starts with the first letter, and then brings a car every 45 seconds" {
  tab = open_rush_hour()
  wait(100s)
  expect signs(tab) == ["2 of 5", "45s"]
    and advice(tab).ends_with("It starts with your first letter.")
  type_keys(tab, "a")
  wait(44500ms)
  expect signs(tab) == ["2 of 5", "1s"]
    and standing(tab) == "Shift 1, Car 1, Tips $0.00, Next in 1s"
  wait(1s)
  expect signs(tab) == ["3 of 5", "45s"]
}

test "the clock ends the shift at the sixth car, and the unserved car stays at the pump" {
  tab = open_rush_hour()
  type_keys(tab, "a")
  wait(179500ms)
  expect signs(tab) == ["5 of 5", "1s"] and typed(tab) == "A"
  wait(1s)
  expect tab.texts(css("h2")) == ["Gridlock!"] and tab.is_visible("No car was served.")
  expect tab.count(css(".at-pump")) == 1 and totals(tab) == ["0", "0", "$0.00", "$0.00"]
}

test "the clock waits for a receipt, for a hidden tab and for the other mode" {
  tab = open_rush_hour()
  helpers.ring_up(tab, jobs_wanted(tab).lower_ascii())
  wait(60s)
  tab.click("Next car")
  tab.hide()
  wait(60s)
  tab.show()
  tab.click("Day shift")
  wait(60s)
  tab.click("Rush hour")
  wait(3500ms)
  expect signs(tab)[1] == "42s"
}

test "short spells of play between looks at the help add up on the clock" {
  tab = open_rush_hour()
  type_keys(tab, "a")
  for _ in 0..5 {
    wait(700ms)
    tab.click("How to play")
    tab.press("escape")
  }

  expect signs(tab)[1] == "42s"
}

type Pause = help | other_mode | hidden_tab | receipt

// A spell of play, and then a pause.
data Spell { play_ms: Int where 0 <= it <= 3000, pause: Pause, pause_ms: Int where 0 <= it <= 3000 }
type Spells = List<Spell> where 2 <= it.size <= 5

test "the clock counts all the time that's played, and none that's paused" (spells: Spells) {
  set_time_limit(120s)
  tab = open_tab("/?rush=1")
  type_keys(tab, "a")
  var played_ms = 0, served = 0
  for spell in spells {
    wait(1ms * spell.play_ms)
    played_ms += spell.play_ms
    match spell.pause {
      :help => tab.click("How to play")
      :other_mode => tab.click("Day shift")
      :hidden_tab => tab.hide()
      :receipt => {
        tab.press("escape")
        helpers.ring_up(tab, perfect_rush[served])
        served += 1
      }
    }

    wait(1ms * spell.pause_ms)
    match spell.pause {
      :help => tab.click("Back to work")
      :other_mode => tab.click("Rush hour")
      :hidden_tab => tab.show()
      :receipt => tab.click("Next car")
    }

    expect signs(tab)[1] == "{45 - played_ms / 1000}s"
  }
}

test "a new rush hour starts with a whole first second" {
  tab = open_rush_hour()
  type_keys(tab, "a")
  wait(900ms)
  serve_car(tab, " fan chains gas wow")
  tab.click("Try this one again")
  type_keys(tab, "a")
  wait(999ms)
  expect signs(tab)[1] == "45s"
}

test "each mode keeps its phrase while the other is showing" {
  tab = open_tab("/")
  type_keys(tab, "wait")
  tab.click("Rush hour")
  expect typed(tab) == "" and jobs_wanted(tab) != "OIL AIR WATER"
  type_keys(tab, "a b")
  tab.click("Day shift")
  tab.click("Day shift")
  expect typed(tab) == "WAIT" and jobs_wanted(tab) == "OIL AIR WATER"
  tab.click("Rush hour")
  expect typed(tab) == "AB"
}

test "a complaint about one mode's phrase doesn't follow the player to the other" {
  tab = open_tab("/")
  type_keys(tab, "wq")
  tab.click("Rush hour")
  expect advice(tab).starts_with("In rush hour")
}

type Move =
  | letter(Letter)
  | space
  | backspace
  | escape
  | hint
  | coach
  | enter
  | type_job(Attendant)
  | type_benchmark
  | serve
  | pause(seconds: u8)
  | switch_mode

type Moves = List<Move> where 12 <= it.size <= 24

fn type_both(tab: BrowserTab, edit game: Game, text: Str) {
  // Past the counter, Space would press the button that has the focus.
  if game.screen != :counter { return }
  type_keys(tab, text)
  for key in text.chars {
    if key == ' ' { game.space() } else { game.type_letter(key) }
  }
}

fn make_move(tab: BrowserTab, edit game: Game, edit other: Game, move: Move) {
  match move {
    :letter(letter) => {
      tab.press("{Char(letter)}")
      game.type_letter(Char(letter))
    }
    :space => type_both(tab, edit game, " ")
    :backspace => {
      tab.press("backspace")
      game.backspace()
    }
    :escape => {
      tab.press("escape")
      game.escape()
    }
    :hint => if game.has_hint() {
      tab.click(hint_button)
      game.press_hint()
    }
    :coach => if game.screen == :counter and game.coach_steps < 2 {
      tab.click([coach_button, show_me_button][game.coach_steps])
      game.press_coach()
    }
    :enter => {
      tab.press("enter")
      game.enter()
    }
    :type_job(who) => type_both(tab, edit game, " {game.jobs[Int(who)]}")
    :type_benchmark => type_both(tab, edit game, " {game.best.join(" ")}")
    :serve => for step in [Move.escape, :type_benchmark, :enter] {
      make_move(tab, edit game, edit other, step)
    }
    :pause(seconds) => {
      wait(1s * seconds)
      for _ in 0..seconds {
        game.tick()
        game.end_waits()
        other.end_waits()
      }
    }
    :switch_mode => {
      tab.click(other.mode.title)
      swap(edit game, edit other)
    }
  }
}

fn expect_showing(tab: BrowserTab, game: Game) {
  is_rush = game.mode == :rush
  tips = "${game.cents / 100}.{(game.cents % 100).zero_pad(2)}"
  car = if is_rush { "{game.place + 1}" } else { "{game.place + 1} of 8" }
  clock = if is_rush { ", Next in {game.seconds else game.gap()}s" } else { "" }
  expect standing(tab) == "Shift {game.number}, Car {car}, Tips {tips}{clock}"
  expect signs(tab)[0] == if game.line > 5 { "JAMMED" } else { "{game.line} of 5" }
  expect tab.count(css(".waiting")) == game.line
  expect tab.count(css(".counter, .checkout, .summary")) == 1

  had = game.jobs.map(job => game.had(job).upper_ascii())
  match game.screen {
    :counter => {
      expect jobs_wanted(tab) == game.jobs.join(" ").upper_ascii()
      expect typed(tab) == game.letters().upper_ascii()
      expect tab.attribute(css(".slots"), "aria-label") == "Your phrase: {game.text.trim()}"
      expect progress(tab) == had.join("/") and pips(tab) == had
      expect tab.texts(css(".tally")) == ["{game.letters().size} typed", "{game.fewest()} shortest"]
      expect (hint(tab) else "").bytes.count(byte => byte is 'A'..='Z')
        == game.best.sum(word => min(word.size, game.hints))
      expect tab.is_enabled(hint_button) == game.has_hint()
      expect tab.is_visible(coach_button) == (game.coach_steps == 0)
      expect tab.count(css(".coach")) == min(game.coach_steps, 1)
      expect tab.count(css(".key.named")) == game.coach_steps / 2
      if game.coach_steps == 0 { expect marked(tab) == "" }
    }
    :receipt => {
      shortest = game.printed[game.served - 1]
      expect tab.texts(css(".heading span"))[1] == game.jobs.join(", ")
      expect tab.texts(css(".weave .letter")).join("")
        == (game.letters() + shortest.replace(" ", "")).upper_ascii()
      expect tab.attribute(css(".phrase:nth-of-type(2) .weave"), "aria-label") == shortest
    }
    :summary => {
      expect totals(tab)[0] == "{game.served}" and totals(tab)[2] == tips
      expect tab.texts(css(".ledger td:nth-child(4)"))
        == game.printed.first_items(25).map(phrase => phrase.upper_ascii())
      expect tab.texts(css("h2")) == [if game.line > 5 { "Gridlock!" } else { "Closing time!" }]
    }
  }
}

fn play(mode: Mode, number: ShiftNumber, moves: [Move]) -> BrowserTab {
  tab = open_tab("/?{mode.name}={number}")
  var game = Game(mode, number), other = Game(if mode == :day { :rush } else { :day }, 1)
  for move in moves {
    make_move(tab, edit game, edit other, move)
    expect_showing(tab, game)
  }

  tab
}

test "the page agrees with a plain model" (mode: Mode, number: ShiftNumber, moves: Moves) {
  set_time_limit(120s)
  _ = play(mode, number, moves)
}

fn move_for(key: Str) -> Move {
  match key {
    "Backspace" => :backspace
    "Space" => :space
    "Ring up" => :enter
    else => :letter(Letter(key.lower_ascii()[0]))
  }
}

// Keys are a mix of the best ones and stray ones, so that the phrase leaves the track and comes
// back.
test "the coach, Show me and the receipt's lesson agree with the model" {
  set_time_limit(240s)
  (mode, number, place) =
    each<(Mode, ShiftNumber, Int)>((:day, 1, 1), (:day, 3, 0), (:rush, 1, 0), (:day, 1, 6))
  tab = open_tab("/?{mode.name}={number}")
  var game = Game(mode, number), other = copy game, rng = random.new(number + place)
  for _ in 0..place {
    for move in [Move.serve, :enter] { make_move(tab, edit game, edit other, move) }
  }

  var tutor = Tutor(game)
  for turn in 0..200 {
    if game.screen != :counter { break }
    best = move_for(tutor.key(game))
    strays = [Move.space, :backspace, :letter(Letter('a' + u8(rng.below(26)))), :type_job(:dot)]
    move = if turn == 0 or turn == 50 {
      Move.coach
    } else if turn < 80 and (best == :enter or rng.below(4) == 0) {
      strays[rng.below(if turn % 25 < 20 { 3 } else { 4 })]
    } else {
      best
    }

    if move == :coach { make_move(tab, edit game, edit other, :pause(1)) }
    make_move(tab, edit game, edit other, move)
    expect_showing(tab, game)
    if game.screen != :counter { break }
    expect coaching(tab) == tutor.says(game) and marked(tab) == tutor.marked(game)
    if game.coach_steps == 2 { expect tab.name_of(css(".key.named")) == tutor.key(game) }
  }

  expect tab.has_text(css("#outcome"), "Nobody joined the line")
  expect tab.texts(css(".lesson")).first() == tutor.lesson(game)
}

test "the page agrees with the model on a full phrase" {
  tab = play(:day, 1, List.filled(5, Move.type_job(:gus)))
  expect typed(tab).size == 24 and advice(tab) == "A phrase can't be longer than 24 letters."
}

test "the page agrees with the model through a long rush hour, and lists every receipt" {
  set_time_limit(240s)
  var moves = List<Move>()
  for _ in 0..30 { moves.extend([:serve, :enter, :pause(9)]) }
  tab = play(:rush, 1, moves + [:pause(100)])
  expect totals(tab) == ["30", "30", "$30.00", "$30.00"]
  first_page = tab.texts(css(".ledger td:first-child"))
  tab.click("Next page")
  expect first_page + tab.texts(css(".ledger td:first-child")) == List.filled_by(30, i => "{i + 1}")
}
