// The game as README.md describes it, written plainly, for against_model.tests to compare the page
// with. It shares only the word list, the dealing of cars and the proved search with the real code.
// It looks up each runner-up in a list.
import ./cars { Mode }
import ./dictionary
import ./helpers

pub type Screen = counter | receipt | summary

pub data Game {
  mode: Mode,
  number: Int,
  place: Int = 0,
  jobs: List<Text> = [],
  best: List<Text> = [],
  // The keys that were accepted, as in "ow a ti".
  text: Text = "",
  hints: Int = 0,
  // 1 for Coach, and 2 for Show me.
  coach_steps: Int = 0,
  // Whether each button has sold this car something in the last half second.
  just_hinted: Bool = false,
  just_coached: Bool = false,
  served: Int = 0,
  // What each receipt had under Shortest.
  printed: List<Text> = [],
  cents: Int = 0,
  line: Int = 2,
  seconds: Int? = none,
  screen: Screen = :counter,
}

pub fn Game.new(mode: Mode, number: Int) -> Game {
  var game = Game { mode, number }
  game.pull_in()
  game
}

fn Game.pull_in(edit self) {
  order = cars.car_at(@mode, @number, @served).order
  best = helpers.shortest_phrase(order, dictionary.words) else panic("no phrase")
  self = Game {
    ..self,
    place: @served,
    jobs: order.list(),
    best,
    text: "",
    hints: 0,
    coach_steps: 0,
  }

  @end_waits()
  @screen = :counter
}

pub fn Game.letters(self) -> Text { @text.replace(" ", "") }

pub fn Game.fewest(self) -> Int { @best.join("").size }

fn Game.last_word(self) -> Text { @text.split(' ').list().last() else "" }

pub fn Game.gap(self) -> Int { max(45 - 2 * @served, 15) }

// The longest start of the job that can be picked out of the letters, in order.
pub fn Game.had(self, job: Str) -> Text {
  var rest = @letters()
  for at, wanted in job.bytes { rest = rest.cut(wanted).1 else return job.first_bytes(at) }

  job
}

pub fn Game.type_letter(edit self, letter: Char) {
  if @screen != :counter { return }
  if @mode == :rush { @seconds = @seconds else @gap() }
  start = "{@last_word()}{letter}"
  if @letters().size < 24 and dictionary.words.any(word => word.starts_with(start)) {
    @text.push_char(letter)
  }
}

pub fn Game.space(edit self) {
  if @screen == :counter and dictionary.words.has(@last_word()) { @text.add(" ") }
}

pub fn Game.backspace(edit self) {
  if @screen == :counter { _ = @text.pop() }
}

pub fn Game.escape(edit self) {
  if @screen == :counter { @text = "" }
}

pub fn Game.has_hint(self) -> Bool {
  @screen == :counter and @hints < 3 and @best.any(word => word.size > @hints)
}

pub fn Game.press_hint(edit self) {
  if not @just_hinted { @hints += 1 }
  @just_hinted = true
}

pub fn Game.press_coach(edit self) {
  if not @just_coached { @coach_steps += 1 }
  @just_coached = true
}

pub fn Game.end_waits(edit self) {
  @just_hinted = false
  @just_coached = false
}

pub fn Game.enter(edit self) {
  if @screen == :counter { return @ring_up() }
  if @screen == :summary { return }
  if @line >= 6 or (@mode == :day and @served == 8) {
    @screen = :summary
  } else {
    @line = max(@line - 1, 0)
    @pull_in()
  }
}

fn Game.ring_up(edit self) {
  if @jobs.any(job => @had(job) != job) { return }
  if @last_word() != "" and not dictionary.words.has(@last_word()) { return }
  over = @letters().size - @fewest()
  if @coach_steps < 2 {
    @cents += max(([100, 75, 50, 25].get(over) else 10) - 20 * @hints - 50 * @coach_steps, 0)
  }

  first = @best.join(" ")
  @printed.push(if @text.trim() == first { helpers.runner_up_to(first) else first } else { first })
  @line += max(over - 1, 0)
  @served += 1
  @screen = :receipt
}

pub fn Game.tick(edit self) {
  if @screen != :counter { return }
  left = @seconds else return
  @seconds = if left == 1 { @gap() } else { left - 1 }
  if left == 1 { @line += 1 }
  if @line == 6 { @screen = :summary }
}

// The coach's answers for one car. This has its own search, which tries every word at every turn
// and remembers the best ending for each way that the jobs can stand.
pub type Tutor { jobs: List<Text>, endings: Map<[Int; 3], List<Text>> = Map() }

pub fn Tutor.new(game: Game) -> Tutor { Tutor { jobs: game.jobs } }

fn rank(phrase: List<Text>) -> (Int, Int, List<Text>) {
  (phrase.join("").size, phrase.size, phrase)
}

fn Tutor.after(self, before: [Int; 3], letters: Str) -> [Int; 3] {
  var done = before
  for letter in letters.bytes {
    for who, job in @jobs {
      if job.bytes.get(done[who]) == letter { done[who] += 1 }
    }
  }

  done
}

// The best words to add, of which the first has to begin with `start`.
fn Tutor.ending(edit self, done: [Int; 3], start: Str) -> List<Text> {
  if start == "" and done.sum() == @jobs.join("").size { return [] }
  if start == "" and @endings.get(done) is some(known) { return known }
  var best = List<Text>()
  for word in dictionary.words {
    next = @after(done, word)
    if not word.starts_with(start) or (start == "" and next == done) { continue }
    ending = [copy word] + @ending(next, "")
    if best.is_empty() or rank(ending) < rank(best) { best = ending }
  }

  if start == "" { @endings[done] = best }
  best
}

fn Tutor.best_finish(edit self, text: Str) -> Text? {
  var words = text.split(' ').map(word => copy word)
  last = words.pop() else ""
  finish = words + @ending(@after([0, 0, 0], words.join("")), last)
  if finish.join("").size <= 24 { finish.join(" ") } else { none }
}

fn letters_in(text: Str) -> Int { text.replace(" ", "").size }

fn Tutor.on_track(edit self, game: Game) -> Text {
  var longest = ""
  for size in 0..=game.text.size {
    start = game.text.first_bytes(size)
    if @best_finish(start) is some(finish) and letters_in(finish) == game.fewest() {
      longest = start
    }
  }

  longest
}

pub fn Tutor.marked(edit self, game: Game) -> Text {
  game.letters()[letters_in(@on_track(game))..].upper_ascii()
}

pub fn Tutor.key(edit self, game: Game) -> Text {
  finish = @best_finish(game.text) else return "Backspace"
  if letters_in(finish) > game.fewest() + 1 { return "Backspace" }
  if finish == game.text.trim() { return "Ring up" }
  next = "{Char(finish[game.text.size])}"
  if next == " " { "Space" } else { next.upper_ascii() }
}

pub fn Tutor.says(edit self, game: Game) -> Text {
  count = @best_finish(game.text).map(finish => "{letters_in(finish)}") else "No finish"
  part = @on_track(game)
  message = if game.coach_steps == 2 {
    "Press {@key(game)}"
  } else if part == game.text {
    "On track"
  } else if part == "" {
    "Start over to tie"
  } else {
    "Back up to {part.trim().upper_ascii()}"
  }

  "{count} from here, {message}"
}

pub fn Tutor.lesson(edit self, game: Game) -> Text? {
  if game.letters().size == game.fewest() { return none }
  part = @on_track(game)
  if part == "" {
    return "No shortest phrase starts with {game.text.first_bytes(1).upper_ascii()}"
  }

  finish = @best_finish(part) else panic("no finish")
  "On track through {part.trim().upper_ascii()}: {finish.upper_ascii()}"
}
