// The game as README.md describes it, written plainly, for station.tests to compare the page with.
// It shares only the word list, the dealing of cars and the proved search with the real code.
import ./cars { Mode }
import ./dictionary
import ./helpers

pub type Screen = counter | receipt | summary

pub data Game {
  mode: Mode,
  number: Int,
  place: Int = 0,
  jobs: List<Text> = [],
  best: List<Text> = [],
  // The keys that were accepted, as in "ow a ti".
  text: Text = "",
  hints: Int = 0,
  served: Int = 0,
  cents: Int = 0,
  line: Int = 2,
  seconds: Int? = none,
  screen: Screen = :counter,
}

pub fn Game.new(mode: Mode, number: Int) -> Game {
  var game = Game { mode, number }
  game.pull_in()
  game
}

fn Game.pull_in(edit self) {
  order = cars.car_at(@mode, @number, @served).order
  best = helpers.shortest_phrase(order, dictionary.words) else panic("no phrase")
  self = Game { ..self, place: @served, jobs: order.list(), best, text: "", hints: 0 }
  @screen = :counter
}

pub fn Game.letters(self) -> Text { @text.replace(" ", "") }

pub fn Game.fewest(self) -> Int { @best.join("").size }

fn Game.last_word(self) -> Text { @text.split(' ').list().last() else "" }

pub fn Game.gap(self) -> Int { max(45 - 2 * @served, 15) }

// The longest start of the job that can be picked out of the letters, in order.
pub fn Game.had(self, job: Str) -> Text {
  var rest = @letters()
  for at, wanted in job.bytes { rest = rest.cut(wanted).1 else return job.first_bytes(at) }

  job
}

pub fn Game.type_letter(edit self, letter: Char) {
  if @screen != :counter { return }
  if @mode == :rush { @seconds = @seconds else @gap() }
  start = "{@last_word()}{letter}"
  if @letters().size < 24 and dictionary.words.any(word => word.starts_with(start)) {
    @text.push_char(letter)
  }
}

pub fn Game.space(edit self) {
  if @screen == :counter and dictionary.words.has(@last_word()) { @text.add(" ") }
}

pub fn Game.backspace(edit self) {
  if @screen == :counter { _ = @text.pop() }
}

pub fn Game.escape(edit self) {
  if @screen == :counter { @text = "" }
}

pub fn Game.has_hint(self) -> Bool {
  @screen == :counter and @hints < 3 and @best.any(word => word.size > @hints)
}

pub fn Game.enter(edit self) {
  if @screen == :counter { return @ring_up() }
  if @screen == :summary { return }
  if @line >= 6 or (@mode == :day and @served == 8) {
    @screen = :summary
  } else {
    @line = max(@line - 1, 0)
    @pull_in()
  }
}

fn Game.ring_up(edit self) {
  if @jobs.any(job => @had(job) != job) { return }
  if @last_word() != "" and not dictionary.words.has(@last_word()) { return }
  over = @letters().size - @fewest()
  @cents += max(([100, 75, 50, 25].get(over) else 10) - 20 * @hints, 0)
  @line += max(over - 1, 0)
  @served += 1
  @screen = :receipt
}

pub fn Game.tick(edit self) {
  if @screen != :counter { return }
  left = @seconds else return
  @seconds = if left == 1 { @gap() } else { left - 1 }
  if left == 1 { @line += 1 }
  if @line == 6 { @screen = :summary }
}
