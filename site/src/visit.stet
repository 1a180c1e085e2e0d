// One car's stop at the pump, from its order to its receipt.
import ./cars { Car }
import ./dictionary
import ./jobs { is_shortest, length_of, letter_count, serves }
import ./phrase { Key, Phrase, Refusal }
import ./solver

pub type Visit {
  pub readonly car: Car,
  pub readonly benchmark: List<Text>,
  pub readonly phrase: Phrase = Phrase(),
}
  claim is_shortest(@benchmark, @car.order, dictionary.words)

// Only Visit.ring_up makes one of these.
pub type Receipt {
  pub readonly car: Car,
  pub readonly phrase: List<Text>,
  pub readonly benchmark: List<Text>,
}
  claim serves(@phrase, @car.order, dictionary.words)
  claim is_shortest(@benchmark, @car.order, dictionary.words)

pub fn Visit.new(car: Car) -> Visit {
  claim result.car == car

  benchmark = solver.shortest_phrase(car.order, dictionary.words)
    else panic("every job is a word, so typing the jobs out would serve this car")
  Visit { car, benchmark }
}

pub fn Visit.press(edit self, key: Key) -> Refusal? { @phrase.press(key) }

pub fn Visit.are_jobs_done(self) -> Bool {
  claim result == every job in @car.order { jobs.spells(@phrase.typed(), job) }

  [first, second, third] = @car.order
  @phrase.completes(first) and @phrase.completes(second) and @phrase.completes(third)
}

pub fn Visit.can_leave(self) -> Bool {
  claim result == serves(@phrase.typed_words(), @car.order, dictionary.words)

  @are_jobs_done() and @phrase.ends_in_a_word()
}

// This is negative while the phrase is still shorter than the benchmark.
pub fn Visit.spare_letters(self) -> Int { @phrase.letters().size - letter_count(@benchmark) }

// Returns none unless all three jobs are complete and the last word is in the list.
pub fn Visit.ring_up(self) -> Receipt? {
  claim (result is not none) == serves(@phrase.typed_words(), @car.order, dictionary.words)
  claim if result is some(receipt) {
    receipt.car == @car and receipt.phrase == @phrase.typed_words()
  }

  if not @can_leave() { return none }
  Receipt { car: @car, phrase: @phrase.words(), benchmark: @benchmark }
}

// How many more letters the player used than the benchmark does.
pub fn Receipt.spare_letters(self) -> Int {
  claim result == length_of(@phrase) - length_of(@benchmark)

  // A receipt never shows a benchmark that the player has just beaten.
  claim result >= 0

  letter_count(@phrase) - letter_count(@benchmark)
}

table cents_for(spare_letters: Int) -> Int {
  0    => 100
  1    => 75
  2    => 50
  3    => 25
  else => 10
}

pub fn Receipt.tip_cents(self) -> Int { cents_for(@spare_letters()) }
