// One car's stop at the pump, from its order to its receipt.
import ./cars { Car }
import ./dictionary
import ./jobs { is_shortest, length_of, letter_count, serves }
import ./phrase { Key, Phrase, Refusal }
import ./solver { Plans }

pub const most_hints = 3
pub const cents_per_hint = 20

pub type HintCount = Int where 0 <= it <= most_hints

pub type Visit {
  pub readonly car: Car,
  pub readonly plans: Plans,
  pub readonly benchmark: List<Text>,
  pub readonly phrase: Phrase = Phrase(),
  pub readonly hints: HintCount = 0,
}
  claim @plans.are_for(@car.order, dictionary.words)
  claim is_shortest(@benchmark, @car.order, dictionary.words)

// Only Visit.ring_up makes one of these.
pub type Receipt {
  pub readonly car: Car,
  pub readonly phrase: List<Text>,
  pub readonly benchmark: List<Text>,
  pub readonly hints: HintCount,
}
  claim serves(@phrase, @car.order, dictionary.words)
  claim is_shortest(@benchmark, @car.order, dictionary.words)

pub fn Visit.new(car: Car) -> Visit {
  claim result.car == car and result.phrase.typed_words().is_empty() and result.hints == 0

  plans = Plans(car.order, dictionary.words)
  benchmark = plans.shortest_phrase(car.order, dictionary.words)
    else panic("every job is a word, so typing the jobs out would serve this car")
  Visit { car, plans, benchmark }
}

pub fn Visit.press(edit self, key: Key) -> Refusal? {
  // A key changes only the phrase, so starting over doesn't refund the hints that have been read.
  claim identical(self, Visit { ..old self, phrase: @phrase })

  @phrase.press(key)
}

// A hint is only on offer while it would show something new.
pub fn Visit.has_hint_left(self) -> Bool {
  claim result == (@hints < 3 and any word in @benchmark { word.size > @hints })

  @hints < most_hints and @benchmark.any(word => word.size > @hints)
}

pub fn Visit.take_hint(edit self) {
  claim @hints == old @hints + (if old @has_hint_left() { 1 } else { 0 })
  claim identical(self, Visit { ..old self, hints: @hints })

  if @has_hint_left() { @hints += 1 }
}

// Each hint uncovers one more letter of every word in the benchmark, as in "o_ a t____".
pub fn Visit.hint(self) -> Text? {
  if @hints == 0 { return none }
  @benchmark.map(word => word.first_bytes(@hints).pad_end(word.size, fill: '_')).join(" ")
}

pub fn Visit.are_jobs_done(self) -> Bool {
  claim result == every job in @car.order { jobs.spells(@phrase.typed(), job) }

  [first, second, third] = @car.order
  @phrase.completes(first) and @phrase.completes(second) and @phrase.completes(third)
}

pub fn Visit.can_leave(self) -> Bool {
  claim result == serves(@phrase.typed_words(), @car.order, dictionary.words)

  @are_jobs_done() and @phrase.ends_in_a_word()
}

// This is negative while the phrase is still shorter than the benchmark.
pub fn Visit.spare_letters(self) -> Int {
  claim result == length_of(@phrase.typed_words()) - length_of(@benchmark)

  proof jobs.length_counts_letters(@phrase.typed_words())
  @phrase.letters().size - letter_count(@benchmark)
}

// Whether the receipt has this car, the phrase that was typed for it, the benchmark that the
// counter and the hints showed, and the hints that were taken.
pub spec fn Receipt.is_for(self, visit: Visit) -> Bool {
  @car == visit.car
    and @phrase == visit.phrase.typed_words()
    and @benchmark == visit.benchmark
    and @hints == visit.hints
}

// Returns none unless all three jobs are complete and the last word is in the list.
pub fn Visit.ring_up(self) -> Receipt? {
  claim (result is not none) == serves(@phrase.typed_words(), @car.order, dictionary.words)
  claim if result is some(receipt) { receipt.is_for(self) }

  if not @can_leave() { return none }
  Receipt { car: @car, phrase: @phrase.words(), benchmark: @benchmark, hints: @hints }
}

// How many more letters the player used than the benchmark does.
pub fn Receipt.spare_letters(self) -> Int {
  claim result == length_of(@phrase) - length_of(@benchmark)

  // A receipt never shows a benchmark that the player has just beaten.
  claim result >= 0

  letter_count(@phrase) - letter_count(@benchmark)
}

table cents_for(spare_letters: Int) -> Int {
  0    => 100
  1    => 75
  2    => 50
  3    => 25
  else => 10
}

pub fn Receipt.tip_cents(self) -> Int {
  // Hints can use up a tip, but never take from what earlier cars paid.
  claim result >= 0

  // Only a shortest phrase with no hints earns the whole dollar, and nothing earns more.
  spec spare = length_of(@phrase) - length_of(@benchmark)
  claim result <= 100 and (result == 100) == (spare == 0 and @hints == 0)

  // Each spare letter costs a quarter, down to a dime, and then each hint costs 20¢.
  claim result == max(max(100 - 25 * spare, 10) - 20 * @hints, 0)

  max(cents_for(@spare_letters()) - @hints * cents_per_hint, 0)
}
