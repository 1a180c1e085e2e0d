// One car's stop at the pump, from its order to its receipt.
import json { Json }
import ./cars { Car }
import ./dictionary
import ./jobs { is_shortest, length_of, letter_count, serves }
import ./phrase { Key, Phrase, Refusal }
import ./solver { Plans }

pub const most_hints = 3
pub const cents_per_hint = 20
pub const cents_for_coach = 50

pub type HintCount = Int where 0 <= it <= most_hints

// The coach is bought in two steps, in this order.
pub type Coaching = off | coach | show_me
pub Coaching is Json

pub type Visit {
  pub readonly car: Car,
  pub readonly plans: Plans,
  // Of the shortest phrases, the one that ranks first. The hints uncover it.
  pub readonly first_shortest: List<Text>,
  pub readonly phrase: Phrase = Phrase(),
  pub readonly hints: HintCount = 0,
  pub readonly coaching: Coaching = :off,
}
  claim @plans.are_for(@car.order, dictionary.words)
  claim is_shortest(@first_shortest, @car.order, dictionary.words)

// Only Visit.ring_up makes one of these. Its benchmark is the phrase that it shows under Shortest.
pub type Receipt {
  pub readonly car: Car,
  pub readonly phrase: List<Text>,
  pub readonly benchmark: List<Text>,
  pub readonly hints: HintCount,
  pub readonly coaching: Coaching,
}
  claim serves(@phrase, @car.order, dictionary.words)
  claim is_shortest(@benchmark, @car.order, dictionary.words)

  // The counter has room for either phrase.
  claim length_of(@phrase) <= 24 and length_of(@benchmark) <= 24

  // The player's own phrase is printed back only if no other is as short.
  claim every rival: List<Text> {
    if @benchmark == @phrase and is_shortest(rival, @car.order, dictionary.words) {
      rival == @phrase
    }
  }

pub fn Visit.new(car: Car) -> Visit {
  claim result.car == car and result.phrase.typed_words().is_empty() and result.hints == 0
  claim result.coaching == :off

  plans = Plans(car.order, dictionary.words)
  first_shortest = plans.shortest_phrase(car.order, dictionary.words)
    else panic("every job is a word, so typing the jobs out would serve this car")
  Visit { car, plans, first_shortest }
}

pub fn Visit.press(edit self, key: Key) -> Refusal? {
  // A key changes only the phrase, so starting over refunds neither the hints nor the coach.
  claim identical(self, Visit { ..old self, phrase: @phrase })

  @phrase.press(key)
}

// A hint is only on offer while it would show something new.
pub fn Visit.has_hint_left(self) -> Bool {
  claim result == (@hints < 3 and any word in @first_shortest { word.size > @hints })

  @hints < most_hints and @first_shortest.any(word => word.size > @hints)
}

pub fn Visit.take_hint(edit self) {
  claim @hints == old @hints + (if old @has_hint_left() { 1 } else { 0 })
  claim identical(self, Visit { ..old self, hints: @hints })

  if @has_hint_left() { @hints += 1 }
}

pub fn Visit.take_coaching(edit self) {
  claim @coaching == if old @coaching == :off { :coach } else { :show_me }
  claim identical(self, Visit { ..old self, coaching: @coaching })

  @coaching = if @coaching == :off { :coach } else { :show_me }
}

// Each hint uncovers one more letter of every word in the shortest phrase, as in "o_ a t____".
pub fn Visit.hint(self) -> Text? {
  if @hints == 0 { return none }
  @first_shortest.map(word => word.first_bytes(@hints).pad_end(word.size, fill: '_')).join(" ")
}

pub fn Visit.are_jobs_done(self) -> Bool {
  claim result == every job in @car.order { jobs.spells(@phrase.typed(), job) }

  [first, second, third] = @car.order
  @phrase.completes(first) and @phrase.completes(second) and @phrase.completes(third)
}

pub fn Visit.can_leave(self) -> Bool {
  claim result == serves(@phrase.typed_words(), @car.order, dictionary.words)

  @are_jobs_done() and @phrase.ends_in_a_word()
}

// This is negative while the phrase still has fewer letters than the shortest.
pub fn Visit.spare_letters(self) -> Int {
  claim result == length_of(@phrase.typed_words()) - length_of(@first_shortest)

  proof jobs.length_counts_letters(@phrase.typed_words())
  @phrase.letters().size - letter_count(@first_shortest)
}

// Whether the receipt has this car, the phrase that was typed for it, and the hints and coaching
// that were taken. Its benchmark is the one that the hints showed, unless that's what was typed.
pub spec fn Receipt.is_for(self, visit: Visit) -> Bool {
  @car == visit.car
    and @phrase == visit.phrase.typed_words()
    and (@benchmark == visit.first_shortest or @phrase == visit.first_shortest)
    and @hints == visit.hints
    and @coaching == visit.coaching
}

// Returns none unless all three jobs are complete and the last word is in the list.
pub fn Visit.ring_up(self) -> Receipt? {
  claim (result is not none) == serves(@phrase.typed_words(), @car.order, dictionary.words)
  claim if result is some(receipt) { receipt.is_for(self) }

  if not @can_leave() { return none }
  proof jobs.length_counts_letters(@phrase.typed_words())
  Receipt {
    car: @car,
    phrase: @phrase.words(),
    benchmark: @benchmark_to_print(),
    hints: @hints,
    coaching: @coaching,
  }
}

// A player who has typed the first shortest phrase is shown the runner-up, unless that's longer:
// whatever a receipt calls shortest has to be.
fn Visit.benchmark_to_print(self) -> List<Text> {
  if @phrase.words() != @first_shortest { return @first_shortest }
  proof dictionary.no_word_is_empty()
  @plans.other_shortest(@car.order, dictionary.words, @first_shortest) else @first_shortest
}

// How many more letters the player used than the benchmark does.
pub fn Receipt.spare_letters(self) -> Int {
  claim result == length_of(@phrase) - length_of(@benchmark)

  // A receipt never shows a benchmark that the player has just beaten.
  claim result >= 0

  letter_count(@phrase) - letter_count(@benchmark)
}

// A hint doesn't spoil a perfect phrase, but the coach does.
pub fn Receipt.is_perfect(self) -> Bool {
  claim result == (length_of(@phrase) == length_of(@benchmark) and @coaching == :off)

  @spare_letters() == 0 and not @is_coached()
}

pub fn Receipt.is_coached(self) -> Bool { @coaching != :off }

table cents_for(spare_letters: Int) -> Int {
  0    => 100
  1    => 75
  2    => 50
  3    => 25
  else => 10
}

pub fn Receipt.tip_cents(self) -> Int {
  // Hints and the coach can use up a tip, but never take from what earlier cars paid.
  claim result >= 0

  // Only a shortest phrase with no help earns the whole dollar, and nothing earns more.
  spec spare = length_of(@phrase) - length_of(@benchmark)
  claim result <= 100 and (result == 100) == (spare == 0 and @hints == 0 and @coaching == :off)

  // Each spare letter costs a quarter, down to a dime. Then each hint costs 20¢, the coach 50¢, and
  // Show me all that's left.
  spec earned = max(100 - 25 * spare, 10)
  claim result == match @coaching {
    :off => max(earned - 20 * @hints, 0)
    :coach => max(earned - 20 * @hints - 50, 0)
    :show_me => 0
  }

  @cents_after_hints() - @coach_cents()
}

fn Receipt.cents_after_hints(self) -> Int {
  max(cents_for(@spare_letters()) - @hints * cents_per_hint, 0)
}

pub fn Receipt.coach_cents(self) -> Int {
  // This is just what the tip would have been without the coach, less what it is.
  spec spare = length_of(@phrase) - length_of(@benchmark)
  spec uncoached = max(max(100 - 25 * spare, 10) - 20 * @hints, 0)
  claim result == match @coaching {
    :off => 0
    :coach => min(uncoached, 50)
    :show_me => uncoached
  }

  match @coaching {
    :off => 0
    :coach => min(@cents_after_hints(), cents_for_coach)
    :show_me => @cents_after_hints()
  }
}
