// Finds the shortest phrase for a car. The three attendants' progress is one state, and a word can
// only move it forward. So the search starts from the finished state and works backward, choosing
// the best first word for each state from the plans that it has already made for later ones.
// The plans are kept, so that a phrase which has been started can be finished without a new search.
import ./jobs {
  Order, continues, is_shortest, length_of, letter_count, letters_of, reached, serves,
}

part proofs/solver

// A state has one digit for each attendant, so in state 203 they have had 2, 0 and 3 letters.
const state_count = 1000

// A phrase that finishes every job from some state.
type Plan { words: List<Text>, letters: Int }

// moves[done][i] is where word i of the list takes an attendant who has had `done` letters.
type Moves = List<List<Size>>

// The best plan for every state of one order. They're frozen, so that copies of a shift share them.
pub type Plans { by_state: Frozen<List<Plan?>> }

pub spec fn Plans.are_for(self, order: Order, list: [Text]) -> Bool {
  opaque

  are_best_from(0, order, list, @by_state.value)
}

pub fn Plans.new(order: Order, list: [Text]) -> Plans {
  claim result.are_for(order, list)

  Plans { by_state: Frozen.of(plan_every_state(order, list)) }
}

// Returns a phrase with the fewest letters that serves the order, or none if no phrase does. Among
// those, it prefers the fewest words, and then the words that come first in the list.
pub fn Plans.shortest_phrase(self, order: Order, list: [Text]) -> List<Text>? {
  proved require @are_for(order, list)
  claim if result is some(best) { serves(best, order, list) }
  claim every rival: List<Text> {
    if serves(rival, order, list) { result is some(best) and length_of(best) <= length_of(rival) }
  }

  plans = @by_state.value
  proof first_plan_is_shortest(order, list, plans)
  plans[0]?.words
}

// The same, among the phrases that begin with these finished words and the start of another.
// That word is looked for only in `section`, which may be any part of the list that has them all.
pub fn Plans.shortest_from(
  self,
  order: Order,
  list: [Text],
  finished: [Text],
  current: Str,
  section: [Text],
) -> List<Text>? {
  proved require @are_for(order, list) and every word in finished { list.has(word) }
  proved require every word in section { list.has(word) }
  proved require every word in list {
    if word.starts_with(current) { section.has(word) }
  }

  claim if result is some(best) {
    continues(best, finished, current) and serves(best, order, list)
  }

  claim every rival: List<Text> {
    if continues(rival, finished, current) and serves(rival, order, list) {
      result is some(best) and length_of(best) <= length_of(rival)
    }
  }

  plans = @by_state.value
  state = state_after_words(order, finished)
  rest = if current.is_empty() {
    plans[state]
  } else {
    best_plan_starting(current, order, state, section, plans)
  }

  proof best_ending_makes_shortest(order, list, plans, finished, current, section, rest)
  followed_by(finished, rest)
}

// Given one shortest phrase, returns another, or none if there's no other. Among those, it prefers
// the fewest words, and then the words that come first in a list that's in alphabetical order.
pub fn Plans.other_shortest(self, order: Order, list: [Text], known: [Text]) -> List<Text>? {
  proved require @are_for(order, list) and is_shortest(known, order, list)
  proved require every word in list { word.size > 0 }
  claim if result is some(other) { other != known and is_shortest(other, order, list) }
  claim every rival: List<Text> {
    if rival != known and is_shortest(rival, order, list) { result is not none }
  }

  // Any other phrase that's as short has a first word at which it parts from the known one.
  var best: List<Text>? = none
  for at, word in known {
    // Until one is found, every shortest phrase begins with the known one's words so far.
    invariant every rival: List<Text> {
      if best is none and is_shortest(rival, order, list) { continues(rival, known[..at], "") }
    }

    other = @shortest_avoiding(order, list, known[..at], word) else continue
    if letter_count(other) > letter_count(known) { continue }
    if best is some(ahead) and (ahead.size, ahead) < (other.size, other) { continue }
    best = other
  }

  best
}

// The shortest phrase that begins with these finished words and then any word but `unwanted`. This
// isn't a case of `shortest_from`, which is proved to beat every word that could come next.
fn Plans.shortest_avoiding(
  self,
  order: Order,
  list: [Text],
  finished: [Text],
  unwanted: Str,
) -> List<Text>? {
  proved require @are_for(order, list) and every word in finished { list.has(word) }
  claim if result is some(best) {
    avoids(best, finished, unwanted) and serves(best, order, list)
  }

  claim every rival: List<Text> {
    if avoids(rival, finished, unwanted) and serves(rival, order, list) {
      result is some(best) and length_of(best) <= length_of(rival)
    }
  }

  plans = @by_state.value
  state = state_after_words(order, finished)
  others = list.filter(word => word != unwanted)
  rest = best_plan_starting("", order, state, others, plans)
  proof best_detour_makes_shortest(order, list, plans, finished, unwanted, others, rest)
  followed_by(finished, rest)
}

fn followed_by(finished: [Text], rest: Plan?) -> List<Text>? { finished.list() + (try rest).words }

// Tries each word that begins this way as the first one, even if it helps nobody. This runs for one
// state and any part of the list, so it follows each word's letters as it comes to them.
fn best_plan_starting(start: Str, order: Order, state: Int, list: [Text], plans: [Plan?]) -> Plan? {
  proved require is_possible(order, state) and plans.size == state_count
  claim leads_best(start, order, state, list, plans, result)

  var best: Plan? = none
  for i, word in list {
    // None of the words so far starts a shorter plan than the best one.
    invariant leads_best(start, order, state, list[..i], plans, best)

    if not word.starts_with(start) { continue }
    rest = plans[state_after(order, state, word)] else continue
    if beats(word, rest, best) { best = rest.preceded_by(word) }
  }

  best
}

fn plan_every_state(order: Order, list: [Text]) -> List<Plan?> {
  claim are_best_from(0, order, list, result)

  moves = [moves_for(order[0], list), moves_for(order[1], list), moves_for(order[2], list)]
  last = finished_state(order)
  var plans = List<Plan?>.filled(state_count, none)
  plans[last] = Plan { words: [], letters: 0 }
  for state in reverse 0..last {
    // Every later state already has its best plan.
    invariant are_best_from(state, order, list, plans)

    if not is_possible(order, state) { continue }
    plans[state] = best_plan(order, state, list, moves, plans)
  }

  plans
}

fn moves_for(job: [u8], list: [Text]) -> Moves {
  claim are_moves_for(job, list, result)

  List.filled_by(job.size + 1, done => list.map(word => jobs.advance_through(job, done, word)))
}

// Tries every word as the first one. A word that helps nobody leads back to this state, which has
// no plan yet, so it's passed over. A new car needs this for every state, and `best_plan_starting`
// would be too slow for that, so this looks up where each word leads in `moves`.
fn best_plan(order: Order, state: Int, list: [Text], moves: [Moves; 3], plans: [Plan?]) -> Plan? {
  proved require is_possible(order, state) and plans.size == state_count
  proved require every who in 0..3 { are_moves_for(order[who], list, moves[who]) }
  proved require every next, plan in plans { is_sound(order, next, list, plan) }
  claim is_sound(order, state, list, result)
  claim beats_every_start(order, state, list, plans, result)

  done = unpack(state)
  (first, second, third) = (moves[0][done[0]], moves[1][done[1]], moves[2][done[2]])
  var best: Plan? = none
  for i, word in list {
    // None of the words so far starts a shorter plan than the best one.
    invariant beats_every_start(order, state, list[..i], plans, best)

    rest = plans[pack(first[i], second[i], third[i])] else continue
    if beats(word, rest, best) { best = rest.preceded_by(word) }
  }

  best
}

// Whether this word and then the rest has fewer letters than the best plan so far, or as many in
// fewer words.
fn beats(word: Str, rest: Plan, best: Plan?) -> Bool {
  plan = best else return true
  letters = word.size + rest.letters
  letters < plan.letters or (letters == plan.letters and rest.words.size + 1 < plan.words.size)
}

fn Plan.preceded_by(self, word: Str) -> Plan {
  Plan { words: [copy word] + @words, letters: word.size + @letters }
}

// Only these two know where a state's digits are. proofs/solver says it again, as a check on them.
fn pack(first: Int, second: Int, third: Int) -> Int { first * 100 + second * 10 + third }
fn unpack(state: Int) -> [Int; 3] { [state / 100, state / 10 % 10, state % 10] }

fn finished_state(order: Order) -> Int { pack(order[0].size, order[1].size, order[2].size) }

fn is_possible(order: Order, state: Int) -> Bool {
  [first, second, third] = unpack(state)
  state >= 0 and first <= order[0].size and second <= order[1].size and third <= order[2].size
}

fn state_after(order: Order, state: Int, letters: [u8]) -> Int {
  claim result == after(order, state, letters)

  [first, second, third] = unpack(state)
  pack(
    jobs.advance_through(order[0], first, letters),
    jobs.advance_through(order[1], second, letters),
    jobs.advance_through(order[2], third, letters),
  )
}

fn state_after_words(order: Order, words: [Text]) -> Int {
  state_after(order, 0, words.flat_map(word => word.bytes.list()))
}
