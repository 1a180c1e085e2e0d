// Why the solver's phrase is the shortest. Each state's plan is at least as short as any one word
// followed by the plan for the state that the word leads to. By induction on a rival phrase, the
// plan is then at least as short as the rival.
part of solver

spec fn after(order: Order, state: Int, letters: [u8]) -> Int {
  reached(order[0], state / 100, letters) * 100
    + reached(order[1], state / 10 % 10, letters) * 10
    + reached(order[2], state % 10, letters)
}

spec fn finishes(order: Order, state: Int, phrase: [Text]) -> Bool {
  word = phrase.first() else return state == finished_state(order)
  finishes(order, after(order, state, word), phrase[1..])
}

spec fn are_moves_for(job: [u8], list: [Text], moves: Moves) -> Bool {
  moves.size == job.size + 1 and every done, row in moves {
    row.size == list.size and every i, word in list { row[i] == reached(job, done, word) }
  }
}

// A plan is sound if it uses listed words, finishes the jobs, and knows its own length.
spec fn is_sound(order: Order, state: Int, list: [Text], found: Plan?) -> Bool {
  plan = found else return true
  (every word in plan.words { list.has(word) })
    and finishes(order, state, plan.words)
    and plan.letters == length_of(plan.words)
}

spec fn beats_every_start(
  order: Order,
  state: Int,
  list: [Text],
  plans: [Plan?],
  found: Plan?,
) -> Bool {
  every word in list {
    if plans.get(after(order, state, word)) is some(some(rest)) {
      found is some(plan) and plan.letters <= word.size + rest.letters
    }
  }
}

spec fn are_best_from(start: Int, order: Order, list: [Text], plans: [Plan?]) -> Bool {
  plans.size == state_count
    and (plans[finished_state(order)] is some(last) and last.letters == 0)
    and (every state, plan in plans { is_sound(order, state, list, plan) })
    and every state in start..state_count {
      if is_possible(order, state) { beats_every_start(order, state, list, plans, plans[state]) }
    }
}

proof fn no_rival_is_shorter(
  order: Order,
  list: [Text],
  plans: [Plan?],
  state: Int,
  rival: [Text],
) {
  require are_best_from(0, order, list, plans) and is_possible(order, state)
  require finishes(order, state, rival) and every word in rival { list.has(word) }
  claim plans[state] is some(plan) and plan.letters <= length_of(rival)

  if rival.first() is some(word) {
    no_rival_is_shorter(order, list, plans, after(order, state, word), rival[1..])
  }
}

// Going a word at a time ends in the same state as going through all the letters at once.
proof fn word_by_word(order: Order, state: Int, phrase: [Text]) {
  require is_possible(order, state)
  claim finishes(order, state, phrase)
    == (after(order, state, letters_of(phrase)) == finished_state(order))

  if phrase.first() is some(word) {
    spec rest = letters_of(phrase[1..])
    prove letters_of(phrase) == word.bytes + rest
    word_by_word(order, after(order, state, word), phrase[1..])
    jobs.progress_carries_over(order[0], state / 100, word, rest)
    jobs.progress_carries_over(order[1], state / 10 % 10, word, rest)
    jobs.progress_carries_over(order[2], state % 10, word, rest)
  }
}

proof fn serving_is_finishing(order: Order, list: [Text], phrase: [Text]) {
  claim serves(phrase, order, list)
    == (finishes(order, 0, phrase) and every word in phrase { list.has(word) })

  word_by_word(order, 0, phrase)
  jobs.progress_is_what_is_spelled(order[0], letters_of(phrase), order[0].size)
  jobs.progress_is_what_is_spelled(order[1], letters_of(phrase), order[1].size)
  jobs.progress_is_what_is_spelled(order[2], letters_of(phrase), order[2].size)
}

proof fn first_plan_is_shortest(order: Order, list: [Text], plans: [Plan?]) {
  require are_best_from(0, order, list, plans)
  claim if plans[0] is some(plan) { serves(plan.words, order, list) }
  claim every rival: List<Text> {
    if serves(rival, order, list) {
      plans[0] is some(plan) and length_of(plan.words) <= length_of(rival)
    }
  } by {
    serving_is_finishing(order, list, rival)
    no_rival_is_shorter(order, list, plans, 0, rival)
  }
}

// Whether the plan is a word that begins this way and then that word's own plan, and no other such
// word leads to a shorter one.
spec fn leads_best(
  start: [u8],
  order: Order,
  state: Int,
  list: [Text],
  plans: [Plan?],
  found: Plan?,
) -> Bool {
  (if found is some(plan) {
    plan.words.first() is some(word)
      and list.has(word)
      and word.bytes.starts_with(start)
      and plans.get(after(order, state, word)) is some(some(rest))
      and plan.words[1..] == rest.words
      and plan.letters == word.size + rest.letters
  })
    and every word in list {
      if word.bytes.starts_with(start)
          and plans.get(after(order, state, word)) is some(some(rest)) {
        found is some(plan) and plan.letters <= word.size + rest.letters
      }
    }
}

// A phrase serves the order just when its ending finishes from where its first words lead.
proof fn serving_in_two_parts(order: Order, list: [Text], first: [Text], ending: [Text]) {
  require every word in first { list.has(word) }
  claim serves(first + ending, order, list)
    == (finishes(order, after(order, 0, letters_of(first)), ending)
      and every word in ending { list.has(word) })

  spec (head, tail) = (letters_of(first), letters_of(ending))
  serving_is_finishing(order, list, first + ending)
  word_by_word(order, after(order, 0, head), ending)
  prove letters_of(first + ending) == head + tail
  jobs.progress_carries_over(order[0], 0, head, tail)
  jobs.progress_carries_over(order[1], 0, head, tail)
  jobs.progress_carries_over(order[2], 0, head, tail)
}

proof fn no_ending_is_shorter(
  order: Order,
  list: [Text],
  plans: [Plan?],
  state: Int,
  ending: [Text],
) {
  require are_best_from(0, order, list, plans) and is_possible(order, state) and ending.size > 0
  require finishes(order, state, ending) and every word in ending { list.has(word) }
  claim plans.get(after(order, state, ending[0])) is some(some(rest))
    and ending[0].size + rest.letters <= length_of(ending)

  no_rival_is_shorter(order, list, plans, after(order, state, ending[0]), ending[1..])
}

proof fn best_ending_makes_shortest(
  order: Order,
  list: [Text],
  plans: [Plan?],
  finished: [Text],
  current: [u8],
  section: [Text],
  found: Plan?,
) {
  spec state = after(order, 0, letters_of(finished))

  require are_best_from(0, order, list, plans) and every word in finished { list.has(word) }
  require every word in section { list.has(word) }
  require every word in list {
    if word.bytes.starts_with(current) { section.has(word) }
  }

  require if current.is_empty() {
    plans.get(state) == some(found)
  } else {
    leads_best(current, order, state, section, plans, found)
  }

  claim if found is some(plan) {
    continues(finished + plan.words, finished, current)
      and serves(finished + plan.words, order, list)
  } by {
    // The plan finishes from where the typed words lead, so the two together serve the car.
    prove is_sound(order, state, list, found)
    serving_in_two_parts(order, list, finished, found?.words else [])
  }

  claim every rival: List<Text> {
    if continues(rival, finished, current) and serves(rival, order, list) {
      found is some(plan) and length_of(finished + plan.words) <= length_of(rival)
    }
  } by {
    spec ending = rival[finished.size..]
    prove rival == finished + ending
    serving_in_two_parts(order, list, finished, ending)
    if current.is_empty() {
      no_rival_is_shorter(order, list, plans, state, ending)
    } else {
      no_ending_is_shorter(order, list, plans, state, ending)
    }
  }
}

// Whether the phrase begins with these finished words, and then has any word but the unwanted one.
spec fn avoids(phrase: [Text], finished: [Text], unwanted: Str) -> Bool {
  phrase.size > finished.size
    and phrase[..finished.size] == finished
    and phrase[finished.size] != unwanted
}

proof fn best_detour_makes_shortest(
  order: Order,
  list: [Text],
  plans: [Plan?],
  finished: [Text],
  unwanted: Str,
  others: [Text],
  found: Plan?,
) {
  spec state = after(order, 0, letters_of(finished))

  require are_best_from(0, order, list, plans) and every word in finished { list.has(word) }
  require every word in others { list.has(word) and word != unwanted }
  require every word in list { word == unwanted or others.has(word) }
  require leads_best("", order, state, others, plans, found)

  claim if found is some(plan) {
    avoids(finished + plan.words, finished, unwanted) and serves(finished + plan.words, order, list)
  } by {
    // The plan finishes from where the first words lead, so the two together serve the car.
    prove is_sound(order, state, list, found)
  }

  claim every rival: List<Text> {
    if avoids(rival, finished, unwanted) and serves(rival, order, list) {
      found is some(plan) and length_of(finished + plan.words) <= length_of(rival)
    }
  } by {
    spec ending = rival[finished.size..]
    serving_in_two_parts(order, list, finished, ending)
    no_ending_is_shorter(order, list, plans, state, ending)
  }
}
