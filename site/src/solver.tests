import ./dictionary
import ./helpers { shortest_phrase }

test "the sedan's three jobs fit in eight letters" {
  expect shortest_phrase(["oil", "air", "water"], dictionary.words) == ["ow", "a", "tiler"]
}

test "the word that does the most at first isn't always the best start" {
  list: List<Text> = ["abcxx", "ab", "cd"]
  expect shortest_phrase(["abcd", "b", "c"], list) == ["ab", "cd"]
}

test "a word may be used twice" {
  expect shortest_phrase(["aa", "bb", "ba"], ["ab"]) == ["ab", "ab"]
}

test "of two phrases with the same letters, the one with fewer words is chosen" {
  expect shortest_phrase(["to", "on", "ton"], ["n", "to", "ton"]) == ["ton"]
}

test "there's no phrase if no word has a letter that's needed" {
  expect shortest_phrase(["oil", "air", "water"], ["oil", "air"]) is none
  expect shortest_phrase(["oil", "air", "water"], []) is none
}

type Letter = a | b | c

fn text_of(letters: [Letter], most: Size) -> Text {
  letters.first_items(most).map(letter => copy letter.name).join("")
}

fn holds(letters: Str, job: Str) -> Bool {
  var rest = letters.bytes
  for wanted in job.bytes {
    at = rest.find(wanted) else return false
    rest = rest[at + 1..]
  }

  true
}

// Tries every phrase of up to `budget` more letters.
fn can_serve(typed: Str, order: Order, list: [Text], budget: Int) -> Bool {
  if order.all(job => holds(typed, job)) { return true }
  list.any(word => word.size <= budget and can_serve(typed + word, order, list, budget - word.size))
}

test "agrees with trying every phrase" (wanted: [List<Letter>; 3], offered: [List<Letter>; 3]) {
  order: Order = [text_of(wanted[0], 3), text_of(wanted[1], 2), text_of(wanted[2], 2)]
  list = offered.map(letters => text_of(letters, 3)).filter(word => not word.is_empty())
  if shortest_phrase(order, list) is some(best) {
    letters = best.join("")
    expect best.all(word => list.has(word)) and order.all(job => holds(letters, job))
    expect letters.is_empty() or not can_serve("", order, list, letters.size - 1)
  } else {
    expect order.join("").bytes.any(letter => not list.join("").has(letter))
  }
}

fn finish_of(order: Order, list: [Text], finished: [Text], current: Str) -> List<Text>? {
  Plans(order, list).shortest_from(order, list, finished, current, list)
}

test "a finish keeps the spaces that were typed, and may lengthen the last word" {
  (order, list): (Order, List<Text>) = (["ab", "b", "bc"], ["a", "abc", "bc", "xx"])
  expect finish_of(order, list, [], "a") == ["abc"]
  expect finish_of(order, list, ["a"], "") == ["a", "bc"]
  expect finish_of(order, list, ["abc"], "") == ["abc"]
  expect finish_of(order, list, [], "q") is none
}

test "a word that has been started is finished, even if it helps nobody" {
  (order, list): (Order, List<Text>) = (["ab", "b", "bc"], ["abc", "xx"])
  expect finish_of(order, list, [], "x") == ["xx", "abc"]
  expect finish_of(order, list, ["abc"], "x") == ["abc", "xx"]
}

// Every phrase that adds exactly `budget` letters to these words.
fn phrases_after(words: [Text], list: [Text], budget: Int) -> List<List<Text>> {
  if budget == 0 { return [words.list()] }
  list
    .filter(word => word.size <= budget)
    .flat_map(word => phrases_after(words.list() + [copy word], list, budget - word.size))
}

test "a finish has the fewest letters, then the fewest words, then comes first" (
  wanted: [List<Letter>; 3],
  offered: [List<Letter>; 4],
  typed: List<u8>,
  started: List<Letter>,
) {
  order: Order = [text_of(wanted[0], 2), text_of(wanted[1], 2), text_of(wanted[2], 1)]
  var list = (offered.map(letters => text_of(letters, 3)) + ["ab", "ba", "c"]).sorted()
  list.retain(word => not word.is_empty())
  finished = typed.first_items(2).map(pick => copy list[Int(pick) % list.size])
  current = text_of(started, 2)
  found = finish_of(order, list, finished, current)
  if not list.any(word => word.starts_with(current)) {
    expect found is none
    return
  }

  var budget = 0
  loop {
    finishes = phrases_after(finished, list, budget).filter(phrase => {
      phrase[finished.size..].join(" ").starts_with(current)
        and order.all(job => holds(phrase.join(""), job))
    })

    budget += 1
    if finishes.is_empty() { continue }
    expect found == finishes.min_by(phrase => (phrase.size, phrase.list()))
    return
  }
}

fn runner_up(order: Order, list: [Text]) -> List<Text>? {
  plans = Plans(order, list)
  plans.other_shortest(order, list, try plans.shortest_phrase(order, list))
}

test "the runner-up may have the same letters, and part from the first phrase at any word" {
  order: Order = ["abcd", "b", "c"]
  expect runner_up(order, ["a", "ab", "bcd", "cd"]) == ["ab", "cd"]
  expect runner_up(order, ["ab", "c", "cd", "d"]) == ["ab", "c", "d"]
}

test "a runner-up with fewer words beats one that comes first" {
  expect runner_up(["abcd", "b", "c"], ["a", "abc", "b", "bcd", "cd", "d"]) == ["abc", "d"]
}

test "a longer phrase is never offered as another shortest one" {
  expect runner_up(["abcd", "b", "c"], ["abcd", "abcdx", "x"]) is none
}

test "the runner-up is the second of the shortest phrases, by fewest words and then in order" (
  wanted: [List<Letter>; 3],
  offered: [List<Letter>; 5],
) {
  order: Order = [text_of(wanted[0], 3), text_of(wanted[1], 2), text_of(wanted[2], 2)]
  words = offered.map(letters => text_of(letters, 3)) + ["a", "b", "bc", "c"]
  list = Set.of(words.filter(word => not word.is_empty())).keys().sorted()
  var budget = 0
  loop {
    ranked = phrases_after([], list, budget)
      .filter(phrase => order.all(job => holds(phrase.join(""), job)))
      .sorted_by(phrase => (phrase.size, phrase.list()))
    budget += 1
    if ranked.is_empty() { continue }
    expect runner_up(order, list) == ranked.get(1)
    return
  }
}
