import ./dictionary

test "the sedan's three jobs fit in eight letters" {
  expect shortest_phrase(["oil", "air", "water"], dictionary.words) == ["ow", "a", "tiler"]
}

test "the word that does the most at first isn't always the best start" {
  list: List<Text> = ["abcxx", "ab", "cd"]
  expect shortest_phrase(["abcd", "b", "c"], list) == ["ab", "cd"]
}

test "a word may be used twice" {
  expect shortest_phrase(["aa", "bb", "ba"], ["ab"]) == ["ab", "ab"]
}

test "of two phrases with the same letters, the one with fewer words is chosen" {
  expect shortest_phrase(["to", "on", "ton"], ["n", "to", "ton"]) == ["ton"]
}

test "there's no phrase if no word has a letter that's needed" {
  expect shortest_phrase(["oil", "air", "water"], ["oil", "air"]) is none
  expect shortest_phrase(["oil", "air", "water"], []) is none
}

type Letter = a | b | c

fn text_of(letters: [Letter], most: Size) -> Text {
  letters.first_items(most).map(letter => copy letter.name).join("")
}

fn holds(letters: Str, job: Str) -> Bool {
  var rest = letters.bytes
  for wanted in job.bytes {
    at = rest.find(wanted) else return false
    rest = rest[at + 1..]
  }

  true
}

// Tries every phrase of up to `budget` more letters.
fn can_serve(typed: Str, order: Order, list: [Text], budget: Int) -> Bool {
  if order.all(job => holds(typed, job)) { return true }
  list.any(word => word.size <= budget and can_serve(typed + word, order, list, budget - word.size))
}

test "agrees with trying every phrase" (wanted: [List<Letter>; 3], offered: [List<Letter>; 3]) {
  order: Order = [text_of(wanted[0], 3), text_of(wanted[1], 2), text_of(wanted[2], 2)]
  list = offered.map(letters => text_of(letters, 3)).filter(word => not word.is_empty())
  if shortest_phrase(order, list) is some(best) {
    letters = best.join("")
    expect best.all(word => list.has(word)) and order.all(job => holds(letters, job))
    expect letters.is_empty() or not can_serve("", order, list, letters.size - 1)
  } else {
    expect order.join("").bytes.any(letter => not list.join("").has(letter))
  }
}
