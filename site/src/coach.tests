import random
import ./cars
import ./helpers { visit_after }
import ./orders
import ./phrase { keys_for }

// The keys of a phrase, with any space at its end.
fn spelled(phrase: Phrase) -> Text { (phrase.finished + [copy phrase.current]).join(" ") }

// The answers came from a separate search, which wasn't written in Stet.
test "a phrase has a best finish and an on-track part" {
  (text, finish, part) = each<(Text, Text, Text)>(
    ("", "ow a tiler", ""),
    ("ow a", "ow a tiler", "ow a"),
    ("ow at", "ow at filer", "ow a"),
    ("ow a b", "ow a be tiler", "ow a "),
    ("ow a tile ", "ow a tile or", "ow a tile"),
    ("ow a tiler ", "ow a tiler", "ow a tiler "),
    ("ow a tiler x", "ow a tiler xenon", "ow a tiler "),
    ("wait", "wait oiler", ""),
    ("oil air", "oil air water", "o"),
    ("oil ", "oil waiter", "o"),
  )
  visit = visit_after(text)
  expect best_finish(visit.phrase, visit)?.join(" ") == finish
  expect spelled(on_track_part(visit)) == part
}

test "a finish may have 24 letters, and no more" {
  full = visit_after("wow ".repeat(6))
  expect best_finish(full.phrase, full)?.join(" ") == "wow ".repeat(6) + "a tiler"
  over = visit_after("wow ".repeat(6) + "w")
  expect best_finish(over.phrase, over) is none
}

test "a phrase can be on track without being the start of the first shortest one" {
  visit = visit_after("rim tunes be", place: 1)
  part = on_track_part(visit)
  expect visit.first_shortest == ["trim", "unset"] and spelled(part) == "rim tun"
  expect best_finish(part, visit) == ["rim", "tuns", "be"]
}

// Presses each key that Show me names, and returns them, with "<" for Backspace.
fn follow(edit visit: Visit) -> Text {
  var keys = ""
  while next_move(visit) is :press(key) {
    expect visit.press(key) is none and keys.size < 100
    keys.add(match key {
      :letter(letter) => "{Char(letter)}"
      :space => " "
      :backspace => "<"
      :clear => panic("Show me never starts over")
    })
  }

  keys
}

test "Show me backs up until a finish brings no cars, and then spells the best one" {
  (text, keys) = each(
    ("", "ow a tiler"),
    ("oil air", "<<<waiter"),
    ("ow at file", "r"),
    ("ow a tile ", "or"),
    ("wait", " oiler"),
    ("ow a tiler ", ""),
    ("ow a tiler a", ""),
    ("ow a tiler x", "<"),
  )
  var visit = visit_after(text)
  expect follow(edit visit) == keys
}

test "following Show me from any phrase serves any car, at most one letter over" {
  set_time_limit(120s)
  all = [orders.first_order] + orders.quick + orders.regular + orders.tricky
  (place, order) = each(List.filled_by(all.size, at => (at, copy all[at])))
  fresh = Visit(cars.Car { ..cars.car_at(:day, 1, 0), order })
  var rng = random.new(place)
  for round in 0..6 {
    // Some of the shortest phrase, and then drawn words, of which the last may be cut short.
    words = List.filled_by(round, _ => copy dictionary.words[rng.below(dictionary.words.size)])
    start = fresh.first_shortest.join(" ").first_bytes(rng.below(12))
    var visit = copy fresh
    for key in keys_for(start + words.join(" ")) { _ = visit.press(key) }
    _ = follow(edit visit)
    expect visit.ring_up() is some(receipt) and receipt.spare_letters() <= 1
  }
}
