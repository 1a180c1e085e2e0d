import ./phrase { keys_for }
import ./cars

fn visit_after(text: Str, place: Size = 0) -> Visit {
  var visit = Visit(cars.car_at(:day, 1, place))
  for key in keys_for(text) { expect visit.press(key) is none }
  visit
}

// The keys of a phrase, with any space at its end.
fn spelled(phrase: Phrase) -> Text { (phrase.finished + [copy phrase.current]).join(" ") }

// The answers came from a separate search, which wasn't written in Stet.
test "a phrase has a best finish and an on-track part" {
  (text, finish, part) = each<(Text, Text, Text)>(
    ("", "ow a tiler", ""),
    ("ow a", "ow a tiler", "ow a"),
    ("ow at", "ow at filer", "ow a"),
    ("ow a b", "ow a be tiler", "ow a "),
    ("ow a tile ", "ow a tile or", "ow a tile"),
    ("ow a tiler ", "ow a tiler", "ow a tiler "),
    ("ow a tiler x", "ow a tiler xenon", "ow a tiler "),
    ("wait", "wait oiler", ""),
    ("oil air", "oil air water", "o"),
    ("oil ", "oil waiter", "o"),
  )
  visit = visit_after(text)
  expect best_finish(visit.phrase, visit)?.join(" ") == finish
  expect spelled(on_track_part(visit)) == part
}

test "a finish may have 24 letters, and no more" {
  full = visit_after("wow ".repeat(6))
  expect best_finish(full.phrase, full)?.join(" ") == "wow ".repeat(6) + "a tiler"
  over = visit_after("wow ".repeat(6) + "w")
  expect best_finish(over.phrase, over) is none
}

test "a phrase can be on track without being the start of the benchmark" {
  visit = visit_after("rim tunes be", place: 1)
  part = on_track_part(visit)
  expect visit.benchmark == ["trim", "unset"] and spelled(part) == "rim tun"
  expect best_finish(part, visit) == ["rim", "tuns", "be"]
}
