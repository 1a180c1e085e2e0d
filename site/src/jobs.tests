test "an attendant takes only the letter that they need next" {
  expect advance("oil", 0, 'o') == 1
  expect advance("oil", 0, 'i') == 0
  expect advance("oil", 3, 'l') == 3
}

test "a double letter takes two keystrokes" {
  expect advance_through("wheel", 0, "whe") == 3
  expect advance_through("wheel", 0, "whel") == 3
  expect advance_through("wheel", 0, "whee") == 4
}

test "a job's letters may be spread out, but have to come in order" {
  expect advance_through("air", 0, "waiter") == 3
  expect advance_through("oil", 0, "lion") == 1
  expect advance_through("oil", 1, "tiler") == 3
}
