// What the counter shows of the jobs and the phrase. Its size and place are in layout.tests.
import test_tabs { css, open_tab }
import ./helpers { advice, progress, serve_car, type_keys, typed }

with test_tabs

test "the page opens on a car that wants oil, air and water" {
  tab = open_tab("/")
  expect tab.texts(css(".tile")).join("") == "OILAIRWATER"
  expect tab.texts(css(".tally")) == ["0 typed", "8 shortest"]
  expect tab.count(css(".slot")) == 9 and advice(tab).ends_with("Try WAITER.")
  expect tab.count(css(".slot.spare")) == 1 and tab.count(css(".slot.spare:last-child")) == 1
}

test "each letter goes to everyone who needs it next" {
  tab = open_tab("/")
  type_keys(tab, "wai")
  expect progress(tab) == "/AI/WA" and typed(tab) == "WAI"
  expect tab.texts(css(".tile.next")) == ["O", "R", "T"]
  expect advice(tab) == "Mo needs O, Dot needs R, Gus needs T."
  expect ["mo", "dot", "gus"].map(name => tab.count(css(".slot .crew-{name}"))) == [0, 2, 2]
  expect tab.texts(css(".tally")) == ["3 typed", "8 shortest"]
}

test "typing that isn't a word is refused, with the reason" {
  (text, kept, reason) = each(
    ("wq", "W", "No word in the list begins with WQ."),
    ("waiterq", "WAITER", "No word in the list begins with WAITERQ. Press Space to start another."),
    ("wat ", "WAT", "WAT isn't in the word list."),
    (
      "waitresse",
      "WAITRESS",
      "No word in the list is longer than 8 letters. Press Space to start another.",
    ),
  )
  tab = open_tab("/")
  type_keys(tab, text)
  expect typed(tab) == kept and advice(tab) == reason
  tab.press("backspace")
  expect advice(tab).starts_with(if kept == "W" { "Type real words." } else { "Mo needs O" })
}

test "Enter says why a car can't leave" {
  tab = open_tab("/")
  type_keys(tab, "waiter")
  tab.press("enter")
  expect advice(tab) == "Not yet! Mo needs O."
  type_keys(tab, " soili")
  expect advice(tab) == "The jobs are done, but SOILI isn't a whole word."
  tab.press("enter")
  expect advice(tab) == "Not yet! The jobs are done, but SOILI isn't a whole word."
}

test "a finished phrase is judged before it's rung up" {
  (text, costly, verdict) = each(
    ("ow a tiler", 0, "That's as short as it gets. Ring it up!"),
    ("waiter oil", 0, "Just 1 letter over. Ring it up, or try for shorter."),
    ("waiter boil", 1, "2 letters over. Ringing this up would bring 1 more car into the line."),
    ("oil air waters", 3, "4 letters over. Ringing this up would bring 3 more cars into the line."),
    (
      "oil fair waters",
      4,
      "5 letters over. Ringing this up would block the street and end the shift!",
    ),
  )
  tab = open_tab("/")
  type_keys(tab, text)
  expect advice(tab) == verdict and tab.count(css(".slot.costly")) == costly
}

test "the counter shows which jobs are done, and whether ringing up is possible or wise" {
  (text, finished, can_leave, tone) = each(
    ("oil ai", "OIL", false, "advice"),
    ("waiter soili", "OILAIRWATER", false, "advice"),
    ("wow wow wow wow wow a i", "", false, "advice"),
    ("waiter oil", "OILAIRWATER", true, "advice ready"),
    ("oil air waters", "OILAIRWATER", true, "advice"),
    ("oil fair waters", "OILAIRWATER", true, "advice warning"),
  )
  tab = open_tab("/")
  type_keys(tab, text)
  expect tab.texts(css(".job.finished .tile")).join("") == finished
  expect (tab.count(css(".key.ready")) == 1) == can_leave
  expect tab.attribute(css(".advice"), "class") == tone
}

test "a screen reader is told each attendant's progress" {
  tab = open_tab("/")
  type_keys(tab, "wait")
  expect ["mo", "dot", "gus"].map(name => {
    tab.attribute(css(".job.crew-{name} .tiles"), "aria-label") else ""
  }) == ["oil, 0 of 3 letters done", "air, 2 of 3 letters done", "water, 3 of 5 letters done"]
}

test "a complaint or a nudge about one car isn't shown for the next" {
  tab = open_tab("/")
  serve_car(tab, "waiter oilq")
  plain = "Type real words. Each letter goes to every attendant who needs it next."
  expect advice(tab) == plain
  expect advice(open_tab("/?day=2")) == plain
}
