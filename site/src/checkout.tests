import test_tabs { BrowserTab, css, open_tab }
import ./helpers { jobs_wanted, ring_up, type_keys, typed }

with test_tabs

// Reads the beads on each thread, as a person would to check that a phrase does the jobs.
fn threads(tab: BrowserTab, phrase: Str) -> List<Text> {
  ["mo", "dot", "gus"].map(name => {
    tab.texts(css("[aria-label='{phrase}'] .bead.crew-{name}")).join("")
  })
}

test "the receipt compares the player's phrase with the shortest" {
  tab = open_tab("/")
  ring_up(tab, "waiter boil")
  expect tab.texts(css(".entry span")) == [
    "No. 1 Sedan", "oil, air, water", "Yours", "10 letters", "Shortest", "8 letters", "Tip",
    "$0.50",
  ]
  expect tab.texts(css(".weave .letter")).join("") == "WAITERBOIL" + "OWATILER"
  expect tab.texts(css(".weave .idle")) == ["B"]
  expect threads(tab, "waiter boil") == ["OIL", "AIR", "WATER"]
  expect threads(tab, "ow a tiler") == ["OIL", "AIR", "WATER"]
}

test "a weave leaves a gap between words" {
  tab = open_tab("/")
  ring_up(tab, "waiter oil")
  places = [1, 2, 3, 4].map(n => {
    tab.attribute(css("[aria-label='ow a tiler'] > g:nth-of-type({n})"), "transform") else ""
  })

  expect places == ["translate(11 0)", "translate(33 0)", "translate(75 0)", "translate(117 0)"]
}

test "the outcome says what the phrase did to the line" {
  (phrase, outcome, button) = each(
    ("ow a tiler", "No phrase is shorter. Nobody joined the line for that.", "Next car"),
    (
      "waiter oil",
      "You used 1 letter more than the shortest phrase. Nobody joined the line for that.",
      "Next car",
    ),
    (
      "oil air water",
      "You used 3 letters more than the shortest phrase. 2 more cars joined the line.",
      "Next car",
    ),
    (
      "oil fair waters",
      "You used 5 letters more than the shortest phrase. 4 more cars joined the line, and now it blocks the street.",
      "Close up",
    ),
  )
  tab = open_tab("/")
  ring_up(tab, phrase)
  expect tab.texts(css("#outcome p")) == [outcome] and tab.is_focused(button)
}

test "holding Enter down doesn't skip the receipt" {
  tab = open_tab("/")
  type_keys(tab, "waiter oil")
  tab.key_down("enter")
  tab.key_repeat("enter")
  tab.key_up("enter")
  expect tab.is_visible("Next car")
}

test "typing at a receipt is ignored, and the next car starts afresh" {
  tab = open_tab("/")
  type_keys(tab, "waiter oil")
  tab.click("Ring up")
  type_keys(tab, "tu")
  tab.click("Next car")
  expect jobs_wanted(tab) == "TUNE RIMS RINSE" and typed(tab) == ""
  type_keys(tab, "a t")
  expect typed(tab) == "AT" and tab.count(css(".starts-word")) == 2
}

test "each attendant's beads sit on that attendant's own thread" {
  (name, height) = each(("mo", 35), ("dot", 56), ("gus", 77))
  tab = open_tab("/")
  ring_up(tab, "waiter oil")
  weave = "[aria-label='ow a tiler']"
  expect tab.attribute(css("{weave} .thread.crew-{name}"), "d") == "M2 {height}H214"
  expect tab.count(css("{weave} .bead.crew-{name}:not([transform='translate(0 {height})'])")) == 0
}
