import test_tabs { BrowserTab, css, open_tab }
import ./helpers {
  jobs_wanted, open_rush_hour, perfect_day, pips, progress, ring_up, serve_car, tip, tip_line,
  type_keys, typed,
}

with test_tabs

// Reads the beads on each thread, as a person would to check that a phrase does the jobs.
fn threads(tab: BrowserTab, phrase: Str) -> List<Text> {
  ["mo", "dot", "gus"].map(name => {
    tab.texts(css("[aria-label='{phrase}'] .bead.crew-{name}")).join("")
  })
}

test "the receipt compares the player's phrase with the shortest" {
  tab = open_tab("/")
  ring_up(tab, "waiter boil")
  expect tab.texts(css(".entry span")) == [
    "No. 1 Sedan", "oil, air, water", "Yours", "10 letters", "Shortest", "8 letters", "Tip",
    "$0.50",
  ]
  expect tab.texts(css(".weave .letter")).join("") == "WAITERBOIL" + "OWATILER"
  expect tab.texts(css(".weave .idle")) == ["B"]
  expect threads(tab, "waiter boil") == ["OIL", "AIR", "WATER"]
  expect threads(tab, "ow a tiler") == ["OIL", "AIR", "WATER"]
}

test "a weave leaves a gap between words" {
  tab = open_tab("/")
  ring_up(tab, "waiter oil")
  places = [1, 2, 3, 4].map(n => {
    tab.attribute(css("[aria-label='ow a tiler'] > g:nth-of-type({n})"), "transform") else ""
  })

  expect places == ["translate(11 0)", "translate(33 0)", "translate(75 0)", "translate(117 0)"]
}

test "the outcome says what the phrase did to the line" {
  (phrase, outcome, button) = each(
    ("ow a tiler", "No phrase is shorter. Nobody joined the line for that.", "Next car"),
    (
      "waiter oil",
      "You used 1 letter more than the shortest phrase. Nobody joined the line for that.",
      "Next car",
    ),
    (
      "oil air water",
      "You used 3 letters more than the shortest phrase. 2 more cars joined the line.",
      "Next car",
    ),
    (
      "oil fair waters",
      "You used 5 letters more than the shortest phrase. 4 more cars joined the line, and now it blocks the street.",
      "Close up",
    ),
  )
  tab = open_tab("/")
  ring_up(tab, phrase)
  expect tab.texts(css("#outcome p")) == [outcome] and tab.is_focused(button)
}

test "holding Enter down doesn't skip the receipt" {
  tab = open_tab("/")
  type_keys(tab, "waiter oil")
  tab.key_down("enter")
  tab.key_repeat("enter")
  tab.key_up("enter")
  expect tab.is_visible("Next car")
}

test "typing at a receipt is ignored, and the next car starts afresh" {
  tab = open_tab("/")
  type_keys(tab, "waiter oil")
  tab.click("Ring up")
  type_keys(tab, "tu")
  tab.click("Next car")
  expect jobs_wanted(tab) == "TUNE RIMS RINSE" and typed(tab) == ""
  type_keys(tab, "a t")
  expect typed(tab) == "AT" and tab.count(css(".starts-word")) == 2
}

test "each attendant's beads sit on that attendant's own thread" {
  (name, height) = each(("mo", 35), ("dot", 56), ("gus", 77))
  tab = open_tab("/")
  ring_up(tab, "waiter oil")
  weave = "[aria-label='ow a tiler']"
  expect tab.attribute(css("{weave} .thread.crew-{name}"), "d") == "M2 {height}H214"
  expect tab.count(css("{weave} .bead.crew-{name}:not([transform='translate(0 {height})'])")) == 0
}

// Day shift 1: the car, its jobs, a phrase for it, and the letters in that and in the shortest.
const mixed_day: List<(Text, Text, Text, Int, Int)> = [
  ("No. 1 Sedan", "oil, air, water", "waiter boil", 10, 8),
  ("No. 2 Pickup", "tune, rims, rinse", "trim sunset", 10, 9),
  ("No. 3 Wagon", "wires, brakes, gas", "wig brakes", 9, 9),
  ("No. 4 Van", "hose, rims, shine", "hose rims shine", 13, 10),
  ("No. 5 Coupe", "fan, patch, paint", "patch fainter", 12, 10),
  ("No. 6 Sedan", "choke, air, water", "wait choker", 10, 10),
  ("No. 7 Pickup", "wires, tread, dents", "widen threads", 12, 11),
  ("No. 8 Wagon", "coolant, struts, seats", "cool seat runts", 13, 13),
]

test "each car of a day has its own shortest count on the counter, and its own receipt" {
  set_time_limit(120s)
  tab = open_tab("/")
  for place, (car, jobs, yours, used, fewest) in mixed_day {
    over = used - fewest
    expect tab.texts(css(".tally")) == ["0 typed", "{fewest} shortest"]
    expect tab.count(css(".slot:not(.spare)")) == fewest and tab.count(css(".slot.spare")) == 1

    type_keys(tab, yours)
    expect tab.texts(css(".tally")) == ["{used} typed", "{fewest} shortest"]
    expect tab.count(css(".typed.spare")) == over and tab.count(css(".costly")) == max(over - 1, 0)

    tab.press("enter")
    paid = ["$1.00", "$0.75", "$0.50", "$0.25"][over]
    expect tab.texts(css(".entry span"))
      == [car, jobs, "Yours", "{used} letters", "Shortest", "{fewest} letters", "Tip", paid]
    expect tab.texts(css("#outcome h2"))
      == [["Perfect service!", "Nicely done!", "Not bad.", "The long way around."][over]]
    expect drawn(tab, "Yours") == (yours, jobs)

    // Of the three cars that get their first phrase, only the last has another as short.
    shortest = if place == 7 { "cools eat runts" } else { perfect_day[place] }
    expect drawn(tab, "Shortest") == (shortest, jobs)
    tab.press("enter")
  }
}

// The phrase in one of the receipt's two weaves, and what the beads on its threads spell.
fn drawn(tab: BrowserTab, title: Str) -> (Text, Text) {
  weave = ".phrase:nth-of-type({if title == "Yours" { 1 } else { 2 }}) .weave"
  phrase = tab.attribute(css(weave), "aria-label") else ""
  expect tab.texts(css("{weave} .letter")).join("") == phrase.replace(" ", "").upper_ascii()
  beads = ["mo", "dot", "gus"].map(name => tab.texts(css("{weave} .bead.crew-{name}")).join(""))
  (phrase, beads.join(", ").lower_ascii())
}

test "Enter puts the receipt away even after a click elsewhere" {
  tab = open_tab("/")
  ring_up(tab, "waiter oil")
  tab.click(css(".scene"))
  tab.press("enter")
  expect jobs_wanted(tab) == "TUNE RIMS RINSE"
}

test "a double letter takes two keystrokes, on the counter and on the receipt" {
  tab = open_tab("/?day=3")
  type_keys(tab, "fan mir")
  expect progress(tab) == "FAN/AIR/MIR" and pips(tab) == ["FAN", "AIR", "MIR"]
  type_keys(tab, "r")
  expect progress(tab) == "FAN/AIR/MIRR" and pips(tab) == ["FAN", "AIR", "MIRR"]
  ring_up(tab, "or")
  expect drawn(tab, "Yours") == ("fan mirror", "fan, air, mirror")
}

test "a long phrase isn't cut off, and the shortest is drawn to the same scale" {
  tab = open_tab("/")
  ring_up(tab, "oil fair water wow wow wow wow")
  for phrase in ["oil fair water wow wow wow wow", "ow a tiler"] {
    // That's 24 letters of 22 each, and 6 spaces of 20.
    expect tab.attribute(css("[aria-label='{phrase}']"), "viewBox") == "0 0 648 88"
  }
}

test "a receipt that's over the shortest says how far the phrase was on track, for free" {
  tab = open_tab("/")
  ring_up(tab, "waiter oil")
  expect tip_line(tab) == ["Tip", "$0.75"]
  expect tab.texts(css(".lesson")) == ["No shortest phrase starts with W"]
  tab.press("enter")
  ring_up(tab, "rim tunes be")
  expect tip_line(tab) == ["Tip", "$0.75"]
  expect drawn(tab, "Shortest").0 == "trim unset"
  expect tab.texts(css(".lesson")) == ["On track through RIM TUN: RIM TUNS BE"]
  tab.press("enter")
  ring_up(tab, "wig brakes")
  expect tip_line(tab) == ["Tip", "$1.00"] and tab.count(css(".lesson")) == 0
}

test "the on-track part may end in a space, or be a whole shortest phrase" {
  (phrase, lesson) = each(
    ("ow a be tiler ", "On track through OW A: OW A TILER"),
    ("ow a tilers", "On track through OW A TILER: OW A TILER"),
    ("ow a tiler a", "On track through OW A TILER: OW A TILER"),
    ("oil fair water wow wow wow wow", "On track through O: OW A TILER"),
  )
  tab = open_tab("/")
  ring_up(tab, phrase)
  expect tab.texts(css(".lesson")) == [lesson]
}

test "a player who rings up the first phrase is shown the runner-up" {
  tab = open_tab("/")
  serve_car(tab, "waiter oil")
  ring_up(tab, "trim unset")
  expect tab.texts(css(".phrase .entry span")) == ["Yours", "9 letters", "Shortest", "9 letters"]
  expect drawn(tab, "Yours") == ("trim unset", "tune, rims, rinse")
  expect drawn(tab, "Shortest") == ("rim tuns be", "tune, rims, rinse")
  expect tab.is_visible("Perfect service!") and tip(tab) == "$1.00"
  expect tab.count(css(".lesson")) == 0
}

test "any other shortest phrase is shown the first, even the runner-up itself" {
  tab = open_tab("/")
  serve_car(tab, "waiter oil")
  ring_up(tab, each("rim tuns eh", "rim tuns be"))
  expect drawn(tab, "Shortest").0 == "trim unset" and tip(tab) == "$1.00"
}

test "a car's only shortest phrase stays under Shortest, since the runner-up is longer" {
  tab = open_tab("/")
  ring_up(tab, "ow a tiler")
  expect tab.texts(css(".phrase .entry span")) == ["Yours", "8 letters", "Shortest", "8 letters"]
  expect drawn(tab, "Shortest").0 == "ow a tiler" and tip(tab) == "$1.00"
}

test "a linked shift shows runners-up, and a space at the end makes no difference" {
  tab = open_tab("/?day=2")
  ring_up(tab, "pain tuner ")
  expect drawn(tab, "Shortest").0 == "paint rune" and tip(tab) == "$1.00"
  tab.press("enter")
  ring_up(tab, "spoil dare")
  expect drawn(tab, "Shortest").0 == "sod pa rile" and tip(tab) == "$1.00"
}

test "rush hour shows runners-up, and the same letters in other words are another phrase" {
  (yours, shortest) = each(("boil seats", "boils eats"), ("boils eats", "boil seats"))
  tab = open_rush_hour()
  ring_up(tab, "chef gains")
  expect drawn(tab, "Shortest").0 == "fig chains"
  tab.press("enter")
  ring_up(tab, yours)
  expect drawn(tab, "Shortest").0 == shortest
}
