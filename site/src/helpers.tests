import test_tabs { BrowserTab, css }
import ./jobs { Order }
import ./solver { Plans }

// The shortest phrases for the eight cars of day shift 1.
pub const perfect_day: List<Text> = [
  "ow a tiler", "trim unset", "wig brakes", "shrimp nose", "patch faint", "wait choker",
  "widen treads", "cool seat runts",
]

pub fn shortest_phrase(order: Order, list: [Text]) -> List<Text>? {
  Plans(order, list).shortest_phrase(order, list)
}

// Types on a real keyboard.
pub fn type_keys(tab: BrowserTab, text: Str) {
  for letter in text.chars {
    tab.press(if letter == ' ' { "space" } else { "{letter}" })
  }
}

pub fn advice(tab: BrowserTab) -> Text { tab.texts(css(".advice")).join("|") }

pub const coach_button = "Coach −50¢"
pub const show_me_button = "Show me −whole tip"

// What the coach says, as in "8 from here, On track".
pub fn coaching(tab: BrowserTab) -> Text { tab.texts(css(".coach span")).join(", ") }

pub fn marked(tab: BrowserTab) -> Text { tab.texts(css(".slot.astray")).join("") }

pub fn typed(tab: BrowserTab) -> Text { tab.texts(css(".slot.typed")).join("") }

// The letters that each attendant has had, as in "O/AI/WA".
pub fn progress(tab: BrowserTab) -> Text {
  ["mo", "dot", "gus"].map(name => tab.texts(css(".job.crew-{name} .done")).join("")).join("/")
}

// The typed letters that have each attendant's pip under them.
pub fn pips(tab: BrowserTab) -> List<Text> {
  ["mo", "dot", "gus"].map(name => tab.texts(css(".slot.typed:has(.crew-{name})")).join(""))
}

pub fn ring_up(tab: BrowserTab, phrase: Str) {
  type_keys(tab, phrase)
  tab.press("enter")
}

// Rings up the car, and puts its receipt away.
pub fn serve_car(tab: BrowserTab, phrase: Str) {
  ring_up(tab, phrase)
  tab.press("enter")
}

pub fn jobs_wanted(tab: BrowserTab) -> Text {
  ["mo", "dot", "gus"].map(name => tab.texts(css(".job.crew-{name} .tile")).join("")).join(" ")
}

pub fn standing(tab: BrowserTab) -> Text { tab.texts(css(".standing span")).join(", ") }

// Whether the summary is free of the note that its shift doesn't count.
pub fn counts(tab: BrowserTab) -> Bool { not tab.has_text(css(".summary"), "doesn't count") }
