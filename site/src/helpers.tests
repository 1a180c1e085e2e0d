// What several files of tests share: known answers, and ways to open, play and read the page.
import test_tabs { BrowserTab, css, open_blank_tab, open_tab, wait }
import ./cars
import ./jobs { Order }
import ./phrase { keys_for }
import ./solver { Plans }
import ./visit { Visit }

// The shortest phrases for the eight cars of day shift 1.
pub const perfect_day: List<Text> = [
  "ow a tiler", "trim unset", "wig brakes", "shrimp nose", "patch faint", "wait choker",
  "widen treads", "cool seat runts",
]

// The same for the first cars of rush hour 1.
pub const perfect_rush: List<Text> = [
  "chef gains", "boil seats", "spoil dare", "fan wipers", "hog spares",
]

// The first phrase and the runner-up, for each order that has more than one shortest phrase. These
// came from a separate search, which wasn't written in Stet.
pub const runners_up: List<(Text, Text)> = [
  ("be wax let", "wax be let"), ("chef gains", "fig chains"),
  ("fail water", "wad filter"), ("air infuse", "air fin use"),
  ("fuel spare", "fuels pare"), ("gas jacket", "jag casket"),
  ("pain thorn", "paint horn"), ("hog spares", "hog sparse"),
  ("ho soap are", "shop as rep"), ("so id align", "sod i align"),
  ("wax toiler", "ow ax tiler"), ("boil seats", "boils eats"),
  ("spoil dare", "sod pa rile"), ("plug airs", "plug a sir"),
  ("pain tuner", "paint rune"), ("trim unset", "rim tuns be"),
  ("wash tires", "wast hires"), ("twig reads", "wig treads"),
  ("bait watery", "aw i battery"), ("pain clutch", "pa in clutch"),
  ("patch faint", "if pain etch"), ("spare faint", "asp fair net"),
  ("fuels tread", "aft ruse lad"), ("gore basket", "gore casket"),
  ("choir gains", "chop grains"), ("shop marine", "ship a borne"),
  ("wax holster", "wax hostler"), ("shrimp nose", "ash rim nose"),
  ("rhino state", "rhino taste"), ("shock sedan", "shocked sea"),
  ("wasp hoarse", "ho wash pare"), ("shots dread", "ho sod tread"),
  ("boil paints", "bop a inlets"), ("boil waters", "bow i alters"),
  ("soil hubcap", "hub soil cap"), ("shock dials", "shocks dial"),
  ("spot darter", "stop darter"), ("wiper heels", "whip ere sly"),
  ("bow ratter keys", "brat water keys"), ("cool painter", "pair coolant"),
  ("cow rot lantern", "cow rot planter"), ("cools pair net", "scoop lair net"),
  ("cool seat runts", "cools eat runts"), ("shock engines", "shocks engine"),
  ("spearing shine", "spreeing shine"), ("brain gaskets", "brine gaskets"),
  ("grain musket", "grim an skeet"), ("choir paints", "chord paints"),
  ("hose rotates", "rho sea taste"), ("shock waster", "shocks water"),
  ("swipe hoarse", "how is parers"), ("spring stone", "springs tone"),
  ("ship ring stone", "ship rings tone"), ("plus wipe rings", "swipe flu rings"),
  ("mast partner", "am asp tarter"), ("shift partner", "shirt partner"),
  ("twist partners", "aw stair peters"), ("swap time rings", "wasp time rings"),
  ("wring crease", "wring grease"), ("twirl diesel", "dew tire seal"),
  ("widen treads", "den wit reads"), ("waiter heels", "wait eh reels"),
]

pub fn runner_up_to(first: Str) -> Text? { runners_up.first_where(pair => pair.0 == first)?.1 }

pub fn shortest_phrase(order: Order, list: [Text]) -> List<Text>? {
  Plans(order, list).shortest_phrase(order, list)
}

// A car of day shift 1, with this typed. The first is the sedan that wants oil, air and water.
pub fn visit_after(text: Str, place: Size = 0) -> Visit {
  var visit = Visit(cars.car_at(:day, 1, place))
  for key in keys_for(text) { expect visit.press(key) is none }
  visit
}

pub fn open_rush_hour() -> BrowserTab {
  tab = open_tab("/")
  tab.click("Rush hour")
  tab
}

pub fn open_phone(width: Int, height: Int) -> BrowserTab {
  tab = open_blank_tab()
  tab.add_touch_screen()
  tab.resize(width, height)
  tab.visit("/")
  tab
}

// Types on a real keyboard.
pub fn type_keys(tab: BrowserTab, text: Str) {
  for letter in text.chars {
    tab.press(if letter == ' ' { "space" } else { "{letter}" })
  }
}

pub fn advice(tab: BrowserTab) -> Text { tab.texts(css(".advice")).join("|") }

pub const hint_button = "Hint −20¢"
pub const coach_button = "Coach −50¢"
pub const show_me_button = "Show me −whole tip"

// Clicks Hint, Coach or Show me, and waits until that button would sell again.
pub fn buy(tab: BrowserTab, button: Str) {
  tab.click(button)
  wait(500ms)
}

// The hint that's showing, as in "O_ A T____".
pub fn hint(tab: BrowserTab) -> Text? {
  shown = tab.texts(css(".hint span"))
  if shown.is_empty() { none } else { shown.join("|") }
}

// What the coach says, as in "8 from here, On track".
pub fn coaching(tab: BrowserTab) -> Text { tab.texts(css(".coach span")).join(", ") }

pub fn marked(tab: BrowserTab) -> Text { tab.texts(css(".slot.astray")).join("") }

pub fn typed(tab: BrowserTab) -> Text { tab.texts(css(".slot.typed")).join("") }

// The letters that each attendant has had, as in "O/AI/WA".
pub fn progress(tab: BrowserTab) -> Text {
  ["mo", "dot", "gus"].map(name => tab.texts(css(".job.crew-{name} .done")).join("")).join("/")
}

// The typed letters that have each attendant's pip under them.
pub fn pips(tab: BrowserTab) -> List<Text> {
  ["mo", "dot", "gus"].map(name => tab.texts(css(".slot.typed:has(.crew-{name})")).join(""))
}

pub fn ring_up(tab: BrowserTab, phrase: Str) {
  type_keys(tab, phrase)
  tab.press("enter")
}

// Rings up the car, and puts its receipt away.
pub fn serve_car(tab: BrowserTab, phrase: Str) {
  ring_up(tab, phrase)
  tab.press("enter")
}

pub fn jobs_wanted(tab: BrowserTab) -> Text {
  ["mo", "dot", "gus"].map(name => tab.texts(css(".job.crew-{name} .tile")).join("")).join(" ")
}

pub fn standing(tab: BrowserTab) -> Text { tab.texts(css(".standing span")).join(", ") }

// The picture's signs: the line, and in rush hour the clock.
pub fn signs(tab: BrowserTab) -> List<Text> {
  tab.texts(css(".line-sign .count, .clock-sign .seconds"))
}

// A receipt's last line, as in ["Tip, less 1 hint", "$0.80"].
pub fn tip_line(tab: BrowserTab) -> List<Text> { tab.texts(css(".total span")) }

pub fn tip(tab: BrowserTab) -> Text { tip_line(tab)[1] }

// A summary's cars served, perfect cars, tips and best.
pub fn totals(tab: BrowserTab) -> List<Text> { tab.texts(css(".summary dd")) }

// The summary's note on why its shift doesn't count.
pub fn note(tab: BrowserTab) -> Text { tab.texts(css(".uncounted")).join("|") }

// Whether the summary is free of the note that its shift doesn't count.
pub fn counts(tab: BrowserTab) -> Bool { not tab.has_text(css(".summary"), "doesn't count") }
