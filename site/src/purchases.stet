// Help can't be given back, so a double click mustn't buy it twice.
import ./cars { Mode }
import ./logbook { Attempt }

const wait_ms = 500.0

// Coach and Show me are one button.
pub type Button = hint | coach

// One button, as it stands for one car of one try at a shift.
pub data Offer {
  button: Button,
  mode: Mode,
  number: Int,
  is_linked: Bool,
  repeats: Int,
  place: Int,
}

pub fn Offer.new(button: Button, attempt: Attempt) -> Offer {
  Offer {
    button,
    mode: attempt.shift.mode,
    number: attempt.shift.number,
    is_linked: attempt.is_linked,
    repeats: attempt.repeats,
    place: attempt.shift.visit.car.place,
  }
}

pub type Purchases { latest_ms: Map<Offer, F64> = Map() }

pub fn Purchases.new() -> Purchases { Purchases {} }

// Returns whether a press at this time buys anything.
pub fn Purchases.allow(edit self, offer: Offer, at_ms: F64) -> Bool {
  if @latest_ms.get(offer) is some(earlier) and at_ms - earlier < wait_ms { return false }
  @latest_ms[offer] = at_ms
  true
}
