// Help can't be given back, so a double click mustn't buy it twice.
import ./attempt { Attempt }
import ./cars { Mode }

const wait_ms = 500.0

// Coach and Show me are one button.
pub type Button = hint | coach

// One button, as it stands for one car of one try at a shift.
pub data Offer {
  button: Button,
  mode: Mode,
  number: Int,
  is_linked: Bool,
  repeats: Int,
  place: Int,
}

pub fn Offer.new(button: Button, attempt: Attempt) -> Offer {
  Offer {
    button,
    mode: attempt.shift.mode,
    number: attempt.shift.number,
    is_linked: attempt.is_linked(),
    repeats: attempt.repeats,
    place: attempt.shift.visit.car.place,
  }
}

pub type Purchases { latest_ms: Map<Offer, F64> = Map() }

pub fn Purchases.new() -> Purchases { Purchases {} }

// Returns whether a press at this time buys anything.
pub fn Purchases.allow(edit self, offer: Offer, at_ms: F64) -> Bool {
  // A press is ignored just when that button sold that car something under half a second ago.
  claim result == not ((old @latest_ms).get(offer) is some(sold) and at_ms - sold < 500.0)

  // Only a sale starts a wait, and only for its own button and car.
  claim if result {
    identical(@latest_ms.get(offer), some(at_ms))
  } else {
    identical(self, old self)
  }

  claim every other: Offer {
    other == offer or identical(@latest_ms.get(other), (old @latest_ms).get(other))
  }

  if @latest_ms.get(offer) is some(earlier) and at_ms - earlier < wait_ms { return false }
  @latest_ms[offer] = at_ms
  true
}
