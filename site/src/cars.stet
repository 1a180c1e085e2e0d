// The cars that come by. A shift's number decides all of its cars, so two people can play the same
// shift and compare their receipts.
import json { Json }
import random
import ./jobs { Order }
import ./orders

pub table Model | title: Str {
  sedan         | "Sedan"
  pickup        | "Pickup"
  wagon         | "Wagon"
  van           | "Van"
  coupe         | "Coupe"
}

pub type Paint = cherry | mint | butter | sky | coral | lilac | ivory

pub data Look { model: Model, paint: Paint }

// The first car of a shift has place 0.
pub data Car { place: Size, look: Look, order: Order }

// A rush hour has no last car. The orders get harder after every `cars_per_level` cars.
pub table Mode | title: Str  | cars: Int? | cars_per_level: Int {
  day          | "Day shift" | 8          | 3
  rush         | "Rush hour" | none       | 6
}

pub Mode is Json

pub const last_shift = 999_999

pub type ShiftNumber = Int where 1 <= it <= last_shift

pub fn number_after(number: ShiftNumber) -> ShiftNumber {
  claim result == if number == last_shift { 1 } else { number + 1 }

  number % last_shift + 1
}

pub fn car_at(mode: Mode, number: ShiftNumber, place: Size) -> Car {
  claim result.place == place

  // The orders get harder after every three cars by day, and every six in rush hour.
  spec step = if mode == :day { 3 } else { 6 }
  claim if mode == :day and number == 1 and place == 0 {
    result.order == orders.first_order
  } else if place < step {
    orders.quick.has(result.order)
  } else if place < 2 * step {
    orders.regular.has(result.order)
  } else {
    orders.tricky.has(result.order)
  }

  Car { place, look: look_at(number, place), order: order_at(mode, number, place) }
}

// There are five models and seven paints, so 35 cars go by before two look alike.
pub fn look_at(number: ShiftNumber, place: Size) -> Look {
  turn = (number - 1) * 11 + place
  Look { model: Model.all[turn % Model.all.size], paint: Paint.all[turn % Paint.all.size] }
}

// Deals from a shuffled deck, so that no order comes twice until the deck has run out.
fn order_at(mode: Mode, number: ShiftNumber, place: Size) -> Order {
  if mode == :day and number == 1 and place == 0 { return orders.first_order }

  // The modes shuffle differently, so that one doesn't give away the other's answers.
  var rng = random.new(number + Int(mode) * last_shift)
  var deck = deck_for(place / mode.cars_per_level)
  rng.shuffle(edit deck)
  deck[place % deck.size]
}

fn deck_for(level: Int) -> List<Order> {
  match level {
    0 => orders.quick
    1 => orders.regular
    else => orders.tricky
  }
}
