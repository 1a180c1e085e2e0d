// The cars that come by. A shift's number decides all of its cars, so two people can play the same
// shift and compare their receipts.
import random
import ./jobs { Order }
import ./orders

pub table Model | title: Str {
  sedan         | "Sedan"
  pickup        | "Pickup"
  wagon         | "Wagon"
  van           | "Van"
  coupe         | "Coupe"
}

pub type Paint = cherry | mint | butter | sky | coral | lilac | ivory

pub data Look { model: Model, paint: Paint }

// The first car of a shift has place 0.
pub data Car { place: Size, look: Look, order: Order }

pub const last_shift = 999_999

pub type ShiftNumber = Int where 1 <= it <= last_shift

pub fn number_after(number: ShiftNumber) -> ShiftNumber { number % last_shift + 1 }

// The orders get harder after every `cars_per_level` cars.
pub fn car_at(number: ShiftNumber, place: Size, cars_per_level: Int) -> Car {
  require cars_per_level >= 1
  claim result.place == place

  order = if number == 1 and place == 0 {
    orders.first_order
  } else {
    order_at(number, place, place / cars_per_level)
  }

  Car { place, look: look_at(number, place), order }
}

// There are five models and seven paints, so 35 cars go by before two look alike.
pub fn look_at(number: ShiftNumber, place: Size) -> Look {
  turn = (number - 1) * 11 + place
  Look { model: Model.all[turn % Model.all.size], paint: Paint.all[turn % Paint.all.size] }
}

fn order_at(number: ShiftNumber, place: Size, level: Int) -> Order {
  match level {
    0 => dealt(orders.quick, number, place)
    1 => dealt(orders.regular, number, place)
    else => dealt(orders.tricky, number, place)
  }
}

// Deals from a shuffled deck, so that nothing comes twice until the deck has run out.
fn dealt(deck: [Order], number: ShiftNumber, place: Size) -> Order {
  var shuffled = deck.list(), rng = random.new(number)
  rng.shuffle(edit shuffled)
  shuffled[place % shuffled.size]
}
