test "the first shift opens with a sedan that wants oil, air and water" {
  car = car_at(:day, 1, 0)
  expect car.look.model == :sedan and car.order == ["oil", "air", "water"]
}

test "orders get harder, and none comes twice in thirty cars" (number: ShiftNumber) {
  wanted = List.filled_by(30, place => car_at(:day, number, place).order)
  expect Set.of(wanted).size == 30
  expect wanted[1..3].all(order => orders.quick.has(order))
  expect wanted[3..6].all(order => orders.regular.has(order))
  expect wanted[6..].all(order => orders.tricky.has(order))
}

test "different shifts have different cars" {
  expect Set.of(List.filled_by(20, i => car_at(:day, i + 1, 1).order)).size > 10
}

test "a rush hour gets harder too, and deals every tricky order before any comes again" (
  number: ShiftNumber,
) {
  wanted = List.filled_by(110, place => car_at(:rush, number, place).order)
  expect Set.of(wanted[..44]).size == 44
  expect wanted[..6].all(order => orders.quick.has(order))
  expect wanted[6..12].all(order => orders.regular.has(order))
  for start in 12..=wanted.size - 32 {
    expect wanted[start..start + 32].sorted() == orders.tricky.sorted()
  }
}

test "a day shift doesn't give away the rush hour with its number" (number: ShiftNumber) {
  // From here on, the two modes deal from the same deck.
  expect dealt(:day, number, 24)[12..] != dealt(:rush, number, 24)[12..]
}

test "35 cars go by before two look alike" (number: ShiftNumber) {
  expect Set.of(List.filled_by(35, place => car_at(:rush, number, place).look)).size == 35
}

// If these change, then links that have been sent deal other cars, and saved shifts are lost.
test "a shift's number deals the cars that it always has" {
  expect dealt(:day, 12, 8) == [
    "wires tires wash", "plugs air gas", "oil axle water", "oil hubcap soap", "hose shocks soda",
    "horn spare shine", "wires wheel water", "wires grease rinse",
  ]
  expect dealt(:rush, 1, 14) == [
    "fan chains gas", "oil bolts seats", "oil spare soda", "fan air wipers", "hose spare gas",
    "hose spare soap", "wires tires lights", "fuse axle water", "hose axle water",
    "oil tires rinse", "starter spare soda", "oil shocks soda", "coolant rotate water",
    "horn shocks seats",
  ]
}

fn dealt(mode: Mode, number: ShiftNumber, count: Size) -> List<Text> {
  List.filled_by(count, place => car_at(mode, number, place).order.join(" "))
}
