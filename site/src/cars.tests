test "the first shift opens with a sedan that wants oil, air and water" {
  car = car_at(:day, 1, 0)
  expect car.look.model == :sedan and car.order == ["oil", "air", "water"]
}

test "orders get harder, and none comes twice in thirty cars" (number: ShiftNumber) {
  wanted = List.filled_by(30, place => car_at(:day, number, place).order)
  expect Set.of(wanted).size == 30
  expect wanted[1..3].all(order => orders.quick.has(order))
  expect wanted[3..6].all(order => orders.regular.has(order))
  expect wanted[6..].all(order => orders.tricky.has(order))
}

test "different shifts have different cars" {
  expect Set.of(List.filled_by(20, i => car_at(:day, i + 1, 1).order)).size > 10
}
