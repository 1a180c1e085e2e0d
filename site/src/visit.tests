import ./helpers { runner_up_to, visit_after }
import ./orders
import ./phrase { keys_for }

fn receipt_for(text: Str) -> Receipt { visit_after(text).ring_up() else panic("the car stayed") }

test "a car stays while any one job is unfinished" {
  text = each("", "waiter", "oil water", "oil air", "oil air watt")
  expect visit_after(text).ring_up() is none
}

test "a car stays if its jobs are done but the last word isn't" {
  visit = visit_after("oil waiter th")
  expect visit.are_jobs_done()
  expect visit.ring_up() is none
}

test "a receipt has the player's phrase and the shortest one" {
  receipt = receipt_for("waiter oil ")
  expect receipt.phrase == ["waiter", "oil"] and receipt.benchmark == ["ow", "a", "tiler"]
}

fn rung_up(take visit: Visit, text: Str) -> Receipt {
  for key in keys_for(text) { expect visit.press(key) is none }
  visit.ring_up() else panic("the car stayed")
}

test "each order's first phrase gets any runner-up that's as short, which can be rung up too" {
  set_time_limit(120s)
  order = each([orders.first_order] + orders.quick + orders.regular + orders.tricky)
  fresh = Visit(Car { ..cars.car_at(:day, 1, 0), order })
  first = fresh.first_shortest.join(" ")
  receipt = rung_up(fresh, first)
  shown = receipt.benchmark.join(" ")
  expect shown == (runner_up_to(first) else first)
  expect receipt.is_perfect() and receipt.tip_cents() == 100

  echo = rung_up(fresh, shown)
  expect echo.benchmark == fresh.first_shortest and echo.is_perfect()
  expect rung_up(fresh, "{first} a").benchmark == fresh.first_shortest
}

test "the tip falls with each spare letter" {
  for (text, spare, cents) in [
    ("ow a tiler", 0, 100),
    ("waiter oil", 1, 75),
    ("waiter boil", 2, 50),
    ("oil air water", 3, 25),
    ("boil air water", 4, 10),
    ("boil fair waters", 6, 10),
  ] {
    receipt = receipt_for(text)
    expect (receipt.spare_letters(), receipt.tip_cents()) == (spare, cents)
  }
}

test "hints can't make a tip negative" {
  var visit = visit_after("oil air water")
  visit.take_hint()
  expect visit.ring_up()?.tip_cents() == 5
  visit.take_hint()
  expect visit.ring_up()?.tip_cents() == 0
}

test "each hint uncovers one more letter of each word, for any car's shortest phrase" {
  var visit = Visit(cars.car_at(:day, 1, 7))
  expect visit.hint() is none
  for shown in ["c___ s___ r____", "co__ se__ ru___", "coo_ sea_ run__", "coo_ sea_ run__"] {
    visit.take_hint()
    expect visit.hint() == shown
  }
}

test "a hint that would show nothing new isn't sold" {
  var visit = Visit(Car { ..cars.car_at(:day, 1, 0), order: ["ox", "ox", "ox"] })
  for _ in 0..3 { visit.take_hint() }
  expect visit.hint() == "ox" and visit.hints == 2 and not visit.has_hint_left()
}

test "the coach takes 50¢ of what the hints leave, and Show me takes all of it" {
  (text, hints, steps, taken, tip) = each(
    ("ow a tiler", 0, 0, 0, 100),
    ("ow a tiler", 0, 1, 50, 50),
    ("ow a tiler", 1, 1, 50, 30),
    ("ow a tiler", 3, 1, 40, 0),
    ("waiter oil", 0, 1, 50, 25),
    ("boil air water", 0, 1, 10, 0),
    ("boil air water", 1, 1, 0, 0),
    ("ow a tiler", 0, 2, 100, 0),
    ("waiter oil", 1, 2, 55, 0),
    ("waiter oil", 1, 3, 55, 0),
  )
  var visit = visit_after(text)
  for _ in 0..steps { visit.take_coaching() }
  for _ in 0..hints { visit.take_hint() }
  expect visit.ring_up()?.coach_cents() == taken and visit.ring_up()?.tip_cents() == tip
}
