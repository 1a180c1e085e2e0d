import ./dictionary
import ./helpers { shortest_phrase }

fn shortest_length(order: Order) -> Int {
  best = shortest_phrase(order, dictionary.words) else panic("no phrase serves {order.join(" ")}")
  best.join("").size
}

// The lengths that are expected came from a separate search, which wasn't written in Stet.
fn check(orders: [Order], lengths: [Int]) {
  expect orders.map(order => shortest_length(order)) == lengths
  expect Set.of(orders).size == orders.size
  for i, order in orders {
    expect order.all(job => dictionary.is_word(job))
    expect order.join("").size >= lengths[i] + 3
  }
}

test "the first order" { check([first_order], [8]) }

test "the quick orders" {
  set_time_limit(120s)
  check(quick, [
    8, 9, 9, 9, 9, 9, 9, 9, 9, 9, 9, 9, 8, 9, 9, 9, 9, 9, 9, 9, 9, 9, 9, 8, 9, 9, 9, 9, 8, 9, 9, 9,
  ])
}

test "the regular orders" {
  set_time_limit(120s)
  check(regular, List.filled(32, 10))
}

test "the tricky orders" {
  set_time_limit(120s)
  check(tricky, [
    13, 13, 11, 11, 11, 11, 13, 12, 13, 12, 13, 12, 11, 11, 11, 11, 11, 11, 11, 11, 13, 13, 12, 11,
    12, 11, 13, 13, 11, 11, 11, 11,
  ])
}
