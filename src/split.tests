test "green is in proportion to demand" {
  expect divide([900, 300], 80 - 16) == [60, 20]
  expect divide([100, 300, 200], 100 - 24) == [17, 50, 33]
}

test "a quiet stage gets its minimum, and the others share the rest" {
  expect divide([600, each(0, 10), 300], 68 - 24) == [40, 8, 20]
  expect divide([100_000, 1], 0) == [8, 8]
}

test "equal demands share equally, even if there's no traffic at all" {
  demand: Demand = each(0, 500)
  expect divide([demand, demand, demand], 7) == [11, 10, 10]
}

type Busy = Int where 500 <= it <= 1_500

test "two stages above their minimum get their exact shares, rounded" (a: Busy, b: Busy, more: u8) {
  total = 40 + Int(more)
  error = divide([a, b], total - 16)[0] * (a + b) - total * a
  expect 2 * error.abs() <= a + b
}
