test "a tap drips at its first drop, and once an interval after that" {
  tap = Tap { interval: 5, first: 3 }
  expect List.filled_by(30, i => i - 10).filter(second => tap.drips_at(second)) == [3, 8, 13, 18]
}

test "the limits allow each starting point of each interval" {
  allowed = Limits { count: 2, shortest: 2, longest: 3 }.allowed_taps()
  expect allowed.map(tap => (tap.interval, tap.first)) == [(2, 1), (2, 2), (3, 1), (3, 2), (3, 3)]
}
