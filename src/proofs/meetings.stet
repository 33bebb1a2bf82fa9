part of meetings

// Adding a multiple of the divisor leaves a remainder as it was.
proof fn shift(n: Int, multiple: Int, divisor: Int) {
  require n >= 0, multiple >= 0, divisor >= 1, multiple % divisor == 0
  claim (n + multiple) % divisor == n % divisor
}

// After one drop, a tap drips again at just the multiples of its interval.
proof fn drips_again(tap: Tap, drop: Int, wait: Int) {
  require drips(tap, drop), wait >= 0
  claim drips(tap, drop + wait) == (wait % tap.interval == 0)
}

// The second of the first cycle that matches this one, when time is cut into cycles of this length.
spec fn in_first_cycle(second: Int, cycle: Second) -> Int { (second - 1) % cycle + 1 }

// A tap does the same in every cycle that's a multiple of its interval.
proof fn repeats(tap: Tap, cycle: Second, second: Second) {
  require cycle % tap.interval == 0
  claim drips(tap, second) == drips(tap, in_first_cycle(second, cycle))

  early = in_first_cycle(second, cycle)
  cycles = (second - 1) / cycle
  shift(early - 1, cycles * cycle, tap.interval)
}

// Two meetings in one cycle would be apart by a common multiple that's lower than the lowest.
proof fn meets_once_a_cycle(a: Tap, b: Tap, shared: Tap, second: Second) {
  require is_lowest_common_multiple(shared.interval, a.interval, b.interval)
  require drips(a, shared.first), drips(b, shared.first)
  claim (drips(a, second) and drips(b, second)) == drips(shared, second)

  repeats(a, shared.interval, second)
  repeats(b, shared.interval, second)  // Both taps repeat, so only the first cycle matters.
  early = in_first_cycle(second, shared.interval)
  if drips(a, early) and drips(b, early) {
    apart = (early - shared.first).abs()
    drips_again(a, min(early, shared.first), apart)
    drips_again(b, min(early, shared.first), apart)
    is_too_low(apart, shared.interval, a.interval, b.interval)
  }
}

proof fn is_too_low(lower: Int, lowest: Int, a: Second, b: Second) {
  require is_lowest_common_multiple(lowest, a, b), 0 <= lower < lowest
  claim lower == 0 or lower % a != 0 or lower % b != 0
}
