// Taps, and the limits that a puzzle prints for them. Seconds are numbered from 1.

pub type Second = Int where it >= 1

// A steady drip. It began before second 1, so its first drop comes within one interval.
pub data Tap { interval: Second, first: Second } where first <= interval

// The definition that every claim uses: a tap drips at its first drop, and at each multiple of its
// interval after that.
pub spec fn drips(tap: Tap, second: Int) -> Bool {
  second >= tap.first and (second - tap.first) % tap.interval == 0
}

pub fn Tap.drips_at(self, second: Int) -> Bool {
  claim result == drips(self, second)

  second >= @first and (second - @first) % @interval == 0
}

pub fn has_drop(taps: [Tap], second: Int) -> Bool {
  claim result == any tap in taps { drips(tap, second) }

  taps.any(tap => tap.drips_at(second))
}

// These two ranges keep a puzzle small enough to print, and to search in full.
pub type TapCount = Int where 2 <= it <= 6, "has to be from 2 to 6"
pub type Interval = Int where 2 <= it <= 30, "has to be from 2 to 30"

// What the solver is told: how many taps there are, and the range of their intervals.
pub data Limits { count: TapCount, shortest: Interval, longest: Interval } where shortest <= longest

pub spec fn is_allowed(limits: Limits, tap: Tap) -> Bool {
  limits.shortest <= tap.interval <= limits.longest
}

// The quickest tap is first, and those that share an interval go by their first drops.
pub spec fn is_in_order(taps: [Tap]) -> Bool {
  every j in 0..taps.size {
    every i in 0..j {
      taps[i].interval < taps[j].interval
        or (taps[i].interval == taps[j].interval and taps[i].first < taps[j].first)
    }
  }
}

// Returns every tap that the limits allow, with every starting point.
pub fn Limits.allowed_taps(self) -> List<Tap> {
  claim every tap: Tap { result.has(tap) == is_allowed(self, tap) }
  claim is_in_order(result)

  var allowed = List<Tap>()
  for interval in @shortest..@longest + 1 {
    for first in 1..interval + 1 {
      invariant every tap: Tap {
        allowed.has(tap)
          == (@shortest <= tap.interval < interval
            or (tap.interval == interval and tap.first < first))
      }

      allowed.push(Tap { interval, first })
    }
  }

  allowed
}
