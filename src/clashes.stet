// Why taps never coincide: two of them leave different remainders.
import ./meetings { all_drip }
import ./taps { Second, Tap, drips }

// Two taps whose drops leave different remainders when their seconds are divided by the factor.
pub data Clash { a: Side, b: Side, factor: Second }

// What a clash says of the tap at this index.
pub data Side { index: Size, interval: Second, remainder: Int }

spec fn is_true_of(taps: [Tap], side: Side, factor: Second) -> Bool {
  side.index < taps.size
    and side.interval == taps[side.index].interval
    and side.interval % factor == 0
    and every second: Second {
      if drips(taps[side.index], second) { second % factor == side.remainder }
    }
}

// Returns the first two taps that clash. By the Chinese remainder theorem, there's none only if the
// taps all meet. That much is tested, and not proved.
pub fn find_clash(taps: [Tap]) -> Clash? {
  claim if result is some(clash) {
    is_true_of(taps, clash.a, clash.factor)
      and is_true_of(taps, clash.b, clash.factor)
      and clash.a.remainder != clash.b.remainder
  }

  // Taps that will meet are never said not to.
  claim if result is not none {
    every second: Second { not all_drip(taps, second) }
  }

  for j in 0..taps.size {
    for i in 0..j {
      factor = taps[i].interval.gcd(taps[j].interval)
      a = side(taps, i, factor)
      b = side(taps, j, factor)
      if a.remainder != b.remainder { return Clash { a, b, factor } }
    }
  }

  none
}

fn side(taps: [Tap], index: Size, factor: Second) -> Side {
  claim if taps[index].interval % factor == 0 { is_true_of(taps, result, factor) }

  Side { index, interval: taps[index].interval, remainder: taps[index].first % factor }
}
