import ./helpers { tap }
import ./strips { no_blot }

const limits = Limits { count: 2, shortest: 2, longest: 6 }

test "the strip grows until the last rival fails, and no further" {
  puzzle = lengthen([tap(3, 1), tap(5, 5)], limits, each(1..=10), no_blot) else panic("no puzzle")
  expect puzzle.strip.size == 11
  expect puzzle.last_rival == [tap(3, 1), tap(6, 5)]
}

test "a strip that has no rival keeps its length" {
  puzzle = lengthen([tap(3, 1), tap(5, 5)], limits, 20, no_blot) else panic("no puzzle")
  expect puzzle.strip.size == 20 and puzzle.last_rival is none
}

test "a blot over the telling second makes the strip longer" {
  blot = Blot { first: 11, length: 2 }
  puzzle = lengthen([tap(3, 1), tap(5, 5)], limits, 12, blot) else panic("no puzzle")
  expect puzzle.strip.size == 15
}

test "taps that no strip can single out make no puzzle" {
  expect lengthen([tap(3, 1), tap(6, 4)], limits, 12, no_blot) is none  // One hides the other.
  expect lengthen([tap(4, 1), tap(4, 3)], limits, 12, no_blot) is none  // They look like one tap.
  expect lengthen([tap(5, 2), tap(5, 2)], limits, 12, no_blot) is none  // They are one tap.
}

// The plain way: try every pair of taps against one second after another. A single tap is a pair
// of the same tap.
fn seconds_to_single_out(a: Tap, b: Tap, start: Int, blot: Blot) -> Int? {
  pairs = limits.allowed_taps().flat_map(c => limits.allowed_taps().map(d => (c, d)))
  var rivals = pairs.filter(pair => pair != (a, b) and pair != (b, a))
  for second in 1..=max_length {
    if second < blot.first or second >= blot.first + blot.length {
      rivals.retain(((c, d)) => is_wet(c, d, second) == is_wet(a, b, second))
    }

    if rivals.is_empty() and second >= start { return second }
  }

  none
}

fn is_wet(a: Tap, b: Tap, second: Int) -> Bool {
  second % a.interval == a.first % a.interval or second % b.interval == b.first % b.interval
}

test "every pair of taps gets the length that trying every other pair gives" {
  allowed = limits.allowed_taps()
  blot = Blot { first: 3, length: each(0, 1, 4) }
  for a in allowed {
    for b in allowed.filter(other => other != a) {
      puzzle = lengthen([a, b], limits, 6, blot)
      expect puzzle.map(made => Int(made.strip.size)) == seconds_to_single_out(a, b, 6, blot)
    }
  }
}
