// The search for a rival explanation: other taps, within the limits, that make the same marks.
import ./strips { Cell, explains, seconds_of }
import ./taps { Limits, Tap, drips, is_allowed, is_in_order }

part proofs/rivals

// Whether a solver could hand in these taps. They may be in any order, repeat a tap or share an
// interval, and there may be fewer of them than the limits say.
pub spec fn is_solution(taps: [Tap], strip: [Cell], limits: Limits) -> Bool {
  taps.size <= limits.count
    and explains(taps, strip)
    and every tap in taps { is_allowed(limits, tap) }
}

pub spec fn includes(taps: [Tap], others: [Tap]) -> Bool {
  every tap in others { taps.has(tap) }
}

// Returns a solution that lacks one of the answer's taps, if there is one.
pub fn find_rival(answer: [Tap], strip: [Cell], limits: Limits) -> List<Tap>? {
  claim if result is some(rival) {
    is_solution(rival, strip, limits) and not includes(rival, answer)
  }

  claim if result is none {
    every taps: List<Tap> {
      if is_solution(taps, strip, limits) { includes(taps, answer) }
    }
  }

  cover(seconds_of(strip, :marked), fitting_taps(strip, limits), limits.count, answer)
}

// Whether a tap is within the limits, and never drips in a visibly empty second.
pub spec fn fits(tap: Tap, strip: [Cell], limits: Limits) -> Bool {
  is_allowed(limits, tap) and every at in 0..strip.size {
    if strip[at] == :empty { not drips(tap, at + 1) }
  }
}

// No other tap can be part of a solution.
pub fn fitting_taps(strip: [Cell], limits: Limits) -> List<Tap> {
  claim every tap: Tap { result.has(tap) == fits(tap, strip, limits) }
  claim is_in_order(result)

  gaps = seconds_of(strip, :empty)
  limits.allowed_taps().filter(tap => not gaps.any(gap => tap.drips_at(gap)))
}

// Whether these are at most `count` of the candidates, and drip at all of the marks between them.
spec fn is_cover(taps: [Tap], marks: [Int], candidates: [Tap], count: Int) -> Bool {
  taps.size <= count and includes(candidates, taps) and every mark in marks {
    any tap in taps { drips(tap, mark) }
  }
}

// Returns a cover of the marks that lacks one of the `unused` taps, if there is one. Some tap has
// to make the first mark, so it's enough to try each that does, and then cover what's left.
fn cover(marks: [Int], candidates: [Tap], count: Size, unused: [Tap]) -> List<Tap>? {
  claim if result is some(found) {
    is_cover(found, marks, candidates, count) and not includes(found, unused)
  }

  claim if result is none {
    every taps: List<Tap> {
      if is_cover(taps, marks, candidates, count) { includes(taps, unused) }
    }
  }

  if unused.is_empty() { return none }
  mark = marks.first() else return List<Tap>()
  if count == 0 { return none }
  if count > 1 and are_too_few(marks, candidates, count) { return none }

  for at, tap in candidates {
    invariant every taps: List<Tap> {
      every i in 0..taps.size {
        if is_cover(taps, marks, candidates, count)
            and candidates[..at].has(taps[i])
            and drips(taps[i], mark) {
          includes(taps, unused)
        }
      }
    }

    if not tap.drips_at(mark) { continue }

    // The last tap has to make every mark that's left. Most don't, and this soon finds that out.
    if count == 1 and not marks.all(other => tap.drips_at(other)) { continue }
    marks_left = marks.filter(other => not tap.drips_at(other))
    unused_left = unused.filter(other => other != tap)

    // The earlier taps at this mark have been ruled out, so what's left is covered without them.
    untried = candidates[..at].filter(other => not other.drips_at(mark)) + candidates[at..]
    if cover(marks_left, untried, count - 1, unused_left) is some(rest) { return [tap] + rest }

    // Take this tap out of any cover that has it, and what remains is a cover of the marks left.
    prove every taps: List<Tap> {
      every i in 0..taps.size {
        if is_cover(taps, marks, candidates, count) and taps[i] == tap { includes(taps, unused) }
      }
    } by {
      prove is_cover(taps.without(i), marks_left, untried, count - 1)
    }
  }

  none
}

// Whether `count` taps couldn't make all of the marks, as no candidate makes its share of them.
fn are_too_few(marks: [Int], candidates: [Tap], count: Size) -> Bool {
  require not marks.is_empty(), count > 0
  claim every taps: List<Tap> {
    if result { not is_cover(taps, marks, candidates, count) }
  } by {
    shares_add_up(taps, marks, count)
  }

  candidates.all(tap => count * marks.count(mark => tap.drips_at(mark)) < marks.size)
}
