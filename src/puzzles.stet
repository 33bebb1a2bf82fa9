// A finished puzzle: taps, and a strip that's long enough for them to be its only answer.
import ./rivals { find_rival, includes, is_solution }
import ./strips { Blot, Cell, explains, is_blotted_by, is_own_drop, own_drops, record }
import ./taps { Limits, Tap, has_drop, is_allowed }

// The longest strip that a sheet shows, which takes four lines.
pub const max_length = 120

pub type Length = Int where 1 <= it <= max_length, "has to be from 1 to 120"

pub type Puzzle {
  pub readonly limits: Limits,
  pub readonly taps: List<Tap>,
  pub readonly strip: List<Cell>,

  // If the strip had to be lengthened, the rival that only its last second rules out.
  pub readonly last_rival: List<Tap>?,
}
  // The taps are within the limits, and make exactly the visible marks.
  claim @taps.size == @limits.count and is_solution(@taps, @strip, @limits)

  // Any solution is the same set of taps.
  claim every other: List<Tap> {
    if is_solution(other, @strip, @limits) { includes(other, @taps) and includes(@taps, other) }
  }

  // Each tap has a visible drop that no other explains.
  claim every index in 0..@taps.size {
    any second: Int { is_own_drop(@taps, index, @strip, second) }
  }

  // The strip couldn't be a second shorter, as the last rival would then be a second answer.
  claim if @last_rival is some(rival) { is_last_rival(rival, @taps, @strip, @limits) }

// Whether these other taps are a solution of all but the strip's last second, and not of that one.
pub spec fn is_last_rival(rival: [Tap], taps: [Tap], strip: [Cell], limits: Limits) -> Bool {
  strip.size >= 1
    and is_solution(rival, strip[..strip.size - 1], limits)
    and not includes(rival, taps)
    and not explains(rival, strip)
}

// Records the taps for `length` seconds, and lengthens the strip until no rival remains. Returns
// none if no strip that fits on a sheet singles them out, as when one tap hides behind the others.
pub fn lengthen(taps: [Tap], limits: Limits, length: Length, blot: Blot) -> Puzzle? {
  require taps.size == limits.count
  require taps.all(tap => limits.shortest <= tap.interval <= limits.longest)
  require blot.first + blot.length <= length + 1
  claim if result is some(puzzle) {
    puzzle.taps == taps and puzzle.limits == limits and length <= puzzle.strip.size <= max_length
  }

  // The strip is lengthened only to rule out a rival.
  claim if result is some(puzzle) {
    (puzzle.strip.size > length) == (puzzle.last_rival is not none)
  }

  claim if result is some(puzzle) { is_blotted_by(puzzle.strip, blot) }

  var strip = record(taps, length, blot)
  var last_rival: List<Tap>? = none
  while find_rival(taps, strip, limits) is some(rival) {
    invariant length <= strip.size <= max_length and explains(taps, strip)
    invariant is_blotted_by(strip, blot)
    invariant if last_rival is some(last) { is_last_rival(last, taps, strip, limits) }

    strip = record(taps, try first_difference(taps, rival, strip.size), blot)
    last_rival = rival
  }

  for index in 0..taps.size {
    if own_drops(taps, index, strip).is_empty() { return none }
  }

  // The taps are all different, so a solution that includes them has no room for another.
  prove taps.all_distinct(tap => tap)
  prove every other: List<Tap> {
    if is_solution(other, strip, limits) { includes(taps, other) }
  } by {
    pigeonhole(taps, tap => tap, other)
  }

  Puzzle { limits, taps, strip, last_rival }
}

// Returns the first second after `after` in which only one of the two sets drips, if it's on a
// sheet.
fn first_difference(taps: [Tap], rival: [Tap], after: Size) -> Length? {
  claim if result is some(second) {
    second > after
      and has_drop(taps, second) != has_drop(rival, second)
      and every earlier in after + 1..second { has_drop(taps, earlier) == has_drop(rival, earlier) }
  }

  for second in after + 1..max_length + 1 {
    if has_drop(taps, second) != has_drop(rival, second) { return second }
  }

  none
}
