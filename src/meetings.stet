// When taps coincide. The seconds that two steady drips share are a steady drip too, so they're
// given as a Tap.
import ./taps { Second, Tap, drips }

part proofs/meetings

pub spec fn all_drip(taps: [Tap], second: Int) -> Bool {
  every tap in taps { drips(tap, second) }
}

// Whether `shared` drips in just the seconds in which all of the taps do.
pub spec fn are_meetings(shared: Tap, taps: [Tap]) -> Bool {
  every second: Second { drips(shared, second) == all_drip(taps, second) }
}

pub spec fn is_next_meeting(next: Int, taps: [Tap], after: Int) -> Bool {
  next > after
    and all_drip(taps, next)
    and every second in after + 1..next { not all_drip(taps, second) }
}

// Returns the first second after `after` in which all of the taps drip, or none if they never do.
pub fn next_meeting(taps: [Tap], after: Size) -> Int? {
  claim if result is some(next) { is_next_meeting(next, taps, after) }
  claim if result is none {
    every second: Second { not all_drip(taps, second) }
  }

  next_drop(try meetings(taps), after)
}

// Returns the seconds in which all of the taps drip, or none if there aren't any.
pub fn meetings(taps: [Tap]) -> Tap? {
  claim every second: Second {
    all_drip(taps, second) == (result is some(shared) and drips(shared, second))
  }

  var shared = Tap { interval: 1, first: 1 }
  for at, tap in taps {
    invariant every second: Second { all_drip(taps[..at], second) == drips(shared, second) }

    shared = try overlap(shared, tap)
  }

  shared
}

// Returns the seconds in which both taps drip, or none if there aren't any. The two repeat together
// at the lowest common multiple of their intervals, so that's as far as it has to look.
pub fn overlap(a: Tap, b: Tap) -> Tap? {
  claim every second: Second {
    (drips(a, second) and drips(b, second)) == (result is some(shared) and drips(shared, second))
  }

  claim if result is some(shared) {
    is_lowest_common_multiple(shared.interval, a.interval, b.interval)
  }

  interval = lowest_common_multiple(a.interval, b.interval)
  first = first_shared_drop(a, b, interval) else {
    prove every second: Second { not (drips(a, second) and drips(b, second)) } by {
      // Both taps repeat, so a later meeting would mean that there was one in the first cycle.
      repeats(a, interval, second)
      repeats(b, interval, second)  // This is the same for b.
    }

    return none
  }

  shared = Tap { interval, first }
  prove every second: Second {
    (drips(a, second) and drips(b, second)) == drips(shared, second)
  } by {
    meets_once_a_cycle(a, b, shared, second)
  }

  shared
}

pub spec fn is_lowest_common_multiple(multiple: Int, a: Second, b: Second) -> Bool {
  multiple >= 1
    and multiple % a == 0
    and multiple % b == 0
    and every lower in 1..multiple { lower % a != 0 or lower % b != 0 }
}

fn lowest_common_multiple(a: Second, b: Second) -> Second {
  claim is_lowest_common_multiple(result, a, b)

  var multiple = a
  while multiple % b != 0 {
    invariant multiple % a == 0

    multiple += a
  }

  multiple
}

// Returns the first of a's drops, up to the second `last`, in which b drips too.
fn first_shared_drop(a: Tap, b: Tap, last: Second) -> Second? {
  claim if result is some(first) { first <= last and drips(a, first) and drips(b, first) }
  claim if result is none {
    every second in 1..last + 1 { not (drips(a, second) and drips(b, second)) }
  }

  var drop = a.first
  while drop <= last {
    if b.drips_at(drop) { return drop }
    drop += a.interval
  }

  none
}

fn next_drop(tap: Tap, after: Size) -> Int {
  claim result > after and drips(tap, result)
  claim every second in after + 1..result { not drips(tap, second) }

  var drop = tap.first
  while drop <= after { drop += tap.interval }

  drop
}
