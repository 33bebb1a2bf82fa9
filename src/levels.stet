// How hard a puzzle is.
import ./meetings { is_next_meeting, next_meeting }
import ./puzzles { Puzzle }
import ./steps { steps }
import ./strips { is_own_drop, own_drops }

pub type Level = easy | medium | hard

const max_easy_meeting = 200

pub fn level_of(puzzle: Puzzle) -> Level {
  claim (result is :hard) == any step in steps(puzzle) { step.kind is :trial }
  claim (result is :easy)
    == ((every step in steps(puzzle) { step.kind is :at_earliest })
      and (every index in 0..puzzle.taps.size { has_two_own_drops(puzzle, index) })
      and every next: Int {
        if is_next_meeting(next, puzzle.taps, puzzle.strip.size) { next <= 200 }
      })

  taken = steps(puzzle)
  if taken.any(step => step.kind is :trial) { return :hard }

  is_easy = taken.all(step => step.kind is :at_earliest)
    and has_two_own_drops_each(puzzle)
    and not meets_late(puzzle)
  if is_easy { :easy } else { :medium }
}

spec fn has_two_own_drops(puzzle: Puzzle, index: Int) -> Bool {
  any a: Int {
    any b: Int {
      a < b
        and is_own_drop(puzzle.taps, index, puzzle.strip, a)
        and is_own_drop(puzzle.taps, index, puzzle.strip, b)
    }
  }
}

fn has_two_own_drops_each(puzzle: Puzzle) -> Bool {
  claim result == every index in 0..puzzle.taps.size { has_two_own_drops(puzzle, index) }

  for index in 0..puzzle.taps.size {
    own = own_drops(puzzle.taps, index, puzzle.strip)
    if own.size < 2 { return false }
    prove own[0] < own[1] and own.has(own[0]) and own.has(own[1])
  }

  true
}

fn meets_late(puzzle: Puzzle) -> Bool {
  next_meeting(puzzle.taps, puzzle.strip.size) is some(next) and next > max_easy_meeting
}
