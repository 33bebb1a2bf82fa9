// How hard a puzzle is.
import ./meetings { next_meeting }
import ./puzzles { Puzzle }
import ./steps { steps }
import ./strips { own_drops }

pub type Level = easy | medium | hard

// The level that's asked for.
pub table Wanted | level: Level? {
  easy           | :easy
  medium         | :medium
  hard           | :hard
  any            | none
}

const max_easy_meeting = 200

pub fn level_of(puzzle: Puzzle) -> Level {
  taken = steps(puzzle)
  if taken.any(step => step.kind is :trial) { return :hard }

  is_easy = taken.all(step => step.kind is :at_earliest)
    and has_two_own_drops_each(puzzle)
    and not meets_late(puzzle)
  if is_easy { :easy } else { :medium }
}

fn has_two_own_drops_each(puzzle: Puzzle) -> Bool {
  for index in 0..puzzle.taps.size {
    if own_drops(puzzle.taps, index, puzzle.strip).size < 2 { return false }
  }

  true
}

fn meets_late(puzzle: Puzzle) -> Bool {
  next_meeting(puzzle.taps, puzzle.strip.size) is some(next) and next > max_easy_meeting
}
