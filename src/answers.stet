// The facts that a key gives about a puzzle's taps and its blot, before they're worded or drawn.
import ./charts { Drop }
import ./puzzles { Puzzle }
import ./strips { is_own_drop, own_drops, seconds_of }
import ./taps { drips, has_drop }

// Returns the second of a visible mark that only this tap explains.
pub fn own_mark(puzzle: Puzzle, index: Size) -> Int {
  require index < puzzle.taps.size
  claim is_own_drop(puzzle.taps, index, puzzle.strip, result)

  own_drops(puzzle.taps, index, puzzle.strip)[0]
}

// Whether it's true, in the legend's words, to show this in a tap's row in this second.
spec fn is_true_drop(shown: Drop, puzzle: Puzzle, index: Int, second: Int) -> Bool {
  is_dripping = drips(puzzle.taps[index], second)
  is_blotted = puzzle.strip[second - 1] == :blotted
  is_shared = any other in 0..puzzle.taps.size {
    other != index and drips(puzzle.taps[other], second)
  }

  match shown {
    :dry => not is_dripping
    :hidden => is_dripping and is_blotted
    :own => is_dripping and not is_blotted and not is_shared
    :shared => is_dripping and not is_blotted and is_shared
  }
}

// Returns what this tap's row shows in each second.
pub fn drops_of(puzzle: Puzzle, index: Size) -> List<Drop> {
  require index < puzzle.taps.size
  claim result.size == puzzle.strip.size
  claim every at in 0..puzzle.strip.size { is_true_drop(result[at], puzzle, index, at + 1) }

  own = own_drops(puzzle.taps, index, puzzle.strip)
  List.filled_by(puzzle.strip.size, at => {
    if not puzzle.taps[index].drips_at(at + 1) { return Drop.dry }
    if puzzle.strip[at] is :blotted { return Drop.hidden }
    if own.has(at + 1) { Drop.own } else { Drop.shared }
  })
}

// Returns the blotted seconds in which a drop fell.
pub fn hidden_marks(puzzle: Puzzle) -> List<Int> {
  claim every second: Int {
    result.has(second)
      == (1 <= second <= puzzle.strip.size
        and puzzle.strip[second - 1] == :blotted
        and any tap in puzzle.taps { drips(tap, second) })
  }

  seconds_of(puzzle.strip, :blotted).filter(second => has_drop(puzzle.taps, second))
}
