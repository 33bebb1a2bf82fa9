part of steps

// A tap that a mark settles could stand in for the puzzle's own tap there. A puzzle has only one
// answer, so it has to be that tap.
proof fn settled_tap_is_right(puzzle: Puzzle, earlier: [Step], mark: Int, tap: Tap) {
  require every step in earlier { puzzle.taps.has(step.tap) }
  require settles(mark, tap, puzzle.strip, puzzle.limits, earlier)
  claim puzzle.taps.has(tap)

  if puzzle.taps.find_where(own => drips(own, mark)) is some(index) {
    prove fits(puzzle.taps[index], puzzle.strip, puzzle.limits)
    swapped = puzzle.taps[..index] + [tap] + puzzle.taps[index + 1..]
    prove swapped[index] == tap
    prove every i in 0..swapped.size { i == index or swapped[i] == puzzle.taps[i] }
    prove every step in earlier { swapped.has(step.tap) }
    prove is_solution(swapped, puzzle.strip, puzzle.limits)
  }
}
