import ./puzzles { lengthen }
import ./recipes { Recipe }
import ./strips { Blot, no_blot }
import ./taps { Limits, Tap }

// A puzzle with two slow taps, in which every step is settled at the earliest open mark.
fn slow_pair(a: (Int, Int), b: (Int, Int), length: Int, blot: Blot = no_blot) -> Puzzle {
  taps = [a, b].map(((interval, first)) => Tap { interval, first })
  puzzle = lengthen(taps, Limits { count: 2, shortest: 14, longest: 16 }, length, blot)
    else panic("no puzzle")
  expect puzzle.strip.size == length and steps(puzzle).all(step => step.kind is :at_earliest)
  puzzle
}

test "an easy puzzle's taps next meet by second 200, or never" {
  expect level_of(slow_pair((14, 4), (15, 5), 60)) == :easy    // They meet at 200.
  expect level_of(slow_pair((14, 5), (15, 6), 60)) == :medium  // They meet at 201.
  expect level_of(slow_pair((14, 2), (15, 1), 60)) == :medium  // They meet at 16, and then at 226.
  expect level_of(slow_pair((14, 1), (16, 2), 60)) == :easy
}

test "each tap of an easy puzzle has two drops of its own that can be seen" {
  expect level_of(slow_pair((14, 1), (16, 4), 19)) == :medium
  expect level_of(slow_pair((14, 1), (16, 4), 20)) == :easy
  expect level_of(slow_pair((14, 1), (16, 4), 30, Blot { first: 20, length: 1 })) == :medium
  expect level_of(slow_pair((14, 5), (16, 3), 34)) == :medium  // They share the drop at 19.
  expect level_of(slow_pair((14, 5), (16, 3), 35)) == :easy
}

test "a step at a later mark makes a puzzle medium, and a trial makes it hard" {
  expect level_of(Recipe { seed: 7, blot: 4, meet: :yes }.make()) == :medium
  expect level_of(Recipe { seed: 201, blot: 4 }.make()) == :hard
}
