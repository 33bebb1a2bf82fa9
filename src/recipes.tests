import ./strips { seconds_of }

test "a seed makes the same taps again, and other seeds make others" {
  expect Recipe { seed: 7 }.make().taps == Recipe { seed: 7 }.make().taps

  made = List.filled_by(20, seed => Recipe { seed: u64(seed) }.make().taps)
  expect Set.of(made).size == 20
}

// Returns the puzzle's taps, its length and its blotted seconds.
fn outline(recipe: Recipe) -> (List<(Int, Int)>, Int, List<Int>) {
  puzzle = recipe.make()
  taps: List<(Int, Int)> = puzzle.taps.map(tap => (tap.interval, tap.first))
  (taps, puzzle.strip.size, seconds_of(puzzle.strip, :blotted))
}

// A printed key has the command that makes its puzzle again, so these mustn't change.
test "a seed makes the puzzle that it made in the first version" {
  expect outline(Recipe { seed: 7 }) == ([(5, 5), (8, 8), (10, 9)], 20, [])
  expect outline(Recipe { seed: 7, blot: 4, meet: :yes })
    == ([(4, 1), (5, 3), (9, 1)], 24, [4, 5, 6, 7])

  recipe = Recipe { seed: 3, taps: 4, shortest: 5, longest: 14, blot: 6, length: 9, meet: :no }
  expect outline(recipe) == ([(5, 3), (6, 3), (8, 2), (11, 8)], 30, [3, 4, 5, 6, 7, 8])
}

// Codes with a level are printed too, so the rules for steps and levels can't change either.
test "a level makes the puzzle that it first made" {
  expect outline(Recipe { seed: 7, level: :easy }).0 == [(5, 5), (8, 8), (10, 9)]
  expect outline(Recipe { seed: 7, level: :hard }).0 == [(3, 2), (6, 1), (8, 2)]
  expect outline(Recipe { seed: 7, blot: 4, meet: :yes, level: :hard }).0
    == [(4, 1), (6, 1), (7, 4)]
}

test "the usual limits always give the puzzle that was asked for" (
  seed: u64,
  blot: BlotLength,
  length: Length?,
  meet: Meet,
) {
  puzzle = Recipe { seed, blot, length, meet }.make()
  expect puzzle.strip.size >= (length else (20 + blot))
  expect meet is :either or (meetings(puzzle.taps) is none) == (meet is :no)
  expect every i in 1..3 { puzzle.taps[i - 1].interval < puzzle.taps[i].interval }

  // The blot is one stretch, inside the strip.
  hidden = seconds_of(puzzle.strip, :blotted)
  expect hidden.size == blot
  if blot > 0 {
    expect hidden[0] > 1 and hidden[blot - 1] == hidden[0] + blot - 1 < puzzle.strip.size
  }
}

// Only 4 of the 210 choices of intervals will do, as none may be a multiple of another.
test "limits that allow few puzzles still give one" {
  puzzle = Recipe { seed: u64(each(0..100)), taps: 6, shortest: 2, longest: 11, meet: :yes }.make()
  intervals: List<Int> = puzzle.taps.map(tap => tap.interval)
  expect intervals is [4, 5, 6, 7, 9, 11]
    | [4, 6, 7, 9, 10, 11]
    | [5, 6, 7, 8, 9, 11]
    | [6, 7, 8, 9, 10, 11]
}

test "limits that allow no puzzle are refused" {
  expect Recipe { seed: 1, shortest: 11 }.make() fails BadLimits.shortest_above_longest
  expect Recipe { seed: 1, shortest: 4, longest: 5 }.make() fails BadLimits.too_few_intervals(3)

  // Intervals of 4 and 5 have no common factor, so they always meet.
  coprime = Recipe { seed: 1, taps: 2, shortest: 4, longest: 5, meet: :no }
  expect coprime.make() fails GaveUp { level: none, interval: none }
}

test "asking for the level that a seed already gives changes nothing" (
  seed: u64,
  blot: BlotLength,
  length: Length?,
  meet: Meet,
) {
  recipe = Recipe { seed, blot, length, meet }
  puzzle = recipe.make()
  again = Recipe { ..recipe, level: level_of(puzzle) }.make()
  expect again.taps == puzzle.taps and again.strip == puzzle.strip
}

test "the usual limits give a puzzle of each level" (seed: u64) {
  level = each(Level.all)
  expect level_of(Recipe { seed, level }.make()) == level
}
