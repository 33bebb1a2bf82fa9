import ./strips { seconds_of }

const usual = Limits { count: 3, shortest: 3, longest: 10 }

test "a seed makes the same taps again, and other seeds make others" {
  expect Recipe { seed: 7, limits: usual }.make().taps
    == Recipe { seed: 7, limits: usual }.make().taps

  made = List.filled_by(20, seed => Recipe { seed: u64(seed), limits: usual }.make().taps)
  expect Set.of(made).size == 20
}

test "the usual limits always give the puzzle that was asked for" (
  seed: u64,
  blot: BlotLength,
  length: Length?,
  meet: Meet,
) {
  puzzle = Recipe { seed, limits: usual, blot, length, meet }.make()
  expect puzzle.strip.size >= (length else (20 + blot))
  expect meet is :either or (meetings(puzzle.taps) is none) == (meet is :no)
  expect every i in 1..3 { puzzle.taps[i - 1].interval < puzzle.taps[i].interval }

  // The blot is one stretch, inside the strip.
  hidden = seconds_of(puzzle.strip, :blotted)
  expect hidden.size == blot
  if blot > 0 {
    expect hidden[0] > 1 and hidden[blot - 1] == hidden[0] + blot - 1 < puzzle.strip.size
  }
}

test "limits that allow no puzzle are refused" {
  expect Recipe {
    seed: 1,
    limits: Limits { count: 3, shortest: 4, longest: 5 },
  }.make() fails :too_few_intervals

  // Intervals of 4 and 5 have no common factor, so they always meet.
  expect Recipe {
    seed: 1,
    limits: Limits { count: 2, shortest: 4, longest: 5 },
    meet: :no,
  }.make() fails :none_found
}
