import ./helpers { tap }
import ./recipes { BlotLength, Meet, Recipe }

fn outline(recipe: Recipe) -> List<(Kind, Int, List<Int>, Tap)> {
  steps(recipe.make()).map(step => {
    intervals: List<Int> = step.choices.map(choice => choice.interval)
    (step.kind, step.mark, intervals, step.tap)
  })
}

test "a mark settles the only tap that fits there, or the one that covers the rest" {
  expect outline(Recipe { seed: 31 }) == [
    (:at_earliest, 2, [4, 8], tap(4, 2)),
    (:at_earliest, 5, [8, 9], tap(8, 5)),
    (:at_earliest, 7, [7], tap(7, 7)),
  ]
}

test "a mark that settles nothing is passed over, and can settle a tap later" {
  expect outline(Recipe { seed: 7, blot: 4, meet: :yes }) == [
    (:at_later, 3, [5, 10], tap(5, 3)),
    (:at_later, 10, [9], tap(9, 1)),
    (:at_earliest, 9, [4, 8, 9, 10], tap(4, 1)),
  ]
}

test "when no open mark settles a tap, the earliest is tried" {
  expect outline(Recipe { seed: 201, blot: 4 }) == [
    (:at_later, 16, [4, 8], tap(4, 4)),
    (:trial, 1, [8, 9], tap(8, 1)),
    (:at_earliest, 10, [7, 9, 10], tap(9, 1)),
  ]
}

test "a trial takes the quickest of the puzzle's taps at its mark, in whatever order they are" {
  fitting = [tap(3, 1), tap(4, 1), tap(5, 2), tap(6, 1)]
  expect trial(1, fitting, [tap(7, 1), tap(2, 2), tap(5, 1)]).tap == tap(5, 1)
}

test "the steps find each of the puzzle's taps once" (seed: u64, blot: BlotLength, meet: Meet) {
  puzzle = Recipe { seed, taps: 4, longest: 14, blot, length: 1, meet }.make()
  expect steps(puzzle).map(step => step.tap).sorted_by(found => found.interval) == puzzle.taps
}
