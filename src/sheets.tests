import ./puzzles { lengthen }
import ./strips { Blot, no_blot }
import ./taps { Tap }

// A puzzle whose taps drip every 4 and every 6 seconds. They meet if their first drops are both
// odd.
fn puzzle(first_of_six: Int, blot: Blot) -> Puzzle {
  taps = [Tap { interval: 4, first: 3 }, Tap { interval: 6, first: first_of_six }]
  lengthen(taps, Limits { count: 2, shortest: 3, longest: 7 }, 20, blot) else panic("no puzzle")
}

test "the sheet asks about coinciding only if the taps will" {
  expect svg(puzzle(1, no_blot), Recipe { seed: 1 }).contains("2. After the strip ends")
  expect not svg(puzzle(2, no_blot), Recipe { seed: 1 }).contains("After the strip ends")
}

test "the sheet asks about a blot only if it has one" {
  expect questions(puzzle(1, Blot { first: 5, length: 3 })) == [:taps, :blot, :meeting]
  expect questions(puzzle(2, no_blot)) == [:taps]
}

test "the sheet prints the limits, and leaves the taps' rows blank" {
  sheet = svg(puzzle(1, Blot { first: 5, length: 3 }), Recipe { seed: 1 })
  expect sheet.contains("2 taps are dripping") and sheet.contains("seconds from 3 to 7")
  expect ["mark", "blot", "own", "shared", "hidden"].map(kind => sheet.count("class='{kind}'"))
    == [6, 3, 0, 0, 0]
}

test "the sheet prints the limit on first drops, without which there'd be a second answer" {
  expect svg(puzzle(1, no_blot), Recipe { seed: 1 })
    .contains("Its first drop is within one interval.")
}

test "the example of a first drop uses the shortest interval that's allowed" {
  sheet = draw("1", Limits { count: 2, shortest: 5, longest: 9 }, [:marked], [:taps])
  expect sheet.contains("For an interval of 5, that&#39;s from second 1 to 5.")
}

test "the sheet has a line for the pupil's name" {
  expect svg(puzzle(1, no_blot), Recipe { seed: 1 }).contains(">Name ____")
}
