import ./puzzles { lengthen }
import ./strips { Blot, no_blot }
import ./taps { Limits, Tap }

fn tap(interval: Int, first: Int) -> Tap { Tap { interval, first } }

fn puzzle(taps: [Tap], length: Int, blot: Blot) -> Puzzle {
  lengthen(taps, Limits { count: 2, shortest: 2, longest: 6 }, length, blot) else panic("no puzzle")
}

const pair = [tap(3, 1), tap(5, 5)]

test "a row tells a tap's own drops from those that are shared or hidden" {
  drops = row(puzzle(pair, 16, Blot { first: 3, length: 3 }), 1).drops
  expect (drops[4], drops[9], drops[14]) == (Drop.hidden, Drop.shared, Drop.own)
  expect drops.count(kind => kind is :dry) == 13
}

test "the key says what's under the blot" {
  expect under_the_blot(puzzle(pair, 16, Blot { first: 2, length: 2 }))
    == "No drop fell under the blot."
  expect under_the_blot(puzzle(pair, 16, Blot { first: 2, length: 3 }))
    == "The blot hides a mark in second 4."
  expect under_the_blot(puzzle(pair, 16, Blot { first: 2, length: 6 }))
    == "The blot hides marks in seconds 4, 5 and 7."
}

test "the key names the last rival, if there was one" {
  expect last_rival(puzzle(pair, 16, no_blot)) is none
  expect last_rival(puzzle(pair, 8, no_blot))
    == "Without its last second, the strip would have another explanation: every 3 from 1 and every 6 from 5. That would put a mark in second 11, which is empty."
}

test "the key numbers its answers as the sheet does, and explains a question that isn't asked" {
  meets = svg(puzzle(pair, 16, Blot { first: 2, length: 3 }), Code { seed: 1 }, "")
  expect meets.contains("2. Under the blot") and meets.contains("3. When they all drip together")
  expect not meets.contains("They never do")

  apart = svg(puzzle([tap(4, 1), tap(6, 2)], 16, no_blot), Code { seed: 1 }, "")
  expect apart.contains("They never do") and not apart.contains("When they all drip together")
}

test "the key gives the level and the steps, between the taps' rows and the next answer" {
  key = svg(puzzle(pair, 16, Blot { first: 2, length: 3 }), Code { seed: 1 }, "")
  parts = [
    "only this tap drips",
    ">How to find the taps<",
    ">This puzzle is easy.<",
    "A tap fits if",
    ">1. Mark 1: intervals 3 and 6 fit, and 3 covers the rest. Take every 3 from 1.<",
    ">2. Mark 5: only interval 5 fits. Take every 5 from 5.<",
    "2. Under the blot",
  ]

  expect parts.map(words => key.find_bytes(words) else panic("the key lacks a part")).is_sorted()
}
