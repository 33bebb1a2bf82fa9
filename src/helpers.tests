// Helpers that several modules' tests share.
import ./puzzles { Puzzle, lengthen }
import ./strips { Blot }
import ./taps { Limits, Tap }

pub fn tap(interval: Int, first: Int) -> Tap { Tap { interval, first } }

pub fn two_tap_puzzle(taps: [Tap], length: Int, blot: Blot) -> Puzzle {
  lengthen(taps, Limits { count: 2, shortest: 2, longest: 6 }, length, blot) else panic("no puzzle")
}

pub const pair = [tap(3, 1), tap(5, 5)]
