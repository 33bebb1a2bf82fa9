import ./helpers { pair, two_tap_puzzle }
import ./strips { Blot, no_blot }

test "the key says what's under the blot" {
  expect under_the_blot(two_tap_puzzle(pair, 16, Blot { first: 2, length: 2 }))
    == "No drop fell under the blot."
  expect under_the_blot(two_tap_puzzle(pair, 16, Blot { first: 2, length: 3 }))
    == "The blot hides a mark in second 4."
  expect under_the_blot(two_tap_puzzle(pair, 16, Blot { first: 2, length: 6 }))
    == "The blot hides marks in seconds 4, 5 and 7."
}

test "the key names the last rival, if there was one" {
  expect last_rival(two_tap_puzzle(pair, 16, no_blot)) is none
  expect last_rival(two_tap_puzzle(pair, 8, no_blot))
    == "Without its last second, the strip would have another explanation: every 3 from 1 and every 6 from 5. That would put a mark in second 11, which is empty."
}
