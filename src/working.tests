import ./helpers { tap }

test "the working brings in one tap at a time" {
  expect meeting([tap(3, 2), tap(5, 3), tap(7, 2)], 23) == [
    "A drips at 2, 5, 8 and so on. The first of these that B shares is 8. That happens again every 15 seconds, which is the lowest common multiple of 3 and 5.",
    "A and B meet at 8, 23, 38 and so on. The first of these that C shares is 23. That happens again every 105 seconds, which is the lowest common multiple of 15 and 7.",
    "The strip ends at 23, so they next all drip together in second 23 + 1 × 105 = 128.",
  ]
}

test "a first meeting that's after the strip needs no sum, and a long list is cut short" {
  paragraphs = meeting([tap(10, 10), tap(11, 11)], 30)
  expect paragraphs[0].starts_with("A drips at 10, 20, 30, …, 110 and so on.")
  expect paragraphs[1] == "The strip ends at 30, so they next all drip together in second 110."
}

test "taps that never meet are told apart by a remainder" {
  expect no_meeting([tap(5, 1), tap(6, 4), tap(9, 3)])
    == "They never do, because B and C never meet. Their intervals, 6 and 9, are both multiples of 3. Divide a drop's second by 3, and B always leaves a remainder of 1, while C always leaves 0."
}

test "the reason uses a factor that tells the taps apart, when a smaller one doesn't" {
  expect no_meeting([tap(8, 5), tap(9, 1), tap(12, 11)])
    == "They never do, because A and C never meet. Their intervals, 8 and 12, are both multiples of 4. Divide a drop's second by 4, and A always leaves a remainder of 1, while C always leaves 3."
}

type AllowedTap { interval: Int, first: Int } where 1 <= first <= interval and 2 <= interval <= 30

test "any taps have either a working or a reason" (drawn: [AllowedTap; 6], count: u8) {
  taps = drawn[..2 + count % 5].map(allowed => tap(allowed.interval, allowed.first))
  if next_meeting(taps, 40) is some(next) {
    expect meeting(taps, 40)[taps.size - 1].ends_with(" {next}.")
  } else {
    expect no_meeting(taps).starts_with("They never do")
  }
}
