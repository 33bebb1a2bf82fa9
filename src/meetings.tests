import ./helpers { tap }

test "taps meet again at the lowest common multiple, and not the product" {
  expect meetings([tap(4, 3), tap(6, 1)]) == tap(12, 7)
  expect meetings([tap(3, 2), tap(5, 3), tap(7, 2)]) == tap(105, 23)
}

test "a meeting in the strip's last second isn't the next one" {
  taps = [tap(4, 3), tap(6, 1)]
  expect next_meeting(taps, 6) == 7
  expect next_meeting(taps, 7) == 19
}

test "taps can each meet another, and never all meet" {
  expect overlap(tap(4, 1), tap(3, 1)) == tap(12, 1)
  expect overlap(tap(6, 4), tap(3, 1)) == tap(6, 4)
  expect next_meeting([tap(4, 1), tap(3, 1), tap(6, 4)], 0) is none
}

test "six taps with the longest cycle that the limits allow" {
  taps = [29, 28, 27, 25, 23, 19].map(interval => tap(interval, interval))
  expect next_meeting(taps, 120) == 29 * 28 * 27 * 25 * 23 * 19
}

type SmallTap { interval: Int, first: Int } where 1 <= first <= interval <= 8

test "agrees with watching every second" (drawn: [SmallTap; 3], after: u8) {
  taps = drawn.map(small => tap(small.interval, small.first))

  // 840 is a multiple of every interval up to 8.
  seconds = List.filled_by(840, i => Int(after) + 1 + i)
  expect next_meeting(taps, after)
    == seconds.filter(second => taps.all(t => second % t.interval == t.first % t.interval)).first()
}
