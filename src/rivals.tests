import ./helpers { tap }
import ./strips { Blot, no_blot, record }

const limits = Limits { count: 2, shortest: 2, longest: 6 }

test "a short strip has a rival, and a longer one doesn't" {
  answer = [tap(3, 1), tap(5, 5)]
  expect find_rival(answer, record(answer, 10, no_blot), limits) == [tap(3, 1), tap(6, 5)]
  expect find_rival(answer, record(answer, 11, no_blot), limits) is none
}

test "a blot can let a rival back in" {
  answer = [tap(3, 1), tap(5, 5)]
  strip = record(answer, 14, Blot { first: 11, length: 1 })
  expect find_rival(answer, strip, limits) == [tap(3, 1), tap(6, 5)]
}

test "the answer in another order isn't a rival" {
  answer = [tap(5, 5), tap(3, 1)]
  expect find_rival(answer, record(answer, 30, no_blot), limits) is none
}

test "fewer taps can be a rival" {
  hidden = [tap(3, 1), tap(6, 4)]
  expect find_rival(hidden, record(hidden, 60, no_blot), limits) == [tap(3, 1)]

  alternating = [tap(4, 1), tap(4, 3)]
  expect find_rival(alternating, record(alternating, 60, no_blot), limits) == [tap(2, 1)]
}

test "two taps of a rival can share an interval" {
  answer = [tap(2, 1), tap(5, 2)]
  strip = record(answer, 5, no_blot)
  expect find_rival(answer, strip, Limits { count: 3, shortest: 4, longest: 4 })
    == [tap(4, 1), tap(4, 2), tap(4, 3)]
}

test "a strip with nothing to see is explained by no taps at all" {
  answer = [tap(3, 1), tap(5, 5)]
  expect find_rival(answer, [], limits) == []
  expect find_rival(answer, record(answer, 20, Blot { first: 1, length: 20 }), limits) == []
}
