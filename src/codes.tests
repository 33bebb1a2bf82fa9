const longest_code = Code {
  seed: 18_446_744_073_709_551_615,
  taps: 6,
  shortest: 10,
  longest: 30,
  blot: 30,
  length: 120,
  meet: :yes,
}

test "a code has a part for each option that isn't at its default" {
  expect Code { seed: 0 }.text() == "0"
  expect Code { seed: 7, taps: 4, meet: :no }.text() == "7-T4-MN"
  expect Code { seed: 7, shortest: 2, blot: 4 }.text() == "7-S2-B4"
  expect longest_code.text() == "18446744073709551615-T6-S10-L30-B30-N120-MY"
}

test "a length that was given is in the code, even if it's the usual one" {
  expect Code { seed: 7, length: 20 }.text() == "7-N20"
}
