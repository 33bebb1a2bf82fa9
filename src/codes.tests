const largest = Recipe {
  seed: 18_446_744_073_709_551_615,
  taps: 6,
  shortest: 10,
  longest: 30,
  blot: 30,
  length: 120,
  meet: :yes,
  level: :hard,
}

test "a code has a part for each option that isn't at its default" {
  expect Recipe { seed: 0 }.code() == "0"
  expect Recipe { seed: 7, taps: 4, meet: :no }.code() == "7-T4-MN"
  expect Recipe { seed: 7, shortest: 2, blot: 4 }.code() == "7-S2-B4"
  expect Recipe { seed: 7, level: :easy }.code() == "7-D1"
  expect Recipe { seed: 7, meet: :no, level: :medium }.code() == "7-MN-D2"
  expect largest.code() == "18446744073709551615-T6-S10-L30-B30-N120-MY-D3"
}

test "a length that was given is in the code, even if it's the usual one" {
  expect Recipe { seed: 7, length: 20 }.code() == "7-N20"
}

test "a code reads back, in capitals or small letters" (recipe: Recipe) {
  expect Recipe.read(recipe.code()) == recipe
  expect Recipe.read(recipe.code().lower_ascii()) == recipe
}

test "a code can have the ends of each range, and letters of both sizes" {
  expect Recipe.read("18446744073709551615-t6-S10-l30-B30-n120-mY-d3") == largest
  expect Recipe.read("0-T2-S2-L2-B1-N1-MN")
    == Recipe { seed: 0, taps: 2, shortest: 2, longest: 2, blot: 1, length: 1, meet: :no }
}

test "a code that isn't written as a sheet has it is refused" {
  text = each(
    "",
    "-",
    "7-",
    "-7",
    "+7",
    "07",
    "00",
    " 7",
    "7 ",
    "7\n",
    "T4",
    "7T4",
    "7--T4",
    "7-T4-",
    "7-4",
    "7-T",
    "7-T04",
    "7-T+4",
    "7-T-4",
    "7-X4",
    "7-M",
    "7-ME",
    "7-MYES",
    "7–T4",
    "7-é4",
    "7-ſ2",
    "٧",
    "7-MY-T4",
    "7-L12-S2",
    "7-N30-B4",
    "7-B4-B4",
    "7-B4-B5",
    "7-MY-MN",
    "7-T3",
    "7-S3",
    "7-L10",
    "7-B0",
    "7-D",
    "7-D01",
    "7-D1-MY",
    "7-D1-D2",
  )

  expect Recipe.read(text) is none
}

test "a code with a number that's out of range is refused" {
  text = each(
    "18446744073709551616",
    "7-T1",
    "7-T7",
    "7-S1",
    "7-S31",
    "7-L1",
    "7-L31",
    "7-B31",
    "7-N0",
    "7-N121",
    "7-D0",
    "7-D4",
    "7-T18446744073709551620",
  )

  expect Recipe.read(text) is none
}
