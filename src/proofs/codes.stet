part of recipes

// The letters of a code's parts, in order.
const letters: [u8; 7] = ['T', 'S', 'L', 'B', 'N', 'M', 'D']

// What follows this letter in a code, which is nothing if the code has no such part.
spec fn value(recipe: Recipe, letter: u8) -> [u8] {
  match letter {
    'T' if recipe.taps != 3 => decimal(recipe.taps)
    'S' if recipe.shortest != 3 => decimal(recipe.shortest)
    'L' if recipe.longest != 10 => decimal(recipe.longest)
    'B' if recipe.blot != 0 => decimal(recipe.blot)
    'N' => if recipe.length is some(least) { decimal(least) } else { [] }
    'M' if recipe.meet is :yes => ['Y']
    'M' if recipe.meet is :no => ['N']
    'D' if recipe.level is some(:easy) => ['1']
    'D' if recipe.level is some(:medium) => ['2']
    'D' if recipe.level is some(:hard) => ['3']
    else => []
  }
}

spec fn part_for(letter: u8, rest: [u8]) -> [u8] {
  if rest == [] { [] } else { ['-', letter] + rest }
}

// A code's seed, and the parts for the first `count` letters.
spec fn spelled(recipe: Recipe, count: Int) -> [u8] {
  decreases count
  claim every at in max(count, 0)..7 { not result.has(letters[at]) }

  if not 1 <= count <= 7 { return decimal(recipe.seed) }
  letter = letters[count - 1]
  spelled(recipe, count - 1) + part_for(letter, value(recipe, letter))
}

// A letter that isn't in the text before its part shows where that part begins.
proof fn same_last_part(letter: u8, a: [u8], a_rest: [u8], b: [u8], b_rest: [u8]) {
  require letter != '-', not a.has(letter), not b.has(letter)
  require a + part_for(letter, a_rest) == b + part_for(letter, b_rest)
  claim a == b and a_rest == b_rest
}

// Recipes that are spelled alike agree about their last part, and so on back to their seeds.
proof fn same_parts(a: Recipe, b: Recipe, count: Int) {
  require 0 <= count <= 7, spelled(a, count) == spelled(b, count)
  decreases count
  claim a.seed == b.seed
  claim every at in 0..count { value(a, letters[at]) == value(b, letters[at]) }

  if count > 0 {
    letter = letters[count - 1]
    same_last_part(
      letter,
      spelled(a, count - 1),
      value(a, letter),
      spelled(b, count - 1),
      value(b, letter),
    )
    same_parts(a, b, count - 1)
  }
}
