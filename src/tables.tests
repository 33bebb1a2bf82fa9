import ./levels { Level, level_of }
import ./puzzles { Length }
import ./recipes { BadLimits, BlotLength, Meet }

type UsualInterval = Int where 3 <= it <= 10

fn intervals_of(recipe: Recipe) -> List<Int> { recipe.make().taps.map(tap => tap.interval) }

test "the seed gives the interval, and is kept just if it already did" (
  seed: u64,
  blot: BlotLength,
  length: Length?,
  meet: Meet,
  interval: UsualInterval,
) {
  recipe = Recipe { seed, blot, length, meet }
  found = seed_for(recipe, interval)
  expect intervals_of(Recipe { ..recipe, seed: found }).has(interval)
  expect (found == seed) == intervals_of(recipe).has(interval)
}

test "the usual limits give each interval at each level" {
  interval = each(3..=10)
  level: Level? = each(none, :easy, :medium, :hard)
  recipe = Recipe { seed: u64(each(0..5)), level }
  expect intervals_of(Recipe { ..recipe, seed: seed_for(recipe, interval) }).has(interval)
}

test "a class that's given the seeds 1 to 30 gets 30 puzzles" {
  made = List.filled_by(30, at => {
    seed = seed_for(Recipe { seed: u64(at + 1) }, 7)
    Recipe { seed }.make().taps
  })

  expect Set.of(made).size == 30
}

test "whatever the limits, some seed's first try has each interval" {
  taps = each(2..=6)
  for shortest in 2..=31 - taps {
    for longest in shortest + taps - 1..=30 {
      recipe = Recipe { seed: 0, taps, shortest, longest }
      var rng = random.new(0)
      for interval in shortest..=longest {
        expect reseeded(edit rng, recipe, interval).first_intervals().has(interval)
      }
    }
  }
}

test "limits that allow no such puzzle are refused" {
  // An interval of 3 has no factor in common with 2 or 4, so it meets both.
  pair = Recipe { seed: 1, taps: 2, shortest: 2, longest: 4 }
  expect seed_for(Recipe { ..pair, meet: :no }, 3) fails GaveUp { interval: some(3), .. }
  expect seed_for(Recipe { ..pair, taps: 4 }, 3) fails BadLimits.too_few_intervals(4)
}

test "with the seed in its code, asking for a puzzle's level keeps it, with or without its interval" (
  seed: u64,
  blot: BlotLength,
  length: Length?,
  meet: Meet,
  interval: UsualInterval,
) {
  asked = Recipe { seed, blot, length, meet }
  coded = Recipe { ..asked, seed: seed_for(asked, interval) }
  puzzle = coded.make()

  leveled = Recipe { ..coded, level: level_of(puzzle) }
  again = leveled.make()
  expect again.taps == puzzle.taps and again.strip == puzzle.strip
  expect seed_for(leveled, interval) == coded.seed
}
