// Finds a puzzle for a times table: one that has a tap with a chosen interval.
//
// The interval can't be part of the recipe, as the code on the sheet would then give that tap away.
// So this chooses a seed whose ordinary puzzle has such a tap.
import random
import ./puzzles { Puzzle }
import ./recipes { GaveUp, Recipe, max_tries, seed_count }
import ./taps { Interval }

pub spec fn has_interval(puzzle: Puzzle, interval: Int) -> Bool {
  any tap in puzzle.taps { tap.interval == interval }
}

// Returns a seed with which the recipe gives a tap of this interval. That's its own if it will do.
pub fn seed_for(recipe: Recipe, interval: Interval) -> u64 uses nothing {
  require recipe.shortest <= interval <= recipe.longest
  claim if succeeds {
    has_interval(Recipe { ..recipe, seed: result }.make(), interval)
  }

  claim if (recipe.make() succeeds) and has_interval(recipe.make(), interval) {
    succeeds and result == recipe.seed
  }

  if gives(recipe, interval) { return recipe.seed }

  // Each seed gets only its first try, so that this search takes about as long as one seed's.
  var rng = random.new(recipe.seed)
  for _ in 0..max_tries {
    other = reseeded(edit rng, recipe, interval)
    if other.is_made_at_once() and gives(other, interval) { return other.seed }
  }

  fail GaveUp { level: recipe.level, interval }
}

// Whether the recipe makes a puzzle, and that has a tap with this interval.
fn gives(recipe: Recipe, interval: Interval) -> Bool {
  puzzle = recipe.make() catch GaveUp(_) { return false }
  puzzle.taps.any(tap => tap.interval == interval)
}

// Draws seeds until one's first try has this interval. That needs no limit: a try draws at least 2
// of the at most 29 intervals from 2 to 30, so on average at least 2 seeds in 29 will do.
fn reseeded(edit rng: random.Rng, recipe: Recipe, interval: Interval) -> Recipe {
  loop {
    other = Recipe { ..recipe, seed: u64(rng.below(seed_count)) }
    if other.first_intervals().has(interval) { return other }
  }
}
