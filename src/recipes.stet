// Makes a puzzle from a recipe. Each try draws random taps and a blot. `lengthen` rejects taps that
// no strip singles out, and `attempt` rejects those that don't have the --meet or the --level that
// was asked for.
//
// A try draws its intervals, then its first drops, and then its blot, and the next try goes on with
// the same random numbers. Every printed code depends on that. Adding, skipping or reordering a
// draw would give old codes other puzzles.
import random
import ./levels { Level, level_of }
import ./meetings { all_drip, meetings }
import ./puzzles { Length, Puzzle, lengthen }
import ./steps { steps }
import ./strips { Blot, Cell, is_blotted_by, no_blot }
import ./taps { Interval, Limits, Second, Tap, TapCount }

part codes, proofs/codes

pub type BlotLength = Int where 0 <= it <= 30, "has to be from 0 to 30"

// Whether the taps have to coincide some day.
pub type Meet = yes | no | either

// Everything that a puzzle depends on, which is what its code says. The options needn't go
// together: 7-S12 is a recipe, and `make` refuses it as it does --shortest 12.
//
// A printed code leaves out whatever is at its default, so these defaults may never change.
pub data Recipe {
  seed: u64,
  taps: TapCount = 3,
  shortest: Interval = 3,
  longest: Interval = 10,
  blot: BlotLength = 0,
  length: Length? = none,  // the strip's least length
  meet: Meet = :either,
  level: Level? = none,
}

// Each option at its default.
pub const defaults = Recipe { seed: 0 }

pub const max_tries = 2000

// A seed that the program chooses is below this, so that its code is short.
pub const seed_count = 1_000_000

// No seed could make a puzzle within these limits.
pub type BadLimits = shortest_above_longest | too_few_intervals(TapCount)

// A search ran out of tries. It had to find this level, and a tap with this interval.
pub data GaveUp { level: Level?, interval: Interval? = none }

// Whether this is the kind of puzzle that the recipe asks for.
pub spec fn follows(puzzle: Puzzle, recipe: Recipe) -> Bool {
  puzzle.limits.count == recipe.taps
    and puzzle.limits.shortest == recipe.shortest
    and puzzle.limits.longest == recipe.longest
    and has_length(puzzle, recipe)
    and has_blot(puzzle.strip, recipe.blot)
    and meets_as_asked(puzzle.taps, recipe.meet)
    and is_quickest_first(puzzle.taps)
    and (recipe.level is none or recipe.level == level_of(puzzle))
}

// The strip is as long as was asked. It's longer only to fit the blot or to rule out a rival.
spec fn has_length(puzzle: Puzzle, recipe: Recipe) -> Bool {
  asked = if recipe.length is some(least) { least } else { 2 * recipe.longest + recipe.blot }
  size = puzzle.strip.size
  size >= asked
    and (size == asked
      or (recipe.blot > 0 and size == recipe.blot + 2)
      or puzzle.last_rival is not none)
}

// The blot is one stretch of this length, with a visible second on each side.
spec fn has_blot(strip: [Cell], length: Int) -> Bool {
  any blot: Blot {
    is_blotted_by(strip, blot)
      and blot.length == length
      and if length > 0 { blot.first > 1 and blot.first + length <= strip.size }
  }
}

spec fn meets_as_asked(taps: [Tap], meet: Meet) -> Bool {
  match meet {
    :yes => any second: Second { all_drip(taps, second) }
    :no => every second: Second { not all_drip(taps, second) }
    :either => true
  }
}

// No two of these taps share an interval, either.
spec fn is_quickest_first(taps: [Tap]) -> Bool {
  every i in 1..taps.size { taps[i - 1].interval < taps[i].interval }
}

// This uses no port, so nothing but the recipe can change the puzzle.
pub fn Recipe.make(self) -> Puzzle uses nothing {
  claim if succeeds { follows(result, self) }

  // Nobody who asks for an easy or a medium puzzle has to guess.
  claim if succeeds and @level is some(:easy | :medium) {
    every step in steps(result) { step.kind is not :trial }
  }

  if @shortest > @longest { fail BadLimits.shortest_above_longest }
  if @longest - @shortest + 1 < @taps { fail BadLimits.too_few_intervals(@taps) }

  var rng = random.new(@seed)
  for _ in 0..max_tries {
    if @attempt(edit rng) is some(puzzle) { return puzzle }
  }

  fail GaveUp { level: @level }
}

// Makes one try, and returns its puzzle if that's of the kind that was asked for.
fn Recipe.attempt(self, edit rng: random.Rng) -> Puzzle? {
  claim if result is some(puzzle) { follows(puzzle, self) }

  taps = draw_taps(edit rng, @limits(), @meet)

  // Taps that are rejected here draw no blot, so this check can't be moved further down.
  if @meet is :no and meetings(taps) is not none { return none }
  length = @starting_length()
  blot = draw_blot(edit rng, @blot, length)
  puzzle = try lengthen(taps, @limits(), length, blot)

  // The level has no part in drawing or lengthening, so each try is the same whatever is wanted.
  if @level is none or @level == level_of(puzzle) { puzzle } else { none }
}

// Returns the intervals of this seed's first try, without making that try. This only works because
// a try draws its intervals before anything else. There have to be enough to draw from.
pub fn Recipe.first_intervals(self) -> List<Int> {
  var rng = random.new(@seed)
  draw_intervals(edit rng, @limits())
}

// Whether this seed's first try gives its puzzle.
pub fn Recipe.is_made_at_once(self) -> Bool {
  var rng = random.new(@seed)
  @attempt(edit rng) is not none
}

// `make` refuses a recipe whose --shortest is above its --longest, before anything asks for these.
fn Recipe.limits(self) -> Limits {
  Limits { count: @taps, shortest: @shortest, longest: @longest }
}

// By default there's room for two of the longest interval besides the blot. This doesn't depend on
// the taps, so it gives nothing away. A blot always has a second on each side.
fn Recipe.starting_length(self) -> Length {
  max(@length else (2 * @longest + @blot), if @blot > 0 { @blot + 2 } else { 1 })
}

// Returns taps with different intervals, the quickest first.
fn draw_taps(edit rng: random.Rng, limits: Limits, meet: Meet) -> List<Tap> {
  claim is_quickest_first(result)
  claim if meet is :yes {
    any second: Second { all_drip(result, second) }
  }

  intervals = draw_intervals(edit rng, limits)
  if meet is not :yes {
    return intervals.map(interval => Tap { interval, first: 1 + rng.below(interval) })
  }

  // Many taps seldom meet by chance, so choose a second for them to share, and count back from it.
  var cycle = 1
  for interval in intervals { cycle *= interval }
  wait = rng.below(cycle)
  taps = intervals.map(interval => Tap { interval, first: 1 + wait % interval })
  prove all_drip(taps, 1 + wait)  // This is the second that they share.
  taps
}

fn draw_intervals(edit rng: random.Rng, limits: Limits) -> List<Int> {
  claim every i in 1..result.size { result[i - 1] < result[i] }

  allowed = List.filled_by(limits.longest - limits.shortest + 1, i => limits.shortest + i)
  rng.sample(allowed, limits.count).sorted()
}

fn draw_blot(edit rng: random.Rng, blot_length: BlotLength, strip_length: Length) -> Blot {
  if blot_length == 0 { return no_blot }
  Blot { first: 2 + rng.below(strip_length - blot_length - 1), length: blot_length }
}
