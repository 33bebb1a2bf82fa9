// Draws random taps for a puzzle. This only proposes them, and `lengthen` decides if they'll do.
import random
import ./meetings { meetings }
import ./puzzles { Length, Puzzle, lengthen }
import ./strips { Blot, no_blot }
import ./taps { Limits, Tap }

pub type BlotLength = Int where 0 <= it <= 30, "has to be from 0 to 30"

// Whether the taps have to coincide some day.
pub type Meet = yes | no | either

// Everything that a puzzle depends on.
pub data Recipe {
  seed: u64,
  limits: Limits,
  blot: BlotLength = 0,
  length: Length? = none,  // the strip's least length
  meet: Meet = :either,
}

pub const max_tries = 2000

pub type NoPuzzle = too_few_intervals | none_found

pub fn Recipe.make(self) -> Puzzle {
  claim if succeeds { result.limits == @limits }

  if @limits.longest - @limits.shortest + 1 < @limits.count { fail NoPuzzle.too_few_intervals }

  var rng = random.new(@seed)
  length = @starting_length()
  for _ in 0..max_tries {
    taps = draw_taps(edit rng, @limits, @meet)
    if @meet is :no and meetings(taps) is not none { continue }
    blot = draw_blot(edit rng, @blot, length)
    if lengthen(taps, @limits, length, blot) is some(puzzle) { return puzzle }
  }

  fail NoPuzzle.none_found
}

// By default there's room for two of the longest interval besides the blot. This doesn't depend on
// the taps, so it gives nothing away. A blot always has a second on each side.
fn Recipe.starting_length(self) -> Length {
  max(@length else (2 * @limits.longest + @blot), if @blot > 0 { @blot + 2 } else { 1 })
}

// Returns taps with different intervals, the quickest first.
fn draw_taps(edit rng: random.Rng, limits: Limits, meet: Meet) -> List<Tap> {
  allowed = List.filled_by(limits.longest - limits.shortest + 1, i => limits.shortest + i)
  intervals = rng.sample(allowed, limits.count).sorted()
  if meet is not :yes {
    return intervals.map(interval => Tap { interval, first: 1 + rng.below(interval) })
  }

  // Many taps seldom meet by chance, so choose a second for them to share, and count back from it.
  var cycle = 1
  for interval in intervals { cycle *= interval }
  wait = rng.below(cycle)
  intervals.map(interval => Tap { interval, first: 1 + wait % interval })
}

fn draw_blot(edit rng: random.Rng, blot_length: BlotLength, strip_length: Length) -> Blot {
  if blot_length == 0 { return no_blot }
  Blot { first: 2 + rng.below(strip_length - blot_length - 1), length: blot_length }
}
