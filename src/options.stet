// The command line, and the puzzle that it asks for.
import cli
import ./levels { Level }
import ./puzzles { Length }
import ./recipes { BlotLength, Meet, Recipe, defaults }
import ./tables { has_interval }
import ./taps { Interval, TapCount }

// The words that --level takes. `any` asks for no level, but --puzzle refuses it like the others.
pub table Wanted | level: Level? {
  easy           | :easy
  medium         | :medium
  hard           | :hard
  any            | none
}

// Makes a puzzle, as SVG, in which several dripping taps have to be untangled from one strip of
// marks.
pub data Options {
  out: cli.File?,       // save the puzzle here instead of printing it
  key: cli.File?,       // save the key here
  steps: Bool,          // print the puzzle's level and the steps that solve it, and no sheet
  puzzle: Recipe?,      // make the puzzle with this code again, in place of the options below
  seed: u64?,           // the code's first number, which is random if it's left out
  taps: TapCount?,      // how many taps drip (3 by default)
  shortest: Interval?,  // the shortest interval that's allowed, in seconds (3 by default)
  longest: Interval?,   // the longest interval that's allowed, in seconds (10 by default)
  blot: BlotLength?,    // how many seconds to blot out (0 by default)
  length: Length?,      // the strip's least length, by default twice --longest plus --blot
  meet: Meet?,          // whether the taps will ever all coincide, by default either
  level: Wanted?,       // how hard the puzzle is, by default any
  table: Interval?,     // give one tap this interval, moving to another seed if need be
}
  where puzzle is none
      or (seed, taps, shortest, longest, blot, length, meet, level, table)
        is (none, none, none, none, none, none, none, none, none),
    "--puzzle can't be given with --seed, --taps, --shortest, --longest, --blot, --length, --meet, --level or --table",
    not steps or (out, key) is (none, none), "--steps can't be given with --out or --key",
    table is not some(interval)
      or (shortest else defaults.shortest) <= interval <= (longest else defaults.longest),
    "--table has to be from --shortest to --longest"

pub Options is cli.Cli {
  out as "-o --out FILE",
  key as "-k --key FILE",
  puzzle as "--puzzle CODE",
  meet as "--meet",
  level as "--level"
}

// Draws a seed if none was given. With --table, this may search for some seconds, and give up.
pub fn Options.choose_recipe(self) -> Recipe {
  // --table keeps a seed whose puzzle already has that interval, so it changes nothing on a page.
  claim if succeeds and @seed is some(seed) and @table is some(interval) {
    own = Recipe { ..result, seed }
    if (own.make() succeeds) and has_interval(own.make(), interval) { result.seed == seed }
  }

  recipe = @puzzle else Recipe {
    seed: @seed else u64(Random.below(recipes.seed_count)),
    taps: @taps else defaults.taps,
    shortest: @shortest else defaults.shortest,
    longest: @longest else defaults.longest,
    blot: @blot else defaults.blot,
    length: @length,
    meet: @meet else defaults.meet,
    level: if @level is some(wanted) { wanted.level } else { defaults.level },
  }

  interval = @table else return recipe
  Recipe { ..recipe, seed: tables.seed_for(recipe, interval) }
}
