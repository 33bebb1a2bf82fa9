// drips [OPTIONS]
//
// Reads the options, makes one puzzle, and prints or saves its sheet and its key.
import cli
import io
import system
import ./codes { Code }
import ./keys
import ./puzzles { Length, Puzzle }
import ./recipes { BlotLength, Meet, NoPuzzle, Recipe, follows, max_tries }
import ./sheets
import ./taps { Interval, Limits, TapCount }

// Makes a puzzle, as SVG, in which several dripping taps have to be untangled from one strip of
// marks.
data Options {
  out: cli.File?,          // save the puzzle here instead of printing it
  key: cli.File?,          // save the key here
  seed: u64?,              // the code's first number, which is random if it's left out
  taps: TapCount = 3,      // how many taps drip
  shortest: Interval = 3,  // the shortest interval that's allowed, in seconds
  longest: Interval = 10,  // the longest interval that's allowed, in seconds
  blot: BlotLength = 0,    // how many seconds to blot out
  length: Length?,         // the strip's least length, by default twice --longest plus --blot
  meet: Meet = :either,    // whether the taps will ever all coincide
} where shortest <= longest, "--shortest is above --longest"

Options is cli.Cli {
  out as "-o --out FILE", key as "-k --key FILE", meet as "--meet"
}

fn Options.code(self) -> Code {
  Code {
    seed: @seed else u64(Random.below(1_000_000)),
    taps: @taps,
    shortest: @shortest,
    longest: @longest,
    blot: @blot,
    length: @length,
    meet: @meet,
  }
}

// The command line that makes this recipe's puzzle again.
fn command(recipe: Recipe) -> Text {
  limits = recipe.limits
  length = if recipe.length is some(least) { " --length {least}" } else { "" }
  "drips --seed {recipe.seed} --taps {limits.count} --shortest {limits.shortest} --longest"
    + " {limits.longest} --blot {recipe.blot}{length} --meet {recipe.meet.name}"
}

type SameFile {}

// Whether a puzzle and its code are what the options ask for.
spec fn obeys(puzzle: Puzzle, code: Code, options: Options) -> Bool {
  Options { seed, taps, shortest, longest, blot, length, meet, .. } = options
  limits = Limits { count: taps, shortest, longest }
  (seed is none or seed == code.seed)
    and code == Code { seed: code.seed, taps, shortest, longest, blot, length, meet }
    and follows(puzzle, Recipe { seed: code.seed, limits, blot, length, meet })
}

fn run(options: Options) {
  claim before sheets.svg(puzzle, code) { obeys(puzzle, code, options) }

  // The key is drawn from the sheet's puzzle, under the same code.
  claim before keys.svg(puzzle, code, _) { last sheets.svg(puzzle, code) returned _ }

  code = options.code()
  recipe = code.recipe()
  puzzle = recipe.make()
  replaced = if options.out is some(out) { io.stat(out.path()) } else { none }
  io.save_or_print(options.out?.path(), add => add(sheets.svg(puzzle, code)))

  // Two names can only be compared once the file exists. The sheet is saved first, so a file that's
  // named twice never holds the answers.
  key = options.key else return
  if is_sheets_file(key.path(), options.out?.path(), replaced) { fail SameFile {} }
  io.save_or_print(key.path(), add => add(keys.svg(puzzle, code, command(recipe))))
}

// Whether the key would go where the sheet was saved or printed, or to the file that the sheet
// replaced. A name such as /dev/stdout still leads to that one, and a key there would be lost.
fn is_sheets_file(key: Path, out: Path?, replaced: io.Stat?) -> Bool {
  file = io.stat(key) else return false
  sheet = io.stat(out else "/dev/stdout")
  [sheet, replaced].any(other => other is some(stat) and stat.is_same_file(file))
}

fn report(exit_code: u8, message: Str) -> u8 {
  io.report(exit_code, "drips: {system.unquoted_line(message)}")
}

fn main() -> u8 {
  options = cli.read<Options>("drips") catch e { return cli.report(e) }
  run(options) catch failure {
    return match failure {
      NoPuzzle(:too_few_intervals) => {
        report(
          2,
          "{options.taps} taps need {options.taps} different intervals from --shortest to --longest",
        )
      }
      NoPuzzle(:none_found) => {
        report(
          1,
          "found no puzzle in {max_tries} tries: allow more intervals, or fewer taps, or change --meet",
        )
      }
      SameFile(_) => report(2, "--key is the same file as the sheet, so the key wasn't saved")
      io.Error(e) => report(3, "couldn't write {e}")
    }
  }

  0
}
