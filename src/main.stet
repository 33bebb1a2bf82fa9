// drips [OPTIONS]
//
// Reads the options, makes one puzzle, and prints or saves its sheet and its key, or its steps.
import cli
import io
import ./failures { NoKey, report }
import ./guides
import ./keys
import ./levels { Level }
import ./options { Options, Wanted }
import ./places { KeyInSheetsPlace }
import ./puzzles { Puzzle }
import ./recipes { BadLimits, GaveUp, Recipe, follows }
import ./sheets
import ./tables { has_interval }

// Whether this is the recipe of the code that was given, or else that of the options, with
// README.md's defaults. Only --table may change the seed.
spec fn is_asked_for(recipe: Recipe, options: Options) -> Bool {
  if options.puzzle is some(given) { return recipe == given }
  (options.seed is none or options.table is not none or options.seed == recipe.seed)
    and recipe.taps == (options.taps else 3)
    and recipe.shortest == (options.shortest else 3)
    and recipe.longest == (options.longest else 10)
    and recipe.blot == (options.blot else 0)
    and recipe.length == options.length
    and recipe.meet == (options.meet else :either)
    and is_level_asked_for(recipe.level, options.level else :any)
}

// This doesn't read Wanted's table, so that a slip there breaks the claims.
spec fn is_level_asked_for(level: Level?, wanted: Wanted) -> Bool {
  match wanted {
    :easy => level is some(:easy)
    :medium => level is some(:medium)
    :hard => level is some(:hard)
    :any => level is none
  }
}

spec fn has_table(puzzle: Puzzle, options: Options) -> Bool {
  options.table is not some(interval) or has_interval(puzzle, interval)
}

fn run(options: Options) {
  claim before sheets.svg(puzzle, recipe) {
    is_asked_for(recipe, options) and follows(puzzle, recipe)
  }

  // The puzzle has a tap for the times table that was asked for.
  claim before sheets.svg(puzzle, _) { has_table(puzzle, options) }
  claim before guides.text(puzzle, _) { has_table(puzzle, options) }

  // The puzzle is made from the code that's on its sheet, and from nothing else.
  claim before sheets.svg(puzzle, recipe) { last Recipe.make(recipe) returned puzzle }

  // The key is drawn from the sheet's puzzle, under the same code.
  claim before keys.svg(puzzle, recipe) { last sheets.svg(puzzle, recipe) returned _ }

  // The steps are of the puzzle that their code makes, and no file is saved with them.
  claim before guides.text(puzzle, recipe) {
    is_asked_for(recipe, options) and follows(puzzle, recipe)
  }

  claim before guides.text(puzzle, recipe) { last Recipe.make(recipe) returned puzzle }
  claim if options.steps { io.save_or_print never called }

  recipe = options.choose_recipe()
  puzzle = recipe.make()
  if options.steps {
    io.write_stdout(guides.text(puzzle, recipe))
    return
  }

  sheet = places.write_sheet(options.out?.path(), () => sheets.svg(puzzle, recipe))
  key = options.key else return
  places.write_key(key.path(), sheet, () => keys.svg(puzzle, recipe)) catch io.Error(cause) {
    fail NoKey { code: recipe.code(), cause }
  }
}

fn main() -> u8 {
  // Exit code 1 is for giving up, and always comes with the advice to try another seed.
  claim if result == 1 { report(1) called }
  claim before report(exit_code, message) {
    if exit_code == 1 { message.ends_with("; another --seed may find one") }
  }

  // Once the sheet is out, a failure to write has exit code 3 and gives the code on that sheet.
  claim before report(exit_code, message) {
    if io.save_or_print returned _ and places.is_sheets_place never returned true {
      exit_code == 3 and any sheets.svg(_, recipe) returned _ {
        message.ends_with(
          "; the sheet was made without its key, and --puzzle {recipe.code()} makes both again"
        )
      }
    }
  }

  // No failure to write a page goes unreported.
  claim if result == 3 { report(3) called }
  claim if result != 3 {
    io.save_or_print never failed and io.write_stdout never failed
  }

  options = cli.read<Options>("drips") catch e { return cli.report(e) }
  run(options) catch failure {
    return match failure {
      GaveUp(search) => failures.give_up(search)
      BadLimits(problem) => failures.refuse_limits(problem)
      KeyInSheetsPlace(_) => failures.refuse_key()
      io.Error(cause) => failures.report_unwritten(cause)
      NoKey(missing) => failures.report_missing_key(missing)
    }
  }

  0
}
