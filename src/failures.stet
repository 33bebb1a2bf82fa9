// What the program says when it fails. Each function here reports one kind of failure, and returns
// its exit code.
import cli
import io
import system
import ./recipes { BadLimits, GaveUp, max_tries }

// The sheet with this code was saved or printed, and its key couldn't be written.
pub data NoKey { code: Text, cause: io.Error }

pub fn report(exit_code: u8, message: Str) -> u8 {
  io.report(exit_code, "drips: {system.unquoted_line(message)}")
}

pub fn give_up(search: GaveUp) -> u8 {
  puzzle = if search.level is some(level) { "{level.name} puzzle" } else { "puzzle" }
  sought = if search.interval is some(interval) {
    "{puzzle} with an interval of {interval}"
  } else {
    puzzle
  }

  advice = match (search.interval, search.level) {
    (none, none) => "allow more intervals, or fewer taps, or change --meet"
    (none, some(_)) => "change --level, or the other options"
    (some(_), none) => "change --table, or the other options"
    (some(_), some(_)) => "change --table or --level, or the other options"
  }

  // A search that ran out of tries can't tell whether the options or the seed were at fault.
  report(1, "found no {sought} in {max_tries} tries: {advice}; another --seed may find one")
}

pub fn refuse_limits(problem: BadLimits) -> u8 {
  match problem {
    :shortest_above_longest => cli.report(cli.invalid("drips", "--shortest is above --longest"))
    :too_few_intervals(count) => {
      report(2, "{count} taps need {count} different intervals from --shortest to --longest")
    }
  }
}

pub fn refuse_key() -> u8 {
  report(2, "--key is the same file as the sheet, so the key wasn't saved")
}

// For a sheet, or for the steps.
pub fn report_unwritten(cause: io.Error) -> u8 { report(3, "couldn't write {cause}") }

pub fn report_missing_key(missing: NoKey) -> u8 {
  report(
    3,
    "couldn't write {missing.cause}; the sheet was made without its key, and --puzzle {missing.code} makes both again",
  )
}
