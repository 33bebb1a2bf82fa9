// These tests run the real main, with the helpers in src/main.tests.
import server/scenarios { CommandResult, main_host, run_command, write_file }
import ./main { code_on, outputs, refusal, run_saving_nothing, saved, with_tool }

fn giving_up(message: Str) -> CommandResult { refusal(1, "{message}; another --seed may find one") }

fn without_key(problem: Str, code: Str) -> CommandResult {
  refusal(
    3,
    "couldn't write {problem}; the sheet was made without its key, and --puzzle {code} makes both again",
  )
}

// Giving up

test "giving up saves nothing, and suggests another seed even where none would help"
    with scenarios {
  no_puzzle = "found no puzzle in 2000 tries: allow more intervals, or fewer taps, or change --meet"
  no_table =
    "found no puzzle with an interval of 3 in 2000 tries: change --table, or the other options"
  pair = "--seed 1 --taps 2 --shortest 2"
  cases: List<(Text, Text)> = [
    ("--longest 5 --meet no", no_puzzle),
    ("--shortest 2 --longest 4 --meet yes", no_puzzle),
    ("--seed 1 --shortest 2 --longest 4 --meet yes", no_puzzle),
    ("--puzzle 1-S2-L4-MY", no_puzzle),
    (
      "{pair} --longest 3 --level hard",
      "found no hard puzzle in 2000 tries: change --level, or the other options",
    ),
    ("{pair} --longest 4 --meet no --table 3", no_table),
    ("{pair} --longest 4 --meet no --level any --table 3", no_table),
    ("{pair} --longest 3 --meet no --table 3", no_table),
    (
      "{pair} --longest 3 --level hard --table 3",
      "found no hard puzzle with an interval of 3 in 2000 tries: change --table or --level, or the other options",
    ),
  ]

  (options, message) = each(cases)
  output = each(outputs)
  with_tool(() => {
    expect run_saving_nothing("{options} {output}") == giving_up(message)
  })
}

test "giving up suggests another seed, which may find a puzzle with the same options"
    with scenarios {
  (options, unlucky_seed, lucky_seed, message) = each(
    (
      "--taps 5 --meet yes --level easy",
      1,
      0,
      "found no easy puzzle in 2000 tries: change --level, or the other options",
    ),
    (
      "--taps 4 --shortest 2 --longest 12 --meet yes --level easy --table 12",
      3,
      0,
      "found no easy puzzle with an interval of 12 in 2000 tries: change --table or --level, or the other options",
    ),
  )

  with_tool(() => {
    expect run_command("--seed {unlucky_seed} {options}") == giving_up(message)
    expect run_command("--seed {lucky_seed} {options}").exit_code == 0
  })
}

test "a code that gives no puzzle fails as its options do" with scenarios {
  (code, options, exit_code, words) = each(
    ("1-S2-L4-MY", "--seed 1 --shortest 2 --longest 4 --meet yes", 1, "tries"),
    ("1-S2-L4-MY-D1", "--seed 1 --shortest 2 --longest 4 --meet yes --level easy", 1, "--level"),
    ("1-T4-L5", "--seed 1 --taps 4 --longest 5", 2, "4 taps need 4 different intervals"),
    ("1-S12", "--seed 1 --shortest 12", 2, "drips: --shortest is above --longest (see --help)"),
    ("7-S12", "--seed 7 --shortest 12", 2, "drips: --shortest is above --longest (see --help)"),
  )

  with_tool(() => {
    result = run_saving_nothing("--puzzle {code} --out sheet.svg")
    expect result.exit_code == exit_code and result.stderr.contains(words)
    expect result == run_saving_nothing("{options} --out sheet.svg")
  })
}

// Pages that can't be written

test "a sheet that can't be saved is reported, and no key is saved without it" with scenarios {
  key = each("", "-k key.svg")
  seed = each("", "--seed 7")
  with_tool(() => {
    expect run_saving_nothing("{seed} -o missing/sheet.svg {key}")
      == refusal(3, "couldn't write \"missing/sheet.svg\": no such file or folder")
  })
}

test "a sheet that's left without its key stays, and is reported with its code" with scenarios {
  (options, code) =
    each(("--seed 7", "7"), ("--seed 2 --blot 4", "2-B4"), ("--seed 15 --table 7", "679931"))

  with_tool(() => {
    expect run_command("{options} --out a.svg --key missing/k.svg")
      == without_key("\"missing/k.svg\": no such file or folder", code)
    expect saved("a.svg") == run_command(options).stdout
    expect saved("a.svg") == run_command("--puzzle {code}").stdout
  })
}

test "a random sheet that's printed without its key is reported with its code" with scenarios {
  options = each("", "--table 7 --level hard")
  with_tool(() => {
    result = run_command("{options} --key missing/k.svg")
    code = code_on(result.stdout)
    expect result == CommandResult {
      ..without_key("\"missing/k.svg\": no such file or folder", code),
      stdout: run_command("--puzzle {code}").stdout,
    }
  })
}

test "whichever call to the disk fails, both pages are whole and the message says what was made"
    with scenarios {
  reason = "the system reported an error"
  with_tool(() => {
    expect run_command("--seed 1 -o old.svg -k old-key.svg") == CommandResult {}
    expect run_command("--seed 2 -o new.svg -k new-key.svg") == CommandResult {}
    var messages = Set<Text>(), calls_before = 0
    loop {
      write_file("a.svg", saved("old.svg"))
      write_file("k.svg", saved("old-key.svg"))
      main_host().edit_disk(disk => { disk.failing_calls = [calls_before] })
      result = run_command("--seed 2 -o a.svg -k k.svg")
      messages.add(result.stderr)

      // A page whose save fails may still be new, since the last call comes after it's in place.
      (sheet, key) = (saved("a.svg"), saved("k.svg"))
      if result == refusal(3, "couldn't write \"a.svg\": {reason}") {
        expect [saved("old.svg"), saved("new.svg")].has(sheet) and key == saved("old-key.svg")
      } else if result == without_key("\"a.svg\": {reason}", "2") {
        // The sheet was saved, but couldn't be compared with the key's file.
        expect sheet == saved("new.svg") and key == saved("old-key.svg")
      } else if result == without_key("\"k.svg\": {reason}", "2") {
        expect sheet == saved("new.svg") and [saved("old-key.svg"), saved("new-key.svg")].has(key)
      } else {
        expect result == CommandResult {}
        expect sheet == saved("new.svg") and key == saved("new-key.svg")
      }

      ended_before_failure = main_host().edit_disk(disk => not disk.failing_calls.is_empty())
      if ended_before_failure { break }
      calls_before += 1
    }

    expect messages.size == 4
  })
}
