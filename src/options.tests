// These tests run the real main, with the helpers in src/main.tests.
import server/scenarios { CommandResult, run_command }
import ./main { outputs, refusal, run_saving_nothing, with_tool }

test "--help describes each option" with scenarios {
  with_tool(() => {
    expect run_command("--help") == CommandResult {
      stdout: """
        usage: drips [options]
        Makes a puzzle, as SVG, in which several dripping taps have to be untangled from one strip of
        marks.
          -o, --out FILE  save the puzzle here instead of printing it
          -k, --key FILE  save the key here
          --steps         print the puzzle's level and the steps that solve it, and no sheet
          --puzzle CODE   make the puzzle with this code again, in place of the options below
          --seed N        the code's first number, which is random if it's left out
          --taps N        how many taps drip (3 by default)
          --shortest N    the shortest interval that's allowed, in seconds (3 by default)
          --longest N     the longest interval that's allowed, in seconds (10 by default)
          --blot N        how many seconds to blot out (0 by default)
          --length N      the strip's least length, by default twice --longest plus --blot
          --meet NAME     whether the taps will ever all coincide, by default either (one of yes, no, either)
          --level NAME    how hard the puzzle is, by default any (one of easy, medium, hard, any)
          --table N       give one tap this interval, moving to another seed if need be
          -h, --help

        """,
    }
  })
}

test "an option that's out of range is refused by name" with scenarios {
  (option, value) = each(
    ("--taps", 1),
    ("--taps", 7),
    ("--shortest", 1),
    ("--shortest", 11),
    ("--longest", 31),
    ("--blot", -1),
    ("--blot", 31),
    ("--length", 0),
    ("--length", 121),
    ("--seed", -1),
    ("--meet", 1),
    ("--level", 1),
    ("--table", -1),
    ("--table", 0),
    ("--table", 31),
  )

  with_tool(() => {
    result = run_command("{option}={value}")
    expect result.exit_code == 2 and result.stdout == "" and result.stderr.contains(option)
  })
}

test "a --table outside the limits is refused, and nothing is printed or saved" with scenarios {
  options = each(
    "--table 11",
    "--table 2",
    "--shortest 5 --table 4",
    "--longest 8 --table 9",
    "--shortest 12 --table 11",
    "--longest 4 --table 7",
  )

  output = each(outputs)
  with_tool(() => {
    expect run_saving_nothing("--seed 7 {options} {output}")
      == refusal(2, "--table has to be from --shortest to --longest (see --help)")
  })
}

test "too few intervals are refused, with or without --table" with scenarios {
  options = each("", "--table 4", "--seed 7 --table 4")
  output = each(outputs)
  with_tool(() => {
    expect run_saving_nothing("--longest 4 {options} {output}")
      == refusal(2, "3 taps need 3 different intervals from --shortest to --longest")
  })
}

test "a wrong code, or one with other options, is refused and nothing is saved" with scenarios {
  rest = each(
    "7-MY-T4",
    "7-T7",
    "7-",
    "-7",
    "7 --seed 7",
    "7-MY --taps 3",
    "7 --shortest 3",
    "7 --longest 10",
    "7 --blot 0",
    "7 --length 20",
    "7 --meet either",
    "7-MY --meet yes",
    "7 --level any",
    "7-D3 --level hard",
    "31 --table 7",
    "31 --table 11",
    "7 --shortest 12",
    "7-S12 --longest 20",
  )

  files = each("--out sheet.svg --key key.svg", "--key key.svg")
  with_tool(() => {
    result = run_saving_nothing("--puzzle {rest} {files}")
    expect result.exit_code == 2 and result.stdout == "" and result.stderr.contains("--puzzle")
  })
}

test "--steps is refused with a file, and nothing is printed or saved" with scenarios {
  files = each("--key key.svg", "--out sheet.svg", "-o sheet.svg -k key.svg")
  with_tool(() => {
    expect run_saving_nothing("--seed 7 --steps {files}")
      == refusal(2, "--steps can't be given with --out or --key (see --help)")
  })
}
