// These tests run the real main on a simulated machine. So do src/options.tests, for wrong options,
// and src/failures.tests, for giving up and failed saves, and they share these helpers.
import server/scenarios { CommandResult, read_file, run_command }

pub fn with_tool(scene: fn()) { scenarios.run(main, autostart: false, scene) }

pub fn refusal(exit_code: u8, message: Str) -> CommandResult {
  CommandResult { exit_code, stderr: "drips: {message}\n" }
}

// The options for each kind of output.
pub const outputs = ["", "--steps", "-o sheet.svg", "-k key.svg", "-o sheet.svg -k key.svg"]

// Runs a command, and checks that it saves neither sheet.svg nor key.svg.
pub fn run_saving_nothing(options: Str) -> CommandResult {
  result = run_command(options)
  expect read_file("sheet.svg") is none and read_file("key.svg") is none
  result
}

pub fn saved(path: Str) -> Text { read_file(path) else panic("the page wasn't saved") }

type Pages { sheet: Text, key: Text }

// Saves both pages, as NAME.svg and NAME-key.svg.
fn save_pages(name: Str, options: Str) -> Pages {
  expect run_command("{options} --out {name}.svg --key {name}-key.svg") == CommandResult {}
  Pages { sheet: saved("{name}.svg"), key: saved("{name}-key.svg") }
}

// Prints the sheet, and saves the key as NAME-key.svg.
fn print_pages(name: Str, options: Str) -> Pages {
  Pages {
    sheet: run_command("{options} --key {name}-key.svg").stdout,
    key: saved("{name}-key.svg"),
  }
}

// Returns the rest of the line of text that begins with these words.
fn rest_of_line(page: Str, words: Str) -> Text {
  rest = page.cut_text(">{words}").1 else panic("the page has no such line")
  rest.cut('<').0
}

pub fn code_on(sheet: Str) -> Text { rest_of_line(sheet, "Puzzle ") }

// Returns the code on each page.
fn Pages.codes(self) -> List<Text> { [code_on(@sheet), rest_of_line(@key, "Key to puzzle ")] }

// Returns the options of the command at the end of the key.
fn Pages.command(self) -> Text { rest_of_line(@key, "Made by: drips ") }

// The two pages

test "it saves the same sheet that it prints" with scenarios {
  with_tool(() => {
    printed = run_command("--seed 7")
    expect printed.exit_code == 0 and printed.stdout.starts_with("<svg")
    expect run_command("--seed 7 --out sheet.svg") == CommandResult {}
    expect read_file("sheet.svg") == printed.stdout
  })
}

test "a new puzzle replaces both of the old one's files" with scenarios {
  with_tool(() => {
    fresh = save_pages("fresh", "--seed 7")
    expect save_pages("used", "--seed 8 --length 120") != fresh
    expect save_pages("used", "--seed 7") == fresh
  })
}

test "the key never takes the sheet's place" with scenarios {
  with_tool(() => {
    expect run_command("--seed 7 -o a.svg -k ./a.svg")
      == refusal(2, "--key is the same file as the sheet, so the key wasn't saved")
    expect read_file("a.svg") == run_command("--seed 7").stdout
  })
}

test "with no seed, each run makes another puzzle" with scenarios {
  with_tool(() => {
    expect Set.of(List.filled_by(4, _ => run_command("").stdout)).size == 4
  })
}

fn view_height(page: Str) -> Int {
  view = page.cut_text("viewBox='").1 else panic("the page has no view")
  view.cut('\'').0.words().last()?.to_int() else panic("the view has no height")
}

test "the sheet and the key of a big puzzle are A4, at 60% or more, and leave nothing out"
    with scenarios {
  (options, code, length, meeting) = each(
    ("--seed 3 --taps 6 --longest 16 --meet yes", "3-T6-L16-MY", 39, "13932."),
    ("--puzzle 7-T6-L30-B30-N120-MY", "7-T6-L30-B30-N120-MY", 120, "353613."),
  )

  with_tool(() => {
    pages = save_pages("a", options)
    expect pages.codes() == [code, code]
    expect pages.sheet.contains("After the strip ends") and pages.key.contains(meeting)
    for page in [pages.sheet, pages.key] {
      expect page.contains(">{length}<") and not page.contains(">{length + 1}<")
      expect page.count(">Tap F<") == page.count(">Bucket<")
      expect page.cut('>').0.contains(" width='794' height='1123' ")
      expect view_height(page) * 60 <= 1123 * 100
    }
  })
}

// Making a puzzle again

test "two puzzles from one seed have different codes" with scenarios {
  with_tool(() => {
    expect save_pages("plain", "--seed 7").codes() == ["7", "7"]

    pages = save_pages("a", "--seed 7 --meet yes")
    expect pages.codes() == ["7-MY", "7-MY"]
    expect pages.key.contains("Tap A drips every 5 seconds from second 1.")
    expect pages.key.contains("Tap B drips every 6 seconds from second 2.")
    expect pages.key.contains("Tap C drips every 8 seconds from second 8.")
  })
}

test "a code makes the same two pages as its options" with scenarios {
  with_tool(() => {
    expect save_pages("a", "--seed 7 --meet yes") == save_pages("b", "--puzzle 7-my")
  })
}

test "with no other option, a random puzzle's code is the seed that makes it again" with scenarios {
  with_tool(() => {
    sheet = run_command("").stdout
    expect run_command("--seed {code_on(sheet)}").stdout == sheet
  })
}

test "the code on a random sheet, or the command on its key, makes both pages again"
    with scenarios {
  options = each(
    "",
    "--taps 4 --shortest 5 --longest 14 --blot 6 --length 50 --meet yes",
    "--taps 4 --shortest 5 --longest 14 --blot 6 --length 50 --meet no",
  )

  with_tool(() => {
    pages = print_pages("a", options)
    expect print_pages("b", "--puzzle {code_on(pages.sheet)}") == pages
    expect print_pages("c", pages.command()) == pages
  })
}

test "a puzzle that --table replaces has an ordinary code and command, which make it again"
    with scenarios {
  with_tool(() => {
    pages = save_pages("a", "--seed 7 --meet yes --table 7")
    expect pages.key.contains("drips every 7 seconds")

    // The same options have to give this code in later versions, too.
    expect code_on(pages.sheet) == "700576-MY"
    expect save_pages("b", "--puzzle 700576-MY") == pages
    expect save_pages("c", pages.command()) == pages
  })
}

// Steps and levels

test "--steps prints the level and the steps in place of the sheet" with scenarios {
  with_tool(() => {
    expect run_command("--puzzle 7-B4-MY --steps") == CommandResult {
      stdout: """
        Puzzle 7-B4-MY is medium.
        1. Mark 3: intervals 5 and 10 fit, and 5 covers the rest. Take every 5 from 3.
        2. Mark 10: only interval 9 fits. Take every 9 from 1.
        3. Mark 9: intervals 4, 8, 9 and 10 fit, and 4 covers the rest. Take every 4 from 1.

        """,
    }
  })
}

test "--steps follows every other option, however it's given" with scenarios {
  with_tool(() => {
    expect run_command(
      "--seed 3 --taps 4 --shortest 5 --longest 14 --blot 6 --length 9 --meet no --steps"
    )
      == CommandResult {
        stdout: """
          Puzzle 3-T4-S5-L14-B6-N9-MN is hard.
          1. Mark 19: intervals 11, 12, 13 and 14 fit, and 11 covers the rest. Take every 11 from 8.
          2. Mark 2: intervals 8 and 13 fit, so try each. Take every 8 from 2.
          3. Mark 21: intervals 6, 11, 12, 13 and 14 fit, and 6 covers the rest. Take every 6 from 3.
          4. Mark 13: intervals 5, 10, 13 and 14 fit, and 5 covers the rest. Take every 5 from 3.

          """,
      }

    expect run_command("--puzzle 18446744073709551615-t2-s2-l6-n12-d2 --steps") == CommandResult {
      stdout: """
        Puzzle 18446744073709551615-T2-S2-L6-N12-D2 is medium.
        1. Mark 3: only interval 4 fits. Take every 4 from 3.
        2. Mark 5: only interval 6 fits. Take every 6 from 5.

        """,
    }

    expect run_command("--seed 7 --level hard --table 9 --steps") == CommandResult {
      stdout: """
        Puzzle 908664-D3 is hard.
        1. Mark 5: only interval 9 fits. Take every 9 from 5.
        2. Mark 3: intervals 7 and 9 fit, so try each. Take every 7 from 3.
        3. Mark 4: intervals 4, 6, 8 and 10 fit, and 4 covers the rest. Take every 4 from 4.

        """,
    }
  })
}

test "--level chooses the puzzle, and its code says so unless that's any" with scenarios {
  with_tool(() => {
    expect run_command("--seed 1867 --meet yes --level easy --steps") == CommandResult {
      stdout: """
        Puzzle 1867-MY-D1 is easy.
        1. Mark 2: only interval 9 fits. Take every 9 from 2.
        2. Mark 4: only interval 7 fits. Take every 7 from 4.
        3. Mark 8: intervals 8 and 10 fit, and 8 covers the rest. Take every 8 from 8.

        """,
    }

    expect run_command("--puzzle 201-b4-d3 --steps") == CommandResult {
      stdout: """
        Puzzle 201-B4-D3 is hard.
        1. Mark 16: intervals 4 and 8 fit, and 4 covers the rest. Take every 4 from 4.
        2. Mark 1: intervals 8 and 9 fit, so try each. Take every 8 from 1.
        3. Mark 10: intervals 7, 9 and 10 fit, and 9 covers the rest. Take every 9 from 1.

        """,
    }

    expect run_command("--seed 31 --level any --steps") == CommandResult {
      stdout: """
        Puzzle 31 is medium.
        1. Mark 2: intervals 4 and 8 fit, and 4 covers the rest. Take every 4 from 2.
        2. Mark 5: intervals 8 and 9 fit, and 8 covers the rest. Take every 8 from 5.
        3. Mark 7: only interval 7 fits. Take every 7 from 7.

        """,
    }
  })
}

test "a hard puzzle's key says so and has a trial, and its sheet has only the code" with scenarios {
  with_tool(() => {
    pages = save_pages("a", "--seed 7 --level hard")
    expect pages.codes() == ["7-D3", "7-D3"]
    expect pages.key.contains("This puzzle is hard.") and pages.key.contains("so try each")
    expect pages.command().ends_with(" --meet either --level hard")
    expect not pages.sheet.contains("hard") and not pages.sheet.contains("Take every")
  })
}

// Times tables

test "--table prints the same steps if the puzzle already has that interval" with scenarios {
  with_tool(() => {
    expect run_command("--seed 31 --table 7 --steps") == CommandResult {
      stdout: """
        Puzzle 31 is medium.
        1. Mark 2: intervals 4 and 8 fit, and 4 covers the rest. Take every 4 from 2.
        2. Mark 5: intervals 8 and 9 fit, and 8 covers the rest. Take every 8 from 5.
        3. Mark 7: only interval 7 fits. Take every 7 from 7.

        """,
    }

    expect run_command("--seed 45 --blot 4 --meet yes --level easy --table 3 --steps")
      == CommandResult {
        stdout: """
          Puzzle 45-B4-MY-D1 is easy.
          1. Mark 1: only interval 7 fits. Take every 7 from 1.
          2. Mark 3: intervals 3, 6 and 9 fit, and 3 covers the rest. Take every 3 from 3.
          3. Mark 16: intervals 4, 8, 9 and 10 fit, and 4 covers the rest. Take every 4 from 4.

          """,
      }

    expect run_command("--seed 41 --taps 4 --shortest 5 --longest 12 --table 12 --steps")
      == CommandResult {
        stdout: """
          Puzzle 41-T4-S5-L12 is medium.
          1. Mark 13: only interval 12 fits. Take every 12 from 1.
          2. Mark 15: intervals 6 and 12 fit, and 6 covers the rest. Take every 6 from 3.
          3. Mark 12: intervals 5, 9 and 10 fit, and 5 covers the rest. Take every 5 from 2.
          4. Mark 10: intervals 8, 11 and 12 fit, and 8 covers the rest. Take every 8 from 2.

          """,
      }
  })
}

test "--table saves the same pages if the puzzle already has that interval" with scenarios {
  with_tool(() => {
    expect save_pages("a", "--seed 31") == save_pages("b", "--seed 31 --table 7")
  })
}

test "--table works without a seed" with scenarios {
  interval = each(3..=10)
  with_tool(() => {
    expect run_command("--table {interval} --steps").stdout.contains("Take every {interval} from")
  })
}

test "--level comes before --table, and keeps a puzzle when it's given the seed in its code"
    with scenarios {
  moved_steps = """
    1. Mark 2: only interval 7 fits. Take every 7 from 2.
    2. Mark 4: intervals 5 and 10 fit, and 5 covers the rest. Take every 5 from 4.
    3. Mark 6: intervals 8, 9 and 10 fit, and 9 covers the rest. Take every 9 from 6.

    """

  with_tool(() => {
    expect run_command("--seed 15 --table 7 --steps")
      == CommandResult { stdout: "Puzzle 679931 is easy.\n{moved_steps}" }
    expect run_command("--seed 679931 --table 7 --level easy --steps")
      == CommandResult { stdout: "Puzzle 679931-D1 is easy.\n{moved_steps}" }
    expect run_command("--seed 15 --table 7 --level easy --steps") == CommandResult {
      stdout: """
        Puzzle 15-D1 is easy.
        1. Mark 2: only interval 9 fits. Take every 9 from 2.
        2. Mark 3: intervals 3, 6 and 9 fit, and 3 covers the rest. Take every 3 from 3.
        3. Mark 4: intervals 7 and 8 fit, and 7 covers the rest. Take every 7 from 4.

        """,
    }
  })
}
