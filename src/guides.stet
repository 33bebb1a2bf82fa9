// A puzzle's level and its steps, in words.
import ./codes { Code }
import ./levels { level_of }
import ./puzzles { Puzzle }
import ./steps { Step, steps }
import ./working { listed }

// What --steps prints.
pub fn text(puzzle: Puzzle, code: Code) -> Text uses nothing {
  "Puzzle {code} is {level_of(puzzle).name}.\n{step_lines(puzzle).join("\n")}\n"
}

fn step_lines(puzzle: Puzzle) -> List<Text> {
  var lines = List<Text>()
  for at, step in steps(puzzle) {
    taken = "Take every {step.tap.interval} from {step.tap.first}."
    lines.push("{at + 1}. Mark {step.mark}: {reason(step)}. {taken}")
  }

  lines
}

fn reason(step: Step) -> Text {
  intervals = listed(step.choices.map(tap => "{tap.interval}"))
  if step.kind is :trial { return "intervals {intervals} fit, so try each" }
  if step.choices.size == 1 { return "only interval {intervals} fits" }
  "intervals {intervals} fit, and {step.tap.interval} covers the rest"
}
