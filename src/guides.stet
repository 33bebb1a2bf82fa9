// A puzzle's level and its steps, in words.
import ./levels { level_of }
import ./phrases { listed }
import ./puzzles { Puzzle }
import ./recipes { Recipe }
import ./steps { Step, steps }

// What --steps prints.
pub fn text(puzzle: Puzzle, recipe: Recipe) -> Text uses nothing {
  "Puzzle {recipe.code()} is {level_of(puzzle).name}.\n{step_lines(puzzle).join("\n")}\n"
}

// The paragraphs of the key's section on how to find the taps.
pub fn paragraphs(puzzle: Puzzle) -> List<Text> {
  introduction: List<Text> = [
    "This puzzle is {level_of(puzzle).name}.",
    "A tap fits if it keeps to the limits and never drips in a second that you can see is empty."
      + " Cross off a tap's marks when you take it. Of the taps that fit at a mark, one covers the"
      + " rest if it makes every uncrossed mark that any of the others makes.",
  ]

  introduction + step_lines(puzzle)
}

fn step_lines(puzzle: Puzzle) -> List<Text> {
  var lines = List<Text>()
  for at, step in steps(puzzle) {
    taken = "Take every {step.tap.interval} from {step.tap.first}."
    lines.push("{at + 1}. Mark {step.mark}: {reason(step)}. {taken}")
  }

  lines
}

fn reason(step: Step) -> Text {
  intervals = listed(step.choices.map(tap => "{tap.interval}"))
  if step.kind is :trial { return "intervals {intervals} fit, so try each" }
  if step.choices.size == 1 { return "only interval {intervals} fits" }
  "intervals {intervals} fit, and {step.tap.interval} covers the rest"
}
