// The sheet that the solver gets.
import markup
import ./charts { Drop, Row }
import ./layouts { usual_text_width }
import ./meetings { all_drip, next_meeting }
import ./pages { Page, drop, gray, ink, label, margin, pale_water, water }
import ./phrases { letter }
import ./puzzles { Puzzle }
import ./recipes { Recipe }
import ./strips { Cell }
import ./taps { Limits, Second }

pub const title = "Untangle the Dripping Taps"

pub table Question | text: Str {
  taps             | "Find each tap's interval and first drop. Their order doesn't matter."
  blot             | "In which of the blotted seconds, if any, did a drop fall?"
  meeting          | "After the strip ends, in which second do all the taps next drip together?"
}

pub fn questions(puzzle: Puzzle) -> List<Question> {
  // The solver is asked when the taps coincide just when they will, after the strip's end.
  claim result.has(:meeting)
    == any second: Second { second > puzzle.strip.size and all_drip(puzzle.taps, second) }

  var asked: List<Question> = [:taps]
  if puzzle.strip.has(:blotted) { asked.push(:blot) }
  if next_meeting(puzzle.taps, puzzle.strip.size) is not none { asked.push(:meeting) }
  asked
}

pub fn svg(puzzle: Puzzle, recipe: Recipe) -> Text uses nothing {
  draw(recipe.code(), puzzle.limits, puzzle.strip, questions(puzzle))
}

// This isn't given the taps, so it can't give them away.
fn draw(code: Str, limits: Limits, strip: [Cell], asked: [Question]) -> Text {
  var page = Page.new(title, "Puzzle {code}")
  page.add(picture(limits.count))
  page.add(label(margin, page.y + 22, "Name ________________________________________", color: gray))
  page.y += 38
  page.paragraph(
    "{limits.count} taps are dripping into one bucket, each at its own steady pace. The strip has a"
      + " mark in every second when at least one drop fell. Drops that fall together leave just one"
      + " mark, so the rhythms are tangled together."
  )

  if strip.has(:blotted) {
    page.paragraph("Someone has spilled ink on the strip. The taps kept dripping under the blot.")
  }

  page.heading("The limits")
  page.paragraph(
    "• Each tap keeps to one interval, a whole number of seconds from {limits.shortest} to {limits.longest}."
  )
  page.paragraph("• Its first drop is within one interval.")
  example = "For an interval of {limits.shortest}, that's from second 1 to {limits.shortest}."
  page.add(label(margin + 9, page.y + 9, example))
  page.y += 20
  page.paragraph(
    "• Only one set of {limits.count} taps within these limits makes the marks that you can see."
  )

  page.heading("The strip, with a row to work out each tap")
  blank = List.filled(strip.size, Drop.dry)
  rows =
    List.filled_by(limits.count, i => Row { name: "Tap {letter(i)}", color: gray, drops: blank })
  charts.draw(edit page, strip, rows)

  page.heading("Questions")
  for at, question in asked {
    page.paragraph("{at + 1}. {question.text}")
    for line in answer_lines(question, limits.count) {
      page.add(label(margin + 18, page.y + 19, line, color: gray))
      page.y += 30
    }

    page.y += 8
  }

  page.svg()
}

fn answer_lines(question: Question, tap_count: Size) -> List<Text> {
  match question {
    :taps => List.filled_by(tap_count, i => {
      "Tap {letter(i)} drips every ______ seconds, and its first drop is in second ______."
    })
    :blot => ["Seconds ________________________________________"]
    :meeting => ["Second ____________"]
  }
}

// The taps and their bucket, in the top right corner.
fn picture(tap_count: Size) -> Html {
  right = margin + usual_text_width - 12
  left = right - 26 * tap_count - 14
  var shapes: List<Html> = [
    "<path d='M{left - 12} 30H{right + 12}' stroke='{gray}' stroke-width='6' stroke-linecap='round'/>",
    "<path d='M{left} 76l9 30H{right - 9}l9 -30z' fill='{pale_water}' stroke='{ink}' stroke-width='2' stroke-linejoin='round'/>",
    "<path d='M{left + 7} 90l4 14H{right - 11}l4 -14z' fill='{water}' opacity='.45'/>",
  ]

  for i in 0..tap_count {
    x = left + 20 + 26 * i
    shapes.push(
      "<path d='M{x - 7} 18h14M{x} 18v12M{x - 2} 30v12h4v-12' fill='none' stroke='{gray}' stroke-width='4' stroke-linejoin='round'/>"
    )
    shapes.push(drop(x, 56 + i * 5 % 3 * 5, "picture", water, water))
  }

  "<g transform='translate(0 18)'>{shapes}</g>"
}
