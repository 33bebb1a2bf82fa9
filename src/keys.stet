// Lays out the key: the taps in separate rows, and the working for each of the sheet's questions.
import ./answers { drops_of }
import ./charts { Drop, Row }
import ./explanations { Section }
import ./layouts { Layout, min_percent_size }
import ./pages { Page, gray, label, margin }
import ./phrases { letter }
import ./puzzles { Puzzle }
import ./recipes { Recipe }
import ./sheets
import ./strips { Cell }

const colors = ["#c2410c", "#15803d", "#7e22ce", "#be185d", "#0e7490", "#854d0e"]

// All that a key shows, whatever its layout.
type Key {
  code: Text,
  taps: Section,
  strip: List<Cell>,
  rows: List<Row>,
  sections: List<Section>,  // all that follows the rows
  command: Text,
}

pub fn svg(puzzle: Puzzle, recipe: Recipe) -> Text uses nothing {
  Key.new(puzzle, recipe).fitted().svg()
}

fn Key.new(puzzle: Puzzle, recipe: Recipe) -> Key {
  rows = List.filled_by(puzzle.taps.size, index => {
    Row { name: "Tap {letter(index)}", color: colors[index], drops: drops_of(puzzle, index) }
  })

  Key {
    code: recipe.code(),
    taps: explanations.taps_section(puzzle),
    strip: puzzle.strip,
    rows,
    sections: explanations.sections(puzzle),
    command: recipe.command(),
  }
}

// Lays the key out no wider than it has to be.
fn Key.fitted(self) -> Page {
  var page = @lay_out(:usual)
  for layout in Layout.all[1..] {
    if page.percent_size() >= min_percent_size { break }
    page = @lay_out(layout)
  }

  page
}

fn Key.lay_out(self, layout: Layout) -> Page {
  var page = Page.new(sheets.title, "Key to puzzle {@code}", layout)
  add_section(edit page, @taps)
  charts.draw(edit page, @strip, @rows)
  add_legend(edit page, has_blot: @strip.has(:blotted))
  for section in @sections { add_section(edit page, section) }

  page.add(label(margin, page.y + 28, "Made by: {@command}", size: 10, color: gray))
  page.y += 28
  page
}

fn add_section(edit page: Page, section: Section) {
  page.heading(section.heading)
  for paragraph in section.paragraphs { page.paragraph(paragraph) }
}

fn add_legend(edit page: Page, has_blot: Bool) {
  var legend: List<(Drop, Str)> = [
    (:own, "only this tap drips"),
    (:shared, "another tap drips too"),
  ]
  if has_blot { legend.push((:hidden, "hidden by the blot")) }
  for at, (kind, meaning) in legend {
    x = margin + 78 + 190 * at
    page.add(charts.symbol(kind, x, page.y + 10, gray))
    page.add(label(x + 14, page.y + 15, meaning, size: 12, color: gray))
  }

  page.y += 22
}
