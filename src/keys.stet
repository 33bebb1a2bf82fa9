// The key: the taps in separate rows, and the working for each of the sheet's questions.
import ./charts { Drop, Row }
import ./guides
import ./layouts { Layout, min_percent_size }
import ./pages { Page, gray, label, margin }
import ./phrases { letter, listed }
import ./puzzles { Puzzle }
import ./recipes { Recipe }
import ./sheets { questions }
import ./strips { is_own_drop, own_drops, seconds_of }
import ./taps { drips, has_drop }
import ./working

const colors = ["#c2410c", "#15803d", "#7e22ce", "#be185d", "#0e7490", "#854d0e"]

// A part of the key that's only words.
type Section { heading: Text, paragraphs: List<Text> }

pub fn svg(puzzle: Puzzle, recipe: Recipe) -> Text uses nothing {
  fitted(puzzle, sections(puzzle), recipe).svg()
}

fn fitted(puzzle: Puzzle, words: [Section], recipe: Recipe) -> Page {
  var page = lay_out(puzzle, words, recipe, :usual)
  for layout in Layout.all[1..] {
    if page.percent_size() >= min_percent_size { break }
    page = lay_out(puzzle, words, recipe, layout)
  }

  page
}

// Returns all that follows the taps' rows.
fn sections(puzzle: Puzzle) -> List<Section> {
  asked = questions(puzzle)
  var found = List<Section>()
  for at, question in asked {
    found.push(match question {
      :taps => Section { heading: "How to find the taps", paragraphs: guides.paragraphs(puzzle) }
      :blot => Section { heading: "{at + 1}. Under the blot", paragraphs: [under_the_blot(puzzle)] }
      :meeting => Section {
        heading: "{at + 1}. When they all drip together",
        paragraphs: working.meeting(puzzle.taps, puzzle.strip.size),
      }
    })
  }

  if not asked.has(:meeting) {
    found.push(Section {
      heading: "Why the puzzle doesn't ask when they all drip together",
      paragraphs: [working.no_meeting(puzzle.taps)],
    })
  }

  if last_rival(puzzle) is some(story) {
    found.push(Section { heading: "Why the strip is this long", paragraphs: [story] })
  }

  found
}

fn lay_out(puzzle: Puzzle, words: [Section], recipe: Recipe, layout: Layout) -> Page {
  var page = Page.new(sheets.title, "Key to puzzle {recipe.code()}", layout)
  page.heading("1. The taps")
  separate_taps(edit page, puzzle)
  for section in words {
    page.heading(section.heading)
    for paragraph in section.paragraphs { page.paragraph(paragraph) }
  }

  page.add(label(margin, page.y + 28, "Made by: {recipe.command()}", size: 10, color: gray))
  page.y += 28
  page
}

fn separate_taps(edit page: Page, puzzle: Puzzle) {
  for index, tap in puzzle.taps {
    own = own_mark(puzzle, index)
    page.paragraph(
      "Tap {letter(index)} drips every {tap.interval} seconds from second {tap.first}."
        + " No other tap explains the mark at {own}."
    )
  }

  charts.draw(
    edit page,
    puzzle.strip,
    List.filled_by(puzzle.taps.size, index => row(puzzle, index)),
  )

  var legend: List<(Drop, Str)> = [
    (:own, "only this tap drips"),
    (:shared, "another tap drips too"),
  ]
  if puzzle.strip.has(:blotted) { legend.push((:hidden, "hidden by the blot")) }
  for at, (kind, meaning) in legend {
    x = margin + 78 + 190 * at
    page.add(charts.symbol(kind, x, page.y + 10, gray))
    page.add(label(x + 14, page.y + 15, meaning, size: 12, color: gray))
  }

  page.y += 22
}

// Returns the second of a visible mark that only this tap explains.
fn own_mark(puzzle: Puzzle, index: Size) -> Int {
  require index < puzzle.taps.size
  claim is_own_drop(puzzle.taps, index, puzzle.strip, result)

  own_drops(puzzle.taps, index, puzzle.strip)[0]
}

// Whether it's true, in the legend's words, to show this in a tap's row in this second.
spec fn is_true_drop(shown: Drop, puzzle: Puzzle, index: Int, second: Int) -> Bool {
  is_dripping = drips(puzzle.taps[index], second)
  is_blotted = puzzle.strip[second - 1] == :blotted
  is_shared = any other in 0..puzzle.taps.size {
    other != index and drips(puzzle.taps[other], second)
  }

  match shown {
    :dry => not is_dripping
    :hidden => is_dripping and is_blotted
    :own => is_dripping and not is_blotted and not is_shared
    :shared => is_dripping and not is_blotted and is_shared
  }
}

fn row(puzzle: Puzzle, index: Size) -> Row {
  require index < puzzle.taps.size
  claim result.drops.size == puzzle.strip.size
  claim every at in 0..puzzle.strip.size { is_true_drop(result.drops[at], puzzle, index, at + 1) }

  own = own_drops(puzzle.taps, index, puzzle.strip)
  drops = List.filled_by(puzzle.strip.size, at => {
    if not puzzle.taps[index].drips_at(at + 1) { return Drop.dry }
    if puzzle.strip[at] is :blotted { return Drop.hidden }
    if own.has(at + 1) { Drop.own } else { Drop.shared }
  })

  Row { name: "Tap {letter(index)}", color: colors[index], drops }
}

// Returns the blotted seconds in which a drop fell.
fn hidden_marks(puzzle: Puzzle) -> List<Int> {
  claim every second: Int {
    result.has(second)
      == (1 <= second <= puzzle.strip.size
        and puzzle.strip[second - 1] == :blotted
        and any tap in puzzle.taps { drips(tap, second) })
  }

  seconds_of(puzzle.strip, :blotted).filter(second => has_drop(puzzle.taps, second))
}

fn under_the_blot(puzzle: Puzzle) -> Text {
  hidden = hidden_marks(puzzle)
  match hidden {
    [] => "No drop fell under the blot."
    [only] => "The blot hides a mark in second {only}."
    else => "The blot hides marks in seconds {listed(hidden.map(second => "{second}"))}."
  }
}

fn last_rival(puzzle: Puzzle) -> Text? {
  rival = (try puzzle.last_rival).sorted_by(tap => (tap.interval, tap.first))
  last = puzzle.strip.size
  described = rival.map(tap => "every {tap.interval} from {tap.first}")
  fewer = if rival.size < puzzle.taps.size { ", with fewer taps" } else { "" }
  taps = if rival.is_empty() { "no drops at all" } else { listed(described) }
  verdict = if has_drop(rival, last) {
    "That would put a mark in second {last}, which is empty."
  } else {
    "That can't explain the mark in second {last}."
  }

  "Without its last second, the strip would have another explanation{fewer}: {taps}. {verdict}"
}
