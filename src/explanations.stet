// The key's words, section by section.
import ./answers { hidden_marks, own_mark }
import ./guides
import ./phrases { letter, listed }
import ./puzzles { Puzzle }
import ./sheets { questions }
import ./taps { has_drop }
import ./working

// A part of the key that's only words.
pub data Section { heading: Text, paragraphs: List<Text> }

// Returns the answer to the first question, which comes above the taps' rows.
pub fn taps_section(puzzle: Puzzle) -> Section {
  var paragraphs = List<Text>()
  for index, tap in puzzle.taps {
    paragraphs.push(
      "Tap {letter(index)} drips every {tap.interval} seconds from second {tap.first}."
        + " No other tap explains the mark at {own_mark(puzzle, index)}."
    )
  }

  Section { heading: "1. The taps", paragraphs }
}

// Returns all that follows the taps' rows.
pub fn sections(puzzle: Puzzle) -> List<Section> {
  asked = questions(puzzle)
  var found = List<Section>()
  for at, question in asked {
    found.push(match question {
      :taps => Section { heading: "How to find the taps", paragraphs: guides.paragraphs(puzzle) }
      :blot => Section { heading: "{at + 1}. Under the blot", paragraphs: [under_the_blot(puzzle)] }
      :meeting => Section {
        heading: "{at + 1}. When they all drip together",
        paragraphs: working.meeting(puzzle.taps, puzzle.strip.size),
      }
    })
  }

  if not asked.has(:meeting) {
    found.push(Section {
      heading: "Why the puzzle doesn't ask when they all drip together",
      paragraphs: [working.no_meeting(puzzle.taps)],
    })
  }

  if last_rival(puzzle) is some(story) {
    found.push(Section { heading: "Why the strip is this long", paragraphs: [story] })
  }

  found
}

fn under_the_blot(puzzle: Puzzle) -> Text {
  hidden = hidden_marks(puzzle)
  match hidden {
    [] => "No drop fell under the blot."
    [only] => "The blot hides a mark in second {only}."
    else => "The blot hides marks in seconds {listed(hidden.map(second => "{second}"))}."
  }
}

fn last_rival(puzzle: Puzzle) -> Text? {
  rival = (try puzzle.last_rival).sorted_by(tap => (tap.interval, tap.first))
  last = puzzle.strip.size
  described = rival.map(tap => "every {tap.interval} from {tap.first}")
  fewer = if rival.size < puzzle.taps.size { ", with fewer taps" } else { "" }
  taps = if rival.is_empty() { "no drops at all" } else { listed(described) }
  verdict = if has_drop(rival, last) {
    "That would put a mark in second {last}, which is empty."
  } else {
    "That can't explain the mark in second {last}."
  }

  "Without its last second, the strip would have another explanation{fewer}: {taps}. {verdict}"
}
