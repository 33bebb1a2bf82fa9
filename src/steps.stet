// The steps by which a pupil can find a puzzle's taps, one at a time. A visible mark is open until
// a tap that's been found drips there.
import ./puzzles { Puzzle }
import ./rivals { fitting_taps }
import ./strips { seconds_of }
import ./taps { Tap }

// Which open mark settles a step's tap: the earliest, a later one, or none of them.
pub type Kind = at_earliest | at_later | trial

pub data Step {
  kind: Kind,
  mark: Int,
  choices: List<Tap>,  // all the fitting taps that drip at the mark, the quickest first
  tap: Tap,
}

pub fn steps(puzzle: Puzzle) -> List<Step> {
  fitting = fitting_taps(puzzle.strip, puzzle.limits)
  var open = seconds_of(puzzle.strip, :marked), taken = List<Step>()
  while not open.is_empty() {
    step = settled_step(open, fitting) else trial(open[0], fitting, puzzle.taps)
    open.retain(mark => not step.tap.drips_at(mark))
    taken.push(step)
  }

  taken
}

// Returns the step at the earliest open mark that settles a tap. This isn't given the puzzle's
// taps, so it knows no more than a pupil does.
fn settled_step(open: [Int], fitting: [Tap]) -> Step? {
  for at, mark in open {
    choices = dripping_at(fitting, mark)
    if choices.first_where(tap => choices.all(other => covers(tap, other, open))) is some(tap) {
      return Step { kind: if at == 0 { :at_earliest } else { :at_later }, mark, choices, tap }
    }
  }

  none
}

// Whether the tap makes every open mark that the other does.
fn covers(tap: Tap, other: Tap, open: [Int]) -> Bool {
  open.all(mark => tap.drips_at(mark) or not other.drips_at(mark))
}

fn trial(mark: Int, fitting: [Tap], answer: [Tap]) -> Step {
  tap = dripping_at(answer, mark).min_by(tap => tap.interval)
    else panic("a puzzle's taps make all of its marks")
  Step { kind: :trial, mark, choices: dripping_at(fitting, mark), tap }
}

fn dripping_at(taps: [Tap], mark: Int) -> List<Tap> { taps.filter(tap => tap.drips_at(mark)) }
