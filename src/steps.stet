// The steps by which a pupil can find a puzzle's taps, one at a time. A visible mark is open until
// a tap that's been found drips there.
import ./puzzles { Puzzle }
import ./rivals { fits, fitting_taps, is_solution }
import ./strips { Cell, is_rising, seconds_of }
import ./taps { Limits, Tap, drips, is_in_order }

part proofs/steps

// Which open mark settles a step's tap: the earliest, a later one, or none of them.
pub type Kind = at_earliest | at_later | trial

pub data Step {
  kind: Kind,
  mark: Int,
  choices: List<Tap>,  // all the fitting taps that drip at the mark, the quickest first
  tap: Tap,
}

spec fn is_open(mark: Int, strip: [Cell], earlier: [Step]) -> Bool {
  1 <= mark <= strip.size
    and strip[mark - 1] == :marked
    and every step in earlier { not drips(step.tap, mark) }
}

// Whether this open mark settles the tap. That depends only on the sheet and the earlier steps.
spec fn settles(mark: Int, tap: Tap, strip: [Cell], limits: Limits, earlier: [Step]) -> Bool {
  is_open(mark, strip, earlier)
    and fits(tap, strip, limits)
    and drips(tap, mark)
    and every other: Tap {
      every second: Int {
        if fits(other, strip, limits)
            and drips(other, mark)
            and is_open(second, strip, earlier)
            and drips(other, second) {
          drips(tap, second)
        }
      }
    }
}

// Whether this is the step that README.md says comes after the earlier ones.
spec fn is_next_step(step: Step, puzzle: Puzzle, earlier: [Step]) -> Bool {
  Step { kind, mark, choices, tap } = step
  (strip, limits) = (puzzle.strip, puzzle.limits)
  is_earliest = every second in 1..mark { not is_open(second, strip, earlier) }
  is_open(mark, strip, earlier)
    and drips(tap, mark)
    and is_in_order(choices)
    and (every other: Tap {
      choices.has(other) == (fits(other, strip, limits) and drips(other, mark))
    })
    and if kind is :trial {
      is_earliest
        and (every second: Int {
          every other: Tap { not settles(second, other, strip, limits, earlier) }
        })
        and every other in puzzle.taps {
          if drips(other, mark) { tap.interval <= other.interval }
        }
    } else {
      settles(mark, tap, strip, limits, earlier)
        and is_earliest == (kind is :at_earliest)
        and every second in 1..mark {
          every other: Tap { not settles(second, other, strip, limits, earlier) }
        }
    }
}

pub fn steps(puzzle: Puzzle) -> List<Step> {
  claim every at in 0..result.size { is_next_step(result[at], puzzle, result[..at]) }

  // The steps find exactly the puzzle's taps, each once.
  claim every step in result { puzzle.taps.has(step.tap) }
  claim every tap in puzzle.taps {
    any step in result { step.tap == tap }
  }

  claim result.all_distinct(step => step.tap)

  fitting = fitting_taps(puzzle.strip, puzzle.limits)
  var open = seconds_of(puzzle.strip, :marked), taken = List<Step>()
  while not open.is_empty() {
    invariant is_rising(open)
    invariant every mark: Int { open.has(mark) == is_open(mark, puzzle.strip, taken) }
    invariant every at in 0..taken.size { is_next_step(taken[at], puzzle, taken[..at]) }
    invariant every step in taken { puzzle.taps.has(step.tap) }
    invariant taken.all_distinct(step => step.tap)

    step = settled_step(open, fitting) else trial(open[0], fitting, puzzle.taps)
    prove every mark: Int {
      every tap: Tap {
        settles(mark, tap, puzzle.strip, puzzle.limits, taken)
          == (open.has(mark) and settles_among(mark, tap, open, fitting))
      }
    }

    prove is_open(open[0], puzzle.strip, taken)
    prove is_next_step(step, puzzle, taken)
    prove if step.kind is not :trial { puzzle.taps.has(step.tap) } by {
      settled_tap_is_right(puzzle, taken, step.mark, step.tap)
    }

    open.retain(mark => not step.tap.drips_at(mark))
    taken.push(step)
  }

  taken
}

// This is `settles` again, for lists of the open marks and the fitting taps.
spec fn settles_among(mark: Int, tap: Tap, open: [Int], fitting: [Tap]) -> Bool {
  fitting.has(tap) and drips(tap, mark) and every other in fitting {
    every second in open {
      if drips(other, mark) and drips(other, second) { drips(tap, second) }
    }
  }
}

// Returns the step at the earliest open mark that settles a tap. This isn't given the puzzle's
// taps, so it knows no more than a pupil does.
fn settled_step(open: [Int], fitting: [Tap]) -> Step? {
  proved require is_rising(open)
  claim every mark in open {
    every tap in fitting {
      if settles_among(mark, tap, open, fitting) { result is some(step) and step.mark <= mark }
    }
  }

  claim if result is some(step) {
    open.has(step.mark)
      and settles_among(step.mark, step.tap, open, fitting)
      and step.choices == dripping_at(fitting, step.mark)
      and step.kind == if step.mark == open[0] { :at_earliest } else { :at_later }
  }

  for at, mark in open {
    invariant every passed in open[..at] {
      every tap in fitting { not settles_among(passed, tap, open, fitting) }
    }

    choices = dripping_at(fitting, mark)
    if choices.first_where(tap => choices.all(other => covers(tap, other, open))) is some(tap) {
      return Step { kind: if at == 0 { :at_earliest } else { :at_later }, mark, choices, tap }
    }
  }

  none
}

// Whether the tap makes every open mark that the other does.
fn covers(tap: Tap, other: Tap, open: [Int]) -> Bool {
  open.all(mark => tap.drips_at(mark) or not other.drips_at(mark))
}

fn trial(mark: Int, fitting: [Tap], answer: [Tap]) -> Step {
  tap = dripping_at(answer, mark).min_by(tap => tap.interval)
    else panic("a puzzle's taps make all of its marks")
  Step { kind: :trial, mark, choices: dripping_at(fitting, mark), tap }
}

fn dripping_at(taps: [Tap], mark: Int) -> List<Tap> { taps.filter(tap => tap.drips_at(mark)) }
