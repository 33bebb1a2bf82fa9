// The strip of seconds, as the solver sees it.
import ./taps { Tap, drips, has_drop }

// One second of a strip. A strip is a list of these, where second 1 is at index 0. A blotted cell
// doesn't record what it hides, so nothing that's drawn from a strip can give that away.
pub type Cell = marked | empty | blotted

// The seconds that are blotted out, which are none if the length is 0.
pub data Blot { first: Size, length: Size }

pub const no_blot = Blot { first: 0, length: 0 }

pub fn Blot.hides(self, second: Int) -> Bool { @first <= second < @first + @length }

// Whether these taps make exactly the marks that can be seen.
pub spec fn explains(taps: [Tap], strip: [Cell]) -> Bool {
  every at in 0..strip.size {
    strip[at] == :blotted or (strip[at] == :marked) == any tap in taps { drips(tap, at + 1) }
  }
}

// Whether the blot's seconds are blotted out, and no others are.
pub spec fn is_blotted_by(strip: [Cell], blot: Blot) -> Bool {
  every at in 0..strip.size {
    (strip[at] == :blotted) == (blot.first <= at + 1 < blot.first + blot.length)
  }
}

pub fn record(taps: [Tap], length: Size, blot: Blot) -> List<Cell> {
  claim result.size == length and explains(taps, result)
  claim is_blotted_by(result, blot)

  List.filled_by(length, at => {
    if blot.hides(at + 1) { :blotted } else if has_drop(taps, at + 1) { :marked } else { :empty }
  })
}

// Whether this second has a visible mark that only the tap at this index explains.
pub spec fn is_own_drop(taps: [Tap], index: Int, strip: [Cell], second: Int) -> Bool {
  1 <= second <= strip.size
    and strip[second - 1] == :marked
    and every i in 0..taps.size { drips(taps[i], second) == (i == index) }
}

// Returns the seconds of the visible marks that only the tap at this index explains.
pub fn own_drops(taps: [Tap], index: Size, strip: [Cell]) -> List<Int> {
  claim every second: Int {
    result.has(second) == is_own_drop(taps, index, strip, second)
  }

  claim is_rising(result)

  seconds_of(strip, :marked).filter(second => is_only_tap(taps, index, second))
}

fn is_only_tap(taps: [Tap], index: Size, second: Int) -> Bool {
  claim result == every i in 0..taps.size { drips(taps[i], second) == (i == index) }

  for i, tap in taps {
    if tap.drips_at(second) != (i == index) { return false }
  }

  true
}

pub spec fn is_rising(seconds: [Int]) -> Bool {
  every j in 0..seconds.size {
    every i in 0..j { seconds[i] < seconds[j] }
  }
}

// Returns the seconds whose cells are of this kind, in order.
pub fn seconds_of(strip: [Cell], kind: Cell) -> List<Int> {
  claim every second: Int {
    result.has(second) == (1 <= second <= strip.size and strip[second - 1] == kind)
  }

  claim is_rising(result)

  var seconds = List<Int>()
  for at, cell in strip {
    if cell == kind { seconds.push(at + 1) }
  }

  seconds
}
