import ./meetings { meetings }
import ./taps { Limits }

const allowed = Limits { count: 2, shortest: 2, longest: 30 }.allowed_taps()

test "any two taps that a puzzle can have clash just when they never meet" {
  for at, a in allowed {
    for b in allowed[at..] {
      expect (find_clash([a, b]) is none) == (meetings([a, b]) is not none)
    }
  }
}

test "three taps clash just when they never all meet" {
  // Each two of these intervals have a common factor, which the third may lack.
  sharing = allowed.filter(tap => [4, 6, 10, 15].has(tap.interval))
  for a in sharing {
    for b in sharing {
      for c in sharing {
        expect (find_clash([a, b, c]) is none) == (meetings([a, b, c]) is not none)
      }
    }
  }
}
