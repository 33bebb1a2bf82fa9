// A puzzle's code, such as 7-T4-MY: its seed, and then a part for each option that isn't at its
// default. Codes are on printed sheets, so neither their spelling nor these defaults may change.
import ./levels { Wanted }
import ./puzzles { Length }
import ./recipes { BadLimits, BlotLength, Meet, Recipe }
import ./taps { Interval, Limits, TapCount }

part proofs/codes

pub const default_taps = 3
pub const default_shortest = 3
pub const default_longest = 10
pub const default_blot = 0

pub data Code {
  seed: u64,
  taps: TapCount = default_taps,
  shortest: Interval = default_shortest,
  longest: Interval = default_longest,
  blot: BlotLength = default_blot,
  length: Length? = none,
  meet: Meet = :either,
  wanted: Wanted = :any,
}

pub Code is Shown {
  fn text(self) -> Text {
    claim result.bytes == spelled(self, 7)

    var text = "{@seed}"
    if @taps != default_taps { text.add("-T{@taps}") }
    if @shortest != default_shortest { text.add("-S{@shortest}") }
    if @longest != default_longest { text.add("-L{@longest}") }
    if @blot != default_blot { text.add("-B{@blot}") }
    if @length is some(least) { text.add("-N{least}") }
    if @meet is :yes { text.add("-MY") }
    if @meet is :no { text.add("-MN") }
    if @wanted is :easy { text.add("-D1") }
    if @wanted is :medium { text.add("-D2") }
    if @wanted is :hard { text.add("-D3") }
    text
  }
}

// Two codes that differ in their seed or in any option are never written alike.
pub proof fn are_written_apart(a: Code, b: Code) {
  claim if a.text() == b.text() { a == b }

  if spelled(a, 7) == spelled(b, 7) { same_parts(a, b, 7) }
}

pub Code is FromText {
  misfit = "has to be a code as it's printed on a sheet, such as 7 or 7-T4-MY"

  fn read(text: Str) -> Code? {
    claim if result is some(found) { found.text() == text.upper_ascii() }

    capitals = text.upper_ascii()
    parts = capitals.split('-').list()
    var code = Code { seed: try parts[0].to_u64() }
    for part in parts[1..] { code = try with_part(code, part) }

    // This refuses a part that's out of order, repeated, at its default or padded with zeros.
    if code.text() == capitals { code } else { none }
  }
}

fn with_part(code: Code, part: Str) -> Code? {
  if part == "MY" { return Code { ..code, meet: :yes } }
  if part == "MN" { return Code { ..code, meet: :no } }
  if part == "D1" { return Code { ..code, wanted: :easy } }
  if part == "D2" { return Code { ..code, wanted: :medium } }
  if part == "D3" { return Code { ..code, wanted: :hard } }

  letter = try part.get(0)
  number = try part.bytes[1..].parse_digits(10)
  match letter {
    'T' => Code { ..code, taps: try TapCount.of(number) }
    'S' => Code { ..code, shortest: try Interval.of(number) }
    'L' => Code { ..code, longest: try Interval.of(number) }
    'B' => Code { ..code, blot: try BlotLength.of(number) }
    'N' => Code { ..code, length: try Length.of(number) }
    else => none
  }
}

pub fn Code.recipe(self) -> Recipe {
  if @shortest > @longest { fail BadLimits.shortest_above_longest }
  limits = Limits { count: @taps, shortest: @shortest, longest: @longest }
  Recipe { seed: @seed, limits, blot: @blot, length: @length, meet: @meet, wanted: @wanted }
}
