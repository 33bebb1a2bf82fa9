// A puzzle's code, such as 7-T4-MY: its seed, and then a part for each option that isn't at its
// default. Codes are on printed sheets, so neither their spelling nor these defaults may change.
import ./puzzles { Length }
import ./recipes { BlotLength, Meet, Recipe }
import ./taps { Interval, Limits, TapCount }

pub const default_taps = 3
pub const default_shortest = 3
pub const default_longest = 10
pub const default_blot = 0

pub data Code {
  seed: u64,
  taps: TapCount = default_taps,
  shortest: Interval = default_shortest,
  longest: Interval = default_longest,
  blot: BlotLength = default_blot,
  length: Length? = none,
  meet: Meet = :either,
}

pub Code is Shown {
  fn text(self) -> Text {
    var text = "{@seed}"
    if @taps != default_taps { text.add("-T{@taps}") }
    if @shortest != default_shortest { text.add("-S{@shortest}") }
    if @longest != default_longest { text.add("-L{@longest}") }
    if @blot != default_blot { text.add("-B{@blot}") }
    if @length is some(least) { text.add("-N{least}") }
    if @meet is :yes { text.add("-MY") }
    if @meet is :no { text.add("-MN") }
    text
  }
}

pub fn Code.recipe(self) -> Recipe {
  require @shortest <= @longest

  limits = Limits { count: @taps, shortest: @shortest, longest: @longest }
  Recipe { seed: @seed, limits, blot: @blot, length: @length, meet: @meet }
}
