// The two ways to write a recipe down: as its code, and as the command that's on the key. Both are
// on printed pages, so their spelling may never change.
part of recipes

// The puzzle's code, such as 7-T4-MY: its seed, and then a part for each option that isn't at its
// default.
pub fn Recipe.code(self) -> Text {
  claim result.bytes == spelled(self, 7)

  var text = "{@seed}"
  if @taps != defaults.taps { text.add("-T{@taps}") }
  if @shortest != defaults.shortest { text.add("-S{@shortest}") }
  if @longest != defaults.longest { text.add("-L{@longest}") }
  if @blot != defaults.blot { text.add("-B{@blot}") }
  if @length is some(least) { text.add("-N{least}") }
  if @meet is :yes { text.add("-MY") }
  if @meet is :no { text.add("-MN") }
  if @level is some(:easy) { text.add("-D1") }
  if @level is some(:medium) { text.add("-D2") }
  if @level is some(:hard) { text.add("-D3") }
  text
}

// --puzzle reads a recipe from its code.
pub Recipe is Shown {
  fn text(self) -> Text { @code() }
}

// Two recipes that differ in their seed or in any option never have the same code.
pub proof fn are_written_apart(a: Recipe, b: Recipe) {
  claim if a.code() == b.code() { a == b }

  if spelled(a, 7) == spelled(b, 7) { same_parts(a, b, 7) }
}

pub Recipe is FromText {
  misfit = "has to be a code as it's printed on a sheet, such as 7 or 7-T4-MY"

  fn read(text: Str) -> Recipe? {
    claim if result is some(found) { found.code() == text.upper_ascii() }

    capitals = text.upper_ascii()
    parts = capitals.split('-').list()
    var recipe = Recipe { seed: try parts[0].to_u64() }
    for part in parts[1..] { recipe = try with_part(recipe, part) }

    // This refuses a part that's out of order, repeated, at its default or padded with zeros.
    if recipe.code() == capitals { recipe } else { none }
  }
}

fn with_part(recipe: Recipe, part: Str) -> Recipe? {
  if part == "MY" { return Recipe { ..recipe, meet: :yes } }
  if part == "MN" { return Recipe { ..recipe, meet: :no } }
  if part == "D1" { return Recipe { ..recipe, level: :easy } }
  if part == "D2" { return Recipe { ..recipe, level: :medium } }
  if part == "D3" { return Recipe { ..recipe, level: :hard } }

  letter = try part.get(0)
  number = try part.bytes[1..].parse_digits(10)
  match letter {
    'T' => Recipe { ..recipe, taps: try TapCount.of(number) }
    'S' => Recipe { ..recipe, shortest: try Interval.of(number) }
    'L' => Recipe { ..recipe, longest: try Interval.of(number) }
    'B' => Recipe { ..recipe, blot: try BlotLength.of(number) }
    'N' => Recipe { ..recipe, length: try Length.of(number) }
    else => none
  }
}

// The command line that makes this recipe's puzzle again.
pub fn Recipe.command(self) -> Text {
  length = if @length is some(least) { " --length {least}" } else { "" }
  level = if @level is some(asked) { " --level {asked.name}" } else { "" }
  "drips --seed {@seed} --taps {@taps} --shortest {@shortest} --longest {@longest} --blot {@blot}"
    + "{length} --meet {@meet.name}{level}"
}
