import ./guides
import ./helpers { pair, tap, two_tap_puzzle }
import ./phrases { listed }
import ./strips { Blot, no_blot }

test "the key numbers its answers as the sheet does, and explains a question that isn't asked" {
  meets = svg(two_tap_puzzle(pair, 16, Blot { first: 2, length: 3 }), Recipe { seed: 1 })
  expect meets.contains("2. Under the blot") and meets.contains("3. When they all drip together")
  expect not meets.contains("They never do")

  apart = svg(two_tap_puzzle([tap(4, 1), tap(6, 2)], 16, no_blot), Recipe { seed: 1 })
  expect apart.contains("They never do") and not apart.contains("When they all drip together")
}

test "the key gives the level and the steps, between the taps' rows and the next answer" {
  key = svg(two_tap_puzzle(pair, 16, Blot { first: 2, length: 3 }), Recipe { seed: 1 })
  parts = [
    "only this tap drips",
    ">How to find the taps<",
    ">This puzzle is easy.<",
    "A tap fits if",
    ">1. Mark 1: intervals 3 and 6 fit, and 3 covers the rest. Take every 3 from 1.<",
    ">2. Mark 5: only interval 5 fits. Take every 5 from 5.<",
    "2. Under the blot",
  ]

  expect parts.map(words => key.find_bytes(words) else panic("the key lacks a part")).is_sorted()
}

// More than any key says: each list is as long as it can be, and each number has the most digits.
fn wordiest() -> List<Section> {
  intervals = listed(List.filled_by(29, i => "{i + 2}"))
  step = "6. Mark 120: intervals {intervals} fit, and 30 covers the rest. Take every 30 from 30."
  blot = "The blot hides marks in seconds {listed(List.filled(30, "119"))}."

  big = 30.pow(6)
  working = "A, B, C, D and E meet at {List.filled(8, "{big}").join(", ")} and so on. The first of"
    + " these that F shares is {big}. That happens again every {big} seconds, which is the lowest"
    + " common multiple of {big} and 30."
  answer =
    "The strip ends at 120, so they next all drip together in second {big} + 120 × {big} = {big}."
  rival = "Without its last second, the strip would have another explanation, with fewer taps:"
    + " {listed(List.filled(6, "every 30 from 30"))}. That would put a mark in second 120, which is empty."

  terms = guides.paragraphs(two_tap_puzzle(pair, 16, no_blot))[1]
  parts: List<List<Text>> = [
    ["This puzzle is medium.", terms] + List.filled(6, step),
    [blot],
    List.filled(5, working) + [answer],
    [rival],
  ]

  parts.map(paragraphs => Section { heading: "Heading", paragraphs })
}

test "the tallest rows with the most words that a key could have are at 60% or more" {
  recipe = Recipe { seed: 7, taps: 6, longest: 30, blot: 30, length: 120, meet: :yes }
  key = Key { ..Key.new(recipe.make(), recipe), sections: wordiest() }
  expect key.fitted().percent_size() >= 60
}

test "a real key with every section says no more than the wordiest" {
  recipe = Recipe {
    seed: 1119,
    taps: 6,
    shortest: 2,
    longest: 30,
    blot: 30,
    length: 91,
    meet: :yes,
  }

  real = explanations.sections(recipe.make())
  most = wordiest()
  expect real.map(section => section.paragraphs.size)
    == most.map(section => section.paragraphs.size)
  for at, section in real {
    for i, paragraph in section.paragraphs { expect paragraph.size <= most[at].paragraphs[i].size }
  }
}

test "a key is widened only as far as it needs" {
  (text, text_width) = each(("7", 698), ("3-T6-L16-MY", 698), ("7-T6-L30-B30-N120-MY", 1013))
  recipe = Recipe.read(text) else panic("that's no code")
  page = Key.new(recipe.make(), recipe).fitted()
  expect page.layout.text_width == text_width and page.percent_size() >= 60
}
