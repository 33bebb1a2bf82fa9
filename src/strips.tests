const pair = [Tap { interval: 3, first: 1 }, Tap { interval: 4, first: 4 }]

fn shown(strip: [Cell]) -> Text {
  strip
    .map(cell => match cell {
      :marked => "o"
      :empty => "."
      :blotted => "#"
    })
    .join("")
}

test "a second has one mark, however many drops fall in it" {
  expect shown(record(pair, 13, no_blot)) == "o..o..oo.o.oo"
}

test "a blot hides marks and gaps alike" {
  expect shown(record(pair, 13, Blot { first: 6, length: 3 })) == "o..o.###.o.oo"
}

test "a tap's own drops leave out those that are shared or blotted" {
  strip = record(pair, 13, Blot { first: 6, length: 3 })
  expect own_drops(pair, 0, strip) == [1, 10, 13]
  expect own_drops(pair, 1, strip) == [12]
}
