import ./helpers { pair, two_tap_puzzle }
import ./strips { Blot }

test "a row tells a tap's own drops from those that are shared or hidden" {
  drops = drops_of(two_tap_puzzle(pair, 16, Blot { first: 3, length: 3 }), 1)
  expect (drops[4], drops[9], drops[14]) == (Drop.hidden, Drop.shared, Drop.own)
  expect drops.count(kind => kind is :dry) == 13
}
