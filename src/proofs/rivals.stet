part of rivals

spec fn made_by(tap: Tap, marks: [Int]) -> Int { marks.count(mark => drips(tap, mark)) }

spec fn made_by_any(taps: [Tap], marks: [Int]) -> Int {
  marks.count(mark => any tap in taps { drips(tap, mark) })
}

// If each tap makes less than one part in `count` of the marks, it takes more than `count` of them
// to make all of the marks.
proof fn shares_add_up(taps: [Tap], marks: [Int], count: Int) {
  require count >= 0, every tap in taps { count * made_by(tap, marks) < marks.size }
  decreases taps.size
  claim count * made_by_any(taps, marks) <= taps.size * (marks.size - 1)

  if taps.size > 0 {
    shares_add_up(taps[1..], marks, count)
    one_more_tap(taps, marks)
  }
}

// A tap adds no more marks to the others' than it makes.
proof fn one_more_tap(taps: [Tap], marks: [Int]) {
  require taps.size > 0
  decreases marks.size
  claim made_by_any(taps, marks) <= made_by(taps[0], marks) + made_by_any(taps[1..], marks)

  if marks.size > 0 { one_more_tap(taps, marks[..marks.size - 1]) }
}
