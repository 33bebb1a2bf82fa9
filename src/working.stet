// The key's working, in words, for when the taps coincide or why they don't.
import ./clashes { Clash, find_clash }
import ./meetings {
  are_meetings, is_lowest_common_multiple, is_next_meeting, meetings, next_meeting, overlap,
}
import ./phrases { letter, listed }
import ./taps { Tap }

// Returns a paragraph for each tap that's brought in, and then the answer. The taps have to meet.
pub fn meeting(taps: [Tap], strip_length: Size) -> List<Text> {
  var paragraphs = List<Text>()
  for count in 1..taps.size {
    Joining { before, added, after } = join_next(taps, count)
    who = if count == 1 {
      "A drips"
    } else {
      "{listed(List.filled_by(count, i => letter(i)))} meet"
    }

    paragraphs.push(
      "{who} at {shortened(drops_through(before, after.first))} and so on. The first of these that"
        + " {letter(count)} shares is {after.first}. That happens again every {after.interval}"
        + " seconds, which is the lowest common multiple of {before.interval} and {added.interval}."
    )
  }

  Answer { all, repeats, next } = answer(taps, strip_length)
  sum = if repeats == 0 { "" } else { "{all.first} + {repeats} × {all.interval} = " }
  paragraphs
    + ["The strip ends at {strip_length}, so they next all drip together in second {sum}{next}."]
}

// When some of the taps meet, before and after one more is added to them.
type Joining { before: Tap, added: Tap, after: Tap }

// Adds the next tap to the first `count` of them.
fn join_next(taps: [Tap], count: Size) -> Joining {
  claim result.added == taps[count]
  claim are_meetings(result.before, taps[..count]) and are_meetings(result.after, taps[..count + 1])
  claim is_lowest_common_multiple(
    result.after.interval, result.before.interval, result.added.interval,
  )

  before = meetings(taps[..count]) else never_meet()
  after = overlap(before, taps[count]) else never_meet()
  Joining { before, added: taps[count], after }
}

// The next meeting, as a sum from the first one.
type Answer { all: Tap, repeats: Int, next: Int }

fn answer(taps: [Tap], strip_length: Size) -> Answer {
  claim are_meetings(result.all, taps)
  claim result.repeats >= 0
    and result.all.first + result.repeats * result.all.interval == result.next
  claim is_next_meeting(result.next, taps, strip_length)

  all = meetings(taps) else never_meet()
  next = next_meeting(taps, strip_length) else never_meet()
  Answer { all, repeats: (next - all.first) / all.interval, next }
}

fn never_meet() -> never { panic("the taps were said to meet") }

// Returns all of a tap's drops up to the second `last`, or its first three if that's more.
fn drops_through(tap: Tap, last: Int) -> List<Int> {
  claim result.size >= 3 and result[result.size - 1] + tap.interval > last
  claim every i in 0..result.size { result[i] == tap.first + i * tap.interval }

  count = max((last - tap.first) / tap.interval + 1, 3)
  List.filled_by(count, i => tap.first + i * tap.interval)
}

// Leaves out the middle of a long list.
fn shortened(seconds: [Int]) -> Text {
  words = seconds.map(second => "{second}")
  shown = if words.size > 8 { words[..3] + ["…", words[words.size - 1]] } else { words }
  shown.join(", ")
}

// Names two taps that never meet, and says why. The taps mustn't all meet.
pub fn no_meeting(taps: [Tap]) -> Text {
  Clash { a, b, factor } = find_clash(taps)
    else panic("by the Chinese remainder theorem, taps that never meet have a clash")

  "They never do, because {letter(a.index)} and {letter(b.index)} never meet. Their intervals,"
    + " {a.interval} and {b.interval}, are both multiples of {factor}. Divide a drop's second by"
    + " {factor}, and {letter(a.index)} always leaves a remainder of {a.remainder}, while"
    + " {letter(b.index)} always leaves {b.remainder}."
}
