// The key's working, in words, for when the taps coincide or why they don't.
import ./clashes { Clash, find_clash }
import ./meetings { meetings, next_meeting }
import ./sheets { letter }
import ./taps { Tap }

// Returns a paragraph for each tap that's brought in, and then the answer. The taps have to meet.
pub fn meeting(taps: [Tap], strip_length: Size) -> List<Text> {
  var steps = List<Text>()
  for count in 1..taps.size {
    before = meeting_of(taps[..count])
    after = meeting_of(taps[..count + 1])
    who = if count == 1 {
      "A drips"
    } else {
      "{listed(List.filled_by(count, i => letter(i)))} meet"
    }

    steps.push(
      "{who} at {drops_through(before, after.first)} The first of these that {letter(count)} shares"
        + " is {after.first}. That happens again every {after.interval} seconds, which is the lowest"
        + " common multiple of {before.interval} and {taps[count].interval}."
    )
  }

  all = meeting_of(taps)
  next = next_meeting(taps, strip_length) else panic("the taps were said to meet")
  repeats = (next - all.first) / all.interval
  sum = if repeats == 0 { "" } else { "{all.first} + {repeats} × {all.interval} = " }
  steps
    + ["The strip ends at {strip_length}, so they next all drip together in second {sum}{next}."]
}

fn meeting_of(taps: [Tap]) -> Tap { meetings(taps) else panic("the taps were said to meet") }

// Lists at least three of a tap's drops, as far as `last`, and leaves out the middle of a long
// list.
fn drops_through(tap: Tap, last: Int) -> Text {
  count = max((last - tap.first) / tap.interval + 1, 3)
  drops = List.filled_by(count, i => "{tap.first + i * tap.interval}")
  shown = if count > 8 { drops[..3] + ["…", drops[count - 1]] } else { drops }
  "{shown.join(", ")} and so on."
}

// Names two taps that never meet, and says why. The taps mustn't all meet.
pub fn no_meeting(taps: [Tap]) -> Text {
  Clash { a, b, factor } = find_clash(taps)
    else panic("by the Chinese remainder theorem, taps that never meet have a clash")

  "They never do, because {letter(a.index)} and {letter(b.index)} never meet. Their intervals,"
    + " {a.interval} and {b.interval}, are both multiples of {factor}. Divide a drop's second by"
    + " {factor}, and {letter(a.index)} always leaves a remainder of {a.remainder}, while"
    + " {letter(b.index)} always leaves {b.remainder}."
}

// Joins the items as in "a, b and c".
pub fn listed(items: [Text]) -> Text {
  if items.size <= 1 { return items.join("") }
  "{items[..items.size - 1].join(", ")} and {items[items.size - 1]}"
}
