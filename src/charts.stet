// Draws a strip of seconds, with a row under it for each tap. A long strip wraps like text.
import markup
import ./layouts { Layout }
import ./pages { Page, drop, gray, ink, label, line_color, margin, pale_water, water }
import ./strips { Cell }

// What a tap's row shows in one second.
pub type Drop = dry | shared | own | hidden

pub data Row { name: Text, color: Text, drops: List<Drop> }

const min_cell_width = 21
const max_cell_width = 40
const names_width = 68
const numbers_height = 22
const bucket_height = 34
const gap = 8

// The part of the strip that's on one line: `count` cells from the index `start`.
type Line { start: Int, count: Int, cell_width: Int, row_height: Int }

fn Line.left(self, at: Int) -> Int { margin + names_width + (at - @start) * @cell_width }

fn Line.middle(self, at: Int) -> Int { @left(at) + @cell_width / 2 }

// The lines are about equally long, and break at a multiple of 5, which is easier to count from.
fn lines_for(length: Size, layout: Layout) -> List<Line> {
  room = layout.text_width - names_width
  max_columns = room / min_cell_width / 5 * 5
  line_count = length.ceil_div(max_columns)
  columns = if line_count == 1 { length } else { length.ceil_div(line_count).round_up(5) }
  cell_width = min(room / columns, max_cell_width)
  List.filled_by(line_count, i => Line {
    start: i * columns,
    count: min(columns, length - i * columns),
    cell_width,
    row_height: layout.row_height,
  })
}

pub fn draw(edit page: Page, strip: [Cell], rows: [Row]) {
  require not strip.is_empty()

  for line in lines_for(strip.size, page.layout) {
    page.add(numbers(line, page.y))
    page.y += numbers_height
    page.add(bucket_row(strip, line, page.y))
    page.y += bucket_height + gap
    for row in rows {
      page.add(tap_row(row, strip, line, page.y))
      page.y += line.row_height
    }

    page.y += gap
  }
}

fn numbers(line: Line, top: Int) -> Html {
  var shapes = List<Html>()
  for at in line.start..line.start + line.count {
    shapes.push("<text x='{line.middle(at)}' y='{top + 13}'>{at + 1}</text>")
  }

  name = label(margin, top + 13, "Second", size: 11, color: gray)
  "{name}<g class='seconds' font-size='10' text-anchor='middle' fill='{gray}'>{shapes}</g>"
}

fn bucket_row(strip: [Cell], line: Line, top: Int) -> Html {
  middle = top + bucket_height / 2
  var shapes: List<Html> = [label(margin, middle + 5, "Bucket", is_bold: true)]
  var blots = List<Html>()  // These go last, so that no cell's border crosses them.
  for at in line.start..line.start + line.count {
    shapes.push(box(line, at, top, bucket_height, pale_water, gray))
    match strip[at] {
      :marked => shapes.push(drop(line.middle(at), middle, "mark", water, water))
      :blotted => blots.push(blot(line, at, middle))
      :empty => {}
    }
  }

  "<g class='bucket'>{shapes}{blots}</g>"
}

// Ink that covers one cell, and bulges above and below it by an amount that only looks random.
fn blot(line: Line, at: Int, middle: Int) -> Html {
  left = line.left(at)
  width = line.cell_width
  half = bucket_height / 2
  above = 2 + at * 7 % 5 * 2
  below = 2 + at * 5 % 7 * 2
  "<path class='blot' d='M{left} {middle - half}c{width / 3} 0 {width / 3} {-above} {width} 0v{2 * half}c{-width / 3} 0 {-width / 3} {below} {-width} 0z' fill='{ink}' stroke='{ink}' stroke-width='2' stroke-linejoin='round'/>"
}

fn tap_row(row: Row, strip: [Cell], line: Line, top: Int) -> Html {
  y = top + line.row_height / 2
  var shapes: List<Html> = [label(margin, y + 5, row.name, color: row.color, is_bold: true)]
  for at in line.start..line.start + line.count {
    fill = if strip[at] is :blotted { "#e3e6ea" } else { "white" }
    shapes.push(box(line, at, top, line.row_height, fill, line_color))
    shapes.push(symbol(row.drops[at], line.middle(at), y, row.color))
  }

  "<g class='tap'>{shapes}</g>"
}

// The kinds of drop differ in shape as well as color, so they survive a photocopier.
pub fn symbol(kind: Drop, x: Int, y: Int, color: Str) -> Html {
  match kind {
    :dry => ""
    :own => drop(x, y, "own", color, color)
    :shared => drop(x, y, "shared", "white", color)
    :hidden => "<circle class='hidden' cx='{x}' cy='{y}' r='3.5' fill='{color}'/>"
  }
}

fn box(line: Line, at: Int, top: Int, height: Int, fill: Str, outline: Str) -> Html {
  "<rect x='{line.left(at)}' y='{top}' width='{line.cell_width}' height='{height}' fill='{fill}' stroke='{outline}'/>"
}

test "the lines hold each second once, and stay inside the margins" {
  length = each(1..=120)
  layout = each(Layout.all)
  var next = 0
  for line in lines_for(length, layout) {
    expect line.start == next and line.count > 0 and line.cell_width >= 21
    next += line.count
    expect line.left(next) <= margin + layout.text_width
  }

  expect next == length
}

test "a strip has a mark for each marked second, and ink for each blotted one" {
  var page = Page.new("Title", "Subtitle")
  row = Row { name: "Tap A", color: "red", drops: [:own, :dry, :hidden, :dry, :shared] }
  draw(edit page, [:marked, :empty, :blotted, :blotted, :marked], [row])
  svg = page.svg()
  expect ["mark", "blot", "own", "shared", "hidden"].map(kind => svg.count("class='{kind}'"))
    == [2, 2, 1, 1, 1]
}
