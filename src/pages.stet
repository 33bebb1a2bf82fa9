// An SVG page that's filled from the top down. Units are pixels, at 96 to the inch.
import markup
import ./layouts { Layout, TextWidth, usual_text_width }

pub const margin = 48

pub const ink = "#1d2b3a"
pub const gray = "#5f6f80"
pub const line_color = "#aab7c4"
pub const water = "#1668b3"
pub const pale_water = "#e9f3fc"

// A page is A4.
const width = usual_text_width + 2 * margin
const height = 1123

// This has a browser fit the page to one side of its paper, whatever size that is.
const print_style: Html = "<style>@media print \{ svg:root \{ width: 100%; height: 100% } }</style>"

pub type Page {
  title: Text,
  pub readonly layout: Layout,
  shapes: List<Html> = [],
  pub y: Int = margin,  // the top of the space that's still free
}

pub fn Page.new(title: Str, subtitle: Str, layout: Layout = :usual) -> Page {
  var page = Page { title: "{title}: {subtitle}", layout }
  page.add(label(margin, margin + 26, title, size: 27, is_bold: true))
  page.add(label(margin, margin + 52, subtitle, size: 15, color: gray))
  page.y += 68
  page
}

pub fn Page.add(edit self, take shape: Html) { @shapes.push(shape) }

pub fn Page.heading(edit self, text: Str) {
  @add(label(margin, @y + 32, text, size: 17, color: water, is_bold: true))
  @y += 42
}

pub fn Page.paragraph(edit self, text: Str) {
  var lines = List<Html>()
  for line in wrapped(text, @layout.line_chars) {
    lines.push(label(margin, @y + 15, line))
    @y += 20
  }

  @add("<g class='paragraph'>{lines}</g>")
  @y += 6
}

fn wrapped(text: Str, line_chars: Int) -> List<Text> {
  var lines = List<Text>(), line = ""
  for word in text.words() {
    if not line.is_empty() and line.char_count() + 1 + word.char_count() > line_chars {
      lines.push(replace(edit line, ""))
    }

    if not line.is_empty() { line.push(' ') }
    line.add(word)
  }

  lines + [line]
}

// One line of text, whose baseline starts at (x, y).
pub fn label(
  x: Int,
  y: Int,
  text: Str,
  size: Int = 14,
  color: Str = ink,
  is_bold: Bool = false,
) -> Html {
  weight = if is_bold { "bold" } else { "normal" }
  "<text x='{x}' y='{y}' font-size='{size}' font-weight='{weight}' fill='{color}'>{text}</text>"
}

// A drop of water, 12 wide and 17 high, around the point (x, y).
pub fn drop(x: Int, y: Int, kind: Str, fill: Str, outline: Str) -> Html {
  "<path class='{kind}' d='M{x} {y - 9}c2 4 5.5 7 5.5 11a5.5 5.5 0 0 1 -11 0c0 -4 3.5 -7 5.5 -11z' fill='{fill}' stroke='{outline}' stroke-linejoin='round'/>"
}

// The part of the drawing that's scaled to fill the page. Its top is at 0.
type View { left: Int, width: Int, height: Int }

// Returns the view for a drawing that ends at `bottom`. One that's too big is shrunk and centered.
fn view_for(text_width: TextWidth, bottom: Int) -> View {
  // The whole drawing is in view, with its margins.
  claim result.left <= 0 and result.left + result.width >= text_width + 2 * margin
  claim result.height >= bottom + margin

  // The view has the page's shape, to within a pixel.
  claim (result.width * height - result.height * width).abs() < height

  // A drawing that fits is left as it is, and any other is shrunk just enough.
  claim if bottom + margin <= height and text_width == usual_text_width {
    result == View { left: 0, width, height }
  } else {
    result.height == bottom + margin or result.width == text_width + 2 * margin
  }

  drawn_width = text_width + 2 * margin
  view_height = max(bottom + margin, (drawn_width * height).ceil_div(width))
  view_width = view_height * width / height
  View { left: (drawn_width - view_width) / 2, width: view_width, height: view_height }
}

// How large the page prints, as a percentage of its usual size, rounded down.
pub fn Page.percent_size(self) -> Int { 100 * height / view_for(@layout.text_width, @y).height }

pub fn Page.svg(self) -> Text {
  view = view_for(@layout.text_width, @y)
  lines = @shapes.map(shape => on_own_line(shape))
  document: Html = """
    <svg xmlns='http://www.w3.org/2000/svg' width='{width}' height='{height}' viewBox='{view.left} 0 {view.width} {view.height}' font-family='Helvetica, Arial, sans-serif'>
    <title>{@title}</title>
    {print_style}
    <rect x='{view.left}' width='{view.width}' height='{view.height}' fill='white'/>
    {lines}</svg>

    """
  document.xml()
}

fn on_own_line(shape: Html) -> Html { "{shape}\n" }

test "a paragraph wraps between words" {
  full = "x".repeat(Layout.usual.line_chars - 2) + " y"
  expect wrapped(full, Layout.usual.line_chars) == [full]
  expect wrapped("{full} z", Layout.usual.line_chars) == [full, "z"]
}

test "a page is shrunk only when it's full, and stays A4" {
  (bottom, view) = each(
    (116, "0 0 794 1123"),
    (1075, "0 0 794 1123"),
    (1076, "0 0 794 1124"),
    (2198, "-397 0 1588 2246"),
  )

  var page = Page.new("Title", "Subtitle")
  page.y = bottom
  expect page.svg().contains("width='794' height='1123' viewBox='{view}'")
}

test "a wide page is shrunk to fit both ways, and is centered" {
  (layout, bottom, view, percent) = each(
    (Layout.wide, 116, "0 0 1109 1569", 71),
    (Layout.wide, 1823, "-106 0 1322 1871", 60),
    (Layout.wide, 1824, "-107 0 1323 1872", 59),
    (Layout.widest, 116, "0 0 1322 1870", 60),
  )

  var page = Page.new("Title", "Subtitle", layout)
  page.y = bottom
  expect page.svg().contains("width='794' height='1123' viewBox='{view}'")
  expect page.percent_size() == percent
}
