// The widths that a page can be laid out at. Units are pixels, at 96 to the inch.
//
// A page that's too tall is shrunk to fit. A key that would get too small that way is laid out
// wider instead, which makes it shorter: its lines hold more words and more seconds, and its rows
// are closer. A sheet always has the usual layout.

// No key prints below this percentage of its usual size.
pub const min_percent_size = 60

// The width of A4, less its margins.
pub const usual_text_width = 698

// The room between the margins. A page that has more than the usual is shrunk to fit.
pub type TextWidth = Int where it >= usual_text_width

// A key takes the first of these that's enough.
//
// An SVG can't wrap text, so a line is given `line_chars` characters. 88 fit on a usual one, even
// in a wide font, and the others are in proportion. `row_height` is for a tap's row under the
// strip.
pub table Layout | text_width: TextWidth | line_chars: Int | row_height: Int {
  usual          | usual_text_width      | 88              | 24
  wide           | 1013                  | 127             | 20  // just holds 45 seconds on a line
  widest         | 1226                  | 154             | 20  // any wider would print below 60%
}
