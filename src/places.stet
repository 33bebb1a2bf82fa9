// Writes the two pages, and keeps the key out of the sheet's place: the file, pipe or terminal that
// the sheet went to.
//
// Two names can only be compared once their file exists. So the sheet is written first, and a place
// that's named twice never holds the answers.
import file_details
import io

// Where the sheet went. Only `write_sheet` makes one, so no key can be written before its sheet.
pub type SheetPlace {
  path: Path,

  // The file that the sheet replaced. A name such as /dev/stdout may still lead to that one, and a
  // key there would be lost.
  replaced: io.Stat?,
}

pub type KeyInSheetsPlace {}

// Saves the sheet, or prints it if `out` is none.
pub fn write_sheet(out: Path?, draw_sheet: fn() -> Text) -> SheetPlace {
  replaced = if out is some(path) { io.stat(path) } else { none }
  io.save_or_print(out, add => add(draw_sheet()))
  SheetPlace { path: out else "/dev/stdout", replaced }
}

// A key that's refused is never drawn.
pub fn write_key(path: Path, sheet: SheetPlace, draw_key: fn() -> Text) {
  if is_sheets_place(path, sheet) { fail KeyInSheetsPlace {} }
  key = draw_key()

  // save_or_print would print to these names too, but a closed pipe would then end the program
  // before it could report the missing key.
  if path.display() is "/dev/stdout" | "/dev/fd/1" {
    io.write_stdout(key)
  } else {
    io.save_or_print(path, add => add(key))
  }
}

pub fn is_sheets_place(path: Path, sheet: SheetPlace) -> Bool {
  file = io.stat(path) else return false
  [io.stat(sheet.path), sheet.replaced].any(
    other => other is some(stat) and stat.is_same_file(file)
  ) or are_one_terminal(path, sheet.path)
}

data Device { major: Int, minor: Int }

// These are Linux's numbers for /dev/tty, whatever link or descriptor it's reached by.
const dev_tty = Device { major: 5, minor: 0 }

// Whether one of these leads to /dev/tty, and the other to the terminal that it stands for.
// /dev/tty is a file of its own, so comparing files can't tell. This is false on a system that
// doesn't say which terminal that is.
fn are_one_terminal(first: Path, second: Path) -> Bool {
  (some(a), some(b)) = (device_at(first), device_at(second)) else return false
  if not [a, b].has(dev_tty) { return false }

  status = io.read("/proc/self/stat") catch io.Error { reason: :missing, .. } { return false }
  terminal_in(status) is some(own) and [a, b].has(own)
}

fn device_at(path: Path) -> Device? {
  file = try file_details.metadata(path, follow: true)
  if file.kind is :char_device { Device { major: file.major, minor: file.minor } } else { none }
}

// Reads the field tty_nr of proc(5). It's the fifth after the program's name, which is in
// parentheses and may hold any bytes. The major number is in the middle of the minor one's bits.
fn terminal_in(status: [u8]) -> Device? {
  fields = try status.cut_last(')').1
  number = try (try fields.words().get(4)).to_int()
  Device { major: (number >> 8) & 0xfff, minor: (number & 0xff) | ((number >> 12) & 0xfff00) }
}
