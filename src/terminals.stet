// Tells which terminal /dev/tty stands for. It's a file of its own, so comparing files can't.
import file_details
import io

data Device { major: Int, minor: Int }

// These are Linux's numbers for /dev/tty, whatever link or descriptor it's reached by.
const dev_tty = Device { major: 5, minor: 0 }

// Whether one of these leads to /dev/tty, and the other to the terminal that it stands for. That's
// false on a system that doesn't say which terminal that is.
pub fn are_aliases(first: Path, second: Path) -> Bool {
  (some(a), some(b)) = (device_at(first), device_at(second)) else return false
  if not [a, b].has(dev_tty) { return false }

  status = io.read("/proc/self/stat") catch io.Error { reason: :missing, .. } { return false }
  terminal_in(status) is some(own) and [a, b].has(own)
}

fn device_at(path: Path) -> Device? {
  file = try file_details.metadata(path, follow: true)
  if file.kind is :char_device { Device { major: file.major, minor: file.minor } } else { none }
}

// Reads the field tty_nr of proc(5). It's the fifth after the program's name, which is in
// parentheses and may hold any bytes. The major number is in the middle of the minor one's bits.
fn terminal_in(status: [u8]) -> Device? {
  fields = try status.cut_last(')').1
  number = try (try fields.words().get(4)).to_int()
  Device { major: (number >> 8) & 0xfff, minor: (number & 0xff) | ((number >> 12) & 0xfff00) }
}
