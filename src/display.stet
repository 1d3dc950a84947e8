// Makes the text of a history or a log safe to print, and otherwise leaves it as it was written.
//
// `printf.replace_control_chars` and `unicode.format_table` won't do for that. They also replace
// U+10FE80 to U+10FEFF, which stand for bad bytes in a file's name, but are just characters here.
import unicode

// Replaces each control character, direction mark, U+2028 and U+2029 with U+FFFD.
pub fn safe(text: Str) -> Text {
  if text.bytes.all(byte => byte is ' '..='~') { return text }  // This is quicker, and usual.

  var shown = ""
  for char in text.chars {
    is_control = char.is_unsafe_to_print() and unicode.category(char) != :private_use
    shown.push_char(if is_control { '\u{fffd}' } else { char })
  }

  shown
}

// A line's number, its event, and what each side sent there.
pub type EventRow = [Text; 4]

// Lines up the rows, with the numbers to the right.
pub fn event_table(rows: [EventRow], indent: Str = "") -> Text {
  cells = rows.map(row => row.map(cell => safe(without_marks(cell))))
  widths = [0, 1, 2].map(at => cells.map(row => unicode.display_width(row[at])).max() else 0)
  var table = ""
  for row in cells {
    number = unicode.pad_start(row[0], widths[0])
    (event, other) = (unicode.pad_end(row[1], widths[1]), unicode.pad_end(row[2], widths[2]))
    table.add("{indent}{number}  {event}  {other}  {row[3]}\n")
  }

  table
}

// These marks are common in Hebrew and Arabic text, so a table just leaves them out.
fn without_marks(cell: Str) -> Text {
  if cell.is_ascii() { return cell }
  cell.replace("\u{61c}", "").replace("\u{200e}", "").replace("\u{200f}", "")
}
