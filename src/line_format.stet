// The rules for a line of either file, a history or a log: where it ends, how it's numbered,
// whether it's skipped and how it writes a price.
import ./history { Price }

// `label` comes before a line's number in a message.
pub table File | label: Str {
  history      | "line"
  log          | "log line"
}

// What's wrong with a line, as the code that reads its words sees it.
pub data Malformed { problem: Text }

pub data BadLine { file: File, number: Int, problem: Text }

// Gives `read` the number and the text of each line, and fails with a BadLine at the first that's
// malformed. Blank lines and comments are skipped, but they count in the numbers.
pub fn each_line(file: File, contents: [u8], read: fn(Int, Str) fails Malformed) {
  var number = 0
  for line in (contents.strip_prefix("\u{feff}") else contents).split('\n') {
    number += 1
    {
      if text_of(line) is some(text) { read(number, text) }
    } catch e {
      fail BadLine { file, number, problem: e.problem }
    }
  }
}

// Only a line feed ends a line, so this reads one as far as any carriage return. Returns none if
// it's blank, or begins with #.
fn text_of(line: [u8]) -> Str? {
  whole = line.utf8() else fail Malformed { problem: "this isn't UTF-8 text" }
  (text, after_return) = whole.cut('\r')

  // This comes before comments are skipped, since one could hide the rest of the file.
  if after_return is some(rest) and not rest.is_blank() {
    fail Malformed { problem: "text follows a carriage return: end each line with a line feed" }
  }

  if text.is_blank() or text.trim_start().starts_with("#") { none } else { text }
}

pub fn parse_price(word: Str) -> Price {
  if word.is_empty() or not word.bytes.all(byte => byte.is_digit()) {
    fail Malformed { problem: "{word} isn't a price: write digits alone, as in 250000" }
  }

  word.parse_digits(10)
    else fail Malformed { problem: "{word} is too large: the highest price is {Int.max_value()}" }
}
