import ./history { Line, Price }
import ./line_format { BadLine }

const ann = Notice { person: "ann", kind: :price_cut, price: 5 }

// The history has events on lines 2 and 4.
fn read(log: [u8]) -> List<List<Notice>> {
  lines = history.parse("# May\nlist L 9 1 Elm, Oak\n\nreprice L 5")
  parse(log, timeline.resolve(lines))
}

fn problem_in(log: [u8]) -> Text {
  _ = read(log) catch BadLine { file: :log, number, problem } { return "{number}: {problem}" }
  "none"
}

test "each notice goes to its event, in any order and however often" {
  bo = Notice { person: "bo", kind: :relisting, price: 0 }
  cut = "line 4: ann, price cut at 5\n"
  expect read("") == [[], []]
  expect read("{cut}line 2: bo, relisting at 0\n{cut}") == [[bo], [ann, ann]]
}

test "spacing, blank lines, comments and carriage returns are as in a history" {
  log = each(
    "  line  4:\tann,  price \t cut at 5 ",
    "# May\r\n\r\n \u{a0}\n\t# line 2: bo\nline 4: ann, price cut at 5\r\n",
    "line 4: ann, price cut at 5\r",
    "line 4: ann, price cut at 5\r \u{a0}\r\n",
    "\u{feff}line 04: ann, price cut at 005",
  )
  expect read(log) == [[], [ann]]
}

test "a notice is read as it was written, whatever the name" (
  name: Text,
  kind: Kind,
  price: Price,
) {
  for person in name.words().list() + ["a,b", "a,", ",", "#a", "at", "line", "4:", "\u{a0}"] {
    notice = Notice { person, kind, price }
    expect read("line 2: {notice.summary()}") == [[notice], []]
  }
}

test "a line of the wrong shape is refused" {
  line = each(
    "4: ann, price cut at 5",
    "Line 4: ann, price cut at 5",
    "line 4 ann, price cut at 5",
    "line 4 : ann, price cut at 5",
    "line 4:ann, price cut at 5",
    "line +4: ann, price cut at 5",
    "line : ann, price cut at 5",
    "line 99999999999999999999: ann, price cut at 5",
    "line 4: ann price cut at 5",
    "line 4: ann , price cut at 5",
    "line 4: , price cut at 5",
    "line 4: ann lee, price cut at 5",
    "line 4: ann, at 5",
    "line 4: ann, price cut at",
    "line 4: ann, price cut at 5 # bounced",
    "\u{feff}line 4: ann, price cut at 5",
  )
  expect problem_in("# May\n\n{line}") == "3: expected line NUMBER: PERSON, KIND at PRICE"
}

test "a bad kind or price is refused, and so is text that a history couldn't have" {
  expect problem_in("line 4: ann, bargain at 5")
    == "1: bargain isn't new home, price cut, relisting or price rise"
  expect problem_in("\n# May\rline 4: ann, price cut at 5")
    == "2: text follows a carriage return: end each line with a line feed"
  expect problem_in(concat(["\n# ", [0xff]])) == "2: this isn't UTF-8 text"

  price = each("-1", "250,000", "9223372036854775808k")
  expect problem_in("line 4: ann, price cut at {price}")
    == "1: {price} isn't a price: write digits alone, as in 250000"
}

test "a number that isn't an event's is refused" {
  number = each(0, 1, 3, 5)
  expect problem_in("line {number}: ann, price cut at 5")
    == "1: the history has no event on line {number}"
}

test "the first bad line is refused, whatever is wrong with it" {
  bad: List<List<u8>> = [[0xff], copy "nonsense".bytes, copy "line 1: ann, new home at 5".bytes]
  log = concat(["line 2: ann, new home at 9\n", bad[each(0..3)], "\n", bad[each(0..3)]])
  expect read(log) fails BadLine { file: :log, number: 2, .. }
}

test "any bytes are read or refused, without a panic" (start: u8, rest: [u8]) {
  _ = problem_in(concat([["", "line ", "line 2: ", "line 2: a, new home at "][start % 4], rest]))
}
