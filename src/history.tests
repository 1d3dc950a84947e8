import ./line_format { BadLine }

fn problem_in(text: Str) -> Text {
  _ = parse(text) catch e { return "{e.number}: {e.problem}" }
  "none"
}

test "each kind of event is written as it was read" {
  line = each(
    "save s1 ann 200000-320000 St Albans",
    "save s2 bo 0- Oakfield",
    "drop s1",
    "list L1 300000 Flat 2, 14 Elm Street, Oakfield",
    "reprice L1 9223372036854775807",
    "withdraw L1",
  )
  expect parse(line).map(parsed => parsed.event.line()) == [line]
}

test "a range may leave out either end" {
  expect parse_range("-5") == (0, 5)
  expect parse_range("5-") == (5, none)
  expect parse_range("-") == (0, none)
  expect parse_range("5-5") == (5, 5)
}

test "comments and blank lines are skipped, and keep their numbers" {
  expect parse("") == []
  expect parse("# May\r\n\r\n  drop \t s1\r\n") == [Line { number: 3, event: :drop("s1") }]
}

test "a bad line is refused with its number and what to write" {
  expect problem_in("\nsell L1") == "2: expected save, drop, list, reprice or withdraw"
  expect problem_in("save s1 ann 1-2") == "1: expected save SEARCH PERSON LOW-HIGH AREA"
  expect problem_in("withdraw L1 now") == "1: expected withdraw LISTING"
  expect problem_in("save s1 ann 5 Oak") == "1: 5 isn't a price range, such as 200000-250000"
  expect problem_in("save s1 ann 5-4 Oak") == "1: the range 5-4 ends below its start"

  price = each("-1", "250,000", "9223372036854775808k")
  expect problem_in("reprice L1 {price}")
    == "1: {price} isn't a price: write digits alone, as in 250000"
}

test "digits alone are a price up to the highest, and too large after it" (
  zeros: u8,
  start: Price,
  digits: [u8],
) {
  highest = "9223372036854775807"
  number = "{start}" + digits.map(digit => "{digit % 10}").join("")
  word = "0".repeat(zeros) + number
  bare = number.trim_start_chars("0")
  fits = (bare.size, bare) <= (highest.size, highest)
  expect problem_in("reprice L1 {word}")
    == if fits { "none" } else { "1: {word} is too large: the highest price is {highest}" }
}

test "any text is read or refused, without a panic" (verb: u8, rest: Text) {
  _ = problem_in(["", "save ", "list ", "reprice "][verb % 4] + rest)
}

test "a search with a gap in its range is refused" (low: Price?, top: Price, extra_digits: [u8]) {
  from = if low is some(price) { "{price}" } else { "" }
  to = "{top}" + extra_digits.map(digit => "{digit % 10}").join("")  // It may not fit in an Int.
  (before, after) = (each("", " "), each(" ", "\t", "  "))
  area = each(" Oak", " St Albans", " 75015", " 29 Palms", "\u{a0}Oak")
  expect parse("\nsave s ann {from}{before}-{after}{to}{area}") fails BadLine {
    file: :history,
    number: 2,
    ..,
  }
}

test "an area is read whole if it can't be a top price and another area" {
  (range, area) = each(
    ("5-9", "29 Palms"),
    ("0-9", "7 8"),
    ("5-", "75015"),
    ("5-", "75015 \u{a0}"),
    ("5-", "29-Palms North"),
    ("0-", "7th Ward"),
    ("0-", "Ward 7"),
    ("0-", "+7 Ward"),
    ("0-", "٧ Ward"),
  )
  line = "save s ann {range} {area}"
  expect parse(line).map(parsed => parsed.event.line()) == [line]
}

test "a comment after an area that's a number isn't blamed on the range" {
  expect problem_in("save s ann 5- 75015 # Paris").starts_with("1: an area can't have a #")
}

table Content | written: Str {
  empty       | ""
  spaces      | " \t\u{a0}"
  comment     | "# May"
  search      | "save s ann 0- Oak"
  listing     | "list L 5 1 Elm St, Oak"
}

table Ending | written: Str {
  lf         | "\n"
  cr_lf      | "\r\n"
  cr         | "\r"
}

data Row { is_indented: Bool, content: Content, ending: Ending }

test "whatever ends its lines, a history is read whole or refused" (rows: [Row]) {
  var text = "", events = List<(Int, Text)>()
  var number = 1, is_after_return = false, first_bad: Int? = none
  for row in rows {
    text.add("{if row.is_indented { " " } else { "" }}{row.content.written}{row.ending.written}")
    if row.content is :search | :listing { events.push((number, row.content.written)) }
    if is_after_return and row.content is not :empty | :spaces { first_bad = first_bad else number }
    is_after_return = row.ending == :cr
    if row.ending != :cr { number += 1 }
  }

  if first_bad is some(bad) {
    expect problem_in(text).starts_with("{bad}: text follows a carriage return")
  } else {
    expect parse(text).map(line => (line.number, line.event.line())) == events
  }
}

// Every character that a blank line may hold.
fn blanks() -> List<Text> {
  var found = List<Text>()
  for code in 0..0x10000 {
    char = Char.of(u32(code)) else continue
    if char != '\n' and "{char}".is_blank() { found.push("{char}") }
  }

  found
}

const blank_chars = blanks()

test "any line is read as if a carriage return and white space weren't after it" (picks: [u8]) {
  ending = "\r" + picks.map(pick => copy blank_chars[pick % blank_chars.size]).join("")
  for whole in ["save s a 5- 75015", "list L 5 1 Elm, Oak", "drop s", "reprice L 5", "withdraw L"] {
    // A line that's cut short has to be refused in the same words.
    for size in 0..=whole.size {
      line = whole[..size]
      expect problem_in("{line}{ending}") == problem_in(line)
      if problem_in(line) == "none" { expect parse("{line}{ending}") == parse(line) }
    }
  }
}
