// How the commands read a history and a log, and what they refuse.
import server/scenarios { CommandResult, run_command }
import ../main { elm_street, may, refusal, run_audit, with_tool }

// Runs any one of the commands that read a history.
fn run_on(text: [u8]) -> CommandResult {
  run_command(each("notices -", "notices - --older", "compare -", "audit - elm"), input: text)
}

// ---- Files that are missing, empty or bad ----

test "a history that can't be read is refused, before any notice" with scenarios {
  with_tool(() => {
    expect run_command("notices gone") == refusal(`"gone": no such file or folder`)
    expect run_command("notices -", input: [0xff]) == refusal("line 1: this isn't UTF-8 text")
    expect run_command("notices -", input: "\ndrop") == refusal("line 2: expected drop SEARCH")
    expect run_command("notices -", input: "{elm_street}withdraw L1")
      == refusal("line 18: L1 isn't listed")
  })
}

test "a comparison of a bad history prints nothing but the line" with scenarios {
  with_tool(() => {
    expect run_command("compare - --fault eager", input: "{elm_street}list L9 5 nowhere")
      == refusal("line 18: an address ends with a comma and its area")
  })
}

test "a history with no events is refused" with scenarios {
  text = each("", "# Exported in May\n\n", "\u{feff}", " \r\n\u{a0}")
  with_tool(() => { expect run_on(text) == refusal("the history has no events") })
}

test "an audit's log may be empty, but its history needs an event" with scenarios {
  with_tool(() => {
    expect run_audit("save s1 ann - Oak", "").stdout.ends_with("The log agrees over 1 event.\n")
    scenarios.write_file("history.txt", "")
    expect run_command("audit history.txt -") == refusal("the history has no events")
  })
}

test "a bad log is refused with its own line's number" with scenarios {
  text = """
    save s1 ann 200000-320000 Oakfield
    list L1 300000 14 Elm St, Oakfield
    reprice L1 290000
    reprice L1 280000

    """
  no_event = """
    line 3: ann, new home at 300000

    line 1: ann, new home at 300000
    line 4: ann, bargain at 290000

    """
  comment = "line 2: ann, new home at 300000\nline 3: ann, price cut at 290000 # bounced\n"
  with_tool(() => {
    expect run_audit("# May\n{text}", no_event)
      == refusal("log line 3: the history has no event on line 1")
    expect run_audit(text, comment)
      == refusal("log line 2: expected line NUMBER: PERSON, KIND at PRICE")
    expect run_command("audit elm gone") == refusal(`"gone": no such file or folder`)
  })
}

test "two dashes are refused, and a bad history is refused before its log" with scenarios {
  with_tool(() => {
    expect run_command("audit - -", input: may)
      == refusal("the history and the log can't both be standard input")
    expect run_audit("{may}drop s3", "nonsense") == refusal("line 7: s3 isn't saved")
    expect run_command("audit history gone") == refusal("line 7: s3 isn't saved")
  })
}

// ---- Bytes and line endings ----

test "a line that isn't UTF-8 is refused with its number, even if it's a comment" with scenarios {
  latin_1 = concat([each("list L1 300000 1 Caf", "# Caf"), [0xe9], " Row, Oakfield\n"])
  with_tool(() => {
    expect run_on(concat(["save s1 ann - Oakfield\n", latin_1]))
      == refusal("line 2: this isn't UTF-8 text")
  })
}

type Row = comment([u8]) | search(name: [u8]) | bad_drop([u8])

// Returns the line, with the drawn bytes as part of one word.
fn Row.line(self, number: Int) -> List<u8> {
  (before, bytes, after) = match self {
    :comment(bytes) => ("# ", bytes, "")
    :search(name) => ("save s{number} a", name, " - Oak")
    :bad_drop(bytes) => ("drop s1 s", bytes, "")
  }

  concat([before, bytes.filter(byte => not byte.is_space()), after, "\n"])
}

test "whatever its bytes, a history is refused at its first malformed line, or read" (rows: [Row])
    with scenarios {
  var text = copy "save s1 ann - Oak\n".bytes, problems = List<Text>()
  for at, row in rows {
    number = at + 2
    line = row.line(number)
    text.extend(line)
    if line.utf8() is none { problems.push("line {number}: this isn't UTF-8 text") }
    if row is :bad_drop(_) { problems.push("line {number}: expected drop SEARCH") }
  }

  expected = if problems is [first, ..] { refusal(first) } else { CommandResult {} }
  with_tool(() => { expect run_command("notices -", input: text) == expected })
}

test "lines that end in a carriage return alone are refused" with scenarios {
  search = "save s1 ann 200000-320000 Oakfield"
  listing = "list L1 300000 14 Elm Street, Oakfield"
  problem = "text follows a carriage return: end each line with a line feed"
  with_tool(() => {
    expect run_on("# May\r{search}\r{listing}\r") == refusal("line 1: {problem}")
    expect run_on("{search}\r\n{listing}\rreprice L1 290000\r\n") == refusal("line 2: {problem}")
  })
}

test "a carriage return before white space, and a # before the area, are read" with scenarios {
  text = "save s1 ann 200000-320000 Oakfield\r\n"
    + "  # two flats, #12 and #13\r\n"
    + "list L1 300000 14 Elm St #12, Oakfield\r\n"
    + "list L2 300000 14 Elm St # 13, Oakfield\r \r\n"
    + "reprice L1 290000\r"
  expected = """
    line 3: ann, new home at 300000
    line 4: ann, new home at 300000
    line 5: ann, price cut at 290000

    """
  with_tool(() => {
    expect run_command("notices -", input: text) == CommandResult { stdout: expected }
  })
}

test "every kind of line may end in a carriage return and a no-break space" with scenarios {
  text = """
    save s1 ann -320000 Oakfield
    list L1 300000 14 Elm St, Oakfield
    reprice L1 290000
    withdraw L1
    list L1 280000 14 Elm Street, Oakfield
    drop s1
    reprice L1 270000

    """
  expected = """
    line 2: ann, new home at 300000
    line 3: ann, price cut at 290000
    line 5: ann, relisting at 280000

    """
  with_tool(() => {
    expect run_command("notices -", input: text.replace("\n", "\r\u{a0}\n"))
      == CommandResult { stdout: expected }
  })
}

test "a history and its log may each begin with a byte order mark" with scenarios {
  text = "\u{feff}# May\r\nsave s1 ann 0-320000 Oakfield\r\nlist L1 300000 14 Elm St, Oakfield\r\n"
    + "\r\nwithdraw L1\r\nlist L2 290000 14 Elm St, Oakfield"
  log = "\u{feff}line 5: ann, price cut at 280000\r\n\r\nline 3: ann, new home at 300000\r\n"
  expected = """
    line 5: ann, not news
      line  event                               log                  indexed
         2  save s1 ann 0-320000 Oakfield       -                    -
         3  list L1 300000 14 Elm St, Oakfield  new home at 300000   new home at 300000
         5  withdraw L1                         price cut at 280000  -

    line 6: ann, knock-on
      line  event                               log                  indexed
         2  save s1 ann 0-320000 Oakfield       -                    -
         3  list L1 300000 14 Elm St, Oakfield  new home at 300000   new home at 300000
         5  withdraw L1                         price cut at 280000  -
         6  list L2 290000 14 Elm St, Oakfield  -                    relisting at 290000

    cause     findings  people
    knock-on         1       1
    not news         1       1

                log  indexed  missing  extra
    new home      1        1        0      0
    price cut     1        0        1      0
    relisting     0        1        0      1
    price rise    0        0        0      0
    The log differs on 2 notices over 4 events.

    """
  with_tool(() => {
    expect run_audit(text, log) == CommandResult { exit_code: 1, stdout: expected }
  })
}

test "a byte order mark after the start of a log is part of its line" with scenarios {
  text = """
    save s1 ann 0-320000 Oakfield
    list L1 300000 14 Elm St, Oakfield
    withdraw L1
    list L2 290000 14 Elm St, Oakfield

    """
  log = "\u{feff}# May\r\n\r\n\u{feff}line 2: ann, new home at 300000\r\n"
  with_tool(() => {
    scenarios.write_file("history", text)
    expect run_command("audit history -", input: log)
      == refusal("log line 3: expected line NUMBER: PERSON, KIND at PRICE")
  })
}

// ---- Slips in a line ----

test "a comment after an event is refused" with scenarios {
  (search, listing) =
    ("save s1 ann 200000-320000 Oakfield", "list L1 300000 14 Elm Street, Oakfield")
  problem = "an area can't have a #: put a comment on a line of its own"
  with_tool(() => {
    expect run_on("# Ann's searches\n{search} # near the school\n{listing}\n")
      == refusal("line 2: {problem}")
    expect run_on("{search}\n{listing}\nlist L2 250000 9 Mill Lane, Oakfield#cheap\n")
      == refusal("line 3: {problem}")
  })
}

test "a space after a range's hyphen is refused" with scenarios {
  text = """
    save s1 bo -320000 Oakfield
    save s2 ann 200000- 320000 Oakfield
    list L1 300000 14 Elm Street, Oakfield

    """
  advice = "write 200000-320000, or 320000-Oakfield if that's the area"
  with_tool(() => {
    expect run_on(text) == refusal("line 2: the range 200000- 320000 has a space in it: {advice}")
  })
}

test "an area may still begin with a number" with scenarios {
  text = """
    save s1 ann 200000- 75015
    save s2 bo 200000-400000 29 Palms
    save s3 cy 200000- 29-Palms
    save s4 dee - 7th Ward
    list L1 300000 3 Rue Blomet, 75015
    list L2 350000 8 Mesa Dr, 29 Palms
    list L3 150000 2 Oak St, 7th Ward

    """
  expected = """
    line 5: ann, new home at 300000
    line 6: bo, new home at 350000
    line 6: cy, new home at 350000
    line 7: dee, new home at 150000

    """
  with_tool(() => {
    expect run_command("notices -", input: text) == CommandResult { stdout: expected }
  })
}

test "the slips that README.md warns of are read as it says" with scenarios {
  first = "line 2: ann, new home at"
  listing = "list L1 300000 14 Elm St, Oakfield"
  (slip, sent) = each(
    ("list L1 14 Elm St, Oakfield\nreprice L1 290000", "{first} 14\n"),
    ("list L1 300 000 14 Elm St, Oakfield", "{first} 300\n"),
    ("save s2 bo -320 000 Oak\nlist L1 320 1 Elm St, 000 Oak", "line 3: bo, new home at 320\n"),
    (
      "save s2 bo 5- 320k Oak\nlist L1 900000 1 Elm St, 320k Oak",
      "line 3: bo, new home at 900000\n",
    ),
    ("list L1 300000 Flat 2, 14 Elm St\u{ff0c}Oakfield", ""),
    ("{listing}reprice L1 290000", ""),
    ("{listing}\u{2028}reprice L1 290000", ""),
    ("{listing}, OX1 2AB", ""),
    ("{listing} OX1 2AB", ""),
    ("{listing}\nreprice L1 29", "{first} 300000\nline 3: ann, price cut at 29\n"),
    ("list L1 300000 14 Elm St, Oak\u{ad}field", ""),
    (
      "{listing}\nlist L2 300000 14 El\u{ad}m St, Oakfield",
      "{first} 300000\nline 3: ann, new home at 300000\n",
    ),
  )
  with_tool(() => {
    expect run_command("notices -", input: "save s1 ann -320000 Oakfield\n{slip}")
      == CommandResult { stdout: sent }
  })
}

test "a price that's too large is called that, wherever it is" with scenarios {
  price = "9223372036854775808"
  problem = "{price} is too large: the highest price is 9223372036854775807"
  line = each(
    "list L1 {price} 14 Elm St, Oakfield",
    "reprice L1 {price}",
    "save s2 bo {price}- Oakfield",
    "save s2 bo 5-{price} Oakfield",
  )
  with_tool(() => {
    expect run_command("notices -", input: "save s1 ann -9223372036854775807 Oakfield\n{line}\n")
      == refusal("line 2: {problem}")
    expect run_audit(may, "line 3: ann, new home at {price}") == refusal("log line 1: {problem}")
  })
}
