// The report that `audit` prints. How it reads its two files is in reading.tests.
import server/scenarios { CommandResult, run_command }
import ../main { elm_street, may, refusal, run_audit, with_tool }

const elm_street_sent: Str = embed "../../examples/elm-street-sent.txt"

// ---- Findings and their causes ----

test "a log that agrees gets just the totals" with scenarios {
  log = "# Sent in May\r\nline 4: bo, price cut at 290000\r\n\r\n"
    + "  line  4:\tann, price cut at 290000\r\nline 3: ann, new home at 300000"
  expected = """
                log  indexed  missing  extra
    new home      1        1        0      0
    price cut     2        2        0      0
    relisting     0        0        0      0
    price rise    0        0        0      0
    The log agrees over 6 events.

    """
  with_tool(() => {
    expect run_audit(may, log) == CommandResult { stdout: expected }
    expect run_command("audit history -", input: log) == CommandResult { stdout: expected }
    expect run_command("audit - log", input: may) == CommandResult { stdout: expected }
  })
}

test "a skipped cut is unsent, and the later one only a knock-on" with scenarios {
  log = """
    line 3: ann, new home at 300000
    line 4: bo, price cut at 290000
    line 6: ann, price cut at 295000

    """
  expected = """
    line 4: ann, unsent
      line  event                               log                 indexed
         1  save s1 ann 200000-320000 Oakfield  -                   -
         3  list L1 300000 14 Elm St, Oakfield  new home at 300000  new home at 300000
         4  reprice L1 290000                   -                   price cut at 290000

    line 6: ann, knock-on
      line  event                               log                  indexed
         1  save s1 ann 200000-320000 Oakfield  -                    -
         3  list L1 300000 14 Elm St, Oakfield  new home at 300000   new home at 300000
         4  reprice L1 290000                   -                    price cut at 290000
         5  reprice L1 310000                   -                    -
         6  reprice L1 295000                   price cut at 295000  -

    cause     findings  people
    knock-on         1       1
    unsent           1       1

                log  indexed  missing  extra
    new home      1        1        0      0
    price cut     2        2        1      1
    relisting     0        0        0      0
    price rise    0        0        0      0
    The log differs on 2 notices over 6 events.

    """
  with_tool(() => {
    expect run_audit(may, log) == CommandResult { exit_code: 1, stdout: expected }
  })
}

test "each finding is shown with its home's events, or with just its save or drop" with scenarios {
  text = """
    save s1 ann 200000-320000 Oakfield
    save s2 bo 250000-290000 Oakfield
    list L1 300000 14 Elm St, Oakfield
    withdraw L1
    list L2 300000 14 Elm Street, Oakfield
    withdraw L2
    list L3 290000 14 Elm St, Oakfield
    drop s2

    """
  log = """
    line 8: bo, new home at 1
    line 3: ann, relisting at 300000
    line 3: ann, new home at 300000
    line 3: bo, new home at 300000
    line 5: ann, relisting at 300000
    line 7: ann, new home at 290000
    line 7: bo, relisting at 290000

    """
  expected = """
    line 3: ann, duplicate
      line  event                               log                                      indexed
         1  save s1 ann 200000-320000 Oakfield  -                                        -
         3  list L1 300000 14 Elm St, Oakfield  new home at 300000, relisting at 300000  new home at 300000

    line 3: bo, no search
      line  event                               log                 indexed
         2  save s2 bo 250000-290000 Oakfield   -                   -
         3  list L1 300000 14 Elm St, Oakfield  new home at 300000  -

    line 5: ann, not news
      line  event                                   log                                      indexed
         1  save s1 ann 200000-320000 Oakfield      -                                        -
         3  list L1 300000 14 Elm St, Oakfield      new home at 300000, relisting at 300000  new home at 300000
         4  withdraw L1                             -                                        -
         5  list L2 300000 14 Elm Street, Oakfield  relisting at 300000                      -

    line 7: ann, misworded
      line  event                                   log                                      indexed
         1  save s1 ann 200000-320000 Oakfield      -                                        -
         3  list L1 300000 14 Elm St, Oakfield      new home at 300000, relisting at 300000  new home at 300000
         4  withdraw L1                             -                                        -
         5  list L2 300000 14 Elm Street, Oakfield  relisting at 300000                      -
         6  withdraw L2                             -                                        -
         7  list L3 290000 14 Elm St, Oakfield      new home at 290000                       relisting at 290000

    line 8: bo, not news
      line  event    log            indexed
         8  drop s2  new home at 1  -

    cause      findings  people
    duplicate         1       1
    misworded         1       1
    not news          2       2
    no search         1       1

                log  indexed  missing  extra
    new home      4        1        3      0
    price cut     0        0        0      0
    relisting     3        2        2      1
    price rise    0        0        0      0
    The log differs on 6 notices over 8 events.

    """
  with_tool(() => {
    expect run_audit(text, log) == CommandResult { exit_code: 1, stdout: expected }
  })
}

test "a wrong price can silence the next cut" with scenarios {
  text = """
    save s1 ann 200000-320000 Oakfield
    list L1 300000 14 Elm St, Oakfield
    reprice L1 290000
    reprice L1 280000

    """
  log = """
    line 2: ann, new home at 290000
    line 4: ann, price cut at 280000
    line 4: ann, price cut at 280000

    """
  expected = """
    line 2: ann, misworded
      line  event                               log                 indexed
         1  save s1 ann 200000-320000 Oakfield  -                   -
         2  list L1 300000 14 Elm St, Oakfield  new home at 290000  new home at 300000

    line 3: ann, knock-on
      line  event                               log                 indexed
         1  save s1 ann 200000-320000 Oakfield  -                   -
         2  list L1 300000 14 Elm St, Oakfield  new home at 290000  new home at 300000
         3  reprice L1 290000                   -                   price cut at 290000

    line 4: ann, duplicate
      line  event                               log                                       indexed
         1  save s1 ann 200000-320000 Oakfield  -                                         -
         2  list L1 300000 14 Elm St, Oakfield  new home at 290000                        new home at 300000
         3  reprice L1 290000                   -                                         price cut at 290000
         4  reprice L1 280000                   price cut at 280000, price cut at 280000  price cut at 280000

    cause      findings  people
    duplicate         1       1
    knock-on          1       1
    misworded         1       1

                log  indexed  missing  extra
    new home      1        1        1      1
    price cut     2        2        1      1
    relisting     0        0        0      0
    price rise    0        0        0      0
    The log differs on 4 notices over 4 events.

    """
  with_tool(() => {
    expect run_audit(text, log) == CommandResult { exit_code: 1, stdout: expected }
  })
}

test "in an audit, a rise is only news to those whose range it enters" with scenarios {
  text = """
    save s1 ann 280000-320000 Oakfield
    save s2 bo 280000- Oakfield
    save s3 cy 280000-300000 Oakfield
    list L1 250000 14 Elm St, Oakfield
    save s4 dee 200000-320000 Oakfield
    reprice L1 290000

    """
  log = """
    line 6: bo, new home at 290000
    line 6: cy, price rise at 290000
    line 6: dee, price rise at 290000
    line 6: eli, price rise at 290000

    """
  expected = """
    line 6: ann, unsent
      line  event                               log  indexed
         1  save s1 ann 280000-320000 Oakfield  -    -
         4  list L1 250000 14 Elm St, Oakfield  -    -
         6  reprice L1 290000                   -    price rise at 290000

    line 6: bo, misworded
      line  event                               log                 indexed
         2  save s2 bo 280000- Oakfield         -                   -
         4  list L1 250000 14 Elm St, Oakfield  -                   -
         6  reprice L1 290000                   new home at 290000  price rise at 290000

    line 6: dee, not news
      line  event                               log                   indexed
         4  list L1 250000 14 Elm St, Oakfield  -                     -
         5  save s4 dee 200000-320000 Oakfield  -                     -
         6  reprice L1 290000                   price rise at 290000  -

    line 6: eli, not news
      line  event                               log                   indexed
         4  list L1 250000 14 Elm St, Oakfield  -                     -
         6  reprice L1 290000                   price rise at 290000  -

    cause      findings  people
    unsent            1       1
    misworded         1       1
    not news          2       2

                log  indexed  missing  extra
    new home      1        0        1      0
    price cut     0        0        0      0
    relisting     0        0        0      0
    price rise    3        3        2      2
    The log differs on 5 notices over 6 events.

    """
  with_tool(() => {
    expect run_audit(text, log) == CommandResult { exit_code: 1, stdout: expected }
  })
}

test "the example log has the findings that README.md shows" with scenarios {
  with_tool(() => {
    report = run_audit(elm_street, elm_street_sent).stdout
    expect report.lines().filter(line => line.starts_with("line ")).map(line => copy line)
      == ["line 6: ann, unsent", "line 10: ann, knock-on"]
  })
}

// ---- What is shown, and how ----

test "--show counts each cause separately" with scenarios {
  text = """
    save s1 bo 200000-320000 Oakfield
    save s2 ann 200000-320000 Oakfield
    list L1 300000 14 Elm St, Oakfield
    list L2 250000 9 Mill Lane, Oakfield
    list L3 400000 2 Park Rd, Oakfield

    """
  log = """
    line 5: bo, new home at 400000
    line 4: bo, new home at 250000

    """
  expected = """
    line 3: ann, unsent
      line  event                               log  indexed
         2  save s2 ann 200000-320000 Oakfield  -    -
         3  list L1 300000 14 Elm St, Oakfield  -    new home at 300000

    line 5: bo, no search
      line  event                               log                 indexed
         1  save s1 bo 200000-320000 Oakfield   -                   -
         5  list L3 400000 2 Park Rd, Oakfield  new home at 400000  -

    cause      findings  people
    unsent            3       2
    no search         1       1

                log  indexed  missing  extra
    new home      2        4        1      3
    price cut     0        0        0      0
    relisting     0        0        0      0
    price rise    0        0        0      0
    The log differs on 4 notices over 5 events.
    For more findings, raise --show.

    """
  with_tool(() => {
    expect run_audit(text, log, "--show 1") == CommandResult { exit_code: 1, stdout: expected }
  })
}

test "three findings of a cause are shown by default" with scenarios {
  count = each(3, 4)
  var log = ""
  for number in 0..count { log.add("line 1: p{number}, new home at 1\n") }
  with_tool(() => {
    report = run_audit("save s bo 0- Oak", log).stdout
    expect report.count(", not news\n") == 3
    expect report.ends_with("For more findings, raise --show.\n") == (count == 4)
  })
}

test "a cell's notices go by price and then by kind, and names are safe to print" with scenarios {
  log = [
    "price rise at 10", "relisting at 10", "price cut at 10", "new home at 11", "new home at 10",
    "relisting at 9",
  ].map(notice => "line 1: a\u{1b}, {notice}\n")
  cell = "relisting at 9, new home at 10, price cut at 10, relisting at 10, price rise at 10, "
    + "new home at 11"
  with_tool(() => {
    lines = run_audit("save s bo 0- Oak", log.join("")).stdout.lines().map(line => copy line)
    expect lines[0] == "line 1: a\u{fffd}, duplicate"
    expect lines[2] == "     1  save s bo 0- Oak  {cell}  -"
  })
}

test "an audit counts findings and people, with commas" with scenarios {
  var log = "line 4: p0, new home at 1\n"
  for number in 0..1000 { log.add("line 1: p{number}, new home at 1\n") }
  expected = """
    cause      findings  people
    unsent            3       2
    not news      1,000   1,000
    no search         1       1

                  log  indexed  missing  extra
    new home    1,001        1    1,001      1
    price cut       0        2        0      2
    relisting       0        0        0      0
    price rise      0        0        0      0
    The log differs on 1,004 notices over 6 events.
    For more findings, raise --show.

    """
  with_tool(() => {
    expect run_audit(may, log, "--show 0") == CommandResult { exit_code: 1, stdout: expected }
  })
}

// ---- A log that starts late ----

test "a log can start late" with scenarios {
  log = """
    line 3: cy, new home at 300000
    line 6: ann, price cut at 295000

    """
  expected = """
    line 6: ann, already told
      line  event                               log                  indexed
         1  save s1 ann 200000-320000 Oakfield  ?                    -
         3  list L1 300000 14 Elm St, Oakfield  ?                    new home at 300000
         4  reprice L1 290000                   ?                    price cut at 290000
         5  reprice L1 310000                   -                    -
         6  reprice L1 295000                   price cut at 295000  -

    cause         findings  people
    already told         1       1

                log  indexed  missing  extra
    new home      0        0        0      0
    price cut     1        0        1      0
    relisting     0        0        0      0
    price rise    0        0        0      0
    The log differs on 1 notice over 2 events.

    """
  with_tool(() => {
    expect run_audit(may, log, "--from 5") == CommandResult { exit_code: 1, stdout: expected }
  })
}

test "--from counts lines and not events, and needs an event to audit" with scenarios {
  with_tool(() => {
    log = run_command("notices elm").stdout
    for (from, events) in [(1, "12 events"), (2, "12 events"), (7, "7 events"), (17, "1 event")] {
      expect run_audit(elm_street, log, "--from {from}").stdout.ends_with("agrees over {events}.\n")
    }

    expect run_audit("{elm_street}# June\n", log, "--from 18")
      == refusal("--from: the history has no event on line 18 or after it")
    expect run_audit(elm_street, log, "--from 0").exit_code == 2
  })
}

test "the log's lines are checked, even before --from" with scenarios {
  from = each(5, 99)
  with_tool(() => {
    expect run_audit(elm_street, "line 1: ann, new home at 5", "--from {from}")
      == refusal("log line 1: the history has no event on line 1")
  })
}
