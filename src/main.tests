// These tests run the real main on a simulated machine.
import server/scenarios { CommandResult, run_command }

pub const elm_street: Str = embed "../examples/elm-street.txt"

// A short history for the tests of an audit.
pub const may = """
  save s1 ann 200000-320000 Oakfield
  save s2 bo 250000-290000 Oakfield
  list L1 300000 14 Elm St, Oakfield
  reprice L1 290000
  reprice L1 310000
  reprice L1 295000

  """

// Runs a scene on a machine that has the program, and the example history in a file called elm.
pub fn with_tool(scene: fn()) {
  scenarios.run(main, autostart: false, files: [("elm", elm_street)], scene)
}

pub fn run_audit(history_text: Str, log: Str, options: Str = "") -> CommandResult {
  scenarios.write_file("history", history_text)
  scenarios.write_file("log", log)
  run_command("audit history log {options}")
}

pub fn refusal(message: Str) -> CommandResult {
  CommandResult { exit_code: 2, stderr: "homes: {message}\n" }
}

test "the example's notices" with scenarios {
  expected = """
    line 5: ann, new home at 300000
    line 6: ann, price cut at 290000
    line 6: bo, price cut at 290000
    line 17: ann, relisting at 275000

    """
  with_tool(() => {
    expect run_command("notices elm") == CommandResult { stdout: expected }
    expect run_command("notices elm --older") == CommandResult { stdout: expected }
  })
}

test "an invented history can be piped to either matcher" with scenarios {
  with_tool(() => {
    invented = run_command("invent --seed 7 --events 120 --people 3 --areas 1").stdout
    expect invented.lines().size == 120

    indexed = run_command("notices -", input: invented)
    expect indexed.exit_code == 0 and indexed.stdout.contains("price cut")
    expect run_command("notices - --older", input: invented) == indexed
    expect run_command("invent --areas 0").exit_code == 2
  })
}

test "the matchers agree on the example" with scenarios {
  expected = """
                older  indexed  missing  extra
    new home        1        1        0      0
    price cut       2        2        0      0
    relisting       1        1        0      0
    price rise      0        0        0      0
    The matchers agree over 12 events.

    """
  with_tool(() => {
    expect run_command("compare elm") == CommandResult { stdout: expected }
  })
}

test "differences are counted, and give exit code 1" with scenarios {
  expected = """
                older  indexed  missing  extra
    new home        3        1        2      0
    price cut       2        2        0      0
    relisting       0        1        0      1
    price rise      0        0        0      0
    The matchers differ on 3 notices over 12 events.

    """
  with_tool(() => {
    result = run_command("compare elm --fault forgetful")
    expect result.exit_code == 1 and result.stdout.ends_with(expected)
  })
}

test "a missing notice is explained" with scenarios {
  expected = """
    line 10: missing notice: ann, price cut at 295000
      The indexed matcher had already told ann 290000.
      line  event                                   older      indexed
         2  save s1 ann 200000-320000 Oakfield      -          -
         3  save s2 ann 280000- Oakfield            -          -
         5  list L1 300000 14 Elm Street, Oakfield  new home   new home
         6  reprice L1 290000                       price cut  price cut
         9  reprice L1 310000                       -          -
        10  reprice L1 295000                       price cut  -

                older  indexed  missing  extra
    new home        1        1        0      0
    price cut       3        2        1      0
    relisting       1        1        0      0
    price rise      0        0        0      0
    The matchers differ on 1 notice over 12 events.

    """
  with_tool(() => {
    expect run_command("compare elm --fault eager")
      == CommandResult { exit_code: 1, stdout: expected }
  })
}

test "differences that aren't shown still count" with scenarios {
  show = each(0, 2)
  with_tool(() => {
    result = run_command("compare elm --fault forgetful --show {show}")
    expect result.exit_code == 1 and result.stdout.count(" notice: ") == show
    expect result.stdout.ends_with(
      "3 notices over 12 events.\nExplained {show} of them. For more, raise --show.\n"
    )
  })
}

test "a trial adds up its histories" with scenarios {
  with_tool(() => {
    result = run_command("trial --histories 3 --events 100 --seed 9223372036854775807")
    expect result.exit_code == 0 and result.stdout.ends_with("agree over 300 events.\n")
  })
}

test "a trial's report names the command that gives its history" with scenarios {
  with_tool(() => {
    trial = run_command("trial --histories 3 --seed -5 --people 4 --fault once --show 1")
    (heading, some(report)) = trial.stdout.cut_text("\n\n") else panic("a heading comes first")
    invent = "invent --seed -5 --events 300 --people 4 --areas 3"
    expect trial.exit_code == 1 and heading == "From `homes {invent}`:"
    expect report.count(" notice: ") == 1

    alone = run_command("compare - --fault once --show 1", input: run_command(invent).stdout)
    expect report.cut_text("\n\n").0 == alone.stdout.cut_text("\n\n").0
  })
}

// Returns the numbers in a report's table of totals, row by row.
fn totals(report: Str) -> List<Int> {
  report.words().filter_map(word => word.to_int()).first_items(16)
}

test "a trial's totals are those of each seed's history, added up" with scenarios {
  fault = each(Fault.all)
  with_tool(() => {
    var sums = List.filled(16, 0)
    for seed in 4..7 {
      invented = run_command("invent --seed {seed} --events 100").stdout
      alone = run_command("compare - --fault {fault.name} --show 0", input: invented)
      for at, number in totals(alone.stdout) { sums[at] += number }
    }

    trial = run_command("trial --histories 3 --seed 4 --events 100 --fault {fault.name} --show 0")
    expect totals(trial.stdout) == sums
  })
}

test "a trial differs if any history does, and explains up to --show of them all" with scenarios {
  with_tool(() => {
    // Of seeds 2 to 5, the first and the last agree. The others have 1 and 4 differences.
    result =
      run_command("trial --histories 4 --seed 2 --events 40 --people 2 --fault once --show 3")
    expect result.exit_code == 1 and result.stdout.count(" notice: ") == 3
    expect result.stdout.lines().filter(line => line.starts_with("From ")).map(line => copy line)
      == [3, 4].map(seed => "From `homes invent --seed {seed} --events 40 --people 2 --areas 3`:")
    expect result.stdout.ends_with(
      "5 notices over 160 events.\nExplained 3 of them. For more, raise --show.\n"
    )
  })
}

test "an invented history needs an event" with scenarios {
  command = each("invent", "trial")
  with_tool(() => {
    expect run_command("{command} --events 0")
      == refusal("--events must be at least 1, and not too large (see --help)")
    expect run_command("{command} --events 1").exit_code == 0
  })
}

test "a name matches its own capitals, where one of them is several characters" with scenarios {
  text = """
    save s1 ann 200000-320000 Երևան
    save s2 bo - Αθήνα
    save s3 cy - Oak\u{fb01}eld
    list L1 300000 14 Աբովյան, ԵՐԵՒԱՆ
    list L2 300000 5 Μα\u{390}ου, Αθήνα
    withdraw L2
    list L3 300000 5 ΜΑΙ\u{308}\u{301}ΟΥ, ΑΘΉΝΑ
    list L4 250000 14 Elm St, OAKFIELD
    list L5 300000 5 Μαιου, Αθήνα

    """
  expected = """
    line 4: ann, new home at 300000
    line 5: bo, new home at 300000
    line 8: cy, new home at 250000
    line 9: bo, new home at 300000

    """
  command = each("notices -", "notices - --older")
  with_tool(() => {
    expect run_command(command, input: text) == CommandResult { stdout: expected }
  })
}

test "a rise into a range is sent, and has its own row of totals" with scenarios {
  text = """
    save s1 ann 280000-320000 Oakfield
    save s2 bo 200000-320000 Oakfield
    list L1 250000 14 Elm St, Oakfield
    reprice L1 290000
    reprice L1 285000

    """
  sent = """
    line 3: bo, new home at 250000
    line 4: ann, price rise at 290000
    line 5: ann, price cut at 285000

    """
  agreed = """
                older  indexed  missing  extra
    new home        1        1        0      0
    price cut       1        1        0      0
    relisting       0        0        0      0
    price rise      1        1        0      0
    The matchers agree over 5 events.

    """
  with_tool(() => {
    expect run_command("notices -", input: text) == CommandResult { stdout: sent }
    expect run_command("compare -", input: text) == CommandResult { stdout: agreed }
  })
}

test "a rise reaches just the saved ranges that it enters, in its area" with scenarios {
  text = """
    list L1 250000 14 Elm St, Oakfield
    save s1 ann 290000-320000 Oakfield
    save s2 bo 250001-290000 Oakfield
    save s3 cy 260000-289999 Oakfield
    save s4 dee 290001- Oakfield
    save s5 eli 250000-320000 Oakfield
    save s6 fay 280000-320000 Millbrook
    save s7 gus 280000-320000 Oakfield
    save s8 hal -260000 Oakfield
    drop s7
    reprice L1 290000
    reprice L1 290000
    reprice L1 290001

    """
  expected = """
    line 11: ann, price rise at 290000
    line 11: bo, price rise at 290000
    line 13: dee, price rise at 290001

    """
  command = each("notices -", "notices - --older")
  with_tool(() => {
    expect run_command(command, input: text) == CommandResult { stdout: expected }
  })
}

test "a rise into a range is silent to someone who was told that price or less" with scenarios {
  text = """
    save s1 ann 280000-320000 Oakfield
    list L1 290000 14 Elm St, Oakfield
    reprice L1 270000
    reprice L1 300000
    reprice L1 270000
    reprice L1 290000
    reprice L1 270000
    reprice L1 285000

    """
  expected = """
    line 2: ann, new home at 290000
    line 8: ann, price rise at 285000

    """
  command = each("notices -", "notices - --older")
  with_tool(() => {
    expect run_command(command, input: text) == CommandResult { stdout: expected }
  })
}

test "a rise starts from its own listing's price" with scenarios {
  text = """
    list L1 250000 14 Elm St, Oakfield
    list L2 300000 14 Elm Street, Oakfield
    save s1 ann 280000-320000 Oakfield
    reprice L2 310000
    reprice L1 290000

    """
  expected = """
    line 5: ann, price rise at 290000

    """
  command = each("notices -", "notices - --older")
  with_tool(() => {
    expect run_command(command, input: text) == CommandResult { stdout: expected }
  })
}

test "a strict matcher leaves out a rise to a range's top" with scenarios {
  text = """
    save s1 ann 280000-320000 Oakfield
    list L1 250000 14 Elm St, Oakfield
    reprice L1 320000

    """
  expected = """
    line 3: extra notice: ann, price rise at 320000
      The indexed matcher sent one price rise notice, since a search fits and it's new to ann.
      line  event                               older  indexed
         1  save s1 ann 280000-320000 Oakfield  -      -
         2  list L1 250000 14 Elm St, Oakfield  -      -
         3  reprice L1 320000                   -      price rise

                older  indexed  missing  extra
    new home        0        0        0      0
    price cut       0        0        0      0
    relisting       0        0        0      0
    price rise      0        1        0      1
    The matchers differ on 1 notice over 3 events.

    """
  with_tool(() => {
    expect run_command("compare - --fault strict", input: text)
      == CommandResult { exit_code: 1, stdout: expected }
  })
}
