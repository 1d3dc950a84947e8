// The two commands that invent histories, `invent` and `trial`.
import server/scenarios { CommandResult, run_command }
import ../main { refusal, with_tool }
import ../older { Fault }

// Returns the numbers in a report's table of totals, row by row.
fn totals(report: Str) -> List<Int> {
  report.words().filter_map(word => word.to_int()).first_items(16)
}

test "a seed always gives the same history" with scenarios {
  expected = """
    list L1 450000 1 Elm St., OAKFIELD
    save s2 ann 320000-470000 Oakfield
    reprice L1 440000
    save s3 ann 300000-340000 Oakfield
    save s4 bo 120000-140000 Oakfield
    withdraw L1
    list L5 390000 1 Elm St., Flat 1, Oakfield
    reprice L5 400000
    save s6 bo 310000-400000 Oakfield
    withdraw L5
    save s7 bo 130000-220000 Oakfield
    list L8 490000 Apt. 2 1 Elm Street, Oakfield
    save s9 bo 260000-360000 Oakfield
    list L10 240000 1 Elm Road, Oakfield
    reprice L8 490000
    save s11 ann 140000-160000 Oakfield

    """
  with_tool(() => {
    expect run_command("invent --seed 7 --events 16 --people 2 --areas 1")
      == CommandResult { stdout: expected }
  })
}

test "an invented history can be piped to either matcher" with scenarios {
  with_tool(() => {
    invented = run_command("invent --seed 7 --events 120 --people 3 --areas 1").stdout
    expect invented.lines().size == 120

    indexed = run_command("notices -", input: invented)
    expect indexed.exit_code == 0 and indexed.stdout.contains("price cut")
    expect run_command("notices - --older", input: invented) == indexed
    expect run_command("invent --areas 0").exit_code == 2
  })
}

test "an invented history needs an event" with scenarios {
  command = each("invent", "trial")
  with_tool(() => {
    expect run_command("{command} --events 0")
      == refusal("--events must be at least 1, and not too large (see --help)")
    expect run_command("{command} --events 1").exit_code == 0
  })
}

test "a trial adds up its histories" with scenarios {
  with_tool(() => {
    result = run_command("trial --histories 3 --events 100 --seed 9223372036854775807")
    expect result.exit_code == 0 and result.stdout.ends_with("agree over 300 events.\n")
  })
}

test "a trial with --show 0 prints just its totals" with scenarios {
  expected = """
                older  indexed  missing  extra
    new home       18       18        0      0
    price cut      12       39        0     27
    relisting       5       11        0      6
    price rise      1        1        0      0
    The matchers differ on 33 notices over 300 events.
    Explained 0 of them. For more, raise --show.

    """
  with_tool(() => {
    expect run_command("trial --histories 3 --seed 2 --events 100 --people 3 --fault once --show 0")
      == CommandResult { exit_code: 1, stdout: expected }
  })
}

test "a trial's report names the command that gives its history" with scenarios {
  with_tool(() => {
    trial = run_command("trial --histories 3 --seed -5 --people 4 --fault once --show 1")
    (heading, some(report)) = trial.stdout.cut_text("\n\n") else panic("a heading comes first")
    invent = "invent --seed -5 --events 300 --people 4 --areas 3"
    expect trial.exit_code == 1 and heading == "From `homes {invent}`:"
    expect report.count(" notice: ") == 1

    alone = run_command("compare - --fault once --show 1", input: run_command(invent).stdout)
    expect report.cut_text("\n\n").0 == alone.stdout.cut_text("\n\n").0
  })
}

test "a trial's totals are those of each seed's history, added up" with scenarios {
  fault = each(Fault.all)
  with_tool(() => {
    var sums = List.filled(16, 0)
    for seed in 4..7 {
      invented = run_command("invent --seed {seed} --events 100").stdout
      alone = run_command("compare - --fault {fault.name} --show 0", input: invented)
      for at, number in totals(alone.stdout) { sums[at] += number }
    }

    trial = run_command("trial --histories 3 --seed 4 --events 100 --fault {fault.name} --show 0")
    expect totals(trial.stdout) == sums
  })
}

test "a trial differs if any history does, and explains up to --show of them all" with scenarios {
  with_tool(() => {
    // Of seeds 2 to 5, the first and the last agree. The others have 1 and 4 differences.
    result =
      run_command("trial --histories 4 --seed 2 --events 40 --people 2 --fault once --show 3")
    expect result.exit_code == 1 and result.stdout.count(" notice: ") == 3
    expect result.stdout.lines().filter(line => line.starts_with("From ")).map(line => copy line)
      == [3, 4].map(seed => "From `homes invent --seed {seed} --events 40 --people 2 --areas 3`:")
    expect result.stdout.ends_with(
      "5 notices over 160 events.\nExplained 3 of them. For more, raise --show.\n"
    )
  })
}
