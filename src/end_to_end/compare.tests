// The report that `compare` prints.
import server/scenarios { CommandResult, run_command }
import ../main { with_tool }

test "the matchers agree on the example" with scenarios {
  expected = """
                older  indexed  missing  extra
    new home        1        1        0      0
    price cut       2        2        0      0
    relisting       1        1        0      0
    price rise      0        0        0      0
    The matchers agree over 12 events.

    """
  with_tool(() => {
    expect run_command("compare elm") == CommandResult { stdout: expected }
  })
}

test "differences are counted, and give exit code 1" with scenarios {
  expected = """
                older  indexed  missing  extra
    new home        3        1        2      0
    price cut       2        2        0      0
    relisting       0        1        0      1
    price rise      0        0        0      0
    The matchers differ on 3 notices over 12 events.

    """
  with_tool(() => {
    result = run_command("compare elm --fault forgetful")
    expect result.exit_code == 1 and result.stdout.ends_with(expected)
  })
}

test "a missing notice is explained" with scenarios {
  expected = """
    line 10: missing notice: ann, price cut at 295000
      The indexed matcher had already told ann 290000.
      line  event                                   older      indexed
         2  save s1 ann 200000-320000 Oakfield      -          -
         3  save s2 ann 280000- Oakfield            -          -
         5  list L1 300000 14 Elm Street, Oakfield  new home   new home
         6  reprice L1 290000                       price cut  price cut
         9  reprice L1 310000                       -          -
        10  reprice L1 295000                       price cut  -

                older  indexed  missing  extra
    new home        1        1        0      0
    price cut       3        2        1      0
    relisting       1        1        0      0
    price rise      0        0        0      0
    The matchers differ on 1 notice over 12 events.

    """
  with_tool(() => {
    expect run_command("compare elm --fault eager")
      == CommandResult { exit_code: 1, stdout: expected }
  })
}

test "a notice that the older matcher sent twice is in its cell twice" with scenarios {
  text = """
    save s1 ann 200000-320000 Oakfield
    save s2 ann 280000- Oakfield
    save s3 ann 0- Millbrook
    list L1 300000 14 Elm St, Oakfield

    """
  expected = """
    line 4: missing notice: ann, new home at 300000
      The indexed matcher sent one new home notice, since a search fits and it's new to ann.
      line  event                               older               indexed
         1  save s1 ann 200000-320000 Oakfield  -                   -
         2  save s2 ann 280000- Oakfield        -                   -
         4  list L1 300000 14 Elm St, Oakfield  new home, new home  new home

                older  indexed  missing  extra
    new home        2        1        1      0
    price cut       0        0        0      0
    relisting       0        0        0      0
    price rise      0        0        0      0
    The matchers differ on 1 notice over 4 events.

    """
  with_tool(() => {
    expect run_command("compare - --fault duplicates", input: text)
      == CommandResult { exit_code: 1, stdout: expected }
  })
}

test "a forgotten home's relistings are explained, as far as --show" with scenarios {
  text = """
    save s1 ann 0-320000 Oakfield
    list L1 300000 14 Elm St, Oakfield
    withdraw L1
    list L2 300000 14 ELM STREET, OAKFIELD
    withdraw L2
    list L3 290000 14 Elm St, Oakfield

    """
  expected = """
    line 4: missing notice: ann, new home at 300000
      The indexed matcher told nobody, since the home was relisted at the same price.
      line  event                                   older     indexed
         1  save s1 ann 0-320000 Oakfield           -         -
         2  list L1 300000 14 Elm St, Oakfield      new home  new home
         3  withdraw L1                             -         -
         4  list L2 300000 14 ELM STREET, OAKFIELD  new home  -

    line 6: missing notice: ann, new home at 290000
      The indexed matcher sent one relisting notice, since a search fits and it beats 300000.
      line  event                                   older     indexed
         1  save s1 ann 0-320000 Oakfield           -         -
         2  list L1 300000 14 Elm St, Oakfield      new home  new home
         3  withdraw L1                             -         -
         4  list L2 300000 14 ELM STREET, OAKFIELD  new home  -
         5  withdraw L2                             -         -
         6  list L3 290000 14 Elm St, Oakfield      new home  relisting

                older  indexed  missing  extra
    new home        3        1        2      0
    price cut       0        0        0      0
    relisting       0        1        0      1
    price rise      0        0        0      0
    The matchers differ on 3 notices over 6 events.
    Explained 2 of them. For more, raise --show.

    """
  with_tool(() => {
    expect run_command("compare - --fault forgetful --show 2", input: text)
      == CommandResult { exit_code: 1, stdout: expected }
  })
}

test "differences that aren't shown still count" with scenarios {
  show = each(0, 2)
  with_tool(() => {
    result = run_command("compare elm --fault forgetful --show {show}")
    expect result.exit_code == 1 and result.stdout.count(" notice: ") == show
    expect result.stdout.ends_with(
      "3 notices over 12 events.\nExplained {show} of them. For more, raise --show.\n"
    )
  })
}

test "a strict matcher leaves out a rise to a range's top" with scenarios {
  text = """
    save s1 ann 280000-320000 Oakfield
    list L1 250000 14 Elm St, Oakfield
    reprice L1 320000

    """
  expected = """
    line 3: extra notice: ann, price rise at 320000
      The indexed matcher sent one price rise notice, since a search fits and it's new to ann.
      line  event                               older  indexed
         1  save s1 ann 280000-320000 Oakfield  -      -
         2  list L1 250000 14 Elm St, Oakfield  -      -
         3  reprice L1 320000                   -      price rise

                older  indexed  missing  extra
    new home        0        0        0      0
    price cut       0        0        0      0
    relisting       0        0        0      0
    price rise      0        1        0      1
    The matchers differ on 1 notice over 3 events.

    """
  with_tool(() => {
    expect run_command("compare - --fault strict", input: text)
      == CommandResult { exit_code: 1, stdout: expected }
  })
}

test "a rise's price is quoted as already told" with scenarios {
  text = """
    save s1 ann 280000-320000 Oakfield
    list L1 250000 14 Elm St, Oakfield
    reprice L1 290000
    reprice L1 310000
    reprice L1 290000

    """
  expected = """
    line 5: missing notice: ann, price cut at 290000
      The indexed matcher had already told ann 290000.
      line  event                               older       indexed
         1  save s1 ann 280000-320000 Oakfield  -           -
         2  list L1 250000 14 Elm St, Oakfield  -           -
         3  reprice L1 290000                   price rise  price rise
         4  reprice L1 310000                   -           -
         5  reprice L1 290000                   price cut   -

                older  indexed  missing  extra
    new home        0        0        0      0
    price cut       1        0        1      0
    relisting       0        0        0      0
    price rise      1        1        0      0
    The matchers differ on 1 notice over 5 events.

    """
  with_tool(() => {
    expect run_command("compare - --fault eager", input: text)
      == CommandResult { exit_code: 1, stdout: expected }
  })
}
