// Who hears what, as `notices` prints it.
import server/scenarios { CommandResult, run_command }
import ../main { with_tool }

test "the example's notices" with scenarios {
  expected = """
    line 5: ann, new home at 300000
    line 6: ann, price cut at 290000
    line 6: bo, price cut at 290000
    line 17: ann, relisting at 275000

    """
  with_tool(() => {
    expect run_command("notices elm") == CommandResult { stdout: expected }
    expect run_command("notices elm --older") == CommandResult { stdout: expected }
  })
}

test "a name matches its own capitals, where one of them is several characters" with scenarios {
  text = """
    save s1 ann 200000-320000 Երևան
    save s2 bo - Αθήνα
    save s3 cy - Oak\u{fb01}eld
    list L1 300000 14 Աբովյան, ԵՐԵՒԱՆ
    list L2 300000 5 Μα\u{390}ου, Αθήνα
    withdraw L2
    list L3 300000 5 ΜΑΙ\u{308}\u{301}ΟΥ, ΑΘΉΝΑ
    list L4 250000 14 Elm St, OAKFIELD
    list L5 300000 5 Μαιου, Αθήνα

    """
  expected = """
    line 4: ann, new home at 300000
    line 5: bo, new home at 300000
    line 8: cy, new home at 250000
    line 9: bo, new home at 300000

    """
  command = each("notices -", "notices - --older")
  with_tool(() => {
    expect run_command(command, input: text) == CommandResult { stdout: expected }
  })
}

// ---- Price rises ----

test "a rise into a range is sent, and has its own row of totals" with scenarios {
  text = """
    save s1 ann 280000-320000 Oakfield
    save s2 bo 200000-320000 Oakfield
    list L1 250000 14 Elm St, Oakfield
    reprice L1 290000
    reprice L1 285000

    """
  sent = """
    line 3: bo, new home at 250000
    line 4: ann, price rise at 290000
    line 5: ann, price cut at 285000

    """
  agreed = """
                older  indexed  missing  extra
    new home        1        1        0      0
    price cut       1        1        0      0
    relisting       0        0        0      0
    price rise      1        1        0      0
    The matchers agree over 5 events.

    """
  with_tool(() => {
    expect run_command("notices -", input: text) == CommandResult { stdout: sent }
    expect run_command("compare -", input: text) == CommandResult { stdout: agreed }
  })
}

test "a rise reaches just the saved ranges that it enters, in its area" with scenarios {
  text = """
    list L1 250000 14 Elm St, Oakfield
    save s1 ann 290000-320000 Oakfield
    save s2 bo 250001-290000 Oakfield
    save s3 cy 260000-289999 Oakfield
    save s4 dee 290001- Oakfield
    save s5 eli 250000-320000 Oakfield
    save s6 fay 280000-320000 Millbrook
    save s7 gus 280000-320000 Oakfield
    save s8 hal -260000 Oakfield
    drop s7
    reprice L1 290000
    reprice L1 290000
    reprice L1 290001

    """
  expected = """
    line 11: ann, price rise at 290000
    line 11: bo, price rise at 290000
    line 13: dee, price rise at 290001

    """
  command = each("notices -", "notices - --older")
  with_tool(() => {
    expect run_command(command, input: text) == CommandResult { stdout: expected }
  })
}

test "a rise into a range is silent to someone who was told that price or less" with scenarios {
  text = """
    save s1 ann 280000-320000 Oakfield
    list L1 290000 14 Elm St, Oakfield
    reprice L1 270000
    reprice L1 300000
    reprice L1 270000
    reprice L1 290000
    reprice L1 270000
    reprice L1 285000

    """
  expected = """
    line 2: ann, new home at 290000
    line 8: ann, price rise at 285000

    """
  command = each("notices -", "notices - --older")
  with_tool(() => {
    expect run_command(command, input: text) == CommandResult { stdout: expected }
  })
}

test "a rise starts from its own listing's price" with scenarios {
  text = """
    list L1 250000 14 Elm St, Oakfield
    list L2 300000 14 Elm Street, Oakfield
    save s1 ann 280000-320000 Oakfield
    reprice L2 310000
    reprice L1 290000

    """
  expected = """
    line 5: ann, price rise at 290000

    """
  command = each("notices -", "notices - --older")
  with_tool(() => {
    expect run_command(command, input: text) == CommandResult { stdout: expected }
  })
}

test "a rise from 0 enters a range that starts at 1, and not one with no bottom" with scenarios {
  text = """
    list L1 0 14 Elm St, Oakfield
    save s1 ann - Oakfield
    save s2 bo 1-1 Oakfield
    save s3 cy 9223372036854775807- Oakfield
    reprice L1 1
    reprice L1 9223372036854775807
    reprice L1 0

    """
  expected = """
    line 5: bo, price rise at 1
    line 6: cy, price rise at 9223372036854775807
    line 7: ann, price cut at 0

    """
  with_tool(() => {
    expect run_command("notices -", input: text) == CommandResult { stdout: expected }
  })
}

test "small rises that leave ranges, or stay inside them, send nothing" with scenarios {
  text = """
    save s1 ann 100000-100001 Oakfield
    save s2 bo 100000-100002 Oakfield
    save s3 cy 100000-100004 Oakfield
    list L1 100000 14 Elm St, Oakfield
    reprice L1 100001
    reprice L1 100002
    reprice L1 100003
    reprice L1 100004
    reprice L1 100005

    """
  expected = """
    line 4: ann, new home at 100000
    line 4: bo, new home at 100000
    line 4: cy, new home at 100000

    """
  command = each("notices -", "notices - --older")
  with_tool(() => {
    expect run_command(command, input: text) == CommandResult { stdout: expected }
  })
}

test "rises of 1 across a power of two enter each range at its bottom" with scenarios {
  text = """
    save s1 ann 131071-131072 Oakfield
    save s2 bo 131072-131072 Oakfield
    save s3 cy 131073-200000 Oakfield
    save s4 dee 131070-262144 Oakfield
    list L1 131069 14 Elm St, Oakfield
    reprice L1 131070
    reprice L1 131071
    reprice L1 131072
    reprice L1 131073
    reprice L1 131074

    """
  expected = """
    line 6: dee, price rise at 131070
    line 7: ann, price rise at 131071
    line 8: bo, price rise at 131072
    line 9: cy, price rise at 131073

    """
  command = each("notices -", "notices - --older")
  with_tool(() => {
    expect run_command(command, input: text) == CommandResult { stdout: expected }
  })
}

test "a small rise from just below a power of two jumps over that price" with scenarios {
  text = """
    list L1 131071 14 Elm St, Oakfield
    save s1 ann 131071-140000 Oakfield
    save s2 bo 131072-131072 Oakfield
    save s3 cy 131072-140000 Oakfield
    save s4 dee 131073- Oakfield
    save s5 eli 131074- Oakfield
    reprice L1 131073

    """
  expected = """
    line 7: cy, price rise at 131073
    line 7: dee, price rise at 131073

    """
  command = each("notices -", "notices - --older")
  with_tool(() => {
    expect run_command(command, input: text) == CommandResult { stdout: expected }
  })
}

test "a small rise onto a power of two enters the ranges that start just below it" with scenarios {
  text = """
    list L1 131070 14 Elm St, Oakfield
    save s1 ann 131071-140000 Oakfield
    save s2 bo 131070-140000 Oakfield
    save s3 cy 131071-131071 Oakfield
    save s4 dee 131071-131072 Oakfield
    reprice L1 131072

    """
  expected = """
    line 6: ann, price rise at 131072
    line 6: dee, price rise at 131072

    """
  command = each("notices -", "notices - --older")
  with_tool(() => {
    expect run_command(command, input: text) == CommandResult { stdout: expected }
  })
}

test "small rises tell each person once, at the first of their ranges" with scenarios {
  text = """
    save s1 ann 250001-300000 Oakfield
    save s2 ann 250002-260000 Oakfield
    save s3 bo 250002- Oakfield
    save s4 bo 250002-250003 Oakfield
    list L1 250000 14 Elm St, Oakfield
    reprice L1 250001
    reprice L1 250002
    reprice L1 250003

    """
  expected = """
    line 6: ann, price rise at 250001
    line 7: bo, price rise at 250002

    """
  command = each("notices -", "notices - --older")
  with_tool(() => {
    expect run_command(command, input: text) == CommandResult { stdout: expected }
  })
}
