// How names are printed: as they were written, unless they have control characters.
import unicode
import server/scenarios { CommandResult, run_command }
import ../invent { World }
import ../main { run_audit, with_tool }

// This is from NOTES.md and Unicode's tables, and not from the code that prints.
fn is_control(char: Char) -> Bool {
  unicode.category(char) == :control
    or char is '\u{2028}' | '\u{2029}'
    or char is '\u{61c}' | '\u{200e}' | '\u{200f}' | '\u{202a}'..='\u{202e}'
    or char is '\u{2066}'..='\u{2069}'
}

// Returns each character of one of Unicode's 17 planes that a name can have.
fn name_chars(plane: Int) -> List<Char> {
  var chars = List<Char>()
  for code in plane * 0x10000..(plane + 1) * 0x10000 {
    char = Char.of(u32(code)) else continue
    if char is not ' ' | '\t' | '\n' | '\r' | '\u{c}' { chars.push(char) }
  }

  chars
}

test "a history's control characters don't reach the terminal" with scenarios {
  with_tool(() => {
    expect run_command("notices -", input: "save s a\u{1b} - Oak\nlist L 5 1 Elm St, Oak")
      == CommandResult { stdout: "line 2: a\u{fffd}, new home at 5\n" }
  })
}

test "no control character of a name is printed" with scenarios {
  controls = name_chars(0).filter(is_control).map(char => "{char}")
  text = "save s {controls.join("")} 0-5 Oak\nlist L 5 1 Elm St, Oak\n"
  with_tool(() => {
    expect run_command("notices -", input: text).stdout
      == "line 2: {"\u{fffd}".repeat(controls.size)}, new home at 5\n"
    reports = run_audit(text, "").stdout + run_command("compare history --fault strict").stdout
    expect not controls.any(control => reports.contains(control))
  })
}

test "every character of a name but a control is printed as written" with scenarios {
  var name = ""
  for char in name_chars(each(0..17)) {
    if not is_control(char) { name.push_char(char) }
  }

  text = "save s {name} 0-5 Oak\nlist L 5 1 Elm St, Oak\n"
  with_tool(() => {
    sent = run_command("notices -", input: text).stdout
    expect run_audit(text, sent).exit_code == 0
    expect sent == "line 2: {name}, new home at 5\n"

    // A report has the name in its heading and its table, and a comparison's in its reason too.
    expect run_audit(text, "").stdout.count(name) == 2
    expect run_command("compare history --fault strict").stdout.count(name) == 3
  })
}

test "a name with a private-use character is printed as written" with scenarios {
  text = """
    save s1 ann\u{10fe80} - Oakfield
    list L1 300000 14 Elm St, Oakfield
    drop s1
    save s2 bo\u{10feff} - Oakfield
    reprice L1 290000

    """
  sent = """
    line 2: ann\u{10fe80}, new home at 300000
    line 5: bo\u{10feff}, price cut at 290000

    """
  with_tool(() => {
    expect run_command("notices -", input: text) == CommandResult { stdout: sent }
    expect run_audit(text, sent).exit_code == 0
  })
}

test "what notices prints passes its history's audit" (seed: Int, name: Text) with scenarios {
  people = name.words().list() + ["a,b", "a,", ",", "#a", "at", "\u{a0}", "\u{feff}", "Zoë"]
  var text = ""
  for at, person in people {
    if not person.char_list().any(is_control) { text.add("save x{at} {person} - Oakfield\n") }
  }

  for line in invent.history(seed, World { events: 60, people: 3, areas: 2 }) {
    text.add("{line.event.line()}\n")
  }

  with_tool(() => {
    printed = run_command("notices -", input: text)
    expect printed.exit_code == 0 and run_audit(text, printed.stdout).exit_code == 0
  })
}
