test "a table is laid out as the library's is, but keeps every private-use character" (
  drawn: [(u16, Text, [u8])],
) {
  parts =
    "a|é|e\u{301}|東|👩\u{200d}👧|\u{1b}|\u{200e}|\u{61c}|\u{202e}|\u{10fe80}".split('|').list()
  var rows: List<EventRow> = [["line", "event", "log", "indexed"]]
  for (number, event, picks) in drawn {
    rows.push(["{number}", event, picks.map(pick => parts[pick % parts.size]).join(""), "-"])
  }

  expect with_stand_ins(event_table(rows))
    == unicode.format_table(rows.map(row => row.map(cell => with_stand_ins(cell))), [:right])
}

// Swaps the private-use characters that the library replaces for one that it keeps.
fn with_stand_ins(text: Str) -> Text {
  text.chars
    .map(char => if char is '\u{10fe80}'..='\u{10feff}' { "\u{e000}" } else { "{char}" })
    .join("")
}
