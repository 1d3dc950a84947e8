import ./history
import ./invent { World }

fn actions(text: Str) -> List<Action> { resolve(history.parse(text)).map(step => step.action) }

fn problem_in(text: Str) -> Text {
  _ = actions(text) catch e { return "{e.number}: {e.problem}" }
  "none"
}

test "a listing's events are about its home, and know the price before" {
  home = Addresses.home("1 Elm Street, Oak")
  expect actions("list L1 9 1 Elm St, OAK\nreprice L1 7\nreprice L1 8\nwithdraw L1")
    == [:listed(home, 9), :repriced(home, 9, 7), :repriced(home, 7, 8), :withdrawn(home, 8)]
}

test "a drop is about the search that was saved" {
  search = Search { id: "s1", person: "ann", area: "oak", low: 5, high: Int.max_value() }
  expect actions("save s1 ann 5- Oak\ndrop s1") == [:saved(search), :dropped(search)]
}

test "an id can be used again only once it's closed" {
  expect problem_in("save s a - Oak\nsave s b - Oak") == "2: s is already saved"
  expect problem_in("list L 1 1 A, B\nlist L 1 2 A, B") == "2: L is already listed"
  expect problem_in("save s a - Oak\ndrop s\nsave s b - Oak") == "none"
  expect problem_in("list L 1 1 A, B\nwithdraw L\nlist L 1 2 A, B") == "none"
}

test "an event that couldn't have happened is refused" {
  expect problem_in("drop s") == "1: s isn't saved"
  expect problem_in("withdraw L") == "1: L isn't listed"
  expect problem_in("list L 1 1 A, B\nwithdraw L\nreprice L 2") == "3: L isn't listed"
  expect problem_in("list L 1 nowhere") == "1: an address ends with a comma and its area"
  expect problem_in("save s a - ?") == "1: the area has no name"
}

test "a comment after any event is refused at its line" (seed: Int, remark: Text) {
  lines = invent.history(seed, World { events: 30, people: 3, areas: 2 })
  comment = each("#", " # ", "\t#") + remark.replace("\n", " ")
  for line in lines {
    // A comment that has a comma can't be told from the end of an address.
    if line.event is :list(_) and comment.has(',') { continue }

    written = lines.map(other => other.event.line() + if other == line { comment } else { "" })
    expect problem_in(written.join("\n")).starts_with("{line.number}: ")
  }
}

test "a # may be in an id, a person's name or a street" {
  expect problem_in("save #1 #ann - Oak\ndrop #1") == "none"
  expect problem_in("list #1 9 #2, 1 Elm # St #, Oak\nreprice #1 8\nwithdraw #1") == "none"
}
