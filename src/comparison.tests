import ./history
import ./invent { World }
import ./timeline

const elm_street: Str = embed "../examples/elm-street.txt"
const ann = Notice { person: "ann", kind: :price_cut, price: 5 }
const bo = Notice { person: "bo", kind: :price_cut, price: 5 }

test "the order of notices doesn't matter" {
  expect split([ann, bo], [bo, ann]) == Split { agreed: [ann, bo], missing: [], extra: [] }
}

test "a second copy of a notice is a difference" {
  expect split([ann, ann], [ann]) == Split { agreed: [ann], missing: [ann], extra: [] }
  expect split([ann], [ann, ann]) == Split { agreed: [ann], missing: [], extra: [ann] }
}

test "a notice with another person, kind or price is both missing and extra" {
  other = each(bo, Notice { ..ann, kind: :relisting }, Notice { ..ann, price: 6 })
  expect split([ann], [other]) == Split { agreed: [], missing: [ann], extra: [other] }
}

fn differences(lines: List<history.Line>, fault: Fault?) -> List<Text> {
  var found = List<Text>()
  for outcome in run(timeline.resolve(lines), fault) {
    line = outcome.step.line.number
    for notice in outcome.split.missing { found.push("{line} missing {notice.summary()}") }
    for notice in outcome.split.extra { found.push("{line} extra {notice.summary()}") }
  }

  found
}

test "each planted fault gives its own differences on the example" {
  lines = history.parse(elm_street)
  expect differences(lines, none) == []
  expect differences(lines, :duplicates)
    == ["5 missing ann, new home at 300000", "6 missing ann, price cut at 290000"]
  expect differences(lines, :forgetful) == [
    "14 missing ann, new home at 295000",
    "17 missing ann, new home at 275000",
    "17 extra ann, relisting at 275000",
  ]
  expect differences(lines, :eager) == ["10 missing ann, price cut at 295000"]
  expect differences(lines, :once)
    == ["6 extra ann, price cut at 290000", "17 extra ann, relisting at 275000"]
  expect differences(lines, :strict) == ["6 extra bo, price cut at 290000"]
}

test "each planted fault keeps its meaning at a rise" {
  lines = history.parse("""
    save a ann 5-9 Oak
    save b ann 6- Oak
    save c bo 5-7 Oak
    list L 4 1 Elm, Oak
    save d ann - Oak
    reprice L 7
    drop d
    reprice L 4
    reprice L 7
    reprice L 4
    reprice L 5
    """)
  expect differences(lines, none) == []
  expect differences(lines, :eager) == []
  expect differences(lines, :duplicates) == ["6 missing ann, price rise at 7"]
  expect differences(lines, :strict) == ["6 extra bo, price rise at 7"]
  expect differences(lines, :once)
    == ["11 extra ann, price rise at 5", "11 extra bo, price rise at 5"]
}

test "an invented history brings out every planted fault" {
  lines = invent.history(each(1..4), World { events: 300, people: 12, areas: 3 })
  expect differences(lines, each(Fault.all)) != []
}

test "with no fault, the matchers agree on invented histories" (seed: Int, people: u8, areas: u8) {
  world = World { events: 200, people: people % 12 + 1, areas: areas % 3 + 1 }
  expect differences(invent.history(seed, world), none) == []
}
