import ./history
import ./site_log
import ./timeline

fn found(lines: [Str], log: [Str], start: Size = 0) -> List<Text> {
  steps = timeline.resolve(history.parse(lines.join("\n")))
  logged = site_log.parse(log.map(line => "line {line}").join("\n"), steps)
  run(steps, logged, start).findings.map(one => "{one.at + 1}: {one.person}, {one.cause.label}")
}

const ann = "save a ann - Oak"
const listed = "list L 9 1 Elm, Oak"
const heard = "2: ann, new home at 9"

test "a log with just the indexed matcher's notices has no findings" {
  expect found([], []) == []
  expect found([ann, listed, "reprice L 8"], ["3: ann, price cut at 8", heard]) == []
}

test "several notices are one duplicate, even if none was owed" {
  expect found([ann, listed], [heard, heard, heard]) == ["2: ann, duplicate"]
  expect found([ann], ["1: bo, new home at 1", "1: bo, price cut at 2"]) == ["1: bo, duplicate"]
}

test "a cut that's only news because an earlier one was unsent is a knock-on" {
  lines = [ann, listed, "reprice L 5", "reprice L 9", "reprice L 7"]
  expect found(lines, [heard, "5: ann, price cut at 7"]) == ["3: ann, unsent", "5: ann, knock-on"]
  expect found(lines, [heard, "5: ann, relisting at 7"]) == ["3: ann, unsent", "5: ann, misworded"]

  // The last cut was owed too, but there the log and the indexed matcher agree.
  expect found(lines, [heard]) == ["3: ann, unsent"]
}

test "silence is a knock-on once the log has told as good a price" {
  lines = [ann, listed, "reprice L 7", "reprice L 6"]
  expect found(lines, ["2: ann, new home at 7"])
    == ["2: ann, misworded", "3: ann, knock-on", "4: ann, unsent"]
  expect found(lines, ["2: ann, new home at 6", heard])
    == ["2: ann, duplicate", "3: ann, knock-on", "4: ann, knock-on"]
}

test "a notice at a withdrawal tells its price, and one at a save or a drop tells nothing" {
  lines = [ann, listed, "withdraw L", "save b ann - Oak", "drop b", "list L 7 1 Elm, Oak"]
  expect found(lines, [heard, "3: ann, price cut at 1"]) == ["3: ann, not news", "6: ann, knock-on"]

  line = each(4, 5)
  expect found(lines, [heard, "{line}: ann, price cut at 1"])
    == ["{line}: ann, not news", "6: ann, unsent"]
}

test "what was told about one home, or to one person, leaves the others alone" {
  lines = [ann, listed, "list M 9 2 Elm, Oak", "reprice L 7"]
  expect found(lines, [heard, "2: bo, new home at 1", "3: ann, new home at 1"])
    == ["2: bo, no search", "3: ann, misworded", "4: ann, unsent"]
}

test "a notice that wasn't owed gets the first reason why not" {
  later = each("reprice L 9", "reprice L 10", "list M 9 1 Elm, Oak")
  expect found([ann, listed, later], [heard, "3: bo, price cut at 9", "3: ann, price cut at 9"])
    == ["3: ann, not news", "3: bo, not news"]

  lines = [ann, listed, "reprice L 10", "reprice L 9", "drop a", "list M 10 1 Elm, Oak"]
  expect found(lines, [heard, "4: ann, price cut at 9", "6: ann, relisting at 10"])
    == ["4: ann, already told", "6: ann, no search"]
}

test "a rise into range is owed only below the lowest price that the log has told" {
  lines = ["save a ann 5- Oak", listed, "reprice L 4", "reprice L 9"]
  rise = "4: ann, price rise at 9"
  expect found(lines, [heard, rise]) == ["4: ann, already told"]
  expect found(lines, [rise]) == ["2: ann, unsent", "4: ann, knock-on"]
}

test "a rise can be logged at any event" {
  lines = [ann, listed, "reprice L 8", "withdraw L", "drop a"]
  rise = "ann, price rise at 9"
  expect found(lines, ["1: {rise}", "2: {rise}", "3: {rise}", "4: {rise}", "5: {rise}"]) == [
    "1: ann, not news", "2: ann, misworded", "3: ann, misworded", "4: ann, not news",
    "5: ann, not news",
  ]
}

test "an event's findings are in order of person" {
  lines = ["save c cy - Oak", ann, listed]
  expect found(lines, ["3: bo, new home at 9", "3: Zed, new home at 9"])
    == ["3: Zed, no search", "3: ann, unsent", "3: bo, no search", "3: cy, unsent"]
}

test "before the start, people were told just what the indexed matcher sent" {
  lines = [ann, listed, "reprice L 10", "reprice L 9", "reprice L 8"]
  expect found(lines, ["4: ann, price cut at 9", "2: ann, new home at 1"], start: 2)
    == ["4: ann, already told", "5: ann, unsent"]
}
