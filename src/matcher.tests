// Each case runs through both matchers, since both have to follow the rules.
import ./both_matchers
import ./history

type Side = older | indexed

fn heard(lines: [Str]) -> List<Text> {
  side = each(Side.all)
  both_matchers.play(history.parse(lines.join("\n"))).flat_map(played => {
    sent = if side == :older { played.older } else { played.indexed }
    sent.map(notice => "{played.step.line.number}: {notice.summary()}").sorted()
  })
}

test "several matching searches give one notice" {
  expect heard(["save a ann - Oak", "save b ann 5-9 OAK", "save c bo - Oak", "list L 7 1 Elm, Oak"])
    == ["4: ann, new home at 7", "4: bo, new home at 7"]
}

test "a search fits at both ends of its range, and only in its area" {
  expect heard([
    "save a ann 5-9 Oak",
    "list A 4 1 Elm, Oak",
    "list B 5 2 Elm, Oak",
    "list C 9 3 Elm, Oak",
    "list D 10 4 Elm, Oak",
    "list E 7 5 Elm, Ash",
  ]) == ["3: ann, new home at 5", "4: ann, new home at 9"]
}

test "a relisting at the same price is news to nobody, and at another price to newcomers" {
  expect heard([
    "save a ann - Oak",
    "list A 7 1 Elm Street, Oak",
    "withdraw A",
    "save b bo - Oak",
    "list B 7 1 ELM ST., OAK",
    "list C 8 1 Elm St, Oak",
    "list D 6 1 Elm St, Oak",
  ])
    == [
      "2: ann, new home at 7",
      "6: bo, relisting at 8",
      "7: ann, relisting at 6",
      "7: bo, relisting at 6",
    ]
}

test "a relisting at its own price isn't news, even if a second agent once asked another" {
  expect heard([
    "list A 7 1 Elm, Oak",
    "list B 8 1 Elm, Oak",
    "withdraw B",
    "save a ann - Oak",
    "withdraw A",
    "list A 7 1 Elm, Oak",
  ]) == []
}

test "a withdrawn listing's price is news again once the home has had a new one" {
  new_price = each("reprice B 9", "list C 9 1 Elm, Oak")
  expect heard([
    "list A 7 1 Elm, Oak",
    "list B 8 1 Elm, Oak",
    "withdraw A",
    new_price,
    "save a ann - Oak",
    "list A 7 1 Elm, Oak",
  ]) == ["6: ann, relisting at 7"]
}

test "a price that nobody heard as a relisting can be news after a dearer one" {
  expect heard([
    "list A 300000 14 Elm Street, Oakfield",
    "withdraw A",
    "save s1 ann -320000 Oakfield",
    "list B 300000 14 Elm St, Oakfield",
    "withdraw B",
    "list C 310000 14 Elm St, Oakfield",
    "list D 300000 14 Elm Street, Oakfield",
  ]) == ["6: ann, relisting at 310000", "7: ann, relisting at 300000"]
}

test "repeating a listing's price doesn't give the home a new one" {
  expect heard([
    "list A 7 1 Elm, Oak",
    "list B 8 1 Elm, Oak",
    "withdraw A",
    "reprice B 8",
    "save a ann - Oak",
    "list A 7 1 Elm, Oak",
  ]) == []
}

test "a cut has to beat the lowest price that each person was told" {
  expect heard([
    "save a ann - Oak",
    "list L 5 1 Elm, Oak",
    "save b bo - Oak",
    "reprice L 9",
    "reprice L 7",
    "reprice L 5",
    "reprice L 4",
  ])
    == [
      "2: ann, new home at 5",
      "5: bo, price cut at 7",
      "6: bo, price cut at 5",
      "7: ann, price cut at 4",
      "7: bo, price cut at 4",
    ]
}

test "a low price that a person wasn't told doesn't count against them" {
  expect heard([
    "save a ann 5- Oak",
    "list L 8 1 Elm, Oak",
    "reprice L 2",
    "reprice L 9",
    "reprice L 7",
  ]) == ["2: ann, new home at 8", "5: ann, price cut at 7"]
}

test "a rise into range is news, and an unchanged price isn't" {
  expect heard(["save a ann 5- Oak", "list L 4 1 Elm, Oak", "reprice L 6", "reprice L 6"])
    == ["3: ann, price rise at 6"]
  expect heard(["list L 6 1 Elm, Oak", "save a ann 5- Oak", "reprice L 6"]) == []
}

test "a rise that stays below a range, stays inside it, leaves it or jumps over it is silent" {
  (from, to) = each((1, 4), (5, 9), (9, 10), (4, 10), (10, 11))
  expect heard(["list L {from} 1 Elm, Oak", "save a ann 5-9 Oak", "reprice L {to}"]) == []
}

test "a rise can start at 0, and end at the highest price" {
  top = Int.max_value()
  expect heard([
    "list L 0 1 Elm, Oak",
    "save a ann - Oak",
    "save b bo 1- Oak",
    "save c cy {top}- Oak",
    "reprice L {top - 1}",
    "reprice L {top}",
    "reprice L {top}",
  ]) == ["5: bo, price rise at {top - 1}", "6: cy, price rise at {top}"]
}

test "a rise gives one notice for the ranges that it enters, even if it was inside another" {
  expect heard([
    "list L 4 1 Elm, Oak",
    "save a ann - Oak",
    "save b ann 5- Oak",
    "save c ann 6-9 Oak",
    "reprice L 6",
  ]) == ["5: ann, price rise at 6"]
}

test "a rise has to beat the lowest price that each person was told" {
  expect heard([
    "save a ann 5-9 Oak",
    "list L 7 1 Elm, Oak",
    "reprice L 4",
    "reprice L {each(7, 8)}",
    "reprice L 4",
    "reprice L 6",
  ]) == ["2: ann, new home at 7", "6: ann, price rise at 6"]

  expect heard(["save a ann -4 Oak", "save b ann 5- Oak", "list L 4 1 Elm, Oak", "reprice L 5"])
    == ["3: ann, new home at 4"]
}

test "a rise's price counts as told, but only to those who heard it" {
  expect heard([
    "list L 4 1 Elm, Oak",
    "save a ann 5- Oak",
    "save b bo - Oak",
    "reprice L 6",
    "reprice L 9",
    "reprice L 6",
  ]) == ["4: ann, price rise at 6", "6: bo, price cut at 6"]
}

test "a dropped search is silent, and what it told is remembered" {
  expect heard([
    "save a ann - Oak",
    "list L 5 1 Elm, Oak",
    "drop a",
    "reprice L 4",
    "save a ann - Oak",
    "reprice L 9",
    "reprice L 5",
    "reprice L 4",
  ]) == ["2: ann, new home at 5", "8: ann, price cut at 4"]
}
