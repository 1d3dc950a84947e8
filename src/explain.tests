import ./addresses { Home }
import ./both_matchers { Played, play }
import ./comparison { Split }
import ./history { Line }
import ./invent { World }
import ./older { Fault }
import ./timeline

const elm_street: Str = embed "../examples/elm-street.txt"

fn compared(lines: List<Line>, fault: Fault?) -> List<Outcome> {
  comparison.run(timeline.resolve(lines), fault)
}

test "an extra notice is shown with the home's events and that person's searches, so far" {
  others = "save x bo - Ash\nlist X 1 9 Elm Street, Ash\n"
  expected = """
    line 8: extra notice: bo, price cut at 290000
      The indexed matcher sent one price cut notice, since a search fits and it's new to bo.
      line  event                                   older  indexed
         6  save s3 bo 0-290000 Oakfield            -      -
         7  list L1 300000 14 Elm Street, Oakfield  -      -
         8  reprice L1 290000                       -      price cut

    """
  expect paragraphs(compared(history.parse(others + elm_street), :strict), 9) == [expected]
}

// Makes up a notice from the older matcher at one line of the example, and returns the reason.
// The example gains a line 18, which repeats a price.
fn reason_at(line: Int, person: Str) -> Text {
  var outcomes = compared(history.parse("{elm_street}reprice L3 275000"), none)
  edit outcome = outcomes.first_where(each_one => each_one.step.line.number == line)
    else panic("the example has that line")
  outcome.split.missing.push(Notice { person, kind: :new_home, price: 1 })
  paragraphs(outcomes, 1)[0].lines()[1].trim_prefix("  The indexed matcher ")
}

test "each reason that the indexed matcher can have" {
  expect reason_at(5, "bo") == "found no search of bo's that fits."
  expect reason_at(17, "bo") == "found no search of bo's that fits."
  expect reason_at(10, "ann") == "had already told ann 290000."
  expect reason_at(9, "ann") == "had already told ann 290000."
  expect reason_at(9, "cy") == "found no search of cy's whose range the price rose into."
  expect reason_at(18, "ann") == "told nobody, since the price didn't change."
  expect reason_at(14, "ann") == "told nobody, since the home was relisted at the same price."
  expect reason_at(each(2, 13, 16), "ann") == "told nobody, since no home was offered."
  expect reason_at(17, "ann")
    == "sent one relisting notice, since a search fits and it beats 290000."
}

test "the events that are shown bring about the same difference on their own" {
  fault = each(Fault.all)
  outcomes = compared(invent.history(1, World { events: 300, people: 12, areas: 3 }), fault)
  found = differences(outcomes, 10_000)
  expect found.size == outcomes.sum(one => one.split.missing.size + one.split.extra.size) > 0

  for difference in found {
    again = compared(difference.events.map(at => outcomes[at].step.line), fault)
    expect notices_on(difference.side, again[again.size - 1]).has(difference.notice)
  }
}

fn reasons(lines: [Str], fault: Fault) -> List<Text> {
  paragraphs(compared(history.parse(lines.join("\n")), fault), 9)
    .map(paragraph => { paragraph.lines()[1].trim_prefix("  The indexed matcher ") })
}

test "a reason gives the indexed matcher's past, where the older one's is different" {
  cuts = ["save s ann -9 Oak", "list L 9 1 Elm, Oak", "reprice L 7", "reprice L 5"]
  expect reasons(cuts, :once) == [
    "sent one price cut notice, since a search fits and it beats 9.",
    "sent one price cut notice, since a search fits and it beats 7.",
  ]
}

// A slow model of the report. It asks the matchers itself, and looks back over the whole history.

fn home_in(played: Played) -> Home? {
  match played.step.action {
    :listed(home, _) | :repriced(home, _, _) | :withdrawn(home, _) => home
    :saved(_) | :dropped(_) => none
  }
}

// The prices that a home was on offer for, just after its last new price.
fn same_prices(of_home: [Played]) -> List<Price> {
  var open = Map<Text, Price>(), prices = List<Price>()
  for played in of_home {
    match played.step.line.event {
      :list(new) => {
        open[new.id] = new.price
        if not prices.has(new.price) { prices = open.values() }
      }
      :reprice(id, price) => if open.put(id, price) != price { prices = open.values() }
      :withdraw(id) => _ = open.swap_remove(id)
      :save(_) | :drop(_) => {}
    }
  }

  prices
}

// A planted fault only makes a difference at an offer that fits, or a relisting at the same price.
fn model_reason(before: [Played], now: Played, person: Str) -> Text {
  of_home = before.filter(played => home_in(played) == home_in(now))
  told = of_home.flat_map(played => played.indexed).filter(notice => notice.person == person)
  lowest = told.map(notice => notice.price).min()
  if now.indexed.first_where(notice => notice.person == person) is some(notice) {
    why = if lowest is some(price) { "it beats {price}" } else { "it's new to {person}" }
    return "sent one {notice.kind.label} notice, since a search fits and {why}"
  }

  if now.step.action is :listed(_, price) and same_prices(of_home).has(price) {
    return "told nobody, since the home was relisted at the same price"
  }

  "had already told {person} {lowest else panic("nothing else explains the silence")}"
}

fn model_paragraph(so_far: [Played], side: Str, notice: Notice) -> Text {
  now = so_far[so_far.size - 1]
  reason = model_reason(so_far[..so_far.size - 1], now, notice.person)
  var text = "line {now.step.line.number}: {side} notice: {notice.summary()}"
  text.add(" The indexed matcher {reason}. line event older indexed")
  for played in so_far {
    is_shown = match played.step.action {
      :saved(search) | :dropped(search) =>
        search.person == notice.person and home_in(now)?.area == search.area
      else => home_in(played) == home_in(now)
    }

    if not is_shown { continue }
    text.add(" {played.step.line.number} {played.step.line.event.line()}")
    for sent in [played.older, played.indexed] {
      labels = sent.filter(one => one.person == notice.person).map(one => one.kind.label)
      text.add(if labels.is_empty() { " -" } else { " {labels.join(", ")}" })
    }
  }

  text
}

fn unmatched(sent: [Notice], others: [Notice]) -> List<Notice> {
  var left = copy sent
  for other in others {
    if left.find(other) is some(at) { left.remove(at) }
  }

  left
}

test "each paragraph has the model's heading, reason and events" (seed: Int, fault: Fault) {
  lines = invent.history(seed, World { events: 120, people: 3, areas: 2 })
  all_played = play(lines, fault)
  var expected = List<Text>()
  for at, played in all_played {
    for notice in unmatched(played.older, played.indexed) {
      expected.push(model_paragraph(all_played[..at + 1], "missing", notice))
    }

    for notice in unmatched(played.indexed, played.older) {
      expected.push(model_paragraph(all_played[..at + 1], "extra", notice))
    }
  }

  report = paragraphs(compared(lines, fault), 10_000)
  expect report.map(paragraph => paragraph.words().list().join(" ")).sorted() == expected.sorted()
}
