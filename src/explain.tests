import ./comparison { Split }
import ./history { Line }
import ./invent { World }
import ./older { Fault }
import ./timeline

const elm_street: Str = embed "../examples/elm-street.txt"

fn compared(lines: List<Line>, fault: Fault?) -> List<Outcome> {
  comparison.run(timeline.resolve(lines), fault)
}

test "an extra notice is shown with the home's events and that person's searches, so far" {
  others = "save x bo - Ash\nlist X 1 9 Elm Street, Ash\n"
  expected = """
    line 8: extra notice: bo, price cut at 290000
      The indexed matcher sent one price cut notice, since a search fits and it's new to bo.
      line  event                                   older  indexed
         6  save s3 bo 0-290000 Oakfield            -      -
         7  list L1 300000 14 Elm Street, Oakfield  -      -
         8  reprice L1 290000                       -      price cut

    """
  expect paragraphs(compared(history.parse(others + elm_street), :strict), 9) == [expected]
}

// Makes up a notice from the older matcher at one line of the example, and returns the reason.
fn reason_at(line: Int, person: Str) -> Text {
  var outcomes = compared(history.parse(elm_street), none)
  edit outcome = outcomes.first_where(each_one => each_one.step.line.number == line)
    else panic("the example has that line")
  outcome.split.missing.push(Notice { person, kind: :new_home, price: 1 })
  paragraphs(outcomes, 1)[0].lines()[1].trim_prefix("  The indexed matcher ")
}

test "each reason that the indexed matcher can have" {
  expect reason_at(5, "bo") == "found no search of bo's that fits."
  expect reason_at(17, "bo") == "found no search of bo's that fits."
  expect reason_at(10, "ann") == "had already told ann 290000."
  expect reason_at(9, "ann") == "told nobody, since the price didn't go down."
  expect reason_at(14, "ann") == "told nobody, since the home was relisted at the same price."
  expect reason_at(each(2, 13, 16), "ann") == "told nobody, since no home was offered."
  expect reason_at(17, "ann")
    == "sent one relisting notice, since a search fits and it beats 290000."
}

test "the events that are shown bring about the same difference on their own" {
  fault = each(Fault.all)
  outcomes = compared(invent.history(1, World { events: 300, people: 12, areas: 3 }), fault)
  found = differences(outcomes, 10_000)
  expect found.size == outcomes.sum(one => one.split.missing.size + one.split.extra.size) > 0

  for difference in found {
    again = compared(difference.events.map(at => outcomes[at].step.line), fault)
    expect notices_on(difference.side, again[again.size - 1]).has(difference.notice)
  }
}
