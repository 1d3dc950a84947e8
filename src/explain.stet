// Explains each missing or extra notice, with the events that led to it.
import unicode
import ./comparison { Outcome }
import ./history { Price }
import ./news
import ./notices { Notice }
import ./timeline { Action }

type Side = missing | extra

// `events` has the positions, in order, of the events that bear on the notice. The last is its own.
type Difference { side: Side, notice: Notice, events: List<Size> }

// What an event is about.
type Topic = home(key: Text) | searches(person: Text, area: Text)

// Returns a paragraph for each of the first `limit` differences.
pub fn paragraphs(outcomes: [Outcome], limit: Size) -> List<Text> {
  differences(outcomes, limit).map(difference => paragraph(difference, outcomes))
}

fn differences(outcomes: [Outcome], limit: Size) -> List<Difference> {
  var found = List<Difference>(), by_topic = Map<Topic, List<Size>>()
  for at, outcome in outcomes {
    (topic, area) = topic_and_area(outcome.step.action)
    by_topic.get_or_insert(topic, []).push(at)

    for side in Side.all {
      for notice in notices_on(side, outcome) {
        if found.size == limit { return found }
        var events = Set.of(by_topic[topic])
        if by_topic.get(:searches(notice.person, area)) is some(saves) { events.extend(saves) }
        found.push(Difference { side, notice, events: events.keys().sorted() })
      }
    }
  }

  found
}

fn notices_on(side: Side, outcome: Outcome) -> [Notice] {
  match side {
    :missing => outcome.split.missing
    :extra => outcome.split.extra
  }
}

fn topic_and_area(action: Action) -> (Topic, Text) {
  match action {
    :saved(search) | :dropped(search) => (:searches(search.person, search.area), search.area)
    :listed(home, _) | :repriced(home, _, _) | :withdrawn(home) => (:home(home.key), home.area)
  }
}

fn paragraph(difference: Difference, outcomes: [Outcome]) -> Text {
  person = difference.notice.person
  var rows: List<List<Text>> = [["line", "event", "older", "indexed"]]
  for at in difference.events {
    outcome = outcomes[at]
    rows.push([
      "{outcome.step.line.number}",
      outcome.step.line.event.line(),
      kinds(outcome.split.older_to(person)),
      kinds(outcome.split.indexed_to(person)),
    ])
  }

  last = difference.events.last() else panic("a difference has its own event")
  earlier = difference.events[..difference.events.size - 1]
  told = earlier.flat_map(at => outcomes[at].split.indexed_to(person))
  lowest = told.map(notice => notice.price).min()
  heading = "line {outcomes[last].step.line.number}: {difference.side.name} notice"
  body = "The indexed matcher {decision(outcomes[last], person, lowest)}.\n"
    + unicode.format_table(rows, [:right])

  "{heading}: {difference.notice.summary()}\n" + body.lines().map(line => "  {line}\n").join("")
}

fn kinds(sent: [Notice]) -> Text {
  if sent.is_empty() { "-" } else { sent.map(notice => notice.kind.label).join(", ") }
}

// Says what the indexed matcher did for this person, and why.
fn decision(outcome: Outcome, person: Str, lowest_told: Price?) -> Text {
  offer = match outcome.change {
    :offer(offer) => offer
    :same_price => return "told nobody, since the home was relisted at the same price"
    :not_a_cut => return "told nobody, since the price didn't go down"
    :no_price => return "told nobody, since no home was offered"
  }

  if not outcome.split.indexed_to(person).is_empty() {
    why = if lowest_told is some(lowest) { "it beats {lowest}" } else { "it's new to {person}" }
    return "sent one {offer.kind.label} notice, since a search fits and {why}"
  }

  if lowest_told is some(lowest) and not news.beats(offer.price, lowest) {
    return "had already told {person} {lowest}"
  }

  // The claims on Matcher.apply leave only this reason for silence.
  "found no search of {person}'s that fits"
}
