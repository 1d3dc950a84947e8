// Explains each missing or extra notice, with the events that led to it.
import unicode
import ./comparison { Outcome, difference_count }
import ./history { Price }
import ./news
import ./notices { Notice }
import ./timeline { Action }

type Side = missing | extra

// `at` is the position of the notice's own event. `events` has the positions, in order, of those
// that bear on it, up to and including that one.
type Difference { side: Side, notice: Notice, at: Size, events: List<Size> }

// What an event is about.
type Topic = home(key: Text) | searches(person: Text, area: Text)

// Returns a paragraph for each of the first `limit` differences.
pub fn paragraphs(outcomes: [Outcome], limit: Size) -> List<Text> {
  claim result.size == min(limit, difference_count(outcomes))

  differences(outcomes, limit).map(difference => paragraph(difference, outcomes))
}

fn differences(outcomes: [Outcome], limit: Size) -> List<Difference> {
  claim result.size == min(limit, difference_count(outcomes))
  claim every difference in result { is_real(difference, outcomes) }

  var found = List<Difference>(), by_topic = Map<Topic, List<Size>>()
  for at, outcome in outcomes {
    invariant found.size == difference_count(outcomes[..at]) <= limit
    invariant every difference in found { is_real(difference, outcomes) }
    invariant is_filed(by_topic, outcomes, at)

    (topic, area) = topic_and_area(outcome.step.action)
    by_topic.get_or_insert(topic, []).push(at)
    prove is_filed(by_topic, outcomes, at + 1)

    for done, (side, notice) in unmatched_in(outcome) {
      invariant found.size == difference_count(outcomes[..at]) + done <= limit
      invariant every difference in found { is_real(difference, outcomes) }

      if found.size == limit { return found }
      events = filed_under(by_topic, topic, :searches(notice.person, area))
      difference = Difference { side, notice, at, events }
      prove is_real(difference, outcomes)
      found.push(difference)
    }
  }

  found
}

fn unmatched_in(outcome: Outcome) -> List<(Side, Notice)> {
  claim result.size == outcome.split.missing.size + outcome.split.extra.size
  claim every one in result { notices_on(one.0, outcome).has(one.1) }

  outcome.split.missing.map(notice => (Side.missing, notice))
    + outcome.split.extra.map(notice => (Side.extra, notice))
}

fn filed_under(by_topic: Map<Topic, List<Size>>, one: Topic, other: Topic) -> List<Size> {
  claim result.is_sorted()
  claim every at: Size {
    result.has(at) == (files(by_topic, one, at) or files(by_topic, other, at))
  }

  var events = Set<Size>()
  if by_topic.get(one) is some(positions) { events.extend(positions) }
  if by_topic.get(other) is some(positions) { events.extend(positions) }
  events.keys().sorted()
}

fn notices_on(side: Side, outcome: Outcome) -> [Notice] {
  match side {
    :missing => outcome.split.missing
    :extra => outcome.split.extra
  }
}

fn topic_and_area(action: Action) -> (Topic, Text) {
  match action {
    :saved(search) | :dropped(search) => (:searches(search.person, search.area), search.area)
    :listed(home, _) | :repriced(home, _, _) | :withdrawn(home) => (:home(home.key), home.area)
  }
}

fn paragraph(difference: Difference, outcomes: [Outcome]) -> Text {
  person = difference.notice.person
  var rows: List<List<Text>> = [["line", "event", "older", "indexed"]]
  for at in difference.events {
    outcome = outcomes[at]
    rows.push([
      "{outcome.step.line.number}",
      outcome.step.line.event.line(),
      kinds(outcome.split.older_to(person)),
      kinds(outcome.split.indexed_to(person)),
    ])
  }

  earlier = difference.events.filter(at => at < difference.at)
  told = earlier.flat_map(at => outcomes[at].split.indexed_to(person))
  lowest = told.map(notice => notice.price).min()
  own = outcomes[difference.at]
  heading = "line {own.step.line.number}: {difference.side.name} notice"
  body =
    "The indexed matcher {decision(own, person, lowest)}.\n" + unicode.format_table(rows, [:right])

  "{heading}: {difference.notice.summary()}\n" + body.lines().map(line => "  {line}\n").join("")
}

fn kinds(sent: [Notice]) -> Text {
  if sent.is_empty() { "-" } else { sent.map(notice => notice.kind.label).join(", ") }
}

// Says what the indexed matcher did for this person, and why.
fn decision(outcome: Outcome, person: Str, lowest_told: Price?) -> Text {
  offer = match outcome.change {
    :offer(offer) => offer
    :same_price => return "told nobody, since the home was relisted at the same price"
    :not_a_cut => return "told nobody, since the price didn't go down"
    :no_price => return "told nobody, since no home was offered"
  }

  if not outcome.split.indexed_to(person).is_empty() {
    why = if lowest_told is some(lowest) { "it beats {lowest}" } else { "it's new to {person}" }
    return "sent one {offer.kind.label} notice, since a search fits and {why}"
  }

  if lowest_told is some(lowest) and not news.beats(offer.price, lowest) {
    return "had already told {person} {lowest}"
  }

  // The claims on Matcher.apply leave only this reason for silence.
  "found no search of {person}'s that fits"
}

// The rest is for the claims.

spec fn is_about(action: Action, topic: Topic) -> Bool {
  match action {
    :saved(search) | :dropped(search) => topic == :searches(search.person, search.area)
    :listed(home, _) | :repriced(home, _, _) | :withdrawn(home) => topic == :home(home.key)
  }
}

spec fn files(by_topic: Map<Topic, List<Size>>, topic: Topic, at: Size) -> Bool {
  by_topic.get(topic) is some(positions) and positions.has(at)
}

spec fn is_filed(by_topic: Map<Topic, List<Size>>, outcomes: [Outcome], end: Int) -> Bool {
  every topic: Topic, at: Size {
    files(by_topic, topic, at)
      == (at < end and outcomes.get(at) is some(outcome) and is_about(outcome.step.action, topic))
  }
}

// True if the notice is missing or extra at its event, and is shown with just the events so far of
// that home, and of that person's searches in its area.
spec fn is_real(difference: Difference, outcomes: [Outcome]) -> Bool {
  outcomes.get(difference.at) is some(own)
    and notices_on(difference.side, own).has(difference.notice)
    and difference.events.is_sorted()
    and (every at in difference.events { at <= difference.at })
    and if own.step.action is :listed(home, _) | :repriced(home, _, _) {
      every at in 0..=difference.at {
        action = outcomes[at].step.action
        difference.events.has(at)
          == (is_about(action, :home(home.key))
            or is_about(action, :searches(difference.notice.person, home.area)))
      }
    } else {
      true
    }
}
