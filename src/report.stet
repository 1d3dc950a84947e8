// What a comparison's report and an audit's share: finding the events that bear on a difference,
// and laying them out in a table.
import ./comparison { Outcome, Source }
import ./display { EventRow }
import ./timeline { Action }

// What an event is about.
type Topic = home(key: Text) | searches(person: Text, area: Text)

// Has the positions of the first `filed` events, by what they're about.
pub type Topics {
  pub readonly outcomes: [Outcome],
  pub readonly filed: Size,
  by_topic: Map<Topic, List<Size>>,
}
  claim is_filed(@by_topic, @outcomes, @filed)

pub fn Topics.new(outcomes: [Outcome]) -> Topics {
  claim identical(result.outcomes, outcomes) and result.filed == 0

  Topics { outcomes, filed: 0, by_topic: Map() }
}

// Returns the positions, in order, of the events up to and including `at` that are about the same
// thing as that one, or about this person's searches in its area. Calls come in order of event.
pub fn Topics.events_for(edit self, at: Size, person: Text) -> List<Size> {
  require @filed <= at + 1, at < @outcomes.size
  claim identical(@outcomes, old @outcomes) and @filed == at + 1
  claim bear_on(result, @outcomes, at, person)

  while @filed <= at {
    @by_topic.get_or_insert(topic_and_area(@outcomes[@filed].step.action).0, []).push(@filed)
    @filed += 1
  }

  (topic, area) = topic_and_area(@outcomes[at].step.action)
  filed_under(@by_topic, topic, :searches(person, area))
}

fn filed_under(by_topic: Map<Topic, List<Size>>, one: Topic, other: Topic) -> List<Size> {
  claim result.is_sorted()
  claim every at: Size {
    result.has(at) == (files(by_topic, one, at) or files(by_topic, other, at))
  }

  var events = Set<Size>()
  if by_topic.get(one) is some(positions) { events.extend(positions) }
  if by_topic.get(other) is some(positions) { events.extend(positions) }
  events.keys().sorted()
}

fn topic_and_area(action: Action) -> (Topic, Text) {
  match action {
    :saved(search) | :dropped(search) => (:searches(search.person, search.area), search.area)
    :listed(home, _) | :repriced(home, _, _) | :withdrawn(home, _) => (:home(home.key), home.area)
  }
}

// Returns an indented table of the events. `cells` is given an event's position, and words what the
// source and the indexed matcher sent there.
pub fn table_of(
  events: [Size],
  outcomes: [Outcome],
  source: Source,
  cells: fn(Size) -> (Text, Text),
) -> Text {
  var rows: List<EventRow> = [["line", "event", source.name, "indexed"]]
  for at in events {
    line = outcomes[at].step.line
    (from_source, from_indexed) = cells(at)
    rows.push(["{line.number}", line.event.line(), from_source, from_indexed])
  }

  display.event_table(rows).lines().map(line => "  {line}\n").join("")
}

// The rest is for the claims.

// True if the events are in order and none is after `at`. At a listing or a new price, they also
// have to be just those so far of that home, and of this person's searches in its area.
pub spec fn bear_on(events: [Size], outcomes: [Outcome], at: Size, person: Text) -> Bool {
  outcomes.get(at) is some(own)
    and events.is_sorted()
    and (every earlier in events { earlier <= at })
    and if own.step.action is :listed(home, _) | :repriced(home, _, _) {
      every earlier in 0..=at {
        action = outcomes[earlier].step.action
        events.has(earlier)
          == (is_about(action, :home(home.key)) or is_about(action, :searches(person, home.area)))
      }
    } else {
      true
    }
}

spec fn is_about(action: Action, topic: Topic) -> Bool {
  match action {
    :saved(search) | :dropped(search) => topic == :searches(search.person, search.area)
    :listed(home, _) | :repriced(home, _, _) | :withdrawn(home, _) => topic == :home(home.key)
  }
}

spec fn files(by_topic: Map<Topic, List<Size>>, topic: Topic, at: Size) -> Bool {
  by_topic.get(topic) is some(positions) and positions.has(at)
}

spec fn is_filed(by_topic: Map<Topic, List<Size>>, outcomes: [Outcome], end: Int) -> Bool {
  every topic: Topic, at: Size {
    files(by_topic, topic, at)
      == (at < end and outcomes.get(at) is some(outcome) and is_about(outcome.step.action, topic))
  }
}
