// What a comparison's report and an audit's share: finding the events that bear on a difference,
// finding what a person was sent at each, and laying those out in a table.
import ./comparison { Outcome, Source }
import ./display { EventRow }
import ./notices { Notice }
import ./timeline { Action }

// What an event is about.
type Topic = home(key: Text) | searches(person: Text, area: Text)

// Has the positions of the first `filed` events, by what they're about.
pub type Topics {
  pub readonly outcomes: [Outcome],
  pub readonly filed: Size,
  by_topic: Map<Topic, List<Size>>,
}
  claim is_filed(@by_topic, @outcomes, @filed)

pub fn Topics.new(outcomes: [Outcome]) -> Topics {
  claim identical(result.outcomes, outcomes) and result.filed == 0

  Topics { outcomes, filed: 0, by_topic: Map() }
}

// Returns the positions, in order, of the events up to and including `at` that are about the same
// thing as that one, or about this person's searches in its area. Calls come in order of event.
pub fn Topics.events_for(edit self, at: Size, person: Text) -> List<Size> {
  require @filed <= at + 1, at < @outcomes.size
  claim identical(@outcomes, old @outcomes) and @filed == at + 1
  claim bear_on(result, @outcomes, at, person)

  while @filed <= at {
    @by_topic.get_or_insert(topic_and_area(@outcomes[@filed].step.action).0, []).push(@filed)
    @filed += 1
  }

  (topic, area) = topic_and_area(@outcomes[at].step.action)
  filed_under(@by_topic, topic, :searches(person, area))
}

fn filed_under(by_topic: Map<Topic, List<Size>>, one: Topic, other: Topic) -> List<Size> {
  claim result.is_sorted()
  claim every at: Size {
    result.has(at) == (files(by_topic, one, at) or files(by_topic, other, at))
  }

  var events = List<Size>()
  if by_topic.get(one) is some(positions) { events.extend(positions) }
  if by_topic.get(other) is some(positions) { events.extend(positions) }
  events.sort()
  events.dedup()  // At a save or a drop, the two topics can be the same.
  events
}

fn topic_and_area(action: Action) -> (Topic, Text) {
  match action {
    :saved(search) | :dropped(search) => (:searches(search.person, search.area), search.area)
    :listed(home, _) | :repriced(home, _, _) | :withdrawn(home, _) => (:home(home.key), home.area)
  }
}

// What each side sent, by the event's position and then by person. One event can have a notice for
// everybody, so looking through it again for each paragraph would be slow.
pub type Inboxes { by_event: Map<Size, Sent> }
type Sent { source: ByPerson, indexed: ByPerson }

// Gathers just what was sent to these people at these events, so no others may be asked about.
// Either list may have repeats.
pub fn Inboxes.new(people: [Text], events: [Size], outcomes: [Outcome]) -> Inboxes {
  claim every person in people {
    every at in events { result.knows(person, at, outcomes) }
  }

  wanted = Set.of(people)
  var by_event = Map<Size, Sent>()
  for at in events {
    invariant every done, sent in by_event {
      outcomes.get(done) is some(outcome) and every notice: Notice {
        sent.indexed.notices.has(notice)
          == (wanted.has(notice.person)
            and (outcome.split.agreed.has(notice) or outcome.split.extra.has(notice)))
      }
    }

    if by_event.has(at) { continue }
    split = outcomes[at].split
    by_event[at] = Sent {
      source: ByPerson.new(wanted, split.agreed, split.missing),
      indexed: ByPerson.new(wanted, split.agreed, split.extra),
    }
  }

  Inboxes { by_event }
}

pub fn Inboxes.from_source(self, person: Text, at: Size) -> [Notice] {
  @by_event[at].source.to(person)
}

pub fn Inboxes.from_indexed(self, person: Text, at: Size) -> [Notice] {
  @by_event[at].indexed.to(person)
}

// Notices in order of person. Those to one person stay in the order that they were given.
type ByPerson { notices: List<Notice> }
  claim every j in 0..@notices.size {
    every i in 0..j { @notices[i].person <= @notices[j].person }
  }

fn ByPerson.new(people: Set<Text>, agreed: [Notice], unmatched: [Notice]) -> ByPerson {
  claim every notice: Notice {
    result.notices.has(notice)
      == (people.has(notice.person) and (agreed.has(notice) or unmatched.has(notice)))
  }

  var notices = agreed.filter(notice => people.has(notice.person))
    + unmatched.filter(notice => people.has(notice.person))
  notices.sort_by(notice => notice.person[..])
  ByPerson { notices }
}

fn ByPerson.to(self, person: Text) -> [Notice] {
  claim every notice: Notice {
    result.has(notice) == (notice.person == person and @notices.has(notice))
  }

  start = @notices.partition_point(notice => notice.person < person)
  @notices[start..@notices.partition_point(notice => notice.person <= person)]
}

// Returns an indented table of the events. `cells` is given an event's position, and words what the
// source and the indexed matcher sent there.
pub fn table_of(
  events: [Size],
  outcomes: [Outcome],
  source: Source,
  cells: fn(Size) -> (Text, Text),
) -> Text {
  var rows: List<EventRow> = [["line", "event", source.name, "indexed"]]
  for at in events {
    line = outcomes[at].step.line
    (from_source, from_indexed) = cells(at)
    rows.push(["{line.number}", line.event.line(), from_source, from_indexed])
  }

  display.event_table(rows, indent: "  ")
}

// The rest is for the claims.

// True if the events are in order and none is after `at`. At a listing or a new price, they also
// have to be just those so far of that home, and of this person's searches in its area.
pub spec fn bear_on(events: [Size], outcomes: [Outcome], at: Size, person: Text) -> Bool {
  outcomes.get(at) is some(own)
    and events.is_sorted()
    and (every earlier in events { earlier <= at })
    and if own.step.action is :listed(home, _) | :repriced(home, _, _) {
      every earlier in 0..=at {
        action = outcomes[earlier].step.action
        events.has(earlier)
          == (is_about(action, :home(home.key)) or is_about(action, :searches(person, home.area)))
      }
    } else {
      true
    }
}

// True if it has just the notices that the indexed matcher sent this person at this event.
pub spec fn Inboxes.knows(self, person: Text, at: Size, outcomes: [Outcome]) -> Bool {
  outcomes.get(at) is some(outcome) and @by_event.get(at) is some(sent) and every notice: Notice {
    if notice.person == person {
      sent.indexed.notices.has(notice)
        == (outcome.split.agreed.has(notice) or outcome.split.extra.has(notice))
    }
  }
}

spec fn is_about(action: Action, topic: Topic) -> Bool {
  match action {
    :saved(search) | :dropped(search) => topic == :searches(search.person, search.area)
    :listed(home, _) | :repriced(home, _, _) | :withdrawn(home, _) => topic == :home(home.key)
  }
}

spec fn files(by_topic: Map<Topic, List<Size>>, topic: Topic, at: Size) -> Bool {
  by_topic.get(topic) is some(positions) and positions.has(at)
}

spec fn is_filed(by_topic: Map<Topic, List<Size>>, outcomes: [Outcome], end: Int) -> Bool {
  every topic: Topic, at: Size {
    files(by_topic, topic, at)
      == (at < end and outcomes.get(at) is some(outcome) and is_about(outcome.step.action, topic))
  }
}
