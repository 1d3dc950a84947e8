// Files a history's events by what they're about, so that a report can find the ones to show.
import ./comparison { Outcome }
import ./timeline { Action }

// What an event is about.
pub type Topic = home(key: Text) | searches(person: Text, area: Text)

pub fn filed_under(by_topic: Map<Topic, List<Size>>, one: Topic, other: Topic) -> List<Size> {
  claim result.is_sorted()
  claim every at: Size {
    result.has(at) == (files(by_topic, one, at) or files(by_topic, other, at))
  }

  var events = Set<Size>()
  if by_topic.get(one) is some(positions) { events.extend(positions) }
  if by_topic.get(other) is some(positions) { events.extend(positions) }
  events.keys().sorted()
}

pub fn topic_and_area(action: Action) -> (Topic, Text) {
  match action {
    :saved(search) | :dropped(search) => (:searches(search.person, search.area), search.area)
    :listed(home, _) | :repriced(home, _, _) | :withdrawn(home, _) => (:home(home.key), home.area)
  }
}

pub spec fn is_about(action: Action, topic: Topic) -> Bool {
  match action {
    :saved(search) | :dropped(search) => topic == :searches(search.person, search.area)
    :listed(home, _) | :repriced(home, _, _) | :withdrawn(home, _) => topic == :home(home.key)
  }
}

spec fn files(by_topic: Map<Topic, List<Size>>, topic: Topic, at: Size) -> Bool {
  by_topic.get(topic) is some(positions) and positions.has(at)
}

pub spec fn is_filed(by_topic: Map<Topic, List<Size>>, outcomes: [Outcome], end: Int) -> Bool {
  every topic: Topic, at: Size {
    files(by_topic, topic, at)
      == (at < end and outcomes.get(at) is some(outcome) and is_about(outcome.step.action, topic))
  }
}
