// Explains each missing or extra notice, with the events that led to it.
import ./comparison { Outcome, actions, difference_count, is_faithful }
import ./history { Price }
import ./matcher { describes }
import ./news
import ./notices { Kind, Notice }
import ./rules
import ./timeline { Action }
import ./report { Inboxes, Topics }

type Side = missing | extra

// `at` is the position of the notice's own event. `events` has the positions, in order, of those
// that bear on it, up to and including that one.
type Difference { side: Side, notice: Notice, at: Size, events: List<Size> }

// What the indexed matcher did for one person at one event, and why.
type Reason =
  | same_price
  | unchanged
  | no_price
  | sent(kind: Kind, lowest_told: Price?)
  | already_told(Price)
  | no_search
  | not_entered

// Returns a paragraph for each of the first `limit` differences.
pub fn paragraphs(outcomes: [Outcome], limit: Size) -> List<Text> {
  proved require is_faithful(outcomes)
  claim result.size == min(limit, difference_count(outcomes))

  shown = differences(outcomes, limit)
  people = shown.map(difference => copy difference.notice.person)
  inboxes = Inboxes.new(people, shown.flat_map(difference => copy difference.events), outcomes)
  shown.map(difference => paragraph(difference, outcomes, inboxes))
}

fn differences(outcomes: [Outcome], limit: Size) -> List<Difference> {
  claim result.size == min(limit, difference_count(outcomes))
  claim every difference in result { is_real(difference, outcomes) }

  var found = List<Difference>(), topics = Topics.new(outcomes)
  for at, outcome in outcomes {
    invariant found.size == difference_count(outcomes[..at]) <= limit

    for done, (side, notice) in unmatched_in(outcome) {
      invariant found.size == difference_count(outcomes[..at]) + done <= limit

      if found.size == limit { return found }
      events = topics.events_for(at, notice.person)
      found.push(Difference { side, notice, at, events })
    }
  }

  found
}

fn unmatched_in(outcome: Outcome) -> List<(Side, Notice)> {
  claim result.size == outcome.split.missing.size + outcome.split.extra.size
  claim every one in result { notices_on(one.0, outcome).has(one.1) }

  outcome.split.missing.map(notice => (Side.missing, notice))
    + outcome.split.extra.map(notice => (Side.extra, notice))
}

fn notices_on(side: Side, outcome: Outcome) -> [Notice] {
  match side {
    :missing => outcome.split.missing
    :extra => outcome.split.extra
  }
}

fn paragraph(difference: Difference, outcomes: [Outcome], inboxes: Inboxes) -> Text {
  proved require is_faithful(outcomes), is_real(difference, outcomes)
  proved require is_gathered(difference, outcomes, inboxes)

  person = difference.notice.person
  table = report.table_of(difference.events, outcomes, :older, at => {
    (kinds(inboxes.from_source(person, at)), kinds(inboxes.from_indexed(person, at)))
  })

  heading = "line {outcomes[difference.at].step.line.number}: {difference.side.name} notice"
  reason = "The indexed matcher {reason_for(difference, outcomes, inboxes).words(person)}."
  "{heading}: {difference.notice.summary()}\n  {reason}\n{table}"
}

fn kinds(sent: [Notice]) -> Text {
  if sent.is_empty() { "-" } else { sent.map(notice => notice.kind.label).join(", ") }
}

fn reason_for(difference: Difference, outcomes: [Outcome], inboxes: Inboxes) -> Reason {
  proved require is_faithful(outcomes), is_real(difference, outcomes)
  proved require is_gathered(difference, outcomes, inboxes)
  claim is_true(
    result,
    actions(outcomes)[..difference.at],
    outcomes[difference.at].step.action,
    difference.notice.person,
  )

  (outcome, person) = (outcomes[difference.at], difference.notice.person)
  offer = match outcome.change {
    :offer(offer) => offer
    :same_price => return :same_price
    :unchanged => return :unchanged
    :no_price => return :no_price
  }

  lowest_told = lowest_told_before(difference, outcomes, inboxes)
  if not inboxes.from_indexed(person, difference.at).is_empty() {
    return :sent(offer.kind, lowest_told)
  }

  if lowest_told is some(lowest) and not news.beats(offer.price, lowest) {
    return :already_told(lowest)
  }

  if offer.is_rise() { :not_entered } else { :no_search }
}

// The lowest price that the indexed matcher had told this person for the home.
fn lowest_told_before(difference: Difference, outcomes: [Outcome], inboxes: Inboxes) -> Price? {
  spec past = actions(outcomes)[..difference.at]
  spec person = difference.notice.person
  spec key = offered_key(outcomes[difference.at].step.action) else ""
  proved require is_faithful(outcomes), is_real(difference, outcomes)
  proved require is_gathered(difference, outcomes, inboxes)
  proved require offered_key(outcomes[difference.at].step.action) is not none
  claim result == rules.lowest_told(past, person, key)

  earlier = difference.events.filter(at => at < difference.at)
  told = earlier.flat_map(at => inboxes.from_indexed(difference.notice.person, at))
  prove every at in 0..difference.at {
    every notice: Notice {
      (earlier.has(at) and inboxes.from_indexed(person, at).has(notice))
        == (notice.person == person and rules.was_told(past, at, key, notice))
    }
  }

  prove every notice in told {
    notice.person == person and any at: Int { rules.was_told(past, at, key, notice) }
  }

  prove every at: Int, notice: Notice {
    if notice.person == person and rules.was_told(past, at, key, notice) { told.has(notice) }
  }

  proof rules.lowest_is_lowest(past, person, key)
  told.map(notice => notice.price).min()
}

fn Reason.words(self, person: Str) -> Text {
  match self {
    :same_price => "told nobody, since the home was relisted at the same price"
    :unchanged => "told nobody, since the price didn't change"
    :no_price => "told nobody, since no home was offered"
    :sent(kind, lowest_told) => {
      why = if lowest_told is some(lowest) { "it beats {lowest}" } else { "it's new to {person}" }
      "sent one {kind.label} notice, since a search fits and {why}"
    }
    :already_told(lowest) => "had already told {person} {lowest}"
    :no_search => "found no search of {person}'s that fits"
    :not_entered => "found no search of {person}'s whose range the price rose into"
  }
}

// The rest is for the claims.

// True if the notice is missing or extra at its event, and is shown with the right events.
spec fn is_real(difference: Difference, outcomes: [Outcome]) -> Bool {
  outcomes.get(difference.at) is some(own)
    and notices_on(difference.side, own).has(difference.notice)
    and report.bear_on(difference.events, outcomes, difference.at, difference.notice.person)
}

spec fn is_gathered(difference: Difference, outcomes: [Outcome], inboxes: Inboxes) -> Bool {
  every at in difference.events { inboxes.knows(difference.notice.person, at, outcomes) }
}

// True if all that a reason says is so, by the rules.
spec fn is_true(reason: Reason, past: [Action], action: Action, person: Text) -> Bool {
  match reason {
    :same_price => describes(:same_price, past, action)
    :unchanged => describes(:unchanged, past, action)
    :no_price => describes(:no_price, past, action)
    :sent(kind, lowest) => action is :listed(home, price) | :repriced(home, _, price)
      and rules.is_due(past, action, Notice { person, kind, price })
      and rules.lowest_told(past, person, home.key) == lowest
    :already_told(lowest) => action is :listed(home, price) | :repriced(home, _, price)
      and rules.lowest_told(past, person, home.key) == lowest
      and lowest <= price
    :no_search => action is :listed(home, price) | :repriced(home, _, price)
      and not rules.wants(past, person, home, price)
    :not_entered => action is :repriced(home, from, to)
      and to > from
      and not rules.enters(past, person, home, from, to)
  }
}

spec fn offered_key(action: Action) -> Text? {
  if action is :listed(home, _) | :repriced(home, _, _) { home.key } else { none }
}
