// Finds where a log of the site's notices differs from the indexed matcher, and why.
import ./audit_rules { Site }
import ./comparison { Outcome, Split }
import ./history { Price }
import ./matcher { Matcher, describes }
import ./news { Change }
import ./notices { Notice, goes_to }
import ./timeline { Action, Step }

// The first of these that applies is a finding's cause.
pub table Cause | label: Str {
  duplicate     | "duplicate"
  knock_on      | "knock-on"
  unsent        | "unsent"
  misworded     | "misworded"
  not_news      | "not news"
  no_search     | "no search"
  already_told  | "already told"
}

// One person whose notices differ at one event. `at` is the event's position.
pub data Finding { at: Size, person: Text, cause: Cause }

// There's an outcome for each event, but only those from position `start` on were audited. The
// findings are in order of event, and then of person.
pub data Audit { outcomes: List<Outcome>, start: Size, findings: List<Finding> }

// `log` has the notices that were logged at each of the steps. Before `start`, the site is taken to
// have sent just what the indexed matcher did.
pub fn run(take steps: List<Step>, log: [List<Notice>], start: Size) -> Audit {
  spec site = Site { actions: (old steps).map(step => step.action), log, start }
  require log.size == steps.size
  claim result.start == start and result.outcomes.map(outcome => outcome.step) == old steps
  claim every at, outcome in result.outcomes { is_exact(outcome.split, site, at) }
  claim are_true(result.findings, site, log.size) and are_in_order(result.findings)
  claim are_complete(result.findings, site, log.size)

  // A knock-on is never an excuse for a first mistake.
  claim every finding in result.findings {
    if finding.cause == :knock_on {
      site.home(finding.at) is some(key) and any earlier in result.findings {
        earlier.at < finding.at
          and earlier.person == finding.person
          and site.home(earlier.at) == key
      }
    }
  }

  var indexed = Matcher.new(), told = Told {}
  var outcomes = List<Outcome>(), findings = List<Finding>()
  for at, step in take steps {
    invariant indexed.past == site.actions[..at]
    invariant told.follows(site, at)

    // The findings so far are all the differences so far, and nothing else.
    invariant are_complete(findings, site, at)
    invariant are_true(findings, site, at) and are_in_order(findings)

    change = indexed.classify(step.action)
    sent = indexed.apply(step.action)
    logged = if at < start { sent[..] } else { log[at][..] }
    prove every notice: Notice { logged.count_of(notice) == site.times_sent(at, notice) }

    outcome = Outcome { step, change, split: comparison.split(logged, sent) }
    if at >= start {
      findings.append(findings_at(at, outcome, logged, indexed, told, proof_only(site)))
    }

    told.record(outcome.step.action, logged)
    outcomes.push(outcome)
  }

  prove every finding in findings {
    if finding.cause == :knock_on { site.has_differed(finding.at, finding.person) }
  } by {
    if finding.cause == :knock_on {
      audit_rules.knock_on_has_a_source(site, finding.at, finding.person)
    }
  }

  Audit { outcomes, start, findings }
}

// The indexed matcher has had the event, but `told` doesn't have its notices yet.
fn findings_at(
  at: Size,
  outcome: Outcome,
  logged: [Notice],
  indexed: Matcher,
  told: Told,
  site: ProofOnly<Site>,
) -> List<Finding> {
  proved require site.start <= at < site.actions.size == site.log.size, logged == site.log[at]
  proved require describes(outcome.change, site.actions[..at], site.actions[at])
  proved require is_exact(outcome.split, site, at)
  proved require indexed.past == site.actions[..at + 1], told.follows(site, at)
  claim are_true(result, site, at + 1) and are_in_order(result)
  claim every finding in result { finding.at == at }
  claim every person: Text {
    if site.differs(at, person) { has_finding(result, at, person) }
  }

  people = people_who_differ(outcome.split)
  prove every person: Text { people.has(person) == site.differs(at, person) }
  if people.is_empty() { return [] }

  hunters = if outcome.change is :offer(offer) { indexed.hunters(offer) } else { Set() }
  prove if outcome.change is :offer(_) {
    every person: Text { hunters.has(person) == site.is_wanted(at, person) }
  }

  by_person = logged.group_by(notice => copy notice.person)
  people.map(person => {
    owed = told.owed(person, outcome.change, hunters)
    Finding { at, person, cause: cause_of(by_person.get(person) else [], owed) }
  })
}

fn people_who_differ(split: Split) -> List<Text> {
  claim every person: Text {
    result.has(person) == (goes_to(split.missing, person) or goes_to(split.extra, person))
  }

  claim every j in 0..result.size {
    every i in 0..j { result[i] < result[j] }
  }

  var people = (split.missing + split.extra).map(notice => copy notice.person)
  people.sort()
  people.dedup()
  people
}

// What the rules would send one person at one event, or why they'd send nothing.
type Owed = notice(Notice) | not_news | no_search | already_told

fn cause_of(logged: [Notice], owed: Owed) -> Cause {
  match logged {
    [] => if owed is :notice(_) { :unsent } else { :knock_on }
    [only] => match owed {
      :notice(notice) => if only == notice { :knock_on } else { :misworded }
      :not_news => :not_news
      :no_search => :no_search
      :already_told => :already_told
    }
    else => :duplicate
  }
}

// The lowest price that the log has told each person, by the home's key and then by person.
type Told { lowest: Map<Text, Map<Text, Price>> = Map() }

fn Told.record(edit self, action: Action, logged: [Notice]) {
  claim every person: Text, key: Text, price: Price {
    @has(person, key, price)
      == ((old self).has(person, key, price)
        or (action is :listed(home, _) | :repriced(home, _, _) | :withdrawn(home, _)
          and home.key == key
          and any notice in logged { notice.person == person and notice.price <= price }))
  }

  :listed(home, _) | :repriced(home, _, _) | :withdrawn(home, _) = action else return
  edit lowest = @lowest.get_or_insert(home.key, Map())
  for notice in logged {
    if news.beats(notice.price, lowest.get(notice.person)) { lowest[notice.person] = notice.price }
  }
}

fn Told.owed(self, person: Text, change: Change, hunters: Set<Text>) -> Owed {
  :offer(offer) = change else return :not_news
  if not hunters.has(person) {
    // A rise is only news to those whose range it enters.
    return if offer.is_rise() { :not_news } else { :no_search }
  }

  if not news.beats(offer.price, @lowest.get(offer.home.key)?.get(person)) { return :already_told }
  :notice(Notice { person, kind: offer.kind, price: offer.price })
}

// The rest is for the claims.

spec fn Told.has(self, person: Text, home_key: Text, price: Price) -> Bool {
  @lowest.get(home_key)?.get(person) is some(lowest) and lowest <= price
}

// True if it remembers just what the site told people before position `end`.
spec fn Told.follows(self, site: Site, end: Int) -> Bool {
  every person: Text, key: Text, price: Price {
    @has(person, key, price) == site.has_told(end, person, key, price)
  }
}

// True if the split shows just how the site's notices at an event differ from those that are due.
spec fn is_exact(split: Split, site: Site, at: Int) -> Bool {
  every notice: Notice {
    sent = site.times_sent(at, notice)
    due = if site.is_due(at, notice) { 1 } else { 0 }
    split.agreed.count_of(notice) == min(sent, due)
      and split.missing.count_of(notice) == max(sent - due, 0)
      and split.extra.count_of(notice) == max(due - sent, 0)
  }
}

// True if each finding is a real difference before position `end`, and has the right cause.
spec fn are_true(findings: [Finding], site: Site, end: Int) -> Bool {
  every finding in findings {
    site.start <= finding.at < end
      and site.differs(finding.at, finding.person)
      and finding.cause == site.cause(finding.at, finding.person)
  }
}

// True if each difference before position `end` has a finding.
spec fn are_complete(findings: [Finding], site: Site, end: Int) -> Bool {
  every at: Int, person: Text {
    if 0 <= at < end and site.differs(at, person) { has_finding(findings, at, person) }
  }
}

spec fn has_finding(findings: [Finding], at: Int, person: Text) -> Bool {
  any finding in findings { finding.at == at and finding.person == person }
}

// The order is strict, so no person has two findings at one event.
spec fn are_in_order(findings: [Finding]) -> Bool {
  every j in 0..findings.size {
    every i in 0..j {
      findings[i].at < findings[j].at
        or (findings[i].at == findings[j].at and findings[i].person < findings[j].person)
    }
  }
}
