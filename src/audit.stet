// Finds where a log of the site's notices differs from the indexed matcher, and why.
import ./comparison { Outcome, Split }
import ./history { Price }
import ./matcher { Matcher }
import ./news { Change }
import ./notices { Notice }
import ./timeline { Action, Step }

// The first of these that applies is a finding's cause.
pub table Cause | label: Str {
  duplicate     | "duplicate"
  knock_on      | "knock-on"
  unsent        | "unsent"
  misworded     | "misworded"
  not_news      | "not news"
  no_search     | "no search"
  already_told  | "already told"
}

// One person whose notices differ at one event. `at` is the event's position.
pub data Finding { at: Size, person: Text, cause: Cause }

// There's an outcome for each event, but only those from position `start` on were audited. The
// findings are in order of event, and then of person.
pub data Audit { outcomes: List<Outcome>, start: Size, findings: List<Finding> }

// `log` has the notices that were logged at each of the steps. Before `start`, the site is taken to
// have sent just what the indexed matcher did.
pub fn run(take steps: List<Step>, log: [List<Notice>], start: Size) -> Audit {
  require log.size == steps.size

  var indexed = Matcher.new(), told = Told {}
  var outcomes = List<Outcome>(), findings = List<Finding>()
  for at, step in take steps {
    change = indexed.classify(step.action)
    sent = indexed.apply(step.action)
    logged = if at < start { sent[..] } else { log[at][..] }
    split = comparison.split(logged, sent)
    people = people_who_differ(split)
    if not people.is_empty() {
      hunters = if change is :offer(offer) { indexed.hunters(offer) } else { Set() }
      by_person = logged.group_by(notice => copy notice.person)
      for person in people {
        owed = told.owed(person, change, hunters)
        findings.push(Finding { at, person, cause: cause_of(by_person.get(person) else [], owed) })
      }
    }

    told.record(step.action, logged)
    outcomes.push(Outcome { step, change, split })
  }

  Audit { outcomes, start, findings }
}

fn people_who_differ(split: Split) -> List<Text> {
  var people = (split.missing + split.extra).map(notice => copy notice.person)
  people.sort()
  people.dedup()
  people
}

// What the rules would send one person at one event, or why they'd send nothing.
type Owed = notice(Notice) | not_news | no_search | already_told

fn cause_of(logged: [Notice], owed: Owed) -> Cause {
  match logged {
    [] => if owed is :notice(_) { :unsent } else { :knock_on }
    [only] => match owed {
      :notice(notice) => if only == notice { :knock_on } else { :misworded }
      :not_news => :not_news
      :no_search => :no_search
      :already_told => :already_told
    }
    else => :duplicate
  }
}

// The lowest price that the log has told each person, by the home's key and then by person.
type Told { lowest: Map<Text, Map<Text, Price>> = Map() }

fn Told.record(edit self, action: Action, logged: [Notice]) {
  :listed(home, _) | :repriced(home, _, _) | :withdrawn(home, _) = action else return
  edit lowest = @lowest.get_or_insert(home.key, Map())
  for notice in logged {
    if news.beats(notice.price, lowest.get(notice.person)) { lowest[notice.person] = notice.price }
  }
}

fn Told.owed(self, person: Text, change: Change, hunters: Set<Text>) -> Owed {
  :offer(offer) = change else return :not_news
  if not hunters.has(person) { return :no_search }
  if not news.beats(offer.price, @lowest.get(offer.home.key)?.get(person)) { return :already_told }
  :notice(Notice { person, kind: offer.kind, price: offer.price })
}
