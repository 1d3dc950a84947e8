// Gives one history to both matchers, and finds where their notices differ.
import ./matcher { Matcher }
import ./news { Change }
import ./notices { Notice }
import ./older { Fault, OlderMatcher }
import ./timeline { Step }

// The notices for one event. Only the older matcher sent the missing ones, and only the indexed
// one sent the extra ones.
pub data Split { agreed: List<Notice>, missing: List<Notice>, extra: List<Notice> }

pub fn Split.older_to(self, person: Str) -> List<Notice> {
  sent_to(person, @agreed) + sent_to(person, @missing)
}

pub fn Split.indexed_to(self, person: Str) -> List<Notice> {
  sent_to(person, @agreed) + sent_to(person, @extra)
}

fn sent_to(person: Str, sent: [Notice]) -> List<Notice> {
  sent.filter(notice => notice.person == person)
}

// `change` is what the indexed matcher took the event to be.
pub data Outcome { step: Step, change: Change, split: Split }

pub fn run(take steps: List<Step>, fault: Fault?) -> List<Outcome> {
  var older = OlderMatcher.start(fault), indexed = Matcher.new(), outcomes = List<Outcome>()
  for step in take steps {
    change = indexed.classify(step.action)
    sent = split(older.apply(step.line.event), indexed.apply(step.action))
    outcomes.push(Outcome { step, change, split: sent })
  }

  outcomes
}

// Order doesn't matter, but repeats do: a notice that's sent twice needs two partners.
fn split(older: [Notice], indexed: [Notice]) -> Split {
  claim every notice: Notice {
    result.agreed.count_of(notice) == min(older.count_of(notice), indexed.count_of(notice))
  }

  claim every notice: Notice {
    result.missing.count_of(notice) == max(older.count_of(notice) - indexed.count_of(notice), 0)
  }

  claim every notice: Notice {
    result.extra.count_of(notice) == max(indexed.count_of(notice) - older.count_of(notice), 0)
  }

  (agreed, missing) = pair_off(older, indexed)
  (_, extra) = pair_off(indexed, older)
  Split { agreed, missing, extra }
}

// Returns the notices that have a partner among `others`, and those that don't.
fn pair_off(notices: [Notice], others: [Notice]) -> (List<Notice>, List<Notice>) {
  claim every one: Notice {
    result.0.count_of(one) == min(notices.count_of(one), others.count_of(one))
  }

  claim every one: Notice {
    result.0.count_of(one) + result.1.count_of(one) == notices.count_of(one)
  }

  var partners = Map<Notice, Int>()
  for at, other in others {
    invariant every one: Notice { (partners.get(one) else 0) == others[..at].count_of(one) }

    partners.increment(other)
  }

  var paired = List<Notice>(), alone = List<Notice>()
  for at, notice in notices {
    invariant every one: Notice {
      paired.count_of(one) == min(notices[..at].count_of(one), others.count_of(one))
        and paired.count_of(one) + alone.count_of(one) == notices[..at].count_of(one)
        and paired.count_of(one) + (partners.get(one) else 0) == others.count_of(one)
    }

    if edit partners.get(notice) is some(left) and left > 0 {
      left -= 1
      paired.push(notice)
    } else {
      alone.push(notice)
    }
  }

  (paired, alone)
}
