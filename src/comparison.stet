// Gives one history to both matchers, and finds where their notices differ.
import ./matcher { Matcher, describes }
import ./news { Change }
import ./notices { Notice }
import ./older { Fault, OlderMatcher }
import ./rules
import ./timeline { Action, Step }

// What the indexed matcher is set against: the older matcher in a comparison, or the site's log in
// an audit.
pub table Source | agrees: Str          | differs: Str {
  older          | "The matchers agree" | "The matchers differ"
  log            | "The log agrees"     | "The log differs"
}

// The notices for one event. Only the source sent the missing ones, and only the indexed matcher
// sent the extra ones.
pub data Split { agreed: List<Notice>, missing: List<Notice>, extra: List<Notice> }

// `change` is what the indexed matcher took the event to be.
pub data Outcome { step: Step, change: Change, split: Split }

pub spec fn actions(outcomes: [Outcome]) -> [Action] {
  outcomes.map(outcome => outcome.step.action)
}

pub spec fn difference_count(outcomes: [Outcome]) -> Int {
  claim result >= 0
  claim (result == 0) == every outcome in outcomes {
    outcome.split.missing.is_empty() and outcome.split.extra.is_empty()
  }

  outcomes.sum(outcome => outcome.split.missing.size + outcome.split.extra.size)
}

// True if the outcome shows just how the older matcher's notices differ from those that are due.
spec fn is_exact(past: [Action], outcome: Outcome, older: [Notice]) -> Bool {
  every notice: Notice {
    sent = older.count_of(notice)
    due = if rules.is_due(past, outcome.step.action, notice) { 1 } else { 0 }
    outcome.split.agreed.count_of(notice) == min(sent, due)
      and outcome.split.missing.count_of(notice) == max(sent - due, 0)
      and outcome.split.extra.count_of(notice) == max(due - sent, 0)
  }
}

// True if the outcome has just what the indexed matcher made of its event, and sent.
pub spec fn is_faithful_after(past: [Action], outcome: Outcome) -> Bool {
  describes(outcome.change, past, outcome.step.action) and every notice: Notice {
    (outcome.split.agreed.has(notice) or outcome.split.extra.has(notice))
      == rules.is_due(past, outcome.step.action, notice)
  }
}

pub spec fn is_faithful(outcomes: [Outcome]) -> Bool {
  every at, outcome in outcomes { is_faithful_after(actions(outcomes)[..at], outcome) }
}

pub fn run(take steps: List<Step>, fault: Fault?) -> List<Outcome> {
  claim result.map(outcome => outcome.step) == old steps
  claim is_faithful(result)

  // One older matcher is given each event once, in order, and each outcome is about its answer.
  claim OlderMatcher.start.calls.size == 1
  claim before OlderMatcher.start(planted) { planted == fault }
  claim OlderMatcher.apply.calls.size == result.size
  claim every at, outcome in result {
    call = OlderMatcher.apply.calls[at]
    call.args.event == outcome.step.line.event
      and call.result is some(sent)
      and is_exact(actions(result)[..at], outcome, sent)
  }

  var older = OlderMatcher.start(fault), indexed = Matcher.new(), outcomes = List<Outcome>()
  for done, step in take steps {
    invariant outcomes.map(outcome => outcome.step) == (old steps)[..done]
    invariant is_faithful(outcomes)
    invariant indexed.past == actions(outcomes)
    invariant OlderMatcher.start.calls.size == 1
    invariant OlderMatcher.apply.calls.size == outcomes.size
    invariant every at, outcome in outcomes {
      call = OlderMatcher.apply.calls[at]
      call.args.event == outcome.step.line.event
        and call.result is some(sent)
        and is_exact(actions(outcomes)[..at], outcome, sent)
    }

    change = indexed.classify(step.action)
    sent = split(older.apply(step.line.event), indexed.apply(step.action))
    outcomes.push(Outcome { step, change, split: sent })
  }

  outcomes
}

// Order doesn't matter, but repeats do: a notice that's sent twice needs two partners.
pub fn split(source: [Notice], indexed: [Notice]) -> Split {
  claim every notice: Notice {
    result.agreed.count_of(notice) == min(source.count_of(notice), indexed.count_of(notice))
  }

  claim every notice: Notice {
    result.missing.count_of(notice) == max(source.count_of(notice) - indexed.count_of(notice), 0)
  }

  claim every notice: Notice {
    result.extra.count_of(notice) == max(indexed.count_of(notice) - source.count_of(notice), 0)
  }

  (agreed, missing) = pair_off(source, indexed)
  (_, extra) = pair_off(indexed, source)
  Split { agreed, missing, extra }
}

// Returns the notices that have a partner among `others`, and those that don't.
fn pair_off(notices: [Notice], others: [Notice]) -> (List<Notice>, List<Notice>) {
  claim every one: Notice {
    result.0.count_of(one) == min(notices.count_of(one), others.count_of(one))
  }

  claim every one: Notice {
    result.0.count_of(one) + result.1.count_of(one) == notices.count_of(one)
  }

  var partners = Map<Notice, Int>()
  for at, other in others {
    invariant every one: Notice { (partners.get(one) else 0) == others[..at].count_of(one) }

    partners.increment(other)
  }

  var paired = List<Notice>(), alone = List<Notice>()
  for at, notice in notices {
    invariant every one: Notice {
      paired.count_of(one) == min(notices[..at].count_of(one), others.count_of(one))
        and paired.count_of(one) + alone.count_of(one) == notices[..at].count_of(one)
        and paired.count_of(one) + (partners.get(one) else 0) == others.count_of(one)
    }

    if edit partners.get(notice) is some(left) and left > 0 {
      left -= 1
      paired.push(notice)
    } else {
      alone.push(notice)
    }
  }

  (paired, alone)
}
