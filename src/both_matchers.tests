// Plays a history through both matchers, for the tests that need to see what each one sent.
import ./history { Line }
import ./matcher { Matcher }
import ./notices { Notice }
import ./older { Fault, OlderMatcher }
import ./timeline { Step }

pub data Played { step: Step, older: List<Notice>, indexed: List<Notice> }

// This doesn't use `comparison.run`, since one of those tests is the model that checks it.
pub fn play(lines: List<Line>, fault: Fault? = none) -> List<Played> {
  var older = OlderMatcher.start(fault), indexed = Matcher.new()
  timeline.resolve(lines).map(step => {
    Played { step, older: older.apply(step.line.event), indexed: indexed.apply(step.action) }
  })
}
