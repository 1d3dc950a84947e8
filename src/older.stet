// The older matcher, in older/alerts. older.go answers the port.
import ./history { Event }
import ./notices { Notice }

// A mistake that can be planted in the older matcher, to check that a comparison notices it.
pub type Fault =
  | duplicates  // sends a notice for each matching search
  | forgetful   // forgets a home when it's withdrawn
  | eager       // announces every cut, whatever the person was told
  | once        // never sends a second notice about a home
  | strict      // leaves out the top price of a range

pub foreign type OlderMatcher

pub port Older {
  OlderMatcher.start(fault: Fault?) -> OlderMatcher
  OlderMatcher.apply(edit self, event: Event) -> List<Notice>
}
