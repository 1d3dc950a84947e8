// The older matcher, in older/alerts. older.go answers the port.
import ./history { Event }
import ./notices { Notice }

pub foreign type OlderMatcher

pub port Older {
  OlderMatcher.start() -> OlderMatcher
  OlderMatcher.apply(edit self, event: Event) -> List<Notice>
}
