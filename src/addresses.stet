// The older module's address matching, which the new matcher keeps. addresses.go answers the port.
import glue

// Two addresses name the same home exactly when their keys are equal. `area` is its area's key.
pub data Home { key: Text, area: Text }

pub port Addresses {
  home(address: Str) readonly -> Home fails glue.LibraryError
  area(name: Str) readonly -> Text fails glue.LibraryError
}
