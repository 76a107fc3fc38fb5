// Which schemes to run, for which race, and within what limits.
import ./survey { Kind }

pub data Scheme { path: Text, kind: Kind }

// What the report and the log call it.
pub fn Scheme.name(self) -> Text {
  match @kind {
    :ordinary => @path
    :by_precinct => "{@path} (by precinct)"
  }
}

// `time_limit` is for each scheme, from its own start.
pub data Plan {
  schemes: List<Scheme>,
  candidates: List<Text>,
  time_limit: Duration,
  jobs: Int,
  keeps_detail: Bool = false,
} where jobs >= 1
