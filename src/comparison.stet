// Judges the routes that two maps give for one address. Only where they end matters.
import ./routes { Ending }

// A route that's over the hop limit has no end to compare, so it never counts as the same.
pub type Verdict = same | changed | over_limit

pub fn judge(before: Ending, after: Ending) -> Verdict {
  match (before, after) {
    (:arrived(old_end), :arrived(new_end)) => if old_end == new_end { :same } else { :changed }
    (:over_limit, _) | (_, :over_limit) => :over_limit
  }
}

pub data Tally { same: Int = 0, changed: Int = 0, over_limit: Int = 0 }

pub fn Tally.add(edit self, verdict: Verdict) {
  match verdict {
    :same => @same += 1
    :changed => @changed += 1
    :over_limit => @over_limit += 1
  }
}
