// Judges the routes that two maps give for one address. Only where they end matters.
import ./routes { Ending }

// A route that's over the hop limit has no end to compare, so it never counts as the same.
pub type Verdict = same | changed | over_limit

pub fn judge(before: Ending, after: Ending) -> Verdict {
  claim (result is :over_limit) == (before is :over_limit or after is :over_limit)
  claim (result is :same) == (before is :arrived(_) and before == after)

  // A map that would send a visitor to any other address is never passed as the same.
  claim if result is :same {
    before is :arrived(old_end) and after is :arrived(new_end) and old_end.text() == new_end.text()
  }

  match (before, after) {
    (:arrived(old_end), :arrived(new_end)) => if old_end == new_end { :same } else { :changed }
    (:over_limit, _) | (_, :over_limit) => :over_limit
  }
}

pub data Tally { same: Int = 0, changed: Int = 0, over_limit: Int = 0 }

pub fn Tally.add(edit self, verdict: Verdict) {
  claim @same == old @same + (if verdict is :same { 1 } else { 0 })
  claim @changed == old @changed + (if verdict is :changed { 1 } else { 0 })
  claim @over_limit == old @over_limit + (if verdict is :over_limit { 1 } else { 0 })

  match verdict {
    :same => @same += 1
    :changed => @changed += 1
    :over_limit => @over_limit += 1
  }
}
