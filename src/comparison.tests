import ./samples { at }

// Each differs from the first in just one way.
const ends = [
  "/a?x#y", "/b?x#y", "/A?x#y", "/a/?x#y", "/a?z#y", "/a?#y", "/a#y", "/a?x#z", "/a?x#", "/a?x",
  "http://a/a?x#y", "https://a/a?x#y", "http://b/a?x#y", "http://a:81/a?x#y",
]

fn ending_at(written: Str) -> Ending { :arrived(at(written)) }

test "two ends are the same only if every part of them is" {
  for before in ends {
    for after in ends {
      expect judge(ending_at(before), ending_at(after))
        == if before == after { :same } else { :changed }
    }
  }
}

test "two spellings of one end are the same" {
  expect judge(ending_at("HTTP://A/%7ejo"), ending_at("http://a/~jo")) == :same
}

test "a route over the limit in either map is never the same" {
  expect judge(:over_limit, ending_at("/a")) == :over_limit
  expect judge(ending_at("/a"), :over_limit) == :over_limit
  expect judge(:over_limit, :over_limit) == :over_limit
}
