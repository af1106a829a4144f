// Finds the query rule that wins for a visitor. It only goes down the branches that the visitor's
// parameters name, so it doesn't look at a page's other rules.
part of map_file

pub fn MapFile.find_query(self, at: Address) -> Match? {
  claim if succeeds and result is some(found) {
    found.kind == :query and found.depth == at.path.size
  }

  claim every rules: RuleSet {
    if contents.holds(@bytes, rules) {
      succeeds and contents.is_query_winner(@bytes, rules, at, result)
    }
  }

  if @pages == layout.nothing { return none }
  query = try at.query
  top = try @page(at.path)
  Best { parameters, record } = try @best_below(top, query_string.parameters(query))
  Match {
    kind: :query,
    depth: at.path.size,
    rule: @word(record, 1),
    query: @word(record, 0),
    parameters,
  }
}

// Returns the top of the tree of this page's query rules.
fn MapFile.page(self, path: [Text]) -> Offset? {
  var node = @pages
  for segment in path { node = try @child(node, segment) }
  @rule_of(node, :query)
}

data Best { parameters: Parameters, record: Offset }

// A node on the way down, and the first of the visitor's parameters that hasn't been tried there.
data Fork { node: Offset, next: Size }

fn MapFile.best_below(self, top: Offset, wanted: Parameters) -> Best? {
  var forks: List<Fork> = [Fork { node: top, next: 0 }], chosen = Parameters(), best: Best? = none
  while forks.last() is some(fork) {
    // A rule below a branch can only add parameters that come later, which may be too few to win.
    fewest = best?.parameters.size else 0
    if @next_branch(fork, wanted) is some((position, child))
        and chosen.size + wanted.size - position >= fewest {
      forks[chosen.size].next = position + 1
      forks.push(Fork { node: child, next: position + 1 })
      chosen.push(wanted[position])
      if @rule_of(child, :query) is some(record)
          and query_string.beats(chosen, best?.parameters else []) {
        best = Best { parameters: chosen, record }
      }
    } else {
      _ = forks.pop()
      _ = chosen.pop()
    }
  }

  best
}

// Returns the position of the first untried parameter that has a branch, and where that leads.
// Each list skips ahead to the other, so the time depends on whichever is shorter.
fn MapFile.next_branch(self, fork: Fork, wanted: Parameters) -> (Size, Offset)? {
  var position = fork.next
  while position < wanted.size {
    branch = try @branch_from(fork.node, wanted[position])
    label = @bytes_at(@word(branch, 0))
    if label == wanted[position].bytes { return (position, @word(branch, 1)) }
    position += 1 + wanted[position + 1..].partition_point(parameter => parameter.bytes.less(label))
  }

  none
}

// Returns the offset of the node's first branch whose label doesn't come before this one.
fn MapFile.branch_from(self, node: Offset, least: Str) -> Size? {
  count = Int(@word(node, 2))
  var low = 0, high = count
  while low < high {
    middle = (low + high) / 2
    label = @bytes_at(@word(branch_at(node, middle), 0))
    if label.less(least) { low = middle + 1 } else { high = middle }
  }

  if low < count { branch_at(node, low) } else { none }
}
