// Finds the query rule that wins for a visitor. It only goes down the branches that the visitor's
// parameters name, so it doesn't look at a page's other rules.
part of map_file

fn MapFile.find_query(self, at: Address) -> Match? {
  claim if succeeds and result is some(found) {
    found.kind == :query and found.depth == at.path.size
  }

  claim if layout.has_query_trees(@bytes) { succeeds and @is_stored_query_winner(at, result) }

  if @pages == layout.nothing { return none }
  query = try at.query
  top = try @page(at.path)
  Best { parameters, record } = try @best_below(top, query_string.parameters(query))
  Match {
    kind: :query,
    depth: at.path.size,
    rule: @word(record, :query_rule),
    query: @word(record, :written_query),
    parameters,
  }
}

// Returns the top of the tree of this page's query rules.
fn MapFile.page(self, path: [Text]) -> Offset? {
  claim if @pages != layout.nothing and layout.is_tree_below(@bytes, @pages) {
    succeeds
      and result != layout.nothing
      and (result else layout.nothing) == layout.page_at(@bytes, path)
  }

  var node = @pages
  for depth, segment in path {
    invariant if layout.is_tree_below(@bytes, @pages) {
      layout.node_at(@bytes, @pages, path[..depth]) == Int(node)
    }

    proof goes_through(@bytes, @pages, path, depth + 1)
    node = try @child(node, segment)
  }

  @link(node, :entry)
}

data Best { parameters: Parameters, record: Offset }

// A node on the way down, and the first of the visitor's parameters that hasn't been tried there.
data Fork { node: Offset, next: Size }

fn MapFile.best_below(self, top: Offset, wanted: Parameters) -> Best? {
  spec is_sound = layout.is_tree_below(@bytes, top) and query_string.is_ascending(wanted)
  claim if is_sound {
    succeeds and is_candidate(@bytes, top, wanted, result) and every key: Parameters {
      if is_wanted(@bytes, top, wanted, key) { is_beaten(key, result) }
    }
  }

  var forks: List<Fork> = [Fork { node: top, next: 0 }], chosen = Parameters(), best: Best? = none
  while forks.last() is some(fork) {
    invariant forks.is_empty() or forks.size == chosen.size + 1
    invariant if is_sound { is_candidate(@bytes, top, wanted, best) }
    invariant if is_sound and forks.size > 0 { is_way_down(@bytes, top, wanted, forks, chosen) }
    invariant every key: Parameters {
      if is_sound and is_wanted(@bytes, top, wanted, key) {
        is_beaten(key, best) or is_ahead(key, wanted, forks, chosen)
      }
    }

    spec (forks_before, chosen_before, best_before) = (forks, chosen, best)
    prove if is_sound { layout.is_node(@bytes, fork.node) }
    branch = @next_branch(fork, wanted)

    // A rule below a branch can only add parameters that come later, which may be too few to win.
    fewest = best?.parameters.size else 0
    if branch is some((position, child)) and chosen.size + wanted.size - position >= fewest {
      forks[chosen.size].next = position + 1
      forks.push(Fork { node: child, next: position + 1 })
      chosen.push(wanted[position])
      prove if is_sound {
        layout.node_at(@bytes, top, chosen) == Int(child) and layout.is_node(@bytes, child)
      }

      if @link(child, :entry) is some(record)
          and query_string.beats(chosen, best?.parameters else []) {
        best = Best { parameters: chosen, record }
      }

      prove every key: Parameters {
        if is_sound
            and is_wanted(@bytes, top, wanted, key)
            and is_ahead(key, wanted, forks_before, chosen_before) {
          key == chosen or is_ahead(key, wanted, forks, chosen)
        }
      } by {
        goes_down(@bytes, top, wanted, forks_before, chosen_before, key, position, child, forks)
      }

      prove every key: Parameters {
        if is_beaten(key, best_before) { is_beaten(key, best) }
      }

      prove if is_sound and is_wanted(@bytes, top, wanted, chosen) { is_beaten(chosen, best) }
    } else {
      _ = forks.pop()
      _ = chosen.pop()
      prove every key: Parameters {
        if is_sound
            and is_wanted(@bytes, top, wanted, key)
            and is_ahead(key, wanted, forks_before, chosen_before) {
          key.size < fewest or is_ahead(key, wanted, forks, chosen)
        }
      } by {
        goes_up(@bytes, top, wanted, forks_before, chosen_before, key, branch, chosen)
      }
    }
  }

  best
}

// Returns the position of the first untried parameter that has a branch, and where that leads.
// Each list skips ahead to the other, so the time depends on whichever is shorter.
fn MapFile.next_branch(self, fork: Fork, wanted: Parameters) -> (Size, Offset)? {
  claim if succeeds and result is some((position, _)) { fork.next <= position < wanted.size }
  claim if layout.is_node(@bytes, fork.node) and query_string.is_ascending(wanted) {
    succeeds and is_next_branch(@bytes, fork, wanted, result)
  }

  var position = fork.next
  while position < wanted.size {
    invariant if layout.is_node(@bytes, fork.node) and query_string.is_ascending(wanted) {
      every skipped in fork.next..min(position, wanted.size) {
        lacks(@bytes, fork.node, wanted[skipped])
      }
    }

    (index, is_equal) = try @branch_from(fork.node, wanted[position])
    proof layout.child_is_target(@bytes, fork.node, index)
    branch = branch_at(fork.node, index)
    if is_equal { return (position, @word(branch, :target)) }
    label = @bytes_at(@word(branch, :label))
    position += 1 + wanted[position + 1..].partition_point(parameter => parameter.bytes.less(label))
  }

  none
}
