// The terms and lemmas behind the claims of query_search.stet.
part of map_file

// Whether a rule is stored under this key, and the visitor has all of its parameters.
spec fn is_wanted(file: [u8], top: Int, wanted: [Parameter], key: [Parameter]) -> Bool {
  key.size > 0
    and query_string.is_ascending(key)
    and layout.entry_at(file, top, key) != layout.nothing
    and every parameter in key { wanted.has(parameter) }
}

spec fn is_candidate(file: [u8], top: Int, wanted: [Parameter], found: Best?) -> Bool {
  best = found else return true
  is_wanted(file, top, wanted, best.parameters)
    and best.record == layout.entry_at(file, top, best.parameters)
}

// Whether what was found is at least as good as this key.
spec fn is_beaten(key: Parameters, found: Best?) -> Bool {
  found is some(best) and not query_string.beats(key, best.parameters)
}

// Whether the forks are the nodes that the chosen parameters lead through.
spec fn is_way_down(
  file: [u8],
  top: Int,
  wanted: [Parameter],
  forks: [Fork],
  chosen: [Parameter],
) -> Bool {
  forks.size == chosen.size + 1
    and query_string.is_ascending(chosen)
    and (every parameter in chosen { wanted.has(parameter) })
    and (every depth, fork in forks {
      layout.node_at(file, top, chosen[..depth]) == Int(fork.node)
    })
    and every depth, fork in forks {
      depth == 0 or (0 < fork.next <= wanted.size and chosen[depth - 1] <= wanted[fork.next - 1])
    }
}

// Whether the search has yet to reach this key.
spec fn is_ahead(
  key: [Parameter],
  wanted: [Parameter],
  forks: [Fork],
  chosen: [Parameter],
) -> Bool {
  any depth, fork in forks { leaves_at(key, wanted, chosen, depth, fork.next) }
}

// Whether the key leaves the way down at this depth, by a parameter that hasn't been tried there.
spec fn leaves_at(
  key: [Parameter],
  wanted: [Parameter],
  chosen: [Parameter],
  depth: Int,
  next: Int,
) -> Bool {
  0 <= depth < key.size
    and depth <= chosen.size
    and key[..depth] == chosen[..depth]
    and 0 <= next < wanted.size
    and wanted[next] <= key[depth]
}

spec fn lacks(file: [u8], node: Int, parameter: Parameter) -> Bool {
  layout.child(file, node, parameter.bytes) is none
}

spec fn is_next_branch(
  file: [u8],
  fork: Fork,
  wanted: [Parameter],
  found: (Size, Offset)?,
) -> Bool {
  (position, child) = found
    else return every skipped in fork.next..wanted.size { lacks(file, fork.node, wanted[skipped]) }
  fork.next <= position < wanted.size
    and layout.child(file, fork.node, wanted[position].bytes) == child
    and every skipped in fork.next..position { lacks(file, fork.node, wanted[skipped]) }
}

// A key that leaves the way down at its last fork takes the next branch, or a later one.
proof fn takes_branch(
  file: [u8],
  top: Int,
  wanted: [Parameter],
  forks: [Fork],
  chosen: [Parameter],
  key: [Parameter],
  branch: (Size, Offset)?,
) {
  require query_string.is_ascending(wanted), is_wanted(file, top, wanted, key)
  require is_way_down(file, top, wanted, forks, chosen)
  require is_next_branch(file, forks[chosen.size], wanted, branch)
  require leaves_at(key, wanted, chosen, chosen.size, forks[chosen.size].next)
  claim branch is some((position, _)) and wanted[position] <= key[chosen.size]

  goes_through(file, top, key, chosen.size + 1)
}

proof fn goes_down(
  file: [u8],
  top: Int,
  wanted: [Parameter],
  forks: [Fork],
  chosen: [Parameter],
  key: [Parameter],
  position: Size,
  child: Offset,
  after: [Fork],
) {
  require query_string.is_ascending(wanted), is_wanted(file, top, wanted, key)
  require is_way_down(file, top, wanted, forks, chosen), is_ahead(key, wanted, forks, chosen)
  require is_next_branch(file, forks[chosen.size], wanted, (position, child))
  require after.size == forks.size + 1,
    every depth in 0..chosen.size { after[depth] == forks[depth] }
  require after[chosen.size].next == position + 1, after[chosen.size + 1].next == position + 1

  spec longer = chosen + [wanted[position]]
  claim key == longer or is_ahead(key, wanted, after, longer)

  spec last = chosen.size
  if leaves_at(key, wanted, chosen, last, forks[last].next) {
    takes_branch(file, top, wanted, forks, chosen, key, (position, child))
  }
}

proof fn goes_up(
  file: [u8],
  top: Int,
  wanted: [Parameter],
  forks: [Fork],
  chosen: [Parameter],
  key: [Parameter],
  branch: (Size, Offset)?,
  shorter: [Parameter],
) {
  require query_string.is_ascending(wanted), is_wanted(file, top, wanted, key)
  require is_way_down(file, top, wanted, forks, chosen), is_ahead(key, wanted, forks, chosen)
  require is_next_branch(file, forks[chosen.size], wanted, branch)
  require shorter == chosen[..max(chosen.size - 1, 0)]
  claim is_ahead(key, wanted, forks[..chosen.size], shorter)
    or (branch is some((position, _)) and key.size <= chosen.size + wanted.size - position)

  spec last = chosen.size
  if leaves_at(key, wanted, chosen, last, forks[last].next) {
    takes_branch(file, top, wanted, forks, chosen, key, branch)
    if branch is some((position, _)) { fits_in(key, wanted, last, position) }
  }
}

// A path that leads to a node passes one at each depth.
proof fn goes_through(file: [u8], top: Int, path: [Text], depth: Int) {
  require 0 <= depth <= path.size
  claim layout.node_at(file, top, path) is none
    or layout.node_at(file, top, path[..depth]) is not none

  if depth < path.size { goes_through(file, top, path[..path.size - 1], depth) }
}

// What's left of a key is among the visitor's later parameters, so it can't be longer than they
// are.
proof fn fits_in(key: [Parameter], wanted: [Parameter], depth: Int, position: Int) {
  require query_string.is_ascending(key), query_string.is_ascending(wanted)
  require every parameter in key { wanted.has(parameter) }
  require 0 <= depth < key.size, 0 <= position < wanted.size, wanted[position] <= key[depth]
  decreases key.size - depth
  claim key.size - depth <= wanted.size - position

  if depth + 1 < key.size { fits_in(key, wanted, depth + 1, position + 1) }
}
