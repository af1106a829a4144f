// What the claims of map_file.stet mean by the rule that wins. None of this runs.
//
// The winner is stated three times, for three kinds of file:
// - `contents.is_winner` is the one to trust. It speaks of the rules that were given, and holds for
//   every map that compiled.
// - `is_stored_winner` speaks of the records in a sound file, without knowing any rules. The reader
//   is proved to find it, and `contents.stored_rule_wins` leads from there to the first.
// - `is_reached_path_winner` speaks only of the rules that the reader's own search reaches, so it
//   would miss a fault in that search. What it adds is that it holds for any bytes at all: even in
//   a forged map, the rules that are reached are ranked rightly. It's also the step by which
//   `find_own` is proved to find the stored winner.
//
// A `path` form leaves out query rules, and an `own` form leaves out borrowed rules too.
part of map_file

// A query rule that matches beats the other kinds.
pub spec fn MapFile.is_stored_winner(self, at: Address, found: Match?) -> Bool {
  opaque
  if found?.kind == :query { return @is_stored_query_winner(at, found) }
  @is_stored_query_winner(at, none) and @is_stored_path_winner(at.path, found)
}

// Whether it's the best of the stored query rules that match.
pub spec fn MapFile.is_stored_query_winner(self, at: Address, found: Match?) -> Bool {
  winner = found else return every other: Parameters { not @has_match(at, other) }
  record = layout.query_at(@bytes, at.path, winner.parameters)
  winner.kind == :query
    and not winner.is_borrowed
    and winner.depth == at.path.size
    and @has_match(at, winner.parameters)
    and layout.word(@bytes, record, :written_query) == winner.query
    and layout.word(@bytes, record, :query_rule) == winner.rule
    and every other: Parameters {
      if @has_match(at, other) { not query_string.beats(other, winner.parameters) }
    }
}

pub spec fn MapFile.has_match(self, at: Address, parameters: Parameters) -> Bool {
  parameters.size > 0
    and query_string.is_ascending(parameters)
    and layout.query_at(@bytes, at.path, parameters) != layout.nothing
    and every parameter in parameters { at.has_parameter(parameter) }
}

// A borrowed rule loses to the path's own exact rule, and beats any folder rule. One that leads
// straight back to the path isn't borrowed.
pub spec fn MapFile.is_stored_path_winner(self, path: [Text], found: Match?) -> Bool {
  if layout.is_either_slash(@bytes)
      and layout.rule_at(@bytes, path, :exact) == layout.nothing
      and address.other_form(path) is some(other)
      and layout.rule_at(@bytes, other, :exact) != layout.nothing {
    lent = layout.rule_at(@bytes, other, :exact)
    return every to: Address {
      if is_stored(layout.text(@bytes, lent, :destination), to, :exact) {
        if to.site is none and to.path == path {
          @is_stored_own_winner(path, found) and found?.is_borrowed != true
        } else {
          is_borrowing(path, found, lent)
        }
      }
    }
  }

  @is_stored_own_winner(path, found) and found?.is_borrowed != true
}

// An exact rule beats a folder rule, and the longest matching folder wins.
spec fn MapFile.is_stored_own_winner(self, path: [Text], found: Match?) -> Bool {
  exact = layout.rule_at(@bytes, path, :exact)
  winner = found else return exact == layout.nothing and @has_no_folder(path, 0)
  match winner.kind {
    :exact => exact != layout.nothing and winner.rule == exact and winner.depth == path.size
    :folder => exact == layout.nothing
      and winner.depth <= path.size
      and winner.rule != layout.nothing
      and winner.rule == layout.rule_at(@bytes, path[..winner.depth], :folder)
      and @has_no_folder(path, winner.depth + 1)
    :query => false
  }
}

spec fn MapFile.has_no_folder(self, path: [Text], least_depth: Int) -> Bool {
  every depth in max(least_depth, 0)..=path.size {
    layout.rule_at(@bytes, path[..depth], :folder) == layout.nothing
  }
}

// The same order as `is_stored_path_winner`, among the rules that the reader's search reaches.
pub spec fn MapFile.is_reached_path_winner(self, path: [Text], found: Match?) -> Bool {
  if @either_slash
      and @lacks(path, path.size, :exact)
      and address.other_form(path) is some(other)
      and @rule_at(other, other.size, :exact) returns some(lent)
      and @leads_to(lent, path) returns false {
    return is_borrowing(path, found, lent)
  }

  @is_reached_own_winner(path, found) and found?.is_borrowed != true
}

spec fn MapFile.is_reached_own_winner(self, path: [Text], found: Match?) -> Bool {
  if @lacks(path, path.size, :exact) { return @is_longest_folder(path, path.size, found) }
  found is some(winner)
    and winner.kind == :exact
    and winner.depth == path.size
    and @has(path, winner)
}

// Whether it's the longest of the folders that name at most `limit` of the path's segments.
spec fn MapFile.is_longest_folder(self, path: [Text], limit: Int, found: Match?) -> Bool {
  winner = found else return every depth in 0..=limit { @lacks(path, depth, :folder) }
  winner.kind == :folder
    and winner.depth <= limit
    and @has(path, winner)
    and every depth in winner.depth + 1..=limit { @lacks(path, depth, :folder) }
}

spec fn MapFile.has(self, path: [Text], found: Match) -> Bool {
  @rule_at(path, found.depth, found.kind) returns rule and rule == found.rule
}

spec fn MapFile.lacks(self, path: [Text], depth: Int, kind: Kind) -> Bool {
  @rule_at(path, depth, kind) returns none
}

// The rule of this kind that the tree has for the path's first `depth` segments.
spec fn MapFile.rule_at(self, path: [Text], depth: Int, kind: Kind) -> Offset? fails Unreadable {
  @rule_of(try @node_at(path, depth), kind)
}

spec fn MapFile.node_at(self, path: [Text], depth: Int) -> Offset? fails Unreadable {
  if depth <= 0 { return @root }
  @child(try @node_at(path, depth - 1), try path.get(depth - 1))
}

spec fn is_borrowing(path: [Text], found: Match?, lent: Offset) -> Bool {
  found is some(winner)
    and winner.is_borrowed
    and winner.kind == :exact
    and winner.depth == path.size
    and winner.rule == lent
}
