// Where a rule takes a visitor, and what of their own address goes with them.
part of address

// Returns where a visitor of this address lands when sent to `target`. Their query and fragment go
// with them, unless the target has its own.
pub fn Address.sent_to(self, target: Address) -> Address {
  claim result.site == target.site and result.path == target.path
  claim @keeps_extras(target, result)
  claim if @is_tidy() and target.is_tidy() { result.is_tidy() }

  Address { ..target, query: target.query else @query, fragment: target.fragment else @fragment }
}

// Returns where a visitor lands when the folder made of their first `depth` segments has moved.
pub fn Address.moved_to(self, folder: Address, depth: Size) -> Address {
  require depth <= @path.size

  // The rest of the path is kept, and the visitor has no say in the site.
  spec joined = folder.stem() + @path[depth..]
  claim result.path == if joined.size == 0 { [""] } else { joined }
  claim result.site == folder.site and @keeps_extras(folder, result)
  claim if @site is none and @is_tidy() and folder.is_tidy() and folder.is_folder() {
    result.is_tidy()
  }

  // A segment of our own site needs no other spelling on another.
  prove if @site is none and @is_tidy() {
    every segment in @path { is_segment(segment.bytes, path_on(folder.site)) }
  }

  var path = folder.stem() + @path[depth..]
  if path.is_empty() { path.push("") }
  @sent_to(Address { ..folder, path })
}

// Returns this address without the parameters that a query rule matched.
pub fn Address.without(self, matched: Parameters) -> Address {
  claim @loses(matched, result)
  claim if @is_tidy() { result.is_tidy() }

  proof pieces_are_spelled((@query else "").bytes)
  proof joins_spelled(query_string.pieces_left((@query else "").bytes, matched))
  Address { ..self, query: query_string.without(@query else "", matched) }
}

// The rest of this file is for proofs.

// Whether the landing has the target's query and fragment, or else the visitor's.
pub spec fn Address.keeps_extras(self, target: Address, landing: Address) -> Bool {
  landing.query == (if target.query is none { @query } else { target.query })
    and landing.fragment == (if target.fragment is none { @fragment } else { target.fragment })
}

// Whether what's left is this address, with just the pieces of its query that weren't matched.
pub spec fn Address.loses(self, matched: Parameters, left: Address) -> Bool {
  others = query_string.pieces_left(@query else "", matched)
  left.site == @site
    and left.path == @path
    and left.fragment == @fragment
    and (every parameter: Parameter {
      left.has_parameter(parameter) == (@has_parameter(parameter) and not matched.has(parameter))
    })
    and if left.query is some(query) {
      others.size > 0 and query.bytes == others.join("&")
    } else {
      others.is_empty()
    }
}

// The rest of the visitor's path follows all of the folder's destination, as it was written. This
// doesn't use `stem`, so that a slip there can't change the claim too.
pub proof fn keeps_written_folder(to: Address, visitor: Address, depth: Size) {
  require depth <= visitor.path.size

  spec written = if to.path.last() is some("") { to.path[..to.path.size - 1] } else { to.path }
  claim visitor.moved_to(to.as_folder(), depth).path == or_top(written + visitor.path[depth..])
}
