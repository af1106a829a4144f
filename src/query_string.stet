// The parameters of a query, in a form that doesn't depend on their order or their spelling.
import codec

// A name and a value, each decoded and then written in hex, with a space between them. So id=7 is
// "6964 37". That's text even if their bytes aren't UTF-8, and since a space comes before every
// digit, parameters sort as their bytes do, name before value.
pub type Parameter = Text

// These are sorted, and none is there twice.
pub type Parameters = List<Parameter>

// Reads one of the pieces between a query's ampersands. An empty piece isn't a parameter.
pub fn parameter(piece: [u8]) -> Parameter? {
  if piece.is_empty() { return none }
  (name, value) = piece.cut('=')
  "{codec.hex(decoded(name))} {codec.hex(decoded(value else []))}"
}

fn decoded(written: [u8]) -> List<u8> { written.percent_decode_lenient(plus_is_space: true) }

pub fn parameters(query: Str) -> Parameters {
  claim lists(query, result)

  var found = query.bytes.split('&').filter_map(piece => parameter(piece))
  prove every own in found { has(query, own) }
  prove every piece in query.bytes.parts('&') {
    if parameter(piece) is some(own) { found.has(own) }
  }

  spec unsorted = found
  found.sort()
  found.dedup()
  prove every own: Parameter { found.has(own) == unsorted.has(own) }
  found
}

// Returns the decoded name of each piece that isn't empty.
pub fn names(query: Str) -> List<List<u8>> {
  pieces = query.split('&').filter(piece => not piece.is_empty())
  pieces.map(piece => decoded(piece.bytes.cut('=').0))
}

// Drops every copy of these parameters, and keeps the others in their order and spelling. Returns
// none if there are no others.
pub fn without(query: Str, dropped: Parameters) -> Text? {
  spec others = pieces_left(query, dropped)
  claim (result is none) == others.is_empty()
  claim if result is some(left) { left.bytes == others.join("&") }

  // Just those parameters are lost, and none is gained.
  claim every wanted: Parameter {
    (result is some(left) and has(left, wanted)) == (has(query, wanted) and not dropped.has(wanted))
  }

  unwanted = Set.of(dropped)
  kept = query.split('&').filter(piece => parameter(piece) is some(own) and not unwanted.has(own))
  prove kept.map(piece => piece.bytes) == others
  proof splits_apart(others)
  if kept.is_empty() { none } else { kept.join("&") }
}

pub spec fn pieces_left(query: [u8], dropped: [Parameter]) -> [[u8]] {
  query.parts('&').filter(piece => parameter(piece) is some(own) and not dropped.has(own))
}

proof fn splits_apart(pieces: [[u8]]) {
  require every piece in pieces { not piece.has('&') }
  claim pieces.is_empty() or pieces.join("&").parts('&') == pieces

  if pieces.size > 1 { splits_apart(pieces[1..]) }
}

// Of two rules that both match, the one with more parameters wins, or else the one that sorts
// first.
pub fn beats(one: [Parameter], other: [Parameter]) -> Bool {
  one.size > other.size or (one.size == other.size and one < other)
}

// Two rules never tie, and never beat each other.
pub proof fn one_wins(one: Parameters, other: Parameters) {
  claim one == other or beats(one, other) or beats(other, one)
  claim not (beats(one, other) and beats(other, one))
}

pub spec fn has(query: [u8], wanted: Parameter) -> Bool {
  opaque
  any piece in query.parts('&') { parameter(piece) == wanted }
}

// Whether these are all of the query's parameters, and no others.
pub spec fn lists(query: [u8], found: [Parameter]) -> Bool {
  is_ascending(found) and every wanted: Parameter { found.has(wanted) == has(query, wanted) }
}

pub spec fn is_ascending(list: [Parameter]) -> Bool {
  every j in 0..list.size {
    every i in 0..j { list[i] < list[j] }
  }
}
