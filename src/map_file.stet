// Finds rules in a compiled map by following the offsets in its bytes, without rebuilding the tree.
// layout.stet describes the records, and winner.stet says what the claims mean by a winner.
part query_search, winner, proofs/map_file, proofs/query_search

import crc
import ./address { Address }
import ./layout { Field, Version, word_size }
import ./query_string { Parameter, Parameters }
import ./rule_set { Kind, Source }

// No file can crash the reader, even one that was forged along with its checksum.
must not panic

pub table Unreadable | message: Str {
  not_a_map          | "it isn't a compiled redirect map"
  other_version      | "it has another version of the format, so build it again"
  damaged            | "the map is damaged"
}

pub type MapFile { pub readonly bytes: List<u8>, root: Offset, pages: Offset, either_slash: Bool }
  claim @root == layout.root(@bytes) and @pages == layout.pages_root(@bytes)
  claim @either_slash == layout.is_either_slash(@bytes)

type Offset = u32

// The rule that applies to a path, and how many of the path's segments it names.
pub data Match {
  kind: Kind,
  depth: Size,
  rule: Offset,
  query: Offset = layout.nothing,  // The text of a query rule's query.
  parameters: Parameters = [],     // Those that a query rule matched.
  is_borrowed: Bool = false,       // Whether it's the exact rule of the path's other form.
}

pub fn open(take bytes: List<u8>) -> MapFile {
  claim succeeds == layout.is_sealed(old bytes)
  claim if succeeds { result.bytes == old bytes }

  if not bytes.starts_with(layout.magic) { fail Unreadable.not_a_map }
  number = bytes.le32(layout.version_at) else fail Unreadable.damaged
  version = Version.numbered(number) else fail Unreadable.other_version
  root = bytes.le32(layout.root_at) else fail Unreadable.damaged
  checksum = crc.crc32(version.checksum_start, bytes[layout.root_at..])
  if bytes.le32(layout.checksum_at) != checksum { fail Unreadable.damaged }

  var pages: Offset = layout.nothing
  if version.ends_with_pages {
    pages = bytes.le32(bytes.size - word_size) else fail Unreadable.damaged
  }

  MapFile { bytes, root, pages, either_slash: version.borrows }
}

// Finds the rule that wins for a visitor. A query rule that matches beats the other kinds.
pub fn MapFile.choose(self, at: Address) -> Match? {
  claim if succeeds {
    result?.kind == :query or @is_reached_path_winner(at.path, result)
  }

  claim if layout.is_tree(@bytes) and layout.has_query_trees(@bytes) {
    if succeeds { @is_stored_winner(at, result) } else { not layout.has_destinations(@bytes) }
  }

  @find_query(at) else @find(at.path)
}

// Finds the exact or folder rule for a path.
pub fn MapFile.find(self, path: [Text]) -> Match? {
  claim if succeeds { @is_reached_path_winner(path, result) }
  claim if layout.is_tree(@bytes) {
    if succeeds {
      @is_stored_path_winner(path, result)
    } else {
      not layout.has_destinations(@bytes)
    }
  }

  own = @find_own(path)
  if not @either_slash or own?.kind == :exact { return own }
  other = address.other_form(path) else return own
  if @find_own(other) is some(lent) and lent.kind is :exact and not @leads_to(lent.rule, path) {
    return Match { kind: :exact, depth: path.size, rule: lent.rule, is_borrowed: true }
  }

  own
}

// Whether an exact rule's written destination is this page.
fn MapFile.leads_to(self, rule: Offset, path: [Text]) -> Bool {
  claim every to: Address {
    if is_stored(layout.text(@bytes, rule, :destination), to, :exact) {
      succeeds and result == to.is_at(path)
    }
  }

  @destination_at(@word(rule, :destination), :exact).is_at(path)
}

// Finds the rule for a path as `find` does, but borrows nothing.
fn MapFile.find_own(self, path: [Text]) -> Match? {
  claim if succeeds {
    @is_reached_own_winner(path, result) and result?.is_borrowed != true
  }

  claim if layout.is_tree(@bytes) { succeeds and @is_stored_own_winner(path, result) }

  proof reads_tree(self, path)
  var node = @root, longest_folder = @match_at(@root, :folder, 0)
  for depth, segment in path {
    invariant @node_at(path, depth) returns reached and reached == node
    invariant @is_longest_folder(path, depth, longest_folder)

    node = @child(node, segment) else {
      proof nothing_below(self, path, depth + 1)
      return longest_folder
    }

    longest_folder = @match_at(node, :folder, depth + 1) else longest_folder
  }

  @match_at(node, :exact, path.size) else longest_folder
}

fn MapFile.match_at(self, node: Offset, kind: Kind, depth: Size) -> Match? {
  Match { kind, depth, rule: try @rule_of(node, kind) }
}

// In the tree of paths, a node's entry is its exact rule.
fn MapFile.rule_of(self, node: Offset, kind: Kind) -> Offset? {
  @link(node, if kind is :folder { :folder_rule } else { :entry })
}

// Returns the record that a field refers to, if there is one.
fn MapFile.link(self, record: Offset, field: Field) -> Offset? {
  offset = @word(record, field)
  if offset == layout.nothing { none } else { offset }
}

// Returns the node that a branch with this label leads to.
inline fn MapFile.child(self, node: Offset, label: Str) -> Offset? {
  claim terminates
  claim if layout.is_node(@bytes, node) {
    succeeds and result == layout.child(@bytes, node, label.bytes)
  }

  (index, is_equal) = try @branch_from(node, label)
  proof layout.child_is_target(@bytes, node, index)
  if is_equal { @word(branch_at(node, index), :target) } else { none }
}

// A binary search for the node's first branch whose label doesn't come before `least`. Returns its
// index, and whether its label is `least` itself. This and `child` are inline since a lookup runs
// them for every segment.
inline fn MapFile.branch_from(self, node: Offset, least: Str) -> (u32, Bool)? {
  claim terminates
  claim if layout.is_node(@bytes, node)
      and layout.word(@bytes, node, :branch_count) is some(count) {
    succeeds and (result is none or (result?.0 else count) < count) and every branch in 0..count {
      layout.label(@bytes, node, branch) is some(label)
        and label.less(least) == (branch < (result?.0 else count))
        and (label == least.bytes) == (result == (u32(branch), true))
    }
  }

  count = Int(@word(node, :branch_count))
  var low = 0, high = count
  while low < high {
    invariant 0 <= low <= high <= count
    invariant if layout.is_node(@bytes, node) {
      every branch in 0..count {
        layout.label(@bytes, node, branch) is some(label)
          and (branch >= low or label.less(least))
          and (branch < high or least.bytes.less(label))
      }
    }

    middle = (low + high) / 2
    label = @bytes_at(@word(branch_at(node, middle), :label))
    if label == least.bytes { return (u32(middle), true) }
    if label.less(least) { low = middle + 1 } else { high = middle }
  }

  if low < count { (u32(low), false) } else { none }
}

inline fn branch_at(node: Offset, index: Int) -> Int {
  Int(node) + layout.node_head_size + index * layout.branch_size
}

// Returns the destination that the rule's department wrote.
pub fn MapFile.written_destination(self, found: Match) -> Address {
  claim every to: Address {
    if is_stored(layout.text(@bytes, found.rule, :destination), to, found.kind) {
      succeeds and result == to
    }
  }

  @destination_at(@word(found.rule, :destination), found.kind)
}

// Returns a query rule's query, as its first source wrote it.
pub fn MapFile.written_query(self, found: Match) -> Text? {
  claim found.kind is :query or (succeeds and result is none)
  claim every stored: Text {
    if found.kind is :query and layout.text_at(@bytes, found.query) == stored.bytes {
      succeeds and result == stored
    }
  }

  if found.kind is :query { @text_at(found.query) } else { none }
}

// Returns the destination after shortening.
pub fn MapFile.destination(self, found: Match) -> Address {
  claim every end: Address {
    if is_stored(layout.text(@bytes, found.rule, :chain_end), end, found.kind) {
      succeeds and result == end
    }
  }

  @destination_at(@word(found.rule, :chain_end), found.kind)
}

// Returns how many rules were shortened into this one, counting itself.
pub fn MapFile.chain_length(self, found: Match) -> Size {
  claim if layout.word(@bytes, found.rule, :chain_length) is some(length) {
    if succeeds {
      result == length
    } else {
      length == 0 or length * layout.rule_head_size > @bytes.size
    }
  }

  length = Int(@word(found.rule, :chain_length))
  if not 1 <= length <= @bytes.size / layout.rule_head_size { fail Unreadable.damaged }
  length
}

pub fn MapFile.sources(self, found: Match) -> List<Source> {
  claim every stored: List<Source> {
    if layout.has_sources(@bytes, found.rule, stored) { succeeds and result == stored }
  }

  var sources = List<Source>()
  for index in 0..Int(@word(found.rule, :source_count)) {
    invariant every stored: List<Source> {
      if layout.has_sources(@bytes, found.rule, stored) { sources == stored[..index] }
    }

    source = Int(found.rule) + layout.rule_head_size + index * layout.source_size
    prove every stored: List<Source> {
      if layout.has_sources(@bytes, found.rule, stored) {
        layout.is_source(@bytes, source, stored[index])
      }
    }

    sources.push(Source {
      department: @text_at(@word(source, :department)),
      note: @text_at(@word(source, :note)),
      file: @text_at(@word(source, :file_name)),
      line: @word(source, :line),
    })
  }

  sources
}

fn MapFile.destination_at(self, text: Offset, kind: Kind) -> Address {
  claim if succeeds {
    result.is_tidy() and (kind is not :folder or result.is_folder())
  }

  claim every stored: Address {
    if is_stored(layout.text_at(@bytes, text), stored, kind) { succeeds and result == stored }
  }

  destination = address.parse(@bytes_at(text)) else fail Unreadable.damaged
  match kind {
    :exact | :query => destination
    :folder => destination.as_folder()
  }
}

fn MapFile.text_at(self, text: Offset) -> Str {
  claim every stored: Text {
    if layout.text_at(@bytes, text) == stored.bytes { succeeds and result == stored }
  }

  @bytes_at(text).utf8() else fail Unreadable.damaged
}

fn MapFile.bytes_at(self, text: Offset) -> [u8] {
  claim if layout.text_at(@bytes, text) is some(stored) { succeeds and result == stored }

  start = Int(text) + word_size
  @bytes.slice(start, start + @word(text, :text_size)) else fail Unreadable.damaged
}

// Returns one field of the record at this offset.
fn MapFile.word(self, record: Size, field: Field) -> u32 {
  claim if layout.word(@bytes, record, field) is some(stored) { succeeds and result == stored }

  @bytes.le32(record + Int(field.position) * word_size) else fail Unreadable.damaged
}
