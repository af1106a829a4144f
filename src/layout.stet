// The layout of a compiled map, which its writer and its reader share.
//
// Every number is a word of 32 bits, lowest byte first. One record refers to another by its offset
// in the file, and 0 refers to nothing.
//
//   header  the magic bytes, the version, a CRC-32 of all that follows it, and the root node
//   node    its entry, its folder rule, a count, and that many branches sorted by label
//   branch  a label (text), and the node that it leads to
//   rule    its destination as written (text), the end of its chain (text), the number of rules
//           in that chain, a count, and that many sources
//   source  a department (text), a note (text), a file's name (text), and a line number
//   query   a query as it was written (text), and its rule
//   text    a count, and that many bytes of UTF-8
//
// Texts are pooled, so each is stored once however many records use it.
//
// Nodes make up three kinds of tree, of which only the first has folder rules:
//
//   the tree           its labels are               a node's entry is
//   of paths           a path's segments            the path's exact rule
//   of pages           a path's segments            the top of that page's own tree
//   of one page        a rule's sorted parameters   the query record
//
// The header's root is that of the tree of paths. The tree of pages has just those with query
// rules, and its root is the file's last word, in the versions that have it. That word may be 0.
//
// In a map that was built with --either-slash, the rules are stored once, as they were written, and
// are borrowed by the reader.
import crc
import ./address { Address, Segments }
import ./query_string { Parameters }
import ./rule_set { Kind, Rule, Source }

pub const magic = "RMAP"
pub const nothing = 0
pub const word_size = 4

pub const version_at = 4
pub const checksum_at = 8
pub const root_at = 12
pub const header_size = 16

// Which word of its record each field is. The writer lists a record's words without using this, so
// its proofs catch a slip here.
pub table Field | position: u8 {
  // Of a node
  entry         | 0
  folder_rule   | 1
  branch_count  | 2
  // Of a branch
  label         | 0
  target        | 1
  // Of a rule
  destination   | 0
  chain_end     | 1
  chain_length  | 2
  source_count  | 3
  // Of a source
  department    | 0
  note          | 1
  file_name     | 2
  line          | 3
  // Of a query record
  written_query | 0
  query_rule    | 1
  // Of a text
  text_size     | 0
}

pub const node_head_size = 3 * word_size
pub const branch_size = 2 * word_size
pub const rule_head_size = 4 * word_size
pub const source_size = 4 * word_size

// The way down any of the trees, from its top to a node.
pub type Labels = List<Text>

// The versions that can be read. A version covers how paths are spelled too, since lookups compare
// their bytes. Each starts its CRC-32 differently, so that damage can't pass one off as another.
pub table Version | number: u32 | checksum_start: u32 | ends_with_pages: Bool | borrows: Bool {
  paths_only      | 2           | 0                   | false                 | false
  with_queries    | 3           | 1                   | true                  | false
  either_slash    | 4           | 2                   | true                  | true
}

pub fn Version.numbered(number: u32) -> Version? {
  Version.all.first_where(version => version.number == number)
}

// A map gets the oldest version that can hold it. An older program then refuses just the maps that
// it would answer wrongly, by missing their query rules or by borrowing nothing.
pub fn Version.needed_for(has_query_rules: Bool, either_slash: Bool) -> Version {
  if either_slash { :either_slash } else if has_query_rules { :with_queries } else { :paths_only }
}

// The rest of this file says the same for proofs. Neither the writer nor the reader runs any of it.
// It doesn't use `ends_with_pages` or `borrows`, so that a slip there can't change the claims too.

// Whether the header is whole, and has the checksum of the bytes that are there.
pub spec fn is_sealed(file: [u8]) -> Bool {
  file.size >= header_size and file.starts_with(magic) and any version: Version {
    has_version(file, version)
      and file.le32(checksum_at) == crc.crc32_of(version.checksum_start, file[root_at..])
  }
}

spec fn has_version(file: [u8], version: Version) -> Bool {
  file.le32(version_at) == version.number
}

pub spec fn root(file: [u8]) -> u32 { file.le32(root_at) else nothing }

pub spec fn is_either_slash(file: [u8]) -> Bool { has_version(file, :either_slash) }

// The root of the tree of pages that have query rules, or nothing.
pub spec fn pages_root(file: [u8]) -> u32 {
  if not has_version(file, :with_queries) and not is_either_slash(file) { return nothing }
  file.le32(file.size - word_size) else nothing
}

pub spec fn word(file: [u8], record: Int, field: Field) -> u32? {
  word_at(file, record, field.position)
}

// One word of a record, or none if it isn't in the file. No record starts in the header.
pub spec fn word_at(file: [u8], record: Int, position: Int) -> u32? {
  at = record + position * word_size
  if at < header_size or at + word_size > file.size { return none }
  file.le32(at)
}

pub spec fn text_at(file: [u8], offset: Int) -> [u8]? {
  start = offset + word_size
  end = start + (try word(file, offset, :text_size))
  if start <= end <= file.size { file[start..end] } else { none }
}

// The text that a field refers to.
pub spec fn text(file: [u8], record: Int, field: Field) -> [u8]? {
  text_at(file, try word(file, record, field))
}

// Whether the record at this offset is this rule, with the end of its chain and all of its credits.
pub spec fn is_rule(file: [u8], offset: Int, rule: Rule, end: Address, length: Int) -> Bool {
  text(file, offset, :destination) == rule.to.spelling()
    and text(file, offset, :chain_end) == end.spelling()
    and word(file, offset, :chain_length) == length
    and has_sources(file, offset, rule.sources)
}

pub spec fn has_sources(file: [u8], offset: Int, sources: [Source]) -> Bool {
  word(file, offset, :source_count) == sources.size and every index, source in sources {
    is_source(file, offset + rule_head_size + index * source_size, source)
  }
}

pub spec fn is_source(file: [u8], offset: Int, source: Source) -> Bool {
  text(file, offset, :department) == source.department.bytes
    and text(file, offset, :note) == source.note.bytes
    and text(file, offset, :file_name) == source.file.bytes
    and word(file, offset, :line) == source.line
}

pub spec fn label(file: [u8], node: Int, branch: Int) -> [u8]? {
  text(file, node + node_head_size + branch * branch_size, :label)
}

pub spec fn target(file: [u8], node: Int, branch: Int) -> u32? {
  word(file, node + node_head_size + branch * branch_size, :target)
}

// Whether a whole node is there, with its branches in order.
pub spec fn is_node(file: [u8], node: Int) -> Bool {
  count = word(file, node, :branch_count) else return false
  word(file, node, :entry) is not none
    and word(file, node, :folder_rule) is not none
    and every i in 0..count {
      label(file, node, i) is not none and target(file, node, i) is not none
    }
    and every j in 0..count {
      every i in 0..j {
        label(file, node, i) is some(earlier)
          and label(file, node, j) is some(later)
          and earlier.less(later)
      }
    }
}

// Where a node's branch with this label leads, found by looking at every branch.
pub spec fn child(file: [u8], node: Int, wanted: [u8]) -> u32? {
  branches = range_list(0, try word(file, node, :branch_count))
  target(file, node, try branches.find_where(branch => label(file, node, branch) == wanted))
}

pub spec fn node_at(file: [u8], top: Int, labels: [Text]) -> Int? {
  last = labels.last() else return top
  Int(try child(file, try node_at(file, top, labels[..labels.size - 1]), last.bytes))
}

// Whether every path that leads anywhere leads to a whole node.
pub spec fn is_tree(file: [u8]) -> Bool { is_tree_below(file, root(file)) }

pub spec fn is_tree_below(file: [u8], top: Int) -> Bool {
  every labels: Labels {
    if node_at(file, top, labels) is some(node) { is_node(file, node) }
  }
}

// The entry of the node that these labels lead to, or nothing.
pub spec fn entry_at(file: [u8], top: Int, labels: [Text]) -> u32 {
  node = node_at(file, top, labels) else return nothing
  word(file, node, :entry) else nothing
}

// The top of the tree of this page's query rules, or nothing.
pub spec fn page_at(file: [u8], path: [Text]) -> u32 {
  if pages_root(file) == nothing { nothing } else { entry_at(file, pages_root(file), path) }
}

// The offset of the query record for just this path and these parameters, or nothing.
pub spec fn query_at(file: [u8], path: [Text], parameters: [Text]) -> u32 {
  top = page_at(file, path)
  if top == nothing { nothing } else { entry_at(file, top, parameters) }
}

// Whether the tree of pages is whole, and so is each page's tree and each query record.
pub spec fn has_query_trees(file: [u8]) -> Bool {
  pages_root(file) == nothing
    or (is_tree_below(file, pages_root(file)) and every path: Segments {
      page_at(file, path) == nothing or is_page_tree(file, page_at(file, path))
    })
}

pub spec fn is_page_tree(file: [u8], top: Int) -> Bool {
  is_tree_below(file, top) and every parameters: Parameters {
    record = entry_at(file, top, parameters)
    record == nothing
      or (word(file, record, :written_query) is not none
        and word(file, record, :query_rule) is not none)
  }
}

// The offset of the rule of this kind that's stored for just this path, or nothing.
pub spec fn rule_at(file: [u8], path: [Text], kind: Kind) -> u32 {
  node = node_at(file, root(file), path) else return nothing
  word(file, node, if kind is :folder { :folder_rule } else { :entry }) else nothing
}

// Whether each exact rule's written destination is the spelling of a page.
pub spec fn has_destinations(file: [u8]) -> Bool {
  every path: Segments {
    rule = rule_at(file, path, :exact)
    rule == nothing or any to: Address {
      to.is_page() and text(file, rule, :destination) == to.spelling()
    }
  }
}

// No two branches of a node have the same label, so the first match is the only one.
pub proof fn child_is_target(file: [u8], node: Int, branch: Int) {
  claim if is_node(file, node) and 0 <= branch < (word(file, node, :branch_count) else 0) {
    label(file, node, branch) is some(own) and child(file, node, own) == target(file, node, branch)
  }
}
