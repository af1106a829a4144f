// The layout of a compiled map, which its writer and its reader share.
//
// Every number is a word of 32 bits, lowest byte first. One record refers to another by its offset
// in the file, and 0 refers to nothing.
//
//   header  the magic bytes, the version, a CRC-32 of all that follows it, and the root node
//   node    its exact rule, its folder rule, a count, and that many branches sorted by segment
//   branch  a segment (text), and the node that it leads to
//   rule    its destination as written (text), the end of its chain (text), the number of rules
//           in that chain, a count, and that many sources
//   source  a department (text), a note (text), a file's name (text), and a line number
//   text    a count, and that many bytes of UTF-8
//
// Texts are pooled, so each is stored once however many records use it.

pub const magic = "RMAP"
pub const version = 1
pub const nothing = 0
pub const word_size = 4

pub const version_at = 4
pub const checksum_at = 8
pub const root_at = 12
pub const header_size = 16

pub const node_head_size = 3 * word_size
pub const branch_size = 2 * word_size
pub const rule_head_size = 4 * word_size
pub const source_size = 4 * word_size
