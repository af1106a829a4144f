// Compiles rules into the bytes of a map.
import crc
import ./chains { Shortcut }
import ./layout
import ./path_tree { Tree }
import ./rule_set { Rule, RuleSet }

// The map would pass 4 GiB, which is as far as its offsets reach.
pub data TooLarge {}

pub data Compiled { bytes: List<u8>, shortened_count: Int }

pub fn compile(rules: RuleSet) -> Compiled {
  shortcuts = chains.shorten(rules.exact)
  var writer = Writer {}, tree = Tree()
  for position, shortcut in shortcuts {
    rule = writer.add_rule(rules.exact.value_at(position), shortcut)
    tree.put(:exact, rules.exact.key_at(position), rule)
  }

  // Where a folder rule leads next depends on the rest of the path, so it's never shortened.
  for path, folder in rules.folders {
    rule = writer.add_rule(folder, Shortcut { end: folder.to, length: 1 })
    tree.put(:folder, path, rule)
  }

  root = writer.add_tree(tree)
  Compiled {
    bytes: writer.finish(root),
    shortened_count: shortcuts.count(shortcut => shortcut.length > 1),
  }
}

// Each add_ method returns the offset of what it added.
type Writer {
  bytes: List<u8> = List.filled(layout.header_size, u8(0)),
  pool: Map<Text, Int> = Map(),
}

fn Writer.add_words(edit self, words: [Int]) -> Int {
  offset = @bytes.size
  for word in words { @bytes.put_le32(to_word(word)) }
  offset
}

fn Writer.add_text(edit self, text: Str) -> Int {
  if @pool.get(text) is some(offset) { return offset }
  offset = @add_words([text.size])
  @bytes.extend(text)
  @pool[text] = offset
  offset
}

fn Writer.add_rule(edit self, rule: Rule, shortcut: Shortcut) -> Int {
  to = @add_text(rule.to.text())
  end = @add_text(shortcut.end.text())
  var words: List<Int> = [to, end, shortcut.length, rule.sources.size]
  for source in rule.sources {
    for text in [source.department[..], source.note[..], source.file[..]] {
      words.push(@add_text(text))
    }

    words.push(source.line)
  }

  @add_words(words)
}

// Children are written first, so that their parent can hold their offsets.
fn Writer.add_tree(edit self, tree: Tree) -> Int {
  var offsets = List.filled(tree.nodes.size, layout.nothing)
  for position, node in reverse tree.nodes {
    var words: List<Int> = [node.exact, node.folder, node.children.size]
    for segment in node.children.keys().sorted() {
      words.extend([@add_text(segment), offsets[node.children[segment]]])
    }

    offsets[position] = @add_words(words)
  }

  offsets[0]
}

fn Writer.finish(take self, root: Int) -> List<u8> {
  var bytes = take @bytes
  bytes[..layout.version_at].copy_from(layout.magic)
  bytes.store_le32(layout.version_at, layout.version)
  bytes.store_le32(layout.root_at, to_word(root))
  bytes.store_le32(layout.checksum_at, crc.crc32(0, bytes[layout.root_at..]))
  bytes
}

fn to_word(number: Int) -> u32 { u32.of(number) else fail TooLarge {} }
