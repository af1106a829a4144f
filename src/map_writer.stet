// Compiles rules into the bytes of a map.
part proofs/map_writer

import crc
import ./address { Segments }
import ./chains { Shortcut }
import ./contents
import ./layout { Labels, Version }
import ./path_tree { Node, Tree }
import ./query_string { Parameters }
import ./rule_set { Page, QueryRule, Rule, RuleSet, Source }

// The map would pass 4 GiB, which is as far as its offsets reach.
pub data TooLarge {}

pub data Compiled { bytes: List<u8>, shortened_count: Int, shortened_query_count: Int }

pub fn compile(rules: RuleSet) -> Compiled {
  claim if succeeds { contents.holds(result.bytes, rules) }

  shortcuts = chains.shorten(rules)
  var writer = Writer {}, tree = Tree()
  for position, shortcut in shortcuts {
    invariant writer.bytes.size >= (position + 1) * layout.rule_head_size
    invariant every path: Segments { tree.stored_at(path, :folder_rule) == layout.nothing }
    invariant every path: Segments {
      (rules.exact.position(path) else position) < position
        or tree.stored_at(path, :entry) == layout.nothing
    }

    invariant every file: List<u8> {
      if leads_to(writer.bytes, file) {
        every path: Segments {
          if (rules.exact.position(path) else position) < position {
            contents.is_exact_rule(file, tree.stored_at(path, :entry), rules, path)
          }
        }
      }
    }

    rule = writer.add_rule(rules.exact.value_at(position), shortcut)
    tree.put(:entry, rules.exact.key_at(position), rule)
  }

  // Where a folder rule leads next depends on the rest of the path, so it's never shortened.
  for path, folder in rules.folders {
    invariant writer.bytes.size >= (rules.exact.size + 1) * layout.rule_head_size
    invariant every other: Segments {
      rules.folders.has(other) or tree.stored_at(other, :folder_rule) == layout.nothing
    }

    invariant every file: List<u8> {
      if leads_to(writer.bytes, file) {
        every other: Segments {
          contents.is_exact_rule(file, tree.stored_at(other, :entry), rules, other)
            and (_rest.has(other)
              or contents.is_folder_rule(file, tree.stored_at(other, :folder_rule), rules, other))
        }
      }
    }

    rule = writer.add_rule(folder, Shortcut { end: folder.to, length: 1 })
    tree.put(:folder_rule, path, rule)
  }

  root = writer.add_tree(tree)
  pages = writer.add_pages(rules, shortcuts)
  Compiled {
    bytes: writer.finish(root, pages, rules.either_slash),
    shortened_count: shortcuts.count(shortcut => shortcut.length > 1),
    shortened_query_count: count_shortened_queries(rules),
  }
}

fn count_shortened_queries(rules: RuleSet) -> Int {
  var count = 0
  for _, page in rules.queries {
    count += page.count((_, supplied) => chains.next_rule(rules, supplied.rule.to) is not none)
  }

  count
}

// Each add_ method returns the offset of what it added. It claims that the record is there in any
// file that the writer could go on to make, so no claim is undone by a later one.
type Writer {
  bytes: List<u8> = List.filled(layout.header_size, u8(0)),
  pool: Map<Text, Int> = Map(),
}
  claim @bytes.size >= layout.header_size
  claim every file: List<u8> {
    if leads_to(@bytes, file) {
      every text, offset in @pool { layout.text_at(file, offset) == text.bytes }
    }
  }

// Whether a file starts with what has been written, apart from the header, which is filled in last.
spec fn leads_to(written: [u8], file: [u8]) -> Bool {
  written.size <= file.size
    and every at in layout.header_size..written.size { file[at] == written[at] }
}

fn Writer.add_words(edit self, words: [Int]) -> Int {
  claim identical(@pool, old @pool)
  claim if succeeds {
    result == old @bytes.size and @bytes.size == result + words.size * layout.word_size
  }

  claim every file: List<u8> {
    if succeeds and leads_to(@bytes, file) {
      leads_to(old @bytes, file)
        and every position, word in words { layout.word_at(file, result, position) == word }
    }
  }

  offset = @bytes.size
  for done, word in words {
    invariant @bytes.size == offset + done * layout.word_size

    @bytes.put_le32(to_word(word))
  }

  offset
}

fn Writer.add_text(edit self, text: Str) -> Int {
  claim if succeeds { @bytes.size >= old @bytes.size }
  claim every file: List<u8> {
    if succeeds and leads_to(@bytes, file) {
      leads_to(old @bytes, file) and layout.text_at(file, result) == text.bytes
    }
  }

  if @pool.get(text) is some(offset) { return offset }
  offset = @add_words([text.size])
  @bytes.extend(text)
  @pool[text] = offset
  offset
}

fn Writer.add_rule(edit self, rule: Rule, shortcut: Shortcut) -> Int {
  claim if succeeds { @bytes.size >= old @bytes.size + layout.rule_head_size }
  claim every file: List<u8> {
    if succeeds and leads_to(@bytes, file) {
      leads_to(old @bytes, file)
        and layout.is_rule(file, result, rule, shortcut.end, shortcut.length)
    }
  }

  to = @add_text(rule.to.text())
  end = @add_text(shortcut.end.text())
  var words: List<Int> = [to, end, shortcut.length, rule.sources.size]
  for done, source in rule.sources {
    invariant words.size == 4 + 4 * done
    invariant words[0] == to
      and words[1] == end
      and words[2] == shortcut.length
      and words[3] == rule.sources.size
    invariant every file: List<u8> {
      if leads_to(@bytes, file) {
        leads_to(old @bytes, file)
          and layout.text_at(file, to) == rule.to.spelling()
          and layout.text_at(file, end) == shortcut.end.spelling()
          and every index in 0..done {
            lists_source(file, words, 4 + 4 * index, rule.sources[index])
          }
      }
    }

    words.push(@add_text(source.department))
    words.push(@add_text(source.note))
    words.push(@add_text(source.file))
    words.push(source.line)
  }

  @add_words(words)
}

// Adds the query rules, and returns nothing if there are none.
fn Writer.add_pages(edit self, rules: RuleSet, shortcuts: [Shortcut]) -> Int {
  proved require chains.are_shortcuts(rules, shortcuts)
  claim if succeeds { @bytes.size >= old @bytes.size }
  claim every file: List<u8> {
    if succeeds and leads_to(@bytes, file) {
      leads_to(old @bytes, file) and contents.has_pages(file, result, rules)
    }
  }

  if rules.queries.is_empty() { return layout.nothing }
  var tree = Tree()
  for path, page in rules.queries {
    invariant every file: List<u8> {
      if leads_to(@bytes, file) {
        leads_to(old @bytes, file) and every other: Segments {
          _rest.has(other)
            or contents.is_page(
              file,
              tree.stored_at(other, :entry),
              rules,
              rules.queries.get(other),
            )
        }
      }
    }

    top = @add_page(page, rules, shortcuts)
    tree.put(:entry, path, top)
  }

  @add_tree(tree)
}

fn Writer.add_page(edit self, page: Page, rules: RuleSet, shortcuts: [Shortcut]) -> Int {
  proved require chains.are_shortcuts(rules, shortcuts)
  proved require every _, supplied in page { supplied.rule.to.is_page() }
  claim if succeeds { @bytes.size >= old @bytes.size }
  claim every file: List<u8> {
    if succeeds and leads_to(@bytes, file) {
      leads_to(old @bytes, file) and contents.is_page(file, result, rules, page)
    }
  }

  var tree = Tree()
  for parameters, supplied in page {
    invariant every file: List<u8> {
      if leads_to(@bytes, file) {
        leads_to(old @bytes, file) and every other: Parameters {
          _rest.has(other)
            or contents.is_query_record(file, tree.stored_at(other, :entry), rules, page.get(other))
        }
      }
    }

    record = @add_query_rule(supplied, rules, shortcuts)
    tree.put(:entry, parameters, record)
  }

  @add_tree(tree)
}

fn Writer.add_query_rule(
  edit self,
  supplied: QueryRule,
  rules: RuleSet,
  shortcuts: [Shortcut],
) -> Int {
  proved require chains.are_shortcuts(rules, shortcuts) and supplied.rule.to.is_page()
  claim if succeeds { @bytes.size >= old @bytes.size }
  claim every file: List<u8> {
    if succeeds and leads_to(@bytes, file) {
      leads_to(old @bytes, file) and contents.is_query_record(file, result, rules, supplied)
    }
  }

  query = @add_text(supplied.query)
  rule = @add_rule(supplied.rule, chains.shortcut_from(rules, supplied.rule.to, shortcuts))
  @add_words([query, rule])
}

// Children are written first, so that their parent can hold their offsets.
fn Writer.add_tree(edit self, tree: Tree) -> Int {
  claim if succeeds { @bytes.size >= old @bytes.size }
  claim every file: List<u8> {
    if succeeds and leads_to(@bytes, file) {
      leads_to(old @bytes, file) and has_tree(file, result, tree)
    }
  }

  var offsets = List.filled(tree.nodes.size, layout.nothing)
  for position, node in reverse tree.nodes {
    invariant every file: List<u8> {
      if leads_to(@bytes, file) {
        leads_to(old @bytes, file) and every done in position..tree.nodes.size {
          has_node(file, offsets[done], tree.nodes[done], offsets)
        }
      }
    }

    offsets[position] = @add_node(node, offsets)
  }

  prove every file: List<u8> {
    if leads_to(@bytes, file) { has_tree(file, offsets[0], tree) }
  } by {
    prove every path: Labels { has_path(file, offsets[0], tree, path) } by {
      same_way_down(file, tree, offsets, path)
    }
  }

  offsets[0]
}

fn Writer.add_node(edit self, node: Node, offsets: [Int]) -> Int {
  claim if succeeds { @bytes.size >= old @bytes.size }
  claim every file: List<u8> {
    if succeeds and leads_to(@bytes, file) {
      leads_to(old @bytes, file) and has_node(file, result, node, offsets)
    }
  }

  labels = node.children.keys().sorted()

  // No two labels are the same, so their order is strict, as the reader's search needs.
  prove every j in 0..labels.size {
    every i in 0..j { labels[i].bytes.less(labels[j].bytes) }
  }

  var words: List<Int> = [node.entry, node.folder_rule, node.children.size]
  for done, label in labels {
    invariant words.size == 3 + 2 * done
    invariant every branch in 0..done {
      words[4 + 2 * branch] == offsets[node.children[labels[branch]]]
    }

    invariant every file: List<u8> {
      if leads_to(@bytes, file) {
        leads_to(old @bytes, file) and every branch in 0..done {
          layout.text_at(file, words[3 + 2 * branch]) == labels[branch].bytes
        }
      }
    }

    words.extend([@add_text(label), offsets[node.children[label]]])
  }

  offset = @add_words(words)
  prove every file: List<u8> {
    if leads_to(@bytes, file) { has_node(file, offset, node, offsets) }
  } by {
    prove every branch, label in labels {
      layout.label(file, offset, branch) == label.bytes
        and layout.target(file, offset, branch) == offsets[node.children[label]]
    } by {
      prove layout.word_at(file, offset, 3 + 2 * branch) == words[3 + 2 * branch]
    }

    branches_make_node(file, offset, node, offsets, labels)
  }

  offset
}

fn Writer.finish(take self, root: Int, pages: Int, either_slash: Bool) -> List<u8> {
  claim if succeeds {
    layout.is_sealed(result) and layout.root(result) == root and leads_to(old @bytes, result)
  }

  claim if succeeds { layout.pages_root(result) == pages }
  claim if succeeds { layout.is_either_slash(result) == either_slash }

  var bytes = take @bytes
  version = Version.needed_for(has_query_rules: pages != layout.nothing, either_slash: either_slash)
  if version.ends_with_pages { bytes.put_le32(to_word(pages)) }
  bytes[..layout.version_at].copy_from(layout.magic)
  bytes.store_le32(layout.version_at, version.number)
  bytes.store_le32(layout.root_at, to_word(root))
  checksum = crc.crc32(version.checksum_start, bytes[layout.root_at..])
  bytes.store_le32(layout.checksum_at, checksum)
  bytes
}

fn to_word(number: Int) -> u32 { u32.of(number) else fail TooLarge {} }
