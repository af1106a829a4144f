// The terms and lemmas behind the claims of map_writer.stet.
part of map_writer

// Whether the four words from `at` on are this source's.
spec fn lists_source(file: [u8], words: [Int], at: Int, source: Source) -> Bool {
  0 <= at <= words.size - 4
    and layout.text_at(file, words[at]) == source.department.bytes
    and layout.text_at(file, words[at + 1]) == source.note.bytes
    and layout.text_at(file, words[at + 2]) == source.file.bytes
    and words[at + 3] == source.line
}

// Whether the record at this offset is this node, given the offset of each node in the tree.
spec fn has_node(file: [u8], offset: Int, node: Node, offsets: [Int]) -> Bool {
  layout.is_node(file, offset)
    and layout.word(file, offset, :entry) == node.entry
    and layout.word(file, offset, :folder_rule) == node.folder_rule
    and every label: Text {
      match node.children.get(label) {
        some(child) =>
          0 <= child < offsets.size and layout.child(file, offset, label.bytes) == offsets[child]
        none => layout.child(file, offset, label.bytes) is none
      }
    }
}

// Whether each path leads to the same records in the file as in the tree.
spec fn has_tree(file: [u8], root: Int, tree: Tree) -> Bool {
  every path: Labels { has_path(file, root, tree, path) }
}

spec fn has_path(file: [u8], root: Int, tree: Tree, path: [Text]) -> Bool {
  node = layout.node_at(file, root, path) else return path_tree.node_at(tree.nodes, path) is none
  layout.is_node(file, node)
    and layout.word(file, node, :entry) == tree.stored_at(path, :entry)
    and layout.word(file, node, :folder_rule) == tree.stored_at(path, :folder_rule)
}

proof fn branches_make_node(file: [u8], offset: Int, node: Node, offsets: [Int], labels: [Text]) {
  require every j in 0..labels.size {
    every i in 0..j { labels[i].bytes.less(labels[j].bytes) }
  }

  require every label: Text { labels.has(label) == node.children.has(label) }
  require layout.word(file, offset, :entry) == node.entry,
    layout.word(file, offset, :folder_rule) == node.folder_rule
  require layout.word(file, offset, :branch_count) == labels.size
  require every branch, label in labels {
    node.children.get(label) is some(child)
      and 0 <= child < offsets.size
      and layout.label(file, offset, branch) == label.bytes
      and layout.target(file, offset, branch) == offsets[child]
  }

  claim has_node(file, offset, node, offsets)
}

proof fn same_way_down(file: [u8], tree: Tree, offsets: [Int], path: Labels) {
  require offsets.size == tree.nodes.size
  require every position, node in tree.nodes { has_node(file, offsets[position], node, offsets) }
  claim layout.node_at(file, offsets[0], path)
    == path_tree.node_at(tree.nodes, path).map(position => offsets[position])

  if path.size > 0 { same_way_down(file, tree, offsets, path[..path.size - 1]) }
}
