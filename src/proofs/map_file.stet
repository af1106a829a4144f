// The terms and lemmas behind the claims of map_file.stet.
part of map_file

// Whether the text is the spelling of a destination that a rule of this kind could have.
spec fn is_stored(text: [u8]?, destination: Address, kind: Kind) -> Bool {
  text == destination.spelling() and match kind {
    :exact | :query => destination.is_page()
    :folder => destination.is_tidy() and destination.is_folder()
  }
}

proof fn nothing_below(map: MapFile, path: [Text], depth: Int) {
  require depth >= 0, map.node_at(path, depth) returns none
  claim every deeper in depth..=path.size { map.node_at(path, deeper) returns none }
}

// In a sound tree, the reader's search reaches the nodes and the rules that the layout says it has.
proof fn reads_tree(map: MapFile, path: [Text]) {
  claim if layout.is_tree(map.bytes) {
    every depth in 0..=path.size {
      map.reads_node(path, depth) and every kind: Kind {
        map.rule_at(path, depth, kind) returns rule
          and (rule else layout.nothing) == layout.rule_at(map.bytes, path[..depth], kind)
      }
    }
  }

  if layout.is_tree(map.bytes) {
    // By induction on the depth, since `child` agrees with the layout at each whole node.
    prove every depth in 0..=path.size { map.reads_node(path, depth) }
  }
}

spec fn MapFile.reads_node(self, path: [Text], depth: Int) -> Bool {
  0 <= depth <= path.size and @node_at(path, depth) returns reached and match reached {
    some(node) =>
      layout.node_at(@bytes, @root, path[..depth]) == Int(node) and layout.is_node(@bytes, node)
    none => layout.node_at(@bytes, @root, path[..depth]) is none
  }
}
