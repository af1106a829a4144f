// Any of a map's trees, while it's being built in memory. layout.stet says what each one's labels
// and entries are. A path here is the labels that lead to a node.
import ./layout { Labels }

// The two records that a node can refer to.
pub type Slot = entry | folder_rule

// The slots hold offsets in the file, and the children are positions in the Tree.
pub data Node {
  entry: Int = layout.nothing,
  folder_rule: Int = layout.nothing,
  children: Map<Text, Int> = Map(),
}

// `paths` has the one path that leads to each node.
pub type Tree { pub readonly nodes: List<Node>, paths: ProofOnly<List<Labels>> }
  claim @nodes.size >= 1 and @paths.size == @nodes.size and @paths[0].is_empty()
  // The root comes first, and every node comes before its children.
  claim every parent, node in @nodes {
    every label, child in node.children {
      parent < child < @nodes.size and @paths[child] == @paths[parent] + [label]
    }
  }

pub fn Tree.new() -> Tree {
  claim every path: Labels {
    every slot: Slot { result.stored_at(path, slot) == layout.nothing }
  }

  Tree { nodes: [Node {}], paths: proof_only([[]]) }
}

pub fn Tree.put(edit self, slot: Slot, path: Labels, record: Int) {
  claim @stored_at(path, slot) == record
  claim every other: Labels {
    every other_slot: Slot {
      (other == path and other_slot == slot)
        or @stored_at(other, other_slot) == (old self).stored_at(other, other_slot)
    }
  }

  node = @grow_to(path)
  spec grown = @nodes
  match slot {
    :entry => @nodes[node].entry = record
    :folder_rule => @nodes[node].folder_rule = record
  }

  prove every other: Labels { node_at(@nodes, other) == node_at(grown, other) } by {
    keeps_paths(grown, @nodes, other)
  }

  prove every other: Labels { node_at(@nodes, other) != node or other == path } by {
    has_one_path(self, other)
    has_one_path(self, path)
  }
}

// Returns the path's node, after adding any that are missing on the way to it.
fn Tree.grow_to(edit self, path: Labels) -> Int {
  claim node_at(@nodes, path) == result
  claim every other: Labels {
    every slot: Slot { @stored_at(other, slot) == (old self).stored_at(other, slot) }
  }

  var node = 0
  for depth, label in path {
    invariant node_at(@nodes, path[..depth]) == node

    node = @grow_branch(node, label)
  }

  node
}

// Returns where a node's branch leads, after adding it if it's missing.
fn Tree.grow_branch(edit self, node: Int, label: Text) -> Int {
  claim every path: Labels {
    if node_at(old @nodes, path) == node { node_at(@nodes, path + [label]) == result }
  }

  claim every path: Labels {
    every slot: Slot { @stored_at(path, slot) == (old self).stored_at(path, slot) }
  }

  fresh = @nodes.size
  child = @nodes[node].children.get_or_insert(label, fresh)
  if child == fresh {
    @nodes.push(Node {})
    @paths = proof_only(@paths + [@paths[node] + [label]])
  }

  prove every path: Labels { is_kept(old @nodes, @nodes, path) } by {
    keeps_paths(old @nodes, @nodes, path)
  }

  child
}

pub spec fn Tree.stored_at(self, path: [Text], slot: Slot) -> Int {
  position = node_at(@nodes, path) else return layout.nothing
  match slot {
    :entry => @nodes[position].entry
    :folder_rule => @nodes[position].folder_rule
  }
}

pub spec fn node_at(nodes: [Node], path: [Text]) -> Int? {
  claim if result is some(position) { 0 <= position < nodes.size }

  position = if path.last() is some(label) {
    try nodes[try node_at(nodes, path[..path.size - 1])].children.get(label)
  } else {
    0
  }

  if 0 <= position < nodes.size { position } else { none }
}

// Whether the path leads where it did before, or else to a node that's new.
spec fn is_kept(before: [Node], after: [Node], path: [Text]) -> Bool {
  node_at(after, path) == node_at(before, path)
    or (node_at(before, path) is none
      and node_at(after, path) is some(node)
      and node >= before.size)
}

proof fn keeps_paths(before: [Node], after: [Node], path: [Text]) {
  require 1 <= before.size <= after.size
  require every node in before.size..after.size { after[node].children.is_empty() }
  require every node in 0..before.size {
    every label: Text {
      after[node].children.get(label) == before[node].children.get(label)
        or (not before[node].children.has(label) and after[node].children[label] >= before.size)
    }
  }

  claim is_kept(before, after, path)

  if path.size > 0 { keeps_paths(before, after, path[..path.size - 1]) }
}

proof fn has_one_path(tree: Tree, path: [Text]) {
  claim if node_at(tree.nodes, path) is some(node) { tree.paths[node] == path }

  if path.size > 0 { has_one_path(tree, path[..path.size - 1]) }
}
