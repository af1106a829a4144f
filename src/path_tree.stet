// The tree of path segments, while it's being built in memory.
import ./address { Segments }
import ./layout
import ./rule_set { Kind }

// The rules are offsets in the file, and the children are positions in the Tree. Query rules have
// trees of their own, in which they take the place of exact rules.
pub data Node {
  exact: Int = layout.nothing,
  folder: Int = layout.nothing,
  children: Map<Text, Int> = Map(),
}

// `paths` has the one path that leads to each node.
pub type Tree { pub readonly nodes: List<Node>, paths: ProofOnly<List<Segments>> }
  claim @nodes.size >= 1 and @paths.size == @nodes.size and @paths[0].is_empty()
  // The root comes first, and every node comes before its children.
  claim every parent, node in @nodes {
    every segment, child in node.children {
      parent < child < @nodes.size and @paths[child] == @paths[parent] + [segment]
    }
  }

pub fn Tree.new() -> Tree {
  claim every path: Segments {
    every kind: Kind { result.rule_at(path, kind) == layout.nothing }
  }

  Tree { nodes: [Node {}], paths: proof_only([[]]) }
}

pub fn Tree.put(edit self, kind: Kind, path: Segments, rule: Int) {
  claim @rule_at(path, kind) == rule
  claim every other: Segments {
    every other_kind: Kind {
      (other == path and (other_kind is :folder) == (kind is :folder))
        or @rule_at(other, other_kind) == (old self).rule_at(other, other_kind)
    }
  }

  node = @grow_to(path)
  spec grown = @nodes
  match kind {
    :exact | :query => @nodes[node].exact = rule
    :folder => @nodes[node].folder = rule
  }

  prove every other: Segments { node_at(@nodes, other) == node_at(grown, other) } by {
    keeps_paths(grown, @nodes, other)
  }

  prove every other: Segments { node_at(@nodes, other) != node or other == path } by {
    has_one_path(self, other)
    has_one_path(self, path)
  }
}

// Returns the path's node, after adding any that are missing on the way to it.
fn Tree.grow_to(edit self, path: Segments) -> Int {
  claim node_at(@nodes, path) == result
  claim every other: Segments {
    every kind: Kind { @rule_at(other, kind) == (old self).rule_at(other, kind) }
  }

  var node = 0
  for depth, segment in path {
    invariant node_at(@nodes, path[..depth]) == node

    node = @grow_branch(node, segment)
  }

  node
}

// Returns where a node's branch leads, after adding it if it's missing.
fn Tree.grow_branch(edit self, node: Int, segment: Text) -> Int {
  claim every path: Segments {
    if node_at(old @nodes, path) == node { node_at(@nodes, path + [segment]) == result }
  }

  claim every path: Segments {
    every kind: Kind { @rule_at(path, kind) == (old self).rule_at(path, kind) }
  }

  fresh = @nodes.size
  child = @nodes[node].children.get_or_insert(segment, fresh)
  if child == fresh {
    @nodes.push(Node {})
    @paths = proof_only(@paths + [@paths[node] + [segment]])
  }

  prove every path: Segments { is_kept(old @nodes, @nodes, path) } by {
    keeps_paths(old @nodes, @nodes, path)
  }

  child
}

pub spec fn Tree.rule_at(self, path: [Text], kind: Kind) -> Int {
  position = node_at(@nodes, path) else return layout.nothing
  match kind {
    :exact | :query => @nodes[position].exact
    :folder => @nodes[position].folder
  }
}

pub spec fn node_at(nodes: [Node], path: [Text]) -> Int? {
  claim if result is some(position) { 0 <= position < nodes.size }

  position = if path.last() is some(segment) {
    try nodes[try node_at(nodes, path[..path.size - 1])].children.get(segment)
  } else {
    0
  }

  if 0 <= position < nodes.size { position } else { none }
}

// Whether the path leads where it did before, or else to a node that's new.
spec fn is_kept(before: [Node], after: [Node], path: [Text]) -> Bool {
  node_at(after, path) == node_at(before, path)
    or (node_at(before, path) is none
      and node_at(after, path) is some(node)
      and node >= before.size)
}

proof fn keeps_paths(before: [Node], after: [Node], path: [Text]) {
  require 1 <= before.size <= after.size
  require every node in before.size..after.size { after[node].children.is_empty() }
  require every node in 0..before.size {
    every segment: Text {
      after[node].children.get(segment) == before[node].children.get(segment)
        or (not before[node].children.has(segment) and after[node].children[segment] >= before.size)
    }
  }

  claim is_kept(before, after, path)

  if path.size > 0 { keeps_paths(before, after, path[..path.size - 1]) }
}

proof fn has_one_path(tree: Tree, path: [Text]) {
  claim if node_at(tree.nodes, path) is some(node) { tree.paths[node] == path }

  if path.size > 0 { has_one_path(tree, path[..path.size - 1]) }
}
