// Why a walk of the tree leaves out no leaf that's near enough.

part of bounds

// The index of the rectangle that's this many levels above a leaf.
spec fn ancestor(leaf: Int, level: Int) -> Int {
  if level <= 0 { leaf } else { ancestor(leaf, level - 1) / 2 }
}

spec fn Node.is_above(self, leaf: Int) -> Bool { ancestor(leaf, @level) == @index }

spec fn leads_to(nodes: [Node], leaf: Int) -> Bool {
  any node in nodes { node.is_above(leaf) }
}

spec fn Tree.has_node(self, node: Node, target: Rectangle) -> Bool {
  0 <= node.level < @levels.size
    and 0 <= node.index < @levels[node.level].size
    and i128(node.squared_gap) == @levels[node.level][node.index].exact_gap(target)
}

// The most rectangles that there can be in and under one at this level.
spec fn full_size(level: Int) -> Int {
  claim result >= 1

  if level <= 0 { 1 } else { 1 + 2 * full_size(level - 1) }
}

spec fn work_under(nodes: [Node]) -> Int {
  claim result >= 0

  nodes.sum(node => full_size(node.level))
}

proof fn has_ancestor(tree: Tree, leaf: Int, level: Int) {
  require 0 <= leaf < tree.leaves().size, 0 <= level < tree.levels.size
  claim 0 <= ancestor(leaf, level) < tree.levels[level].size
    and tree.levels[level][ancestor(leaf, level)].encloses(tree.leaves()[leaf])

  if level > 0 { has_ancestor(tree, leaf, level - 1) }
}

proof fn ancestor_is_between(first: Size, leaf: Size, last: Size, level: Int) {
  require first <= leaf <= last, 0 <= level < 49
  claim first >> level <= ancestor(leaf, level) <= last >> level

  if level > 0 {
    ancestor_is_between(first, leaf, last, level - 1)
    prove first >> level == (first >> (level - 1)) / 2 by bits
  }
}

proof fn larger_is_nearer(outer: Rectangle, inner: Rectangle, target: Rectangle) {
  require outer.encloses(inner)
  claim outer.exact_gap(target) <= inner.exact_gap(target)
}

proof fn none_is_nearer(tree: Tree, target: Rectangle, nodes: [Node], limit: Area) {
  require every node in nodes { tree.has_node(node, target) and node.squared_gap >= limit }
  claim every leaf in 0..tree.leaves().size {
    if leads_to(nodes, leaf) { tree.leaves()[leaf].exact_gap(target) >= i128(limit) }
  } by {
    if nodes.first_where(each => each.is_above(leaf)) is some(node) {
      has_ancestor(tree, leaf, node.level)
      larger_is_nearer(tree.levels[node.level][node.index], tree.leaves()[leaf], target)
    }
  }
}
