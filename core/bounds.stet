// A tree of bounding rectangles, which lets a search skip the parts of a road that are far away.

part proofs/tree

import ./fixed { Area }
import ./sizes { is_near, square_grows }
import ./vector { Vector }

// The sides are in coarse steps, so that each is one machine word.
pub type Rectangle { left: Int, bottom: Int, right: Int, top: Int }
  claim is_side(@left) and is_side(@bottom) and is_side(@right) and is_side(@top)

// A side is near enough to the grid that no gap overflows.
spec fn is_side(side: Int) -> Bool { is_near(side, 0, 250_200_001 << 34) }

spec fn Rectangle.encloses(self, other: Rectangle) -> Bool {
  @left <= other.left and @bottom <= other.bottom and @right >= other.right and @top >= other.top
}

// The square of the shortest way between two rectangles.
pub spec fn Rectangle.exact_gap(self, other: Rectangle) -> Int {
  opaque
  across = max(max(@left - other.right, other.left - @right), 0)
  up = max(max(@bottom - other.top, other.bottom - @top), 0)
  across * across + up * up
}

pub spec fn Rectangle.holds(self, point: Vector) -> Bool {
  @left * (1 << 62) <= i128(point.x) <= @right * (1 << 62)
    and @bottom * (1 << 62) <= i128(point.y) <= @top * (1 << 62)
}

// No point of one rectangle is nearer to a point of another than their gap says.
pub proof fn gap_is_never_overstated(a: Rectangle, b: Rectangle, in_a: Vector, in_b: Vector) {
  require a.holds(in_a), b.holds(in_b)
  claim a.exact_gap(b) * (1 << 124) <= in_a.exact_squared_distance(in_b)

  square_grows(
    max(max(a.left - b.right, b.left - a.right), 0) * (1 << 62),
    in_a.x.steps() - in_b.x.steps(),
  )
  square_grows(
    max(max(a.bottom - b.top, b.bottom - a.top), 0) * (1 << 62),
    in_a.y.steps() - in_b.y.steps(),
  )
}

pub fn Rectangle.around(a: Vector, b: Vector) -> Rectangle {
  proved require a.is_near_grid() and b.is_near_grid()
  claim never panics
  claim result.holds(a) and result.holds(b)

  Rectangle {
    left: min(a.x, b.x).coarse_steps(),
    bottom: min(a.y, b.y).coarse_steps(),
    right: max(a.x, b.x).coarse_steps() + 1,
    top: max(a.y, b.y).coarse_steps() + 1,
  }
}

fn Rectangle.union(self, other: Rectangle) -> Rectangle {
  Rectangle {
    left: min(@left, other.left),
    bottom: min(@bottom, other.bottom),
    right: max(@right, other.right),
    top: max(@top, other.top),
  }
}

fn Rectangle.squared_gap(self, other: Rectangle) -> Area {
  claim never panics
  claim i128(result) == @exact_gap(other)

  across = max(max(@left - other.right, other.left - @right), 0)
  up = max(max(@bottom - other.top, other.bottom - @top), 0)
  proof square_grows(across, 500_400_002 << 34)
  proof square_grows(up, 500_400_002 << 34)
  Area(i128(across) * across + i128(up) * up)
}

// Level 0 has the leaves. Each rectangle of a higher level holds two neighbours of the level below,
// which are close together on the ground because they're consecutive along the road.
pub type Tree { levels: List<List<Rectangle>> }
  claim 0 < @levels.size <= 49 and @levels[@levels.size - 1].size == 1
  claim are_stacked(@levels)

pub spec fn Tree.leaves(self) -> [Rectangle] { @levels[0] }

spec fn are_stacked(levels: [List<Rectangle>]) -> Bool {
  every i in 1..levels.size { are_parents(levels[i], levels[i - 1]) }
}

spec fn are_parents(parents: [Rectangle], children: [Rectangle]) -> Bool {
  parents.size == (children.size + 1) / 2
    and every i in 0..children.size { parents[i / 2].encloses(children[i]) }
}

data Node { level: Int, index: Int, squared_gap: Area }

fn is_nearer(a: Node, b: Node) -> Bool { a.squared_gap < b.squared_gap }

pub fn Tree.new(take leaves: List<Rectangle>) -> Tree {
  require not leaves.is_empty()
  claim never panics
  claim result.leaves() == leaves

  var levels = List<List<Rectangle>>(), level = leaves
  while level.size > 1 {
    invariant levels.size <= 48 and 1 <= level.size <= 1 << (48 - levels.size)

    parents = parents_of(level)
    levels.push(replace(edit level, parents))
  }

  levels.push(level)
  Tree { levels }
}

fn parents_of(children: [Rectangle]) -> List<Rectangle> {
  claim never panics
  claim are_parents(result, children)

  List.filled_by((children.size + 1) / 2, index => {
    children[2 * index].union(children[min(2 * index + 1, children.size - 1)])
  })
}

fn Tree.node(self, level: Int, index: Int, target: Rectangle) -> Node {
  Node { level, index, squared_gap: @levels[level][index].squared_gap(target) }
}

// Hands out the leaves in first..end, starting with the nearest to a target.
pub type Walk {
  pub readonly tree: read Tree,
  pub readonly target: Rectangle,
  pub readonly first: Size,
  pub readonly end: Size,
  waiting: Heap<Node>,
}
  claim @first < @end <= @tree.leaves().size
  claim is_heap(@waiting.items(), is_nearer)
  claim every node in @waiting.items() { @tree.has_node(node, @target) }

// Whether a leaf has yet to be handed out.
pub spec fn Walk.owes(self, leaf: Int) -> Bool {
  @first <= leaf < @end and leads_to(@waiting.items(), leaf)
}

pub spec fn Walk.work_left(self) -> Int { work_under(@waiting.items()) }

pub fn Tree.walk(self, target: Rectangle, first: Size, end: Size) -> Walk {
  proved require first < end <= @leaves().size
  claim never panics
  claim result.tree == self and result.target == target
  claim result.first == first and result.end == end
  claim every leaf: Int { result.owes(leaf) == (first <= leaf < end) }

  var waiting = Heap<Node>()
  root = @node(@levels.size - 1, 0, target)
  prove every leaf in first..end { root.is_above(leaf) } by { has_ancestor(self, leaf, root.level) }
  waiting.push(root, is_nearer)
  Walk { tree: self, target, first, end, waiting }
}

// The next leaf, if its squared gap from the target is under the limit. After none, the walk is
// over.
pub fn Walk.next_within(edit self, limit: Area) -> Size? {
  claim terminates
  claim if result is not none { 0 <= @work_left() < (old self).work_left() }
  claim never panics
  claim @tree == old @tree and @target == old @target and @first == old @first and @end == old @end

  // A leaf is only left out if it's no nearer than the limit.
  claim if result is some(next) {
    @first <= next < @end and every leaf: Int {
      if (old self).owes(leaf) { leaf == next or @owes(leaf) }
    }
  } else {
    every leaf: Int {
      if (old self).owes(leaf) { @tree.leaves()[leaf].exact_gap(@target) >= i128(limit) }
    }
  }

  loop {
    invariant is_heap(@waiting.items(), is_nearer)
    invariant every node in @waiting.items() { @tree.has_node(node, @target) }
    invariant every leaf in @first..@end {
      if leads_to(old @waiting.items(), leaf) { leads_to(@waiting.items(), leaf) }
    }

    invariant work_under(@waiting.items()) <= work_under(old @waiting.items())
    decreases work_under(@waiting.items())

    spec before = @waiting.items()
    node = try take_nearest(edit @waiting)
    Node { level, index, squared_gap } = node
    if squared_gap >= limit {
      proof none_is_nearer(@tree, @target, before, limit)
      return none
    }

    prove every leaf in @first..@end {
      @first >> level <= ancestor(leaf, level) <= (@end - 1) >> level
    } by {
      ancestor_is_between(@first, leaf, @end - 1, level)
    }

    if not (@first >> level <= index <= (@end - 1) >> level) { continue }
    if level == 0 { return index }
    @tree.add_children(node, @target, edit @waiting)
  }
}

fn take_nearest(edit waiting: Heap<Node>) -> Node? {
  proved require is_heap(waiting.items(), is_nearer)
  claim if result is some(nearest) {
    work_under(waiting.items()) == work_under(old waiting.items()) - full_size(nearest.level)
  }

  claim is_heap(waiting.items(), is_nearer)
  claim every node in waiting.items() { (old waiting.items()).has(node) }
  claim every node in old waiting.items() {
    result is some(nearest)
      and not is_nearer(node, nearest)
      and (node == nearest or waiting.items().has(node))
  }

  claim if result is some(nearest) { (old waiting.items()).has(nearest) }

  waiting.pop(is_nearer)
}

fn Tree.add_children(self, parent: Node, target: Rectangle, edit waiting: Heap<Node>) {
  proved require @has_node(parent, target) and parent.level > 0
  proved require is_heap(waiting.items(), is_nearer)
  proved require every node in waiting.items() { @has_node(node, target) }
  claim work_under(waiting.items()) < work_under(old waiting.items()) + full_size(parent.level)
  claim never panics
  claim is_heap(waiting.items(), is_nearer)
  claim every node in waiting.items() { @has_node(node, target) }
  claim every leaf in 0..@leaves().size {
    if parent.is_above(leaf) or leads_to(old waiting.items(), leaf) {
      leads_to(waiting.items(), leaf)
    }
  }

  (level, eldest) = (parent.level - 1, 2 * parent.index)
  for child in eldest..min(eldest + 2, @levels[level].size) {
    invariant every leaf in 0..@leaves().size {
      if eldest <= ancestor(leaf, level) < child or leads_to(old waiting.items(), leaf) {
        leads_to(waiting.items(), leaf)
      }
    }

    invariant work_under(waiting.items())
      == work_under(old waiting.items()) + (child - eldest) * full_size(level)

    waiting.push(@node(level, child, target), is_nearer)
  }

  prove every leaf in 0..@leaves().size { 0 <= ancestor(leaf, level) < @levels[level].size } by {
    has_ancestor(self, leaf, level)
  }
}
