// A tree of bounding rectangles, which lets a search skip the parts of a road that are far away.

import ./fixed { Area }
import ./vector { Vector }

// The sides are in coarse steps, so that each is one machine word.
pub type Rectangle { left: Int, bottom: Int, right: Int, top: Int }

// A rectangle that holds both points.
pub fn Rectangle.around(a: Vector, b: Vector) -> Rectangle {
  Rectangle {
    left: min(a.x, b.x).coarse_steps(),
    bottom: min(a.y, b.y).coarse_steps(),
    right: max(a.x, b.x).coarse_steps() + 1,
    top: max(a.y, b.y).coarse_steps() + 1,
  }
}

fn Rectangle.union(self, other: Rectangle) -> Rectangle {
  Rectangle {
    left: min(@left, other.left),
    bottom: min(@bottom, other.bottom),
    right: max(@right, other.right),
    top: max(@top, other.top),
  }
}

fn Rectangle.squared_gap(self, other: Rectangle) -> Area {
  across = max(max(@left - other.right, other.left - @right), 0)
  up = max(max(@bottom - other.top, other.bottom - @top), 0)
  Area(i128(across) * across + i128(up) * up)
}

// Level 0 has the leaves. Each rectangle of a higher level holds two neighbours of the level below,
// which are close together on the ground because they're consecutive along the road.
pub type Tree { levels: List<List<Rectangle>> }

data Node { level: Int, index: Int, squared_gap: Area }

fn is_nearer(a: Node, b: Node) -> Bool { a.squared_gap < b.squared_gap }

pub fn Tree.new(take leaves: List<Rectangle>) -> Tree {
  require not leaves.is_empty()

  var levels = List<List<Rectangle>>(), level = leaves
  while level.size > 1 {
    parents = level.chunks(2).map(pair => pair[0].union(pair[pair.size - 1]))
    levels.push(replace(edit level, parents))
  }

  levels.push(level)
  Tree { levels }
}

// Visits each leaf in first..end whose squared gap from the target is under the limit, nearest
// first. Each visit returns the new limit, which mustn't grow.
pub fn Tree.visit_near(
  self,
  target: Rectangle,
  first: Size,
  end: Size,
  first_limit: Area,
  visit: fn(Size) -> Area,
) {
  var waiting = Heap<Node>(), limit = first_limit
  waiting.push(@node(@levels.size - 1, 0, target), is_nearer)
  while waiting.pop(is_nearer) is some(Node { level, index, squared_gap }) and squared_gap < limit {
    if not (first >> level <= index <= (end - 1) >> level) { continue }

    if level == 0 {
      limit = visit(index)
    } else {
      for child in 2 * index..min(2 * index + 2, @levels[level - 1].size) {
        waiting.push(@node(level - 1, child, target), is_nearer)
      }
    }
  }
}

fn Tree.node(self, level: Int, index: Int, target: Rectangle) -> Node {
  Node { level, index, squared_gap: @levels[level][index].squared_gap(target) }
}
