// A tree of bounding rectangles, which lets a search skip the parts of a road that are far away.

import ./fixed { Area }
import ./vector { Vector }

// The sides are in coarse steps, so that each is one machine word.
pub type Rectangle { left: Int, bottom: Int, right: Int, top: Int }

// A rectangle that holds both points.
pub fn Rectangle.around(a: Vector, b: Vector) -> Rectangle {
  Rectangle {
    left: min(a.x, b.x).coarse_steps(),
    bottom: min(a.y, b.y).coarse_steps(),
    right: max(a.x, b.x).coarse_steps() + 1,
    top: max(a.y, b.y).coarse_steps() + 1,
  }
}

fn Rectangle.union(self, other: Rectangle) -> Rectangle {
  Rectangle {
    left: min(@left, other.left),
    bottom: min(@bottom, other.bottom),
    right: max(@right, other.right),
    top: max(@top, other.top),
  }
}

fn Rectangle.squared_gap(self, other: Rectangle) -> Area {
  across = max(max(@left - other.right, other.left - @right), 0)
  up = max(max(@bottom - other.top, other.bottom - @top), 0)
  Area(i128(across) * across + i128(up) * up)
}

// Level 0 has the leaves. Each rectangle of a higher level holds two neighbours of the level below,
// which are close together on the ground because they're consecutive along the road.
pub type Tree { levels: List<List<Rectangle>> }

data Node { level: Int = 0, index: Int = 0, squared_gap: Area = 0 }

// A search keeps at most one node waiting on each level, and no list has 2^62 items.
const max_waiting = 64

pub fn Tree.new(take leaves: List<Rectangle>) -> Tree {
  require not leaves.is_empty()

  var levels = List<List<Rectangle>>(), level = leaves
  while level.size > 1 {
    parents = level.chunks(2).map(pair => pair[0].union(pair[pair.size - 1]))
    levels.push(replace(edit level, parents))
  }

  levels.push(level)
  Tree { levels }
}

// Visits each leaf in first..end whose squared gap from the target is under the limit, trying
// nearer branches first. Each visit returns the new limit.
pub fn Tree.visit_near(
  self,
  target: Rectangle,
  first: Size,
  end: Size,
  first_limit: Area,
  visit: fn(Size) -> Area,
) {
  var waiting = [Node {}; max_waiting], count = 1, limit = first_limit
  waiting[0] = @node(@levels.size - 1, 0, target)
  while count > 0 {
    count -= 1
    Node { level, index, squared_gap } = waiting[count]
    if squared_gap >= limit or not (first >> level <= index <= (end - 1) >> level) { continue }

    if level == 0 {
      limit = visit(index)
      continue
    }

    waiting[count] = @node(level - 1, 2 * index, target)
    count += 1
    if 2 * index + 1 < @levels[level - 1].size {
      waiting[count] = @node(level - 1, 2 * index + 1, target)
      if waiting[count].squared_gap >= waiting[count - 1].squared_gap {
        waiting.swap(count - 1, count)
      }

      count += 1
    }
  }
}

fn Tree.node(self, level: Int, index: Int, target: Rectangle) -> Node {
  Node { level, index, squared_gap: @levels[level][index].squared_gap(target) }
}
