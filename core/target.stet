// An obstacle, in the form that a search measures distances to.

import ./fixed { Fixed, one }
import ./units { Point }
import ./vector { Vector }

// A wall is the straight line between two points. Neither kind has any thickness.
pub type Obstacle = pole(Point) | wall(Point, Point)

pub fn Obstacle.ends(self) -> (Point, Point) {
  match self {
    :pole(point) => (point, point)
    :wall(from, to) => (from, to)
  }
}

pub spec fn Obstacle.is_on_grid(self) -> Bool { @ends().0.is_on_grid() and @ends().1.is_on_grid() }

// The first of its ends that's beyond the grid.
pub spec fn Obstacle.stray_end(self) -> Point? {
  match self {
    :pole(point) | :wall(point, _) if not point.is_on_grid() => point
    :wall(_, point) if not point.is_on_grid() => point
    else => none
  }
}

// A pole is a wall of no length. `axis` is the unit vector along the wall, or along x for a pole.
pub type Target { pub readonly from: Vector, pub readonly to: Vector, axis: Vector, length: Fixed }

pub fn Target.new(obstacle: Obstacle) -> Target {
  ends = obstacle.ends()
  (from, to) = (Vector.from_point(ends.0), Vector.from_point(ends.1))
  if from == to {
    return Target { from, to, axis: Vector { x: one }, length: 0 }
  }

  axis = to.minus(from).unit()
  Target { from, to, axis, length: to.minus(from).along(axis) }
}

pub fn Target.is_pole(self) -> Bool { @length == 0 }

// A vector in the target's own axes, where x is along the wall and y is across it.
pub fn Target.aligned(self, vector: Vector) -> Vector {
  if @is_pole() {
    vector
  } else {
    Vector { x: vector.along(@axis), y: vector.along(@axis.left()) }
  }
}

// The way from the target's nearest point to a position, in the target's own axes. Its x is zero
// alongside a wall, and otherwise says how far the position is past the wall's end.
pub fn Target.gap_to(self, position: Vector) -> Vector {
  Vector { x, y } = @aligned(position.minus(@from))
  Vector { x: if x < 0 { x } else { max(x - @length, 0) }, y }
}

pub fn Target.nearest_to(self, position: Vector) -> Vector {
  run = position.minus(@from).along(@axis)
  if run <= 0 { @from } else if run >= @length { @to } else { @from.plus(@axis.times(run)) }
}
