// An obstacle, in the form that a search measures distances to.

import ./bounds { Rectangle }
import ./fixed { Area, Fixed, one }
import ./sizes { square_grows }
import ./units { Point }
import ./vector { Vector, dot_is_within, length_limits_coordinates, turning_keeps_length }

// A wall is the straight line between two points. Neither kind has any thickness.
pub type Obstacle = pole(Point) | wall(Point, Point)

pub fn Obstacle.ends(self) -> (Point, Point) {
  match self {
    :pole(point) => (point, point)
    :wall(from, to) => (from, to)
  }
}

pub spec fn Obstacle.is_on_grid(self) -> Bool { @ends().0.is_on_grid() and @ends().1.is_on_grid() }

// The first of its ends that's beyond the grid.
pub spec fn Obstacle.stray_end(self) -> Point? {
  match self {
    :pole(point) | :wall(point, _) if not point.is_on_grid() => point
    :wall(_, point) if not point.is_on_grid() => point
    else => none
  }
}

// A pole is a wall of no length. `axis` is the unit vector along the wall, or along x for a pole.
pub type Target { pub readonly from: Vector, pub readonly to: Vector, axis: Vector, length: Fixed }
  claim @from.is_on_grid() and @to.is_on_grid() and @axis.is_short() and @length >= 0

pub fn Target.new(obstacle: Obstacle) -> Target {
  proved require obstacle.is_on_grid()
  claim never panics
  claim (result.from.to_point(), result.to.to_point()) == obstacle.ends()

  ends = obstacle.ends()
  (from, to) = (Vector.from_point(ends.0), Vector.from_point(ends.1))
  if from == to {
    return Target { from, to, axis: Vector { x: one }, length: 0 }
  }

  axis = to.minus(from).unit()
  Target { from, to, axis, length: to.minus(from).along(axis) }
}

pub fn Target.is_pole(self) -> Bool { @length == 0 }

pub fn Target.outline(self) -> Rectangle {
  claim never panics
  claim result.holds(@from) and result.holds(@to)

  Rectangle.around(@from, @to)
}

// A vector in the target's own axes, where x is along the wall and y is across it.
pub fn Target.aligned(self, vector: Vector) -> Vector {
  proved require vector.is_within(501_000_000)
  claim never panics
  claim result.is_hardly_longer_than(vector)

  if @is_pole() {
    vector
  } else {
    proof turning_keeps_length(vector, @axis)
    Vector { x: vector.along(@axis), y: vector.along(@axis.left()) }
  }
}

// The way from the target's nearest point to a position, in the target's own axes. Its x is zero
// alongside a wall, and otherwise says how far the position is past the wall's end.
pub fn Target.gap_to(self, position: Vector) -> Vector {
  proved require position.is_near_grid()
  claim never panics
  claim result.is_no_longer_than(708_000_000)

  offset = position.minus(@from)
  Vector { x, y } = @aligned(offset)
  gap = Vector { x: if x < 0 { x } else { max(x - @length, 0) }, y }
  proof {
    dot_is_within(offset, offset, 500_200_001, 500_200_001)
    square_grows(max(gap.x.steps(), -gap.x.steps()), x.steps())
    length_limits_coordinates(gap, 708_000_000)
  }

  gap
}

pub fn Target.squared_distance_to(self, position: Vector) -> Area {
  proved require position.is_near_grid()
  claim never panics
  claim result >= 0

  gap = @gap_to(position)
  gap.dot(gap)
}

pub fn Target.nearest_to(self, position: Vector) -> Vector {
  proved require position.is_near_grid()
  claim never panics
  claim result.is_within(1_700_000_000)

  proof turning_keeps_length(position.minus(@from), @axis)
  run = position.minus(@from).along(@axis)
  proof dot_is_within(@axis, Vector { x: run, y: run }, 2, 709_000_000)
  if run <= 0 { @from } else if run >= @length { @to } else { @from.plus(@axis.times(run)) }
}

// The unit vector from a position towards the target's nearest point, or none if they touch.
pub fn Target.direction_from(self, position: Vector) -> Vector? {
  proved require position.is_near_grid()
  claim never panics
  claim if result is some(direction) { direction.is_about_unit(1) }

  // A whole gap across the grid would be too long for `unit`.
  gap = @gap_to(position)
  half = Vector { x: -gap.x / 2, y: -gap.y / 2 }
  if half == Vector {} { return none }
  half.unit().out_of_axes(@axis)
}
