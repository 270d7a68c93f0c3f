// Positions and directions in the plane, in fixed point.

part proofs/unit

import ./fixed { Area, Fixed, Fraction, area, can_multiply, one }
import ./sizes { is_near, product_is_within, root_is_within }
import ./units { Point, from_metres, to_metres }

pub data Vector { x: Fixed = 0, y: Fixed = 0 }

pub spec fn Vector.is_within(self, limit: Int) -> Bool {
  @x.is_within(limit) and @y.is_within(limit)
}

// On the grid, give or take a metre.
pub spec fn Vector.is_on_grid(self) -> Bool { @is_within(250_000_001) }

// As far as a series that starts on the grid is proved to stay.
pub spec fn Vector.is_near_grid(self) -> Bool { @is_within(250_200_000) }

// These two are in steps of 2^-192, with no rounding.
pub spec fn Vector.exact_dot(self, other: Vector) -> Int {
  @x.steps() * other.x.steps() + @y.steps() * other.y.steps()
}

pub spec fn Vector.exact_squared_distance(self, other: Vector) -> Int {
  (across, up) = (@x.steps() - other.x.steps(), @y.steps() - other.y.steps())
  across * across + up * up
}

// Whether its squared length is 1, give or take 2^-66 for each series that it has been through.
pub spec fn Vector.is_unit_after(self, series_count: Int) -> Bool {
  -series_count * (1 << 126) <= @exact_dot(self) - (1 << 192) <= series_count * (1 << 126)
}

pub spec fn Vector.is_no_longer_than(self, limit: Int) -> Bool {
  @is_within(limit) and @exact_dot(self) <= limit * limit * (1 << 192)
}

// Whether its squared length is at most 1/256 of a square metre more.
pub spec fn Vector.is_hardly_longer_than(self, other: Vector) -> Bool {
  @exact_dot(self) <= other.exact_dot(other) + (1 << 184)
}

// Whether its length is at most 1, give or take rounding.
pub spec fn Vector.is_short(self) -> Bool {
  @is_within(2) and @exact_dot(self) <= (1 << 192) + (1 << 102)
}

// Whether it's no longer than a short vector can be after a change of axes, this many times over.
pub spec fn Vector.is_about_unit(self, changes: Int) -> Bool {
  @is_within(2) and @exact_dot(self) <= (1 << 192) + (1 << 102) + changes * (1 << 184)
}

// Whether neither coordinate has the opposite sign to the other vector's.
pub spec fn Vector.shares_quadrant(self, other: Vector) -> Bool {
  has_sign_of(@x, other.x) and has_sign_of(@y, other.y)
}

spec fn has_sign_of(a: Fixed, b: Fixed) -> Bool {
  if b >= 0 { a >= 0 } else { a <= 0 }
}

pub fn Vector.from_point(point: Point) -> Vector {
  proved require point.is_on_grid()
  claim result.is_on_grid() and result.to_point() == point

  Vector { x: from_metres(point.x), y: from_metres(point.y) }
}

pub fn Vector.to_point(self) -> Point { Point { x: to_metres(@x), y: to_metres(@y) } }

pub fn Vector.plus(self, other: Vector) -> Vector { Vector { x: @x + other.x, y: @y + other.y } }
pub fn Vector.minus(self, other: Vector) -> Vector { Vector { x: @x - other.x, y: @y - other.y } }

pub fn Vector.dot(self, other: Vector) -> Area {
  proved require can_multiply(@x.steps(), other.x.steps(), 124)
  proved require can_multiply(@y.steps(), other.y.steps(), 124)
  proved require is_near(@exact_dot(other), 0, 15 << 247)
  claim never panics
  claim 0 <= @exact_dot(other) - i128(result) * (1 << 124) < 2 << 124

  area(@x, other.x) + area(@y, other.y)
}

pub fn Vector.times(self, by: Fixed) -> Vector {
  proved require @is_within(2) and by.is_within(1_000_000_000)
  claim never panics
  claim is_scaled(result.x, @x, by.steps()) and is_scaled(result.y, @y, by.steps())

  proof dot_is_within(self, Vector { x: by, y: by }, 2, 1_000_000_000)
  Vector { x: @x.times(by), y: @y.times(by) }
}

pub inline fn Vector.scaled(self, by: Fraction) -> Vector {
  proved require @is_within(1_000_000_000)
  claim never panics

  Vector { x: @x.scaled(by), y: @y.scaled(by) }
}

// Turned a right angle anticlockwise. As a complex number, that's multiplied by i.
pub fn Vector.left(self) -> Vector { Vector { x: -@y, y: @x } }

// How far this reaches in the direction of a unit vector.
pub fn Vector.along(self, axis: Vector) -> Fixed {
  proved require @is_within(501_000_000) and axis.is_within(2)
  claim never panics
  claim 0 <= @exact_dot(axis) - result.steps() * (1 << 96) < 2 << 96

  proof dot_is_within(self, axis, 501_000_000, 2)
  @x.times(axis.x) + @y.times(axis.y)
}

// The same vector, in axes whose x runs along a unit vector.
pub fn Vector.in_axes(self, axis: Vector) -> Vector {
  proved require @is_within(501_000_000) and axis.is_short()
  claim never panics
  claim result.is_hardly_longer_than(self) and result.is_within(709_000_000)

  proof turning_keeps_length(self, axis)
  Vector { x: @along(axis), y: @along(axis.left()) }
}

// Undoes `in_axes`.
pub fn Vector.out_of_axes(self, axis: Vector) -> Vector {
  proved require @is_within(501_000_000) and axis.is_short()
  claim never panics
  claim result.is_hardly_longer_than(self)

  @in_axes(Vector { x: axis.x, y: -axis.y })
}

pub fn Vector.unit(self) -> Vector {
  require self != Vector {}
  proved require @is_within(501_000_000)
  claim never panics
  claim result.is_short() and result.shares_quadrant(self)

  // This has a length from 1 to the root of 2. From there, eight of Newton's steps make it 1.
  longest = max(@x.abs(), @y.abs())
  var unit = Vector { x: @x.share_of(longest), y: @y.share_of(longest) }
  for done in 0..8 {
    invariant if done == 0 { unit.is_within(1) } else { unit.is_short() }

    unit = unit.nearer_unit()
  }

  unit
}

// One of Newton's steps towards a length of 1, which about squares the error.
pub fn Vector.nearer_unit(self) -> Vector {
  proved require @is_within(1) or @is_short()
  claim never panics
  claim result.is_short()
  claim every other: Vector {
    if @shares_quadrant(other) { result.shares_quadrant(other) }
  }

  square = @along(self)
  factor = (one * 3 - square) / 2
  proof factor_never_overshoots(self, square.steps(), factor.steps())
  nearer = @times(factor)
  proof rounding_keeps_it_short(self, factor.steps(), nearer)
  nearer
}
