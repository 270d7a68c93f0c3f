// A load's body at one moment of its run.
//
// The body's own axes start at the front bogie. Their x points forwards, and their y to the left.

import ./fixed { Fixed }
import ./load { Load }
import ./series { direction_of }
import ./units { Metres, from_metres, is_wrapped, wrap_angle }
import ./vector { Vector, dot_is_within, length_limits_coordinates, reach_is_limited }

// How far the body reaches from the front bogie.
pub type Shape {
  pub readonly ahead: Fixed,
  pub readonly behind: Fixed,
  pub readonly half_width: Fixed,
}
  claim @ahead >= 0 and @behind >= 0 and @half_width >= 0
  claim @ahead.is_within(200) and @behind.is_within(400) and @half_width.is_within(25)

pub fn Shape.new(load: Load) -> Shape {
  claim never panics

  Shape {
    ahead: from_metres(load.front_overhang),
    behind: from_metres(load.spacing + load.rear_overhang),
    half_width: from_metres(load.width) / 2,
  }
}

// No part of the body is further than this from the front bogie.
pub fn Shape.reach(self) -> Fixed { max(@ahead, @behind) + @half_width }

// Front left, front right, rear left and rear right, in the body's own axes.
pub fn Shape.corners(self) -> [Vector; 4] {
  [
    Vector { x: @ahead, y: @half_width },
    Vector { x: @ahead, y: -@half_width },
    Vector { x: -@behind, y: @half_width },
    Vector { x: -@behind, y: -@half_width },
  ]
}

// `front` is where the front bogie is, and `axis` is the unit vector towards it from the rear one.
pub data Body {
  shape: Shape,
  front_station: Metres,
  rear_station: Metres,
  front: Vector,
  axis: Vector,
}

pub spec fn Body.is_sound(self) -> Bool {
  0 <= @rear_station <= @front_station and @front.is_within(250_170_000) and @axis.is_short()
}

// On the grid, in the same order as the shape's.
pub fn Body.corners(self) -> [Vector; 4] {
  proved require @is_sound()
  claim never panics
  claim every corner in result { corner.is_near_grid() }

  corners = @shape.corners()
  [@on_ground(corners[0]), @on_ground(corners[1]), @on_ground(corners[2]), @on_ground(corners[3])]
}

// The body is solid, so a position that it covers is its own nearest point.
pub fn Body.nearest_to(self, position: Vector) -> Vector {
  proved require @is_sound() and position.is_on_grid()
  claim never panics
  claim result.is_near_grid()

  Shape { ahead, behind, half_width } = @shape
  Vector { x, y } = @in_own_axes(position)
  @on_ground(Vector { x: min(max(x, -behind), ahead), y: min(max(y, -half_width), half_width) })
}

// How far a position lies beyond the whole body, along a unit vector. The distance between them is
// at least that.
pub fn Body.gap_along(self, direction: Vector, position: Vector) -> Fixed {
  proved require @is_sound() and direction.is_about_unit(3) and position.is_on_grid()
  claim never panics
  claim result.is_within(1_020_000_000)

  Shape { ahead, behind, half_width } = @shape
  own = direction.in_axes(@axis)
  furthest = Vector {
    x: if own.x < 0 { -behind } else { ahead },
    y: if own.y < 0 { -half_width } else { half_width },
  }

  gap = position.minus(@on_ground(furthest))
  proof reach_is_limited(gap, direction)
  gap.along(direction)
}

// The axis's heading, given a guess that's within 1.5 radians of it. Adding the sine of the error
// about cubes the error, so five steps leave nothing that a Fixed can hold.
pub fn Body.heading(self, guess: Fixed) -> Fixed {
  proved require @is_sound() and is_wrapped(guess)
  claim never panics
  claim is_wrapped(result)

  var heading = guess
  for _ in 0..5 { heading = wrap_angle(heading + @sine_from(heading)) }

  heading
}

// The sine of the angle from a heading to the axis.
fn Body.sine_from(self, heading: Fixed) -> Fixed {
  proved require @is_sound() and is_wrapped(heading)
  claim never panics
  claim result.is_within(9)

  direction = direction_of(heading)
  proof length_limits_coordinates(direction, 2)
  @axis.along(direction.left())
}

pub fn Body.in_own_axes(self, position: Vector) -> Vector {
  proved require @is_sound() and position.is_on_grid()
  claim never panics
  claim result.is_within(709_000_000)

  position.minus(@front).in_axes(@axis)
}

// From the body's own axes to the grid's.
pub fn Body.on_ground(self, point: Vector) -> Vector {
  proved require @is_sound() and point.is_within(2_000)
  claim never panics
  claim result.is_near_grid()

  offset = point.out_of_axes(@axis)
  proof length_limits_coordinates(offset, 3_000)
  @front.plus(offset)
}
