// A load's body at one moment of its run.
//
// The body's own axes start at the front bogie. Their x points forwards, and their y to the left.

import ./fixed { Fixed }
import ./load { Load }
import ./series { direction_of }
import ./units { Metres, from_metres, is_wrapped, wrap_angle }
import ./vector { Vector, dot_is_within, turning_keeps_length }

// How far the body reaches from the front bogie.
pub type Shape {
  pub readonly ahead: Fixed,
  pub readonly behind: Fixed,
  pub readonly half_width: Fixed,
}
  claim @ahead >= 0 and @behind >= 0 and @half_width >= 0
  claim @ahead.is_within(200) and @behind.is_within(400) and @half_width.is_within(25)

pub fn Shape.new(load: Load) -> Shape {
  claim never panics

  Shape {
    ahead: from_metres(load.front_overhang),
    behind: from_metres(load.spacing + load.rear_overhang),
    half_width: from_metres(load.width) / 2,
  }
}

// `front` is where the front bogie is, and `axis` is the unit vector towards it from the rear one.
pub data Body {
  shape: Shape,
  front_station: Metres,
  rear_station: Metres,
  front: Vector,
  axis: Vector,
}

pub spec fn Body.is_sound(self) -> Bool {
  0 <= @rear_station <= @front_station and @front.is_within(250_170_000) and @axis.is_short()
}

// Front left, front right, rear left and rear right.
pub fn Body.corners(self) -> [Vector; 4] {
  proved require @is_sound()
  claim never panics
  claim every corner in result { corner.is_near_grid() }

  Shape { ahead, behind, half_width } = @shape
  [
    @on_ground(Vector { x: ahead, y: half_width }),
    @on_ground(Vector { x: ahead, y: -half_width }),
    @on_ground(Vector { x: -behind, y: half_width }),
    @on_ground(Vector { x: -behind, y: -half_width }),
  ]
}

// The axis's heading, given a guess that's within 1.5 radians of it. Adding the sine of the error
// about cubes the error, so five steps leave nothing that a Fixed can hold.
pub fn Body.heading(self, guess: Fixed) -> Fixed {
  proved require @is_sound() and is_wrapped(guess)
  claim never panics
  claim is_wrapped(result)

  var heading = guess
  for _ in 0..5 {
    invariant is_wrapped(heading)

    heading = wrap_angle(heading + @axis.along(direction_of(heading).left()))
  }

  heading
}

// From the body's own axes to the grid's.
fn Body.on_ground(self, point: Vector) -> Vector {
  proved require @is_sound() and point.is_within(400)
  claim never panics
  claim result.is_near_grid()

  @front.plus(@axis.times(point.x)).plus(@axis.left().times(point.y))
}
