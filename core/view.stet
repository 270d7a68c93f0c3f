// How far an obstacle is from a load's body at one moment of its run.

import ./body { Body }
import ./fixed { ratio }
import ./target { Target }
import ./units { Metres, to_metres }
import ./vector { Vector }

// `point` is the body's nearest point to the obstacle.
pub data View { body: Body, point: Vector, distance: Metres }

pub spec fn View.is_sound(self) -> Bool {
  @body.is_sound() and @point.is_near_grid() and 0 <= @distance <= 1_100_000_000
}

// The nearest point is a corner, or faces an end of the obstacle, or is where a wall cuts through.
pub fn View.new(body: Body, target: Target) -> View {
  proved require body.is_sound()
  claim never panics
  claim result.body == body and result.is_sound()
  claim result.distance == to_metres(target.squared_distance_to(result.point).root())

  var point = body.nearest_to(target.from)
  if not target.is_pole() {
    point = nearer(point, body.nearest_to(target.to), target)
    for corner in body.corners() { point = nearer(point, corner, target) }

    if crossing(body, target) is some(crossed) { point = nearer(point, crossed, target) }
  }

  View { body, point, distance: to_metres(target.squared_distance_to(point).root()) }
}

fn nearer(a: Vector, b: Vector, target: Target) -> Vector {
  proved require a.is_near_grid() and b.is_near_grid()
  claim never panics
  claim result == a or result == b

  if target.squared_distance_to(b) < target.squared_distance_to(a) { b } else { a }
}

// A point of the body that's on a wall's line. If the line meets the body, it meets a diagonal.
fn crossing(body: Body, target: Target) -> Vector? {
  proved require body.is_sound()
  claim never panics
  claim if result is some(crossed) { crossed.is_near_grid() }

  corners = body.shape.corners()
  crossing_between(corners[0], corners[3], body, target)
    else crossing_between(corners[1], corners[2], body, target)
}

// The two points are in the body's own axes.
fn crossing_between(a: Vector, b: Vector, body: Body, target: Target) -> Vector? {
  proved require body.is_sound() and a.is_within(400) and b.is_within(400)
  claim never panics
  claim if result is some(crossed) { crossed.is_near_grid() }

  (from, to) = (target.gap_to(body.on_ground(a)).y, target.gap_to(body.on_ground(b)).y)
  if (from < 0) == (to < 0) { return none }

  share = ratio(i128(from.abs()), i128(from.abs() + to.abs()))
  body.on_ground(a.plus(b.minus(a).scaled(share)))
}
