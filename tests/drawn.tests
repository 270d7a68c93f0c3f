// Draws roads and obstacles of every size. It uses no floats, so a seed draws the same everywhere.

import random { Rng }
import spirals { Bend, Metres, Obstacle, Piece, Point, Pose, Radians, Road, max_coordinate }

// Every power of two, up to 2^bits nanometres, is as likely as any other.
pub fn any_length(edit rng: Rng, bits: Int) -> Metres {
  Metres.units(rng.between(1, 1 << rng.between(0, bits)))
}

fn any_bend(edit rng: Rng, length: Metres) -> Bend {
  radius = max(spirals.min_radius, length.div(20, :up)) + any_length(edit rng, 62)
  [Bend.straight, :left(radius), :right(radius)][rng.below(3)]
}

pub fn any_road(edit rng: Rng, heading: Radians) -> Road {
  var pieces = List<Piece>()
  for _ in 0..rng.between(1, 3) {
    length = any_length(edit rng, 46)
    pieces.push(Piece.spiral(length, any_bend(edit rng, length), any_bend(edit rng, length)))
  }

  Road.new(Pose { point: Point { x: -249_000_000, y: 249_000_000 }, heading }, pieces)
}

pub fn any_pose_on(road: Road, edit rng: Rng) -> Pose {
  station = Metres.units(rng.between(0, road.length.units))
  road.pose_at(station) else panic("the station is on the road")
}

// From a nanometre away to the far side of the grid.
pub fn any_point_around(centre: Point, edit rng: Rng) -> Point {
  Point {
    x: any_coordinate_around(centre.x, edit rng),
    y: any_coordinate_around(centre.y, edit rng),
  }
}

fn any_coordinate_around(centre: Metres, edit rng: Rng) -> Metres {
  (centre + any_length(edit rng, 60) * rng.between(-1, 1)).clamp(-max_coordinate, max_coordinate)
}

pub fn any_obstacle_around(centre: Point, edit rng: Rng) -> Obstacle {
  end = any_point_around(centre, edit rng)
  match rng.below(3) {
    0 => :pole(end)
    1 => :wall(end, any_point_around(end, edit rng))
    else => :wall(end, any_point_around(centre, edit rng))
  }
}
