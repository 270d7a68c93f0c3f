// Draws roads and obstacles of every size. It uses no floats, so a seed draws the same everywhere.
// digits.tests pins answers by their seeds, so the order of the draws matters.

import random { Rng }
import spirals {
  Bend, Metres, Obstacle, Piece, Point, Pose, Radians, Road, max_coordinate, min_radius,
}

pub fn any_metres(edit rng: Rng, low: Metres, high: Metres) -> Metres {
  Metres.units(rng.between(low.units, high.units))
}

// Every power of two, up to 2^bits nanometres, is as likely as any other.
pub fn any_length(edit rng: Rng, bits: Int) -> Metres {
  Metres.units(rng.between(1, 1 << rng.between(0, bits)))
}

// Over a whole turn each way.
pub fn any_heading(edit rng: Rng) -> Radians {
  Radians.units(rng.between(Radians(-7).units, Radians(7).units))
}

// Near the origin, where floats can follow.
pub fn any_start(edit rng: Rng) -> Pose {
  Pose { point: Point { x: 12.5, y: -7.25 }, heading: any_heading(edit rng) }
}

// Straight on, or to either side with this radius.
pub fn any_bend_of(radius: Metres, edit rng: Rng) -> Bend {
  [Bend.straight, :left(radius), :right(radius)][rng.below(3)]
}

// From a nanometre to 70 km long, with radii of every size above the least. It winds 20 at most.
pub fn any_extreme_piece(least_radius: Metres, edit rng: Rng) -> Piece {
  length = any_length(edit rng, 46)
  least = max(least_radius, length.div(20, :up))
  bends = List.filled_by(2, _ => any_bend_of(least + any_length(edit rng, 62), edit rng))
  Piece.spiral(length, bends[0], bends[1])
}

// Near the grid's north-west limit, so that an obstacle can be right across the grid.
pub const far_out = Point { x: -249_000_000, y: 249_000_000 }

pub fn any_extreme_road(edit rng: Rng, heading: Radians) -> Road {
  pieces = List.filled_by(rng.between(1, 3), _ => any_extreme_piece(min_radius, edit rng))
  Road.new(Pose { point: far_out, heading }, pieces)
}

pub fn any_pose_on(road: Road, edit rng: Rng) -> Pose {
  road.pose_at(any_metres(edit rng, 0, road.length)) else panic("the station is on the road")
}

// From a nanometre away to the far side of the grid.
pub fn any_point_around(centre: Point, edit rng: Rng) -> Point {
  Point {
    x: any_coordinate_around(centre.x, edit rng),
    y: any_coordinate_around(centre.y, edit rng),
  }
}

fn any_coordinate_around(centre: Metres, edit rng: Rng) -> Metres {
  (centre + any_length(edit rng, 60) * rng.between(-1, 1)).clamp(-max_coordinate, max_coordinate)
}

pub fn any_obstacle_around(centre: Point, edit rng: Rng) -> Obstacle {
  end = any_point_around(centre, edit rng)
  match rng.below(3) {
    0 => :pole(end)
    1 => :wall(end, any_point_around(end, edit rng))
    else => :wall(end, any_point_around(centre, edit rng))
  }
}
