// Draws loads, and roads that are as tight as they can steer. It uses no floats, so a seed draws
// the same everywhere. digits.tests pins answers by their seeds, so the order of the draws matters.

import random { Rng }
import spirals { Bend, Load, Metres, Obstacle, Piece, Placing, Point, Pose, Radians, Road, Run }
import ./drawn { any_bend_of, any_extreme_piece, any_length, any_metres, any_start, far_out }

// The tightest that a load can steer, from README.md's words and not from the package's code.
pub fn tightest_radius(load: Load) -> Metres { (load.spacing * 3).div(5, :up) }

// Either limit, or something that's usual, or anything between the limits.
fn any_dimension(edit rng: Rng, low: Metres, high: Metres) -> Metres {
  match rng.below(6) {
    0 => low
    1 => high
    2 => any_metres(edit rng, low, high)
    else => any_metres(edit rng, low, high.div(8, :down))
  }
}

// Its radius is the least, or up to twice that, or up to 30 times.
fn any_tight_bend(least: Metres, edit rng: Rng) -> Bend {
  any_bend_of(any_metres(edit rng, least, least * [1, 2, 30][rng.below(3)]), edit rng)
}

// The bends at a piece's two ends, which are the same half the time.
fn any_tight_ends(least: Metres, edit rng: Rng) -> (Bend, Bend) {
  start = any_tight_bend(least, edit rng)
  (start, if rng.below(2) == 0 { start } else { any_tight_bend(least, edit rng) })
}

pub fn any_load(edit rng: Rng) -> Load {
  Load.new(
    any_dimension(edit rng, 0, 50),
    any_dimension(edit rng, 1, 200),
    any_dimension(edit rng, 0, 200),
    any_dimension(edit rng, 0, 200),
  )
}

pub fn any_pieces_for(load: Load, edit rng: Rng) -> List<Piece> {
  // The limits on sway are tighter where every radius is twice the spacing or more.
  least = if rng.below(4) == 0 { load.spacing * 2 } else { tightest_radius(load) }
  var pieces = List<Piece>(), length: Metres = 0
  while length < load.spacing * 2 or (pieces.size < 5 and rng.below(5) < 3) {
    (start, end) = any_tight_ends(least, edit rng)
    longest = min(load.spacing.div([1, 1, 20][rng.below(3)], :up) * 3, 250)
    piece = Piece { length: any_metres(edit rng, 0.001, longest), start, end }
    pieces.push(piece)
    length += piece.length
  }

  pieces
}

// About six spacings of one curve, with a kink every so often. A kink is an arc or a spiral
// that's as tight as the load can steer, or nearly, and up to 2^bits nanometres long.
pub fn any_kinks_on(usual: Bend, bits: Int, load: Load, edit rng: Rng) -> List<Piece> {
  least = tightest_radius(load)
  var pieces = List<Piece>(), length: Metres = 0
  while length < load.spacing * 6 {
    between = Piece.arc(any_metres(edit rng, load.spacing.div(20, :up), load.spacing), usual)
    (start, end) = any_tight_ends(least, edit rng)
    pieces.extend([between, Piece { length: any_length(edit rng, bits), start, end }])
    length += between.length
  }

  pieces
}

// Kinks from a nanometre to a metre long, on a straight or an arc, or among any other pieces.
pub fn any_kinked_pieces_for(load: Load, edit rng: Rng) -> List<Piece> {
  least = tightest_radius(load)
  usual = any_tight_bend(least, edit rng)
  pieces = any_kinks_on(usual, rng.between(10, 30), load, edit rng)
  if rng.below(2) == 0 { return pieces }

  pieces.map(piece => {
    if rng.below(4) == 0 { Piece { ..piece, end: any_tight_bend(least, edit rng) } } else { piece }
  })
}

pub fn any_road_for(load: Load, edit rng: Rng) -> Road {
  Road.new(any_start(edit rng), any_pieces_for(load, edit rng))
}

pub fn any_extreme_road_for(load: Load, edit rng: Rng, heading: Radians) -> Road {
  var pieces = List<Piece>()
  while pieces.sum(piece => piece.length) < load.spacing * 2 {
    pieces.push(any_extreme_piece(tightest_radius(load), edit rng))
  }

  Road.new(Pose { point: far_out, heading }, pieces)
}

pub fn any_kinked_road_for(load: Load, edit rng: Rng) -> Road {
  Road.new(any_start(edit rng), any_kinked_pieces_for(load, edit rng))
}

pub fn any_placing(run: Run, edit rng: Rng) -> Placing {
  station = any_metres(edit rng, run.first_station, run.last_station)
  run.placing_at(station) else panic("the station is within the run")
}

pub fn any_corner(placing: Placing, edit rng: Rng) -> Point {
  [placing.front_left, placing.front_right, placing.rear_left, placing.rear_right][rng.below(4)]
}

fn any_point_near(centre: Point, edit rng: Rng) -> Point {
  spread = Metres([1, 10, 50, 400][rng.below(4)])
  Point {
    x: centre.x + any_metres(edit rng, -spread, spread),
    y: centre.y + any_metres(edit rng, -spread, spread),
  }
}

pub fn any_obstacle_near(run: Run, edit rng: Rng) -> Obstacle {
  end = any_point_near(any_corner(any_placing(run, edit rng), edit rng), edit rng)
  if rng.below(2) == 0 { :pole(end) } else { :wall(end, any_point_near(end, edit rng)) }
}
