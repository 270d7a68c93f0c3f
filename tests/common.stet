// What the tests, the scripts and the benchmark share. It isn't a .tests file, since a script
// couldn't import one.

import spirals { Load, Metres, Obstacle, Piece, Point, Pose, Radians, Road }

pub const origin = Pose { point: Point { x: 0, y: 0 }, heading: 0 }

pub type OnGrid = Point where it.is_on_grid()

pub fn point(x: Metres, y: Metres) -> Point { Point { x, y } }
pub fn pole(x: Metres, y: Metres) -> Obstacle { :pole(point(x, y)) }

pub fn road_of(pieces: [Piece], heading: Radians = 0) -> Road {
  Road.new(Pose { ..origin, heading }, pieces)
}

// The load in README.md's example.
pub fn girder() -> Load {
  Load.new(width: 3, spacing: 40, front_overhang: 5, rear_overhang: 10)
}

// A script's `expect`.
pub fn check(is_right: Bool, what: Str) {
  if not is_right { panic("{what} is wrong") }
}
