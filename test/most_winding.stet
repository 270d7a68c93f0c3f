// Builds roads whose windings add up to exactly the limit. Each takes about 0.4 GB.

import spirals { Piece, Point, Pose, Road }

const origin = Pose { point: Point { x: 0, y: 0 }, heading: 0 }

fn check(is_right: Bool, what: Str) {
  if not is_right { panic("{what} is wrong") }
}

fn main() {
  check(Road.new(origin, [Piece.arc(5, :left(0.002)); 40]).length == 200, "the first length")

  // The last arc winds 1,000, once that's rounded down.
  pieces = List.filled(11, Piece.arc(9, :left(0.001))) + [Piece.arc(1.000999999, :left(0.001))]
  check(Road.new(origin, pieces).length == 100.000999999, "the second length")
}
