// Builds roads whose windings add up to exactly the limit. Each takes about 0.4 GB.

import spirals { Piece }
import ../tests/common { check, road_of }

fn main() {
  check(road_of([Piece.arc(5, :left(0.002)); 40]).length == 200, "the first length")

  // The last arc winds 1,000, once that's rounded down.
  pieces = List.filled(11, Piece.arc(9, :left(0.001))) + [Piece.arc(1.000999999, :left(0.001))]
  check(road_of(pieces).length == 100.000999999, "the second length")
}
