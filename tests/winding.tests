// The limit on how much a road may wind, as a caller sees it. test/most_winding.stet builds the
// roads that are just within it.

import spirals { Metres, Piece, Point, Pose, Road }
import ./common { origin }

// This arc has its curvature where its radius should be. It winds 2,500.
const slip = Piece.arc(5, :left(0.002))

// A failing test would otherwise try to print the whole road.
fn length_of(pieces: [Piece], start: Pose = origin) -> Metres { Road.new(start, pieces).length }

test "a slip is refused at the piece that takes the road past the limit" {
  expect length_of([slip; 41]) fails :winds_too_much(40)
  expect length_of([slip; 1_000]) fails :winds_too_much(40)
}

fn tightest(length: Metres) -> Piece { Piece.arc(length, :left(0.001)) }

// These wind 99,000.
const eleven_arcs = List.filled(11, tightest(9))

test "a winding is the length over the least radius, even on a spiral" {
  expect length_of(eleven_arcs + [tightest(1.001)]) fails :winds_too_much(11)
  expect length_of([Piece.spiral(9, :straight, :right(0.001)); 12]) fails :winds_too_much(11)
}

test "the refusals for a length or for tightness come first, whichever piece they name" {
  thirty = List.filled(30, tightest(9))
  expect length_of(thirty) fails :winds_too_much(11)
  expect length_of(thirty + [Piece.straight(0)]) fails :no_length(30)
  expect length_of(thirty + [tightest(9.000000001)]) fails :too_tight(30)
  expect length_of(thirty + [Piece.straight(5_000_000_000); 2]) fails :too_long(31)
}

test "winding too much comes before leaving the grid" {
  expect length_of([Piece.straight(300_000_000)] + List.filled(41, slip)) fails :winds_too_much(41)

  off_grid = Pose { ..origin, point: Point { x: 300_000_000, y: 0 } }
  expect length_of([slip; 41], off_grid) fails :winds_too_much(40)
  expect length_of([slip; 40], off_grid) fails :leaves_grid(0)
}
