// Which refusal a caller gets when several apply, and what each one says.

import spirals { BadDimension, Load, Metres, Piece, QueryError, Refusal, Run, RunRefusal }
import ./common { girder, point, road_of }

fn road_refusal(pieces: [Piece]) -> Text? {
  _ = road_of(pieces) catch refusal { return "{refusal}" }
  none
}

const empty = Piece.straight(0)
const too_tight = Piece.arc(1, :left(0.0005))
const past_the_edge = Piece.straight(300_000_000)
const half_too_long = Piece.straight(5_000_000_000)

test "the first piece at fault is named, and its length is judged before its radius" {
  expect road_of([too_tight, empty]) fails :too_tight(0)
  expect road_refusal([empty, too_tight]) == "piece 0 needs a length above zero"
  expect road_refusal([Piece { ..too_tight, length: 0 }]) == "piece 0 needs a length above zero"
}

test "every piece is checked before any can leave the grid" {
  expect road_refusal([]) == "a road needs at least one piece"
  expect road_refusal([half_too_long, half_too_long, empty])
    == "piece 1 makes the road's length too great to hold"
  expect road_refusal([past_the_edge]) == "piece 0 reaches the grid's edge, at 250000000 m"
  expect road_refusal([past_the_edge, empty]) == "piece 1 needs a length above zero"
}

test "a missing piece or a negative margin comes before an obstacle beyond the grid" {
  road = road_of([Piece.straight(200)])
  beyond = point(300_000_000, 0)
  expect road.nearest_on(1, :pole(beyond)) fails refusal
    and "{refusal}" == "the road has no piece 1"
  expect road.nearest_on(0, :pole(beyond)) fails refusal
    and "{refusal}" == "(300000000, 0) is beyond the grid's edge, at 250000000 m"
  expect road.clearance(:pole(beyond), -0.000000001) fails refusal
    and "{refusal}" == "a margin can't be negative"
}

fn load_refusal(width: Metres, front_overhang: Metres, rear_overhang: Metres) -> Text? {
  _ = Load.new(width, 40, front_overhang, rear_overhang) catch refusal { return "{refusal}" }
  none
}

test load_refusal {
  51, 5, 10  => "a load's width has to be from 0 to 50 m"
  3, 201, 10 => "a load's front overhang has to be from 0 to 200 m"
  3, 5, 201  => "a load's rear overhang has to be from 0 to 200 m"
}

expect "{BadDimension.spacing}" == "a load's bogie spacing has to be from 1 to 200 m"

expect "{RunRefusal.cannot_steer(1)}"
  == "the load can't steer piece 1: a radius has to be at least three fifths of the bogie spacing"

test "a road that's too short for a load says so" {
  road = road_of([Piece.straight(39)])
  expect Run.new(road, girder()) fails refusal
    and "{refusal}" == "the road is too short for both of the load's bogies"
}

test "a message gives the limit that was broken" {
  expect "{Refusal.too_tight(2)}"
    == "piece 2 is too tight: a radius has to be at least 0.001 m, "
      + "and at least 1/9000 of the piece's length"
  expect "{Refusal.winds_too_much(40)}"
    == "piece 40 makes the road wind too much: the pieces' lengths, "
      + "each divided by its least radius, can add up to 100000 at most"
  expect "{QueryError.off_grid(point(1.5, 300_000_000))}"
    == "(1.5, 300000000) is beyond the grid's edge, at 250000000 m"
}
