// Worked cases for a long load, as a caller sees it.

import spirals {
  BadDimension, Load, Metres, Piece, Placing, Point, Pose, Radians, Road, Run, RunRefusal,
}

fn point(x: Metres, y: Metres) -> Point { Point { x, y } }

fn road_of(pieces: [Piece], heading: Radians = 0) -> Road {
  Road.new(Pose { point: point(0, 0), heading }, pieces)
}

fn girder() -> Load { Load.new(3, 40, 5, 10) }

const straight = [Piece.straight(200)]
const arc = [Piece.arc(150, :left(50))]
const ramp = [Piece.arc(400, :left(24))]

test "a load's limits are included" {
  expect Load.new(0, 1, 0, 0) succeeds
  expect Load.new(50, 200, 200, 200) succeeds
}

test "a load is refused for the first dimension that's at fault" {
  expect Load.new(each(-1, -0.000000001, 50.000000001), each(40, 0), 5, 10) fails :width
  expect Load.new(3, each(0.999, 200.000000001), each(5, -1), 10) fails :spacing
  expect Load.new(3, 40, each(-0.000000001, 200.000000001), each(10, -1)) fails :front_overhang
  expect Load.new(3, 40, 5, each(-0.000000001, 200.001)) fails :rear_overhang
}

expect "{BadDimension.spacing}" == "a load's bogie spacing has to be from 1 to 200 m"

fn ends_of_run(pieces: [Piece]) -> (Metres, Metres) {
  road = road_of(pieces)
  run = Run.new(road, girder())
  (run.first_station, run.last_station)
}

// On an arc of radius r, the run begins at 2 r asin(20 / r).
test ends_of_run {
  straight                              => (40, 200)
  arc                                   => (41.151684607, 150)
  ramp                                  => (47.285317601, 400)
  [Piece.arc(47.285317601, :right(24))] => (47.285317601, 47.285317601)

  // This one ends 3 mm from where it starts.
  [Piece.arc(150.8, :left(24))]         => (47.285317601, 150.8)
}

test "a road is refused at the first piece that the load can't steer, and still answers" {
  tight = each(
    Piece.spiral(30, :straight, :right(23.999)),
    Piece.spiral(1, :left(23.999999999), :straight),
  )
  road = road_of([Piece.straight(each(100, 1)), tight, Piece.arc(1, :left(2))])
  expect Run.new(road, girder()) fails :cannot_steer(1)
  expect road.nearest(:pole(point(0.5, -4))).distance == 4
}

test "three fifths of the spacing isn't rounded down" {
  load = Load.new(3, 1.000000002, 0, 0)
  expect Run.new(road_of([Piece.arc(9, :left(0.600000001))]), load) fails :cannot_steer(0)
  expect Run.new(road_of([Piece.arc(9, :left(0.600000002))]), load) succeeds
}

test "a road with no place for both bogies is too short" {
  piece = each(
    Piece.straight(39),
    Piece.straight(39.999999999),
    Piece.arc(41, :left(24)),
    Piece.arc(47.2853176, :left(24)),
    Piece.arc(40, :left(1_000_000)),
  )

  expect Run.new(road_of([piece]), girder()) fails :too_short
}

test "a straight as long as the spacing has one place, whichever way it points" (heading: Radians) {
  road = road_of([Piece.straight(13.7), Piece.straight(26.3)], heading)
  expect Run.new(road, girder()).first_station == 40
}

expect "{RunRefusal.cannot_steer(1)}"
  == "the load can't steer piece 1: a radius has to be at least three fifths of the bogie spacing"

fn placing_on(pieces: [Piece], front_station: Metres, heading: Radians = 0) -> Placing? {
  road = road_of(pieces, heading)
  Run.new(road, girder()).placing_at(front_station)
}

test "a load on a straight" {
  expect placing_on(straight, 100) == Placing {
    front_station: 100,
    rear_station: 60,
    heading: 0,
    front_left: point(105, 1.5),
    front_right: point(105, -1.5),
    rear_left: point(50, 1.5),
    rear_right: point(50, -1.5),
  }

  expect placing_on(straight, 40)?.rear_station == 0
  expect placing_on(straight, 200)?.rear_station == 160
  expect placing_on(straight, each(39.9, 39.999999999, 200.000000001, 200.1)) is none
}

test "on a straight, the axis has the road's heading" {
  heading: Radians = each(0.5, -2, 3.141592653589793, -3.141592653589793)
  expect placing_on(straight, 123.456, heading)?.heading == heading
}

// The digits are mpmath's.
test "a load on an arc" {
  placing = try placing_on(arc, 100)
  expect placing.rear_station == 58.848315393 and placing.heading == 1.588483153932512
  expect placing.rear_right == point(47.848931980, 20.841691077)
  expect placing_on(arc, each(41, 41.151684606)) is none
  expect placing_on(arc, 41.151684607)?.rear_station == 0
}

test "on a ramp, the rear bogie is at the nearest station that's the spacing away" {
  expect placing_on(ramp, 300)?.rear_station == 252.7146824
}
