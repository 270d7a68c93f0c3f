// Worked cases for a long load's run.

import ./tests/common { girder, point, pole, road_of }

const straight = [Piece.straight(200)]
const arc = [Piece.arc(150, :left(50))]
const ramp = [Piece.arc(400, :left(24))]

fn ends_of_run(pieces: [Piece]) -> (Metres, Metres) {
  road = road_of(pieces)
  run = Run.new(road, girder())
  (run.first_station, run.last_station)
}

// On an arc of radius r, the run begins at 2 r asin(20 / r).
test ends_of_run {
  straight                              => (40, 200)
  arc                                   => (41.151684607, 150)
  ramp                                  => (47.285317601, 400)
  [Piece.arc(47.285317601, :right(24))] => (47.285317601, 47.285317601)

  // This one ends 3 mm from where it starts.
  [Piece.arc(150.8, :left(24))]         => (47.285317601, 150.8)
}

test "a road is refused at the first piece that the load can't steer, and still answers" {
  tight = each(
    Piece.spiral(30, :straight, :right(23.999)),
    Piece.spiral(1, :left(23.999999999), :straight),
  )
  road = road_of([Piece.straight(each(100, 1)), tight, Piece.arc(1, :left(2))])
  expect Run.new(road, girder()) fails :cannot_steer(1)
  expect road.nearest(:pole(point(0.5, -4))).distance == 4
}

fn reverse_spirals(last_radius: Metres) -> Road {
  road_of([
    Piece.spiral(30, :left(24), :right(100)),
    Piece.straight(50),
    Piece.spiral(30, :left(100), :right(last_radius)),
  ])
}

test "a spiral is judged by its tighter end, whichever that is" {
  expect Run.new(reverse_spirals(24), girder()) succeeds
  expect Run.new(reverse_spirals(23.999999999), girder()) fails :cannot_steer(2)
}

test "three fifths of the spacing isn't rounded down" {
  load = Load.new(3, 1.000000002, 0, 0)
  expect Run.new(road_of([Piece.arc(9, :left(0.600000001))]), load) fails :cannot_steer(0)
  expect Run.new(road_of([Piece.arc(9, :left(0.600000002))]), load) succeeds
}

test "a road with no place for both bogies is too short" {
  piece = each(
    Piece.straight(39),
    Piece.straight(39.999999999),
    Piece.arc(41, :left(24)),
    Piece.arc(47.2853176, :left(24)),
    Piece.arc(40, :left(1_000_000)),
  )

  expect Run.new(road_of([piece]), girder()) fails :too_short
}

test "a straight as long as the spacing has one place, whichever way it points" (heading: Radians) {
  road = road_of([Piece.straight(13.7), Piece.straight(26.3)], heading)
  expect Run.new(road, girder()).first_station == 40
}

fn placing_on(pieces: [Piece], front_station: Metres, heading: Radians = 0) -> Placing? {
  road = road_of(pieces, heading)
  Run.new(road, girder()).placing_at(front_station)
}

test "a load on a straight" {
  expect placing_on(straight, 100) == Placing {
    front_station: 100,
    rear_station: 60,
    heading: 0,
    front_left: point(105, 1.5),
    front_right: point(105, -1.5),
    rear_left: point(50, 1.5),
    rear_right: point(50, -1.5),
  }

  expect placing_on(straight, 40)?.rear_station == 0
  expect placing_on(straight, 200)?.rear_station == 160
  expect placing_on(straight, each(39.9, 39.999999999, 200.000000001, 200.1)) is none
}

test "on a straight, the axis has the road's heading" {
  heading: Radians = each(0.5, -2, 3.141592653589793, -3.141592653589793)
  expect placing_on(straight, 123.456, heading)?.heading == heading
}

// The digits are mpmath's.
test "a load on an arc" {
  placing = try placing_on(arc, 100)
  expect placing.rear_station == 58.848315393 and placing.heading == 1.588483153932512
  expect placing.rear_right == point(47.848931980, 20.841691077)
  expect placing_on(arc, each(41, 41.151684606)) is none
  expect placing_on(arc, 41.151684607)?.rear_station == 0
}

test "on a ramp, the rear bogie is at the nearest station that's the spacing away" {
  expect placing_on(ramp, 300)?.rear_station == 252.7146824
}

fn passing(
  pieces: [Piece],
  obstacle: Obstacle,
  margin: Metres = 0,
  load: Load = girder(),
) -> LoadClearance {
  road = road_of(pieces)
  Run.new(road, load).clearance(obstacle, margin)
}

const tight_bend = [
  Piece.straight(100),
  Piece.spiral(30, :straight, :left(40)),
  Piece.arc(35, :left(40)),
  Piece.spiral(30, :left(40), :straight),
  Piece.straight(100),
]

// The true distance is given to six places.
fn is_at(pieces: [Piece], obstacle: Obstacle, truth: Metres) -> Bool {
  road = road_of(pieces)
  run = Run.new(road, girder())
  (run.clearance(obstacle, 0).distance - truth).abs() <= run.error_bound + 0.0000005
}

test "the least distance over the whole run" {
  expect is_at(straight, pole(100, 4), 2.5)
  expect is_at(arc, pole(40, 50), 4.325757)
  expect is_at(arc, pole(0, 50), 44.325757)
  expect is_at(arc, :wall(point(58, 0), point(58, 100)), 1.966731)
  expect is_at(tight_bend, pole(85, -4), 1.034395)
  expect is_at(tight_bend, pole(135, 20), 4.152989)
  expect is_at(tight_bend, :wall(point(130, 15), point(138, 30)), 3.362221)
  expect is_at(ramp, pole(0, 24), 11.766499)
  expect passing(straight, pole(100, 4), 0, Load.new(0, 1, 0, 0)).distance == 4
}

test "both ends of the run count, with the body hanging over the road's ends" {
  behind = passing(straight, pole(-12, 0))
  expect behind.distance == 2 and behind.placing.front_station == 40
  expect behind.body_point == point(-10, 0) and behind.obstacle_point == point(-12, 0)

  ahead = passing(straight, pole(208, 5.5))
  expect ahead.distance == 5 and ahead.placing.front_station == 200
  expect ahead.body_point == ahead.placing.front_left
}

test "the tail swings outside a bend" {
  wall = passing(arc, :wall(point(58, 0), point(58, 100)))
  expect wall.body_point == wall.placing.rear_right and wall.obstacle_point.x == 58
  expect (passing(tight_bend, pole(85, -4)).placing.front_station - 135.27).abs() < 0.05
}

test "a load cuts inside a bend, and strikes a pole that's clear of the line" {
  struck = passing(arc, pole(46, 50), 2)
  expect struck.distance == 0 and not struck.is_clear and struck.body_point == point(46, 50)
  expect road_of(arc).clearance(pole(46, 50), 2).is_clear
  expect road_of(arc).nearest(pole(46, 50)).distance == 4
}

test "a wall that the body covers or crosses is at distance zero" {
  wall: Obstacle =
    each(:wall(point(100, -1), point(101, 1)), :wall(point(100, -10), point(100, 10)))
  struck = passing(straight, wall)
  expect struck.distance == 0 and not struck.is_clear and struck.body_point == struck.obstacle_point
}

// The body is a line that whips across the pole, at up to 300 times the speed of the bogies.
test "a touch that lasts only an instant is at distance zero" {
  whip = Load.new(0, 1, 200, 0)
  expect passing([Piece.arc(3, :left(0.6))], pole(-120, each(150, 33.3, 7)), 0, whip).distance == 0
}

fn is_clear(margin: Metres) -> Bool { passing(straight, pole(100, 4), margin).is_clear }

// The error bound is 0.000020008.
test is_clear {
  2.499                         => true
  2.499979991                   => true
  2.499979992                   => false
  2.5                           => false
  Metres.units(Int.max_value()) => false
}

test "a negative margin, or an obstacle beyond the grid, is refused" {
  beyond = point(0, max_coordinate + 0.000000001)
  obstacle: Obstacle = each(:pole(beyond), :wall(beyond, point(0, 0)), :wall(point(0, 0), beyond))
  expect passing(straight, obstacle) fails :off_grid(named) and named == beyond
  expect passing(straight, obstacle, -0.000000001) fails :negative_margin
}
