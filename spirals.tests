import ./tests/common { origin, point, pole, road_of }

// For the tests in core/, which can't see a run's private fields.
pub fn course_of(road: Road, load: Load) -> Course fails RunRefusal {
  from road

  Run.new(road, load).course
}

// A left-hand bend of 200 m radius, with a spiral into it and another out of it.
const bend = [
  Piece.straight(100),
  Piece.spiral(80, :straight, :left(200)),
  Piece.arc(120, :left(200)),
  Piece.spiral(80, :left(200), :straight),
]

test "a straight is exact, and has nothing beyond its ends" {
  road = road_of([Piece.straight(10_000)])
  expect road.pose_at(0) == origin
  expect road.pose_at(7_654.321000001)?.point == point(7_654.321000001, 0)
  expect road.pose_at(10_000)?.point == point(10_000, 0)
  expect road.pose_at(-0.000000001) is none
  expect road.pose_at(10_000.000000001) is none
}

test "an arc follows the sine and cosine" {
  road = road_of([Piece.arc(400, :right(100))])
  expect road.pose_at(100) == Pose { point: point(84.147098481, -45.969769413), heading: -1 }
  expect road.pose_at(400)?.heading == 2.283185307179586
}

// The integrals of cos(t^2) and sin(t^2) from 0 to 1 are 0.9045242379... and 0.3102683017...
test "a spiral follows the Fresnel integrals" {
  road = road_of([Piece.spiral(1, :straight, :left(0.5))])
  expect road.pose_at(1) == Pose { point: point(0.904524238, 0.310268302), heading: 1 }
}

test "spans say where each piece lies" {
  road = road_of(bend)
  expect road.spans.map(span => span.start_station) == [0, 100, 180, 300]
  expect road.spans.map(span => span.end.heading) == [0, 0.2, 0.8, 1]
  for span in road.spans {
    expect road.pose_at(span.start_station) == span.start
    expect road.pose_at(span.end_station) == span.end
  }
}

test "a start heading beyond pi is brought within it" {
  road = Road.new(Pose { ..origin, heading: 7 }, [Piece.straight(10)])
  expect road.pose_at(0) == Pose { point: point(0, 0), heading: 0.716814692820414 }
  expect road.pose_at(10)
    == Pose { point: point(7.539022543, 6.569865987), heading: 0.716814692820414 }
}

test "a refusal names the piece at fault" {
  good = Piece.straight(10)
  expect road_of([]) fails :no_pieces
  expect road_of([good, Piece.straight(each(0, -1))]) fails :no_length(1)
  expect road_of([good, good, Piece.arc(1, :left(0.0009))]) fails :too_tight(2)
  expect road_of([good, Piece.arc(9_001, :left(1))]) fails :too_tight(1)
  expect road_of([Piece.arc(5_000_000_000, :left(1_000_000)); 2]) fails :too_long(1)
}

test "a road may reach the edge of the grid, but not cross it" {
  near_edge = Pose { point: point(max_coordinate - 10, -max_coordinate), heading: 0 }
  expect Road.new(near_edge, [Piece.straight(10)]) succeeds
  expect Road.new(near_edge, [Piece.straight(10), Piece.straight(0.000000001)]) fails :leaves_grid(
    1
  )
  expect Road.new(near_edge, [Piece.straight(9_000_000_000)]) fails :leaves_grid(0)
  expect Road.new(Pose { ..origin, point: point(0, -9_000_000_000) }, bend) fails :leaves_grid(0)

  // Both ends of this arc are on the grid, but its middle isn't.
  dipping = Pose { point: point(0, -max_coordinate), heading: -0.1 }
  expect Road.new(dipping, [Piece.arc(30, :left(100))]) fails :leaves_grid(0)
}

fn beside_straight(x: Metres, y: Metres) -> (Metres, Metres, Side) {
  nearest = road_of([Piece.straight(60), Piece.straight(40)]).nearest(pole(x, y))
  (nearest.station, nearest.distance, nearest.side)
}

test beside_straight {
  30, 4             => (30, 4, :left)
  60.00000001, -2.5 => (60.00000001, 2.5, :right)
  70, 0             => (70, 0, :in_line)
  70, 0.000000001   => (70, 0.000000001, :left)
  -3, 4             => (0, 5, :left)
  112, 0            => (100, 12, :in_line)
}

test "a pole at or beside the centre of a ramp that winds 16 times" {
  road = road_of([Piece.arc(2_000, :left(20))])
  offset: Metres = each(0, 0.000000001, 0.000001, 0.5)
  expect road.nearest(pole(offset, 20)).distance == 20 - offset
}

test "a pole in the opposite corner of the grid" {
  corner = Pose { point: point(-max_coordinate, -max_coordinate), heading: 0 }
  road = Road.new(corner, [Piece.straight(0.000000001)])
  expect road.nearest(pole(max_coordinate, max_coordinate)).distance == 707_106_781.186547524
}

test "each piece has its own closest approach" {
  road = road_of(bend)
  obstacle = pole(220, 30)
  expect road.nearest(obstacle).piece == 2
  expect road.nearest_on(2, obstacle) == road.nearest(obstacle)
  expect [0, 1, 3].map(piece => road.nearest_on(piece, obstacle).station) == [100, 180, 300]
  expect road.nearest_on(-1, obstacle) fails :no_such_piece(-1)
  expect road.nearest_on(4, obstacle) fails :no_such_piece(4)
}

test "an obstacle beyond the grid is refused, and the end at fault is named" {
  beyond = point(0, max_coordinate + 0.000000001)
  obstacle: Obstacle = each(:pole(beyond), :wall(beyond, origin.point), :wall(origin.point, beyond))
  road = road_of(bend)
  expect road.nearest(obstacle) fails :off_grid(named) and named == beyond
  expect road.nearest_on(1, obstacle) fails :off_grid(named) and named == beyond
  expect road.clearance(obstacle, 3) fails :off_grid(named) and named == beyond
}

test "if both ends of a wall are beyond the grid, the first is named" {
  (from, to) = (point(300_000_000, 0), point(0, -300_000_000))
  expect road_of(bend).nearest(:wall(from, to)) fails :off_grid(named) and named == from
}

test "a bend can come closer to the middle of a wall than to either end" {
  road = road_of([Piece.arc(150, :left(50))])
  nearest = road.nearest(:wall(point(52, 0), point(52, 120)))
  expect nearest.distance == 2 and nearest.side == :right
  expect nearest.station == 78.539816340
  expect nearest.obstacle_point == point(52, 50)
}

fn from_straight_to_wall(from: Point, to: Point) -> Metres {
  road_of([Piece.straight(100)]).nearest(:wall(from, to)).distance
}

test from_straight_to_wall {
  point(20, 3), point(30, 3)                          => 3
  point(-500, -3), point(500, -3)                     => 3
  point(20, -3), point(30, 7)                         => 0
  point(20, 0), point(30, 0)                          => 0
  point(130, 0), point(120, 0)                        => 20
  point(20, 9), point(20, 4)                          => 4
  point(20, 4), point(20, 4)                          => 4
  point(20, 4), point(20.000000001, 4.000000001)      => 4
  point(-max_coordinate, 3), point(max_coordinate, 5) => 4
  point(-max_coordinate, max_coordinate), point(max_coordinate, -max_coordinate) => 0
}

fn is_clear(obstacle: Obstacle, margin: Metres) -> Bool {
  road_of(bend).clearance(obstacle, margin).is_clear
}

test is_clear {
  pole(50, 2.9), 3                            => false
  pole(50, 3), 3                              => false
  pole(50, 3.000000002), 3                    => false
  pole(50, 3.000000003), 3                    => true
  pole(50, -3.000000003), 3                   => true
  pole(50, 0), 0                              => false
  pole(50, 3), Metres.units(Int.max_value())  => false
  :wall(point(200, -900), point(200, 900)), 0 => false
}

expect is_clear(pole(50, 0), -0.000000001) fails :negative_margin
