// Assesses a load against 10,000 poles and short walls beside a route of 1,000 km, and against a
// wall of 10 km beside a straight. Together they have to take under a minute.

import random { Rng }
import spirals { Bend, Load, Metres, Obstacle, Piece, Point, Run }
import ../tests/common { check, girder, road_of }

fn near(point: Point, edit rng: Rng) -> Point {
  Point { x: point.x + Metres(rng.between(-10, 10)), y: point.y + Metres(rng.between(-10, 10)) }
}

fn survey_route(load: Load) {
  var rng = random.new(1), pieces = List<Piece>()
  for index in 0..2_500 {
    radius = Metres(rng.between(80, 900))
    bend: Bend = if index % 2 == 0 { :left(radius) } else { :right(radius) }
    pieces.extend([
      Piece.straight(160),
      Piece.spiral(70, :straight, bend),
      Piece.arc(100, bend),
      Piece.spiral(70, bend, :straight),
    ])
  }

  road = road_of(pieces)
  run = Run.new(road, load)
  for index in 1..=10_000 {
    on_line = road.pose_at(Metres(index * 100))?.point else panic("the road is 1,000 km long")
    end = near(on_line, edit rng)
    obstacle: Obstacle = if index % 2 == 0 { :pole(end) } else { :wall(end, near(end, edit rng)) }
    check(run.clearance(obstacle, 2).distance <= road.nearest(obstacle).distance, "a distance")
  }
}

fn pass_long_wall(load: Load) {
  road = road_of([Piece.straight(10_000)])
  wall = Obstacle.wall(Point { x: 0, y: 4 }, Point { x: 10_000, y: 4 })
  check(Run.new(road, load).clearance(wall, 2).distance == 2.5, "the long wall's distance")
}

fn main() {
  load = girder()
  started = Clock.monotonic()
  survey_route(load)
  pass_long_wall(load)
  check(Clock.monotonic() - started < 1m, "the time taken")
}
