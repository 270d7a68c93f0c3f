// Times the package on a route of about 1,000 km, with 10,000 pieces and 100,000 obstacles. An
// argument gives another number of obstacles, for a build that's too slow for so many.

import random
import spirals { Bend, Metres, Obstacle, Piece, Point, Road, Run }
import ../tests/common { girder, road_of }

const bends = 2_500

fn winding_route(edit rng: random.Rng) -> List<Piece> {
  var pieces = List<Piece>()
  for index in 0..bends {
    radius = Metres(rng.between(80, 900))
    bend: Bend = if index % 2 == 0 { :left(radius) } else { :right(radius) }
    pieces.push(Piece.straight(Metres(rng.between(20, 300))))
    pieces.push(Piece.spiral(70, :straight, bend))
    pieces.push(Piece.arc(Metres(rng.between(20, 180)), bend))
    pieces.push(Piece.spiral(70, bend, :straight))
  }

  pieces
}

fn near(point: Point, edit rng: random.Rng) -> Point {
  Point { x: point.x + Metres(rng.between(-20, 20)), y: point.y + Metres(rng.between(-20, 20)) }
}

fn point_at(road: Road, station: Metres) -> Point {
  road.pose_at(station)?.point else panic("the station is on the road")
}

// The checksum stops the compiler from dropping the work, and shows if a change alters an answer.
fn measure<T, E>(name: Str, inputs: [T], work: fn(T) -> Metres fails E) fails E {
  started = Clock.monotonic()
  var checksum = 0
  for input in inputs { checksum = checksum +% work(input).units }
  nanoseconds = (Clock.monotonic() - started).micros() * 1_000 / inputs.size
  Console.print("{name}: {nanoseconds.with_commas()} ns each (checksum {checksum})")
}

type Queries = Int where it >= 10
type BadArgument {}

BadArgument is Shown {
  fn text(self) -> Text { "the number of obstacles has to be 10 or more" }
}

fn queries_wanted() -> Queries {
  [argument] = Env.args() else return 100_000
  Queries.of(argument.to_int() else fail BadArgument {}) else fail BadArgument {}
}

fn main() {
  queries = queries_wanted()
  var rng = random.new(1)
  pieces = winding_route(edit rng)
  measure("building the route", [pieces], route => road_of(route).length)

  road = road_of(pieces)
  stations = List.filled_by(queries, index => road.length.div(queries, :down) * index)
  measure("a pose", stations, station => point_at(road, station).x)

  points = stations.map(station => near(point_at(road, station), edit rng))
  measure("a pole", points, point => road.nearest(:pole(point)).distance)

  walls = points.map(point => Obstacle.wall(point, near(point, edit rng)))
  measure("a wall", walls, wall => road.nearest(wall).distance)

  load = girder()
  measure("starting a run", [load], each => Run.new(road, each).first_station)

  run = Run.new(road, load)
  surveyed = List.filled_by(queries / 10, index => index * 10)
  measure("a placing", surveyed, index => run.placing_at(stations[index])?.rear_station else 0)
  measure("a load past a pole", surveyed, index => run.entry(:pole(points[index]), 0).figure)
  measure("a load past a wall", surveyed, index => run.entry(walls[index], 0).figure)
}
