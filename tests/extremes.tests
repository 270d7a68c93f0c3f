// Roads and obstacles of every size from a nanometre to the whole grid, where floats can't follow.

import random { Rng }
import spirals { Bend, Metres, Piece, Point, Pose, Radians, Road }

type OnGrid = Point where it.is_on_grid()

// Every power of two, up to 2^bits nanometres, is as likely as any other.
fn any_length(edit rng: Rng, bits: Int) -> Metres {
  Metres.units(rng.between(1, 1 << rng.between(0, bits)))
}

fn any_bend(edit rng: Rng, length: Metres) -> Bend {
  radius = max(spirals.min_radius, length.div(20, :up)) + any_length(edit rng, 62)
  [Bend.straight, :left(radius), :right(radius)][rng.below(3)]
}

fn any_road(edit rng: Rng, heading: Radians) -> Road {
  var pieces = List<Piece>()
  for _ in 0..rng.between(1, 3) {
    length = any_length(edit rng, 46)
    pieces.push(Piece.spiral(length, any_bend(edit rng, length), any_bend(edit rng, length)))
  }

  Road.new(Pose { point: Point { x: -249_000_000, y: 249_000_000 }, heading }, pieces)
}

test "nothing that touches the road is clear" (seed: u64, heading: Radians, far: OnGrid) {
  var rng = random.new(seed)
  road = any_road(edit rng, heading)
  station = Metres.units(rng.between(0, road.length.units))
  on_road = road.pose_at(station)?.point else panic("the station is on the road")
  expect not road.clearance(:pole(on_road), 0).is_clear
  expect not road.clearance(:wall(far, on_road), 0).is_clear
}

test "a wall is no further than its ends, whichever way it's drawn" (
  seed: u64,
  a: OnGrid,
  b: OnGrid,
) {
  var rng = random.new(seed)
  road = any_road(edit rng, 1)
  distance = road.nearest(:wall(a, b)).distance
  expect (road.nearest(:wall(b, a)).distance - distance).abs() <= road.error_bound
  expect distance <= road.nearest(:pole(a)).distance + road.error_bound
  expect distance <= road.nearest(:pole(b)).distance + road.error_bound
}
