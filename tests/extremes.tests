// Roads and obstacles of every size from a nanometre to the whole grid, where floats can't follow.

import random
import spirals { Metres, Piece, Point, Pose, Radians, Road, max_coordinate, min_radius }
import ./common { OnGrid, origin }
import ./drawn { any_extreme_road, any_length, any_pose_on }

test "the pose at each joint is the one that its spans give" (seed: u64, heading: Radians) {
  var rng = random.new(seed)
  road = any_extreme_road(edit rng, heading)
  for span in road.spans {
    expect road.pose_at(span.start_station) == span.start
    expect road.pose_at(span.end_station) == span.end
  }
}

test "nothing that touches the road is clear" (seed: u64, heading: Radians, far: OnGrid) {
  var rng = random.new(seed)
  road = any_extreme_road(edit rng, heading)
  on_road = any_pose_on(road, edit rng).point
  expect not road.clearance(:pole(on_road), 0).is_clear
  expect not road.clearance(:wall(far, on_road), 0).is_clear
}

test "a wall is no further than its ends, whichever way it's drawn" (
  seed: u64,
  a: OnGrid,
  b: OnGrid,
) {
  var rng = random.new(seed)
  road = any_extreme_road(edit rng, 1)
  distance = road.nearest(:wall(a, b)).distance
  expect (road.nearest(:wall(b, a)).distance - distance).abs() <= road.error_bound
  expect distance <= road.nearest(:pole(a)).distance + road.error_bound
  expect distance <= road.nearest(:pole(b)).distance + road.error_bound
}

// The distance is the same all along the arc, so a search that can't settle a tie would never end.
test "a wall that runs away from an arc's centre is one radius from it" (seed: u64) {
  var rng = random.new(seed)
  radius = min_radius + any_length(edit rng, 50)
  road = Road.new(Pose { point: Point { x: 0, y: -radius }, heading: 0 }, [
    Piece.arc(radius, :left(radius)),
  ])

  centre = origin.point
  away = Point { x: -any_length(edit rng, 57) * rng.below(2), y: any_length(edit rng, 57) }
  expect road.nearest(:wall(centre, away)).distance == radius
  expect road.nearest(:wall(away, centre)).distance == radius
}

// A circle that stops this far short of one of the grid's four edges.
fn circle_near_edge(edit rng: random.Rng, gap: Metres) -> Road {
  radius = min_radius + any_length(edit rng, 48)
  out = max_coordinate - gap - radius
  (x, y) = [(out, Metres(0)), (-out, Metres(0)), (Metres(0), out), (Metres(0), -out)][rng.below(4)]
  start = Pose { point: Point { x, y: y - radius }, heading: 0 }
  Road.new(start, [Piece.arc(radius * 7, :left(radius))])
}

test "a road that keeps 256 m inside the grid is accepted, and one that crosses its edge isn't" (
  seed: u64,
) {
  var rng = random.new(seed)
  expect circle_near_edge(edit rng, 256) succeeds
  expect circle_near_edge(edit rng, -0.000000001) fails :leaves_grid(0)
}
