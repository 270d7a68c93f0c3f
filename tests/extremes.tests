// Roads and obstacles of every size from a nanometre to the whole grid, where floats can't follow.

import random
import spirals { Point, Radians }
import ./drawn { any_pose_on, any_road }

type OnGrid = Point where it.is_on_grid()

test "the pose at each joint is the one that its spans give" (seed: u64, heading: Radians) {
  var rng = random.new(seed)
  road = any_road(edit rng, heading)
  for span in road.spans {
    expect road.pose_at(span.start_station) == span.start
    expect road.pose_at(span.end_station) == span.end
  }
}

test "nothing that touches the road is clear" (seed: u64, heading: Radians, far: OnGrid) {
  var rng = random.new(seed)
  road = any_road(edit rng, heading)
  on_road = any_pose_on(road, edit rng).point
  expect not road.clearance(:pole(on_road), 0).is_clear
  expect not road.clearance(:wall(far, on_road), 0).is_clear
}

test "a wall is no further than its ends, whichever way it's drawn" (
  seed: u64,
  a: OnGrid,
  b: OnGrid,
) {
  var rng = random.new(seed)
  road = any_road(edit rng, 1)
  distance = road.nearest(:wall(a, b)).distance
  expect (road.nearest(:wall(b, a)).distance - distance).abs() <= road.error_bound
  expect distance <= road.nearest(:pole(a)).distance + road.error_bound
  expect distance <= road.nearest(:pole(b)).distance + road.error_bound
}
