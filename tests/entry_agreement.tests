// Checks entries against clearances, at every size and with margins that are close calls.

import random { Rng }
import spirals { Metres, Run }
import ./drawn { any_extreme_road, any_length, any_obstacle_around, any_pose_on }
import ./drawn_loads { any_load, any_obstacle_near, any_road_for }

const millimetre: Metres = 0.001

fn plain_millimetres(distance: Metres) -> Int { (distance.units + 500_000) / 1_000_000 }

fn plain_text(millimetres: Int, is_clear: Bool) -> Text {
  verdict = if is_clear { "clear" } else { "not clear" }
  "{millimetres / 1_000}.{(millimetres % 1_000).zero_pad(3)} m, {verdict}"
}

// Within 2 mm of the distance, and in whole millimetres half the time.
fn any_margin_near(distance: Metres, edit rng: Rng) -> Metres {
  margin = (distance + any_length(edit rng, 21) * rng.between(-1, 1)).abs()
  if rng.below(2) == 0 { margin } else { margin - margin % millimetre }
}

fn plain_verdict(distance: Metres, margin: Metres, error_bound: Metres) -> Bool {
  by_eye = millimetre * plain_millimetres(distance) > margin

  // With a margin in whole millimetres, the figure alone has to decide.
  if margin % millimetre == 0 { by_eye } else { by_eye and distance > margin + error_bound }
}

test "an entry from the line is its clearance, to the millimetre" (seed: u64) {
  var rng = random.new(seed)
  road = any_extreme_road(edit rng, 1)
  for _ in 0..10 {
    obstacle = any_obstacle_around(any_pose_on(road, edit rng).point, edit rng)
    nearest = road.nearest(obstacle)
    margin = any_margin_near(nearest.distance, edit rng)
    entry = road.entry(obstacle, margin)
    expect entry.figure == millimetre * plain_millimetres(nearest.distance)
    expect entry.is_clear == plain_verdict(nearest.distance, margin, road.error_bound)
    expect entry.text() == plain_text(plain_millimetres(nearest.distance), entry.is_clear)
    expect entry.nearest == nearest
  }
}

test "an entry from a load is its clearance, to the millimetre" (seed: u64) {
  var rng = random.new(seed)
  load = any_load(edit rng)
  road = any_road_for(load, edit rng)
  run = Run.new(road, load)
  obstacle = any_obstacle_near(run, edit rng)
  found = run.clearance(obstacle, 0)
  margin = any_margin_near(found.distance, edit rng)
  entry = run.entry(obstacle, margin)
  expect entry.figure == millimetre * plain_millimetres(found.distance)
  expect entry.is_clear == plain_verdict(found.distance, margin, run.error_bound)
  expect entry.text() == plain_text(plain_millimetres(found.distance), entry.is_clear)
  expect entry.placing == found.placing
  expect entry.body_point == found.body_point and entry.obstacle_point == found.obstacle_point
}
