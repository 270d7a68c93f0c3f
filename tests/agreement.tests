// Compares the package with the plain version, on random roads that loop and cross themselves.

import random { Rng }
import spirals { Bend, Metres, Obstacle, Piece, Point, Road }
import ./drawn { any_bend_of, any_metres, any_start }
import ./plain { Place, PlainRoad, Spot }

data Pair { road: Road, model: PlainRoad }

// No tighter than the plain version's stride can follow.
fn any_ordinary_bend(edit rng: Rng) -> Bend {
  widest: Metres = if rng.chance(0.5) { 20 } else { 500 }
  any_bend_of(any_metres(edit rng, 5, widest), edit rng)
}

fn any_pair(edit rng: Rng) -> Pair {
  var pieces = List<Piece>()
  for _ in 0..rng.between(1, 6) {
    start = any_ordinary_bend(edit rng)
    end = if rng.chance(0.4) { start } else { any_ordinary_bend(edit rng) }
    pieces.push(Piece { length: any_metres(edit rng, 0.001, 90), start, end })
  }

  pose = any_start(edit rng)
  Pair { road: Road.new(pose, pieces), model: PlainRoad.new(pose, pieces) }
}

// A point near the road, far from it, or at a centre of curvature, where the distance is flattest.
fn Pair.any_point(self, edit rng: Rng) -> Point {
  place = @model.at(rng.float() * F64(@road.length))
  spot = place.beside(match rng.below(4) {
    0 if place.curvature.abs() > 0.001 => 1.0 / place.curvature
    1 if place.curvature.abs() > 0.001 => 1.0 / place.curvature + rng.normal()
    2 => rng.normal() * 100.0
    else => rng.normal() * 3.0
  })

  Point { x: to_metres(spot.x), y: to_metres(spot.y) }
}

fn to_metres(length: F64) -> Metres {
  Metres.from_float(length, :half_even) else panic("it's small")
}

fn Pair.check_nearest(self, obstacle: Obstacle) {
  nearest = @road.nearest(obstacle)
  (distance, bound) = (F64(nearest.distance), F64(@road.error_bound))

  // The answer is a real place on the road, and that far from the obstacle.
  Place { spot, heading, .. } = @model.at(F64(nearest.station))
  expect spot.distance(Spot.from_point(nearest.pose.point)) <= bound
  expect (spot.distance_from(obstacle) - distance).abs() <= bound
  obstacle_spot = Spot.from_point(nearest.obstacle_point)
  expect obstacle_spot.distance_from(obstacle) <= bound
  expect (obstacle_spot.distance(spot) - distance).abs() <= bound

  // The side is the one that a driver there would see it on.
  leftward = (obstacle_spot.y - spot.y) * heading.cos() - (obstacle_spot.x - spot.x) * heading.sin()
  expect match nearest.side {
    :left => leftward > -bound
    :right => leftward < bound
    :in_line => leftward.abs() <= bound
  }

  // Nowhere else is nearer.
  expect distance <= @model.least(other => other.distance_from(obstacle)) + bound
}

test "poses agree with the plain version" (seed: u64) {
  var rng = random.new(seed)
  Pair { road, model } = any_pair(edit rng)
  for _ in 0..20 {
    station = any_metres(edit rng, 0, road.length)
    pose = road.pose_at(station) else panic("the station is on the road")
    place = model.at(F64(station))
    expect place.spot.distance(Spot.from_point(pose.point)) <= F64(road.error_bound)
    expect ((F64(pose.heading) - place.heading) / 2.0).sin().abs() < 1e-11
    expect pose.heading.abs() <= 3.141592653589793
  }
}

test "nearest points to poles agree with the plain version" (seed: u64) {
  var rng = random.new(seed)
  pair = any_pair(edit rng)
  for _ in 0..10 { pair.check_nearest(:pole(pair.any_point(edit rng))) }
}

test "nearest points to walls agree with the plain version" (seed: u64) {
  var rng = random.new(seed)
  pair = any_pair(edit rng)
  for _ in 0..10 {
    pair.check_nearest(:wall(pair.any_point(edit rng), pair.any_point(edit rng)))
  }
}
