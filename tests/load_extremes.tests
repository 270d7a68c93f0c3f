// Loads on roads and among obstacles of every size, where floats can't follow.

import random
import spirals { Load, Metres, Piece, Point, Pose, Radians, Road, Run, max_coordinate }
import ./common { OnGrid, girder, origin, road_of }
import ./drawn { any_length, any_obstacle_around }
import ./drawn_loads { any_corner, any_extreme_road_for, any_load, any_placing }

test "nothing that a corner or a bogie ever touches is clear" (
  seed: u64,
  heading: Radians,
  far: OnGrid,
) {
  var rng = random.new(seed)
  load = any_load(edit rng)
  road = any_extreme_road_for(load, edit rng, heading)
  run = Run.new(road, load)
  placing = any_placing(run, edit rng)
  for touched in [any_corner(placing, edit rng), (try road.pose_at(placing.rear_station)).point] {
    for found in [run.clearance(:pole(touched), 0), run.clearance(:wall(far, touched), 0)] {
      expect found.distance == 0 and not found.is_clear
    }
  }
}

test "a load is no further than its line, and a wall no further than its ends" (seed: u64) {
  var rng = random.new(seed)
  load = any_load(edit rng)
  road = any_extreme_road_for(load, edit rng, 1)
  run = Run.new(road, load)
  obstacle = any_obstacle_around(any_placing(run, edit rng).rear_left, edit rng)
  (a, b) = obstacle.ends()
  distance = run.clearance(obstacle, 0).distance
  expect (run.clearance(:wall(b, a), 0).distance - distance).abs() <= run.error_bound
  expect distance <= run.clearance(:pole(a), 0).distance + run.error_bound
  expect distance <= run.clearance(:pole(b), 0).distance + run.error_bound

  // The front bogie only passes over the line from the start of the run.
  nearest = road.nearest(obstacle)
  expect nearest.station < run.first_station or distance <= nearest.distance + run.error_bound
}

// The distance is the same all the way, so a search that can't settle a tie would take years.
test "a pole at the centre of any arc, or a wall that runs away from there" (seed: u64) {
  var rng = random.new(seed)
  radius = 2 + any_length(edit rng, 48)
  road = Road.new(Pose { point: Point { x: 0, y: -radius }, heading: 0 }, [
    Piece.arc(radius, :left(radius)),
  ])

  run = Run.new(road, Load.new(1, 1, 200, 200))
  truth = (F64(radius) * F64(radius) - 0.25).sqrt() - 0.5
  length = any_length(edit rng, 57)
  away = Point { x: -length.div(2, :down), y: length }
  from_pole = run.clearance(:pole(origin.point), 0).distance
  expect (F64(from_pole) - truth).abs() <= F64(run.error_bound)
  expect (run.clearance(:wall(origin.point, away), 0).distance - from_pole).abs() <= run.error_bound
}

test "a wall of 10 km that's parallel to a straight, however close" {
  road = road_of([Piece.straight(10_000)])
  gap: Metres = each(0.00003, 2.5, 200_000_000)
  wall = (Point { x: 0, y: 1.5 + gap }, Point { x: 10_000, y: 1.5 + gap })
  expect Run.new(road, girder()).clearance(:wall(wall.0, wall.1), 0).distance == gap
}

test "the body may hang over the grid's edge" {
  corner = Pose { point: Point { x: max_coordinate - 200, y: max_coordinate }, heading: 0 }
  road = Road.new(corner, [Piece.straight(200)])
  run = Run.new(road, Load.new(50, 200, 200, 200))
  expect run.placing_at(200)?.front_left
    == Point { x: max_coordinate + 200, y: max_coordinate + 25 }

  opposite = Point { x: -max_coordinate, y: -max_coordinate }
  expect run.clearance(:pole(opposite), 0).distance == 707_106_480.666215239
}
