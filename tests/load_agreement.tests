// Compares loads with the plain version, on random roads that are as tight as they can steer.

import random { Rng }
import spirals { Load, Obstacle, Piece, Placing, Road, Run }
import ./drawn { any_metres, any_start }
import ./drawn_loads { any_kinked_pieces_for, any_load, any_obstacle_near, any_pieces_for }
import ./plain { Spot }
import ./plain_load { PlainRun }

data Trial { road: Road, load: Load, model: PlainRun }

fn any_trial(pieces_for: fn(Load, edit Rng) -> List<Piece>, edit rng: Rng) -> Trial {
  load = any_load(edit rng)
  (start, pieces) = (any_start(edit rng), pieces_for(load, edit rng))
  Trial { road: Road.new(start, pieces), load, model: PlainRun.new(start, pieces, load) }
}

fn Trial.check_placing(self, placing: Placing) {
  plain = @model.placing_at(F64(placing.front_station)) else panic("the plain run has no place")
  expect (F64(placing.rear_station) - plain.rear_station).abs() < 1e-8
  expect ((F64(placing.heading) - plain.heading) / 2.0).sin().abs() < 1e-9
  expect placing.heading.abs() <= 3.141592653589793
  corners = [placing.front_left, placing.front_right, placing.rear_right, placing.rear_left]
  for index, corner in corners {
    expect Spot.from_point(corner).distance(plain.corners[index]) < 1e-7
  }
}

test "placings agree with the plain version" (seed: u64) {
  var rng = random.new(seed)
  trial = any_trial(any_pieces_for, edit rng)
  run = Run.new(trial.road, trial.load)
  expect trial.model.placing_at(F64(run.first_station - 0.00000001)) is none
  trial.check_placing(try run.placing_at(run.first_station))
  trial.check_placing(try run.placing_at(trial.road.length))
  for _ in 0..10 {
    station = any_metres(edit rng, run.first_station, run.last_station)
    trial.check_placing(try run.placing_at(station))
  }
}

fn Trial.check_clearance(self, run: Run, obstacle: Obstacle) {
  found = run.clearance(obstacle, 0)
  (distance, bound) = (F64(found.distance), F64(run.error_bound))

  // The answer is a real placing, and that far from the obstacle.
  @check_placing(found.placing)
  placing = @model.placing_at(F64(found.placing.front_station)) else panic("it was just placed")
  expect (placing.distance_from(obstacle) - distance).abs() <= bound

  // The two points are on the body and on the obstacle, and that far apart.
  (body_spot, obstacle_spot) =
    (Spot.from_point(found.body_point), Spot.from_point(found.obstacle_point))
  expect placing.distance_from(:pole(found.body_point)) <= bound
  expect obstacle_spot.distance_from(obstacle) < 1e-8
  expect (body_spot.distance(obstacle_spot) - distance).abs() < 1e-8

  // No other moment is nearer, and a touch is at exactly zero.
  least = @model.least(F64(run.first_station), F64(run.last_station), obstacle)
  expect distance <= least + bound
  expect least > 0.0 or distance == 0.0
}

test "clearances agree with the plain version" (seed: u64) {
  var rng = random.new(seed)
  trial = any_trial(any_pieces_for, edit rng)
  run = Run.new(trial.road, trial.load)
  for _ in 0..3 { trial.check_clearance(run, any_obstacle_near(run, edit rng)) }
}

test "clearances agree with the plain version on roads with kinks" (seed: u64) {
  var rng = random.new(seed)
  trial = any_trial(any_kinked_pieces_for, edit rng)
  run = Run.new(trial.road, trial.load)
  trial.check_clearance(run, any_obstacle_near(run, edit rng))
}
