// Compares loads with the plain version, on random roads that are as tight as they can steer.

import random { Rng }
import spirals { Bend, Load, Metres, Piece, Placing, Point, Pose, Radians, Road, Run }
import ./plain { Spot }
import ./plain_load { PlainRun }

data Trial { road: Road, load: Load, model: PlainRun }

fn random_metres(edit rng: Rng, low: Metres, high: Metres) -> Metres {
  Metres.units(rng.between(low.units, high.units))
}

// Either limit, or something that's usual, or anything between the limits.
fn random_dimension(edit rng: Rng, low: Metres, high: Metres) -> Metres {
  match rng.below(6) {
    0 => low
    1 => high
    2 => random_metres(edit rng, low, high)
    else => random_metres(edit rng, low, high.div(8, :down))
  }
}

fn random_bend(edit rng: Rng, load: Load) -> Bend {
  least = (load.spacing * 3).div(5, :up)
  radius = random_metres(edit rng, least, least * [1, 2, 30][rng.below(3)])
  [Bend.straight, :left(radius), :right(radius)][rng.below(3)]
}

fn random_trial(edit rng: Rng) -> Trial {
  load = Load.new(
    random_dimension(edit rng, 0, 50),
    random_dimension(edit rng, 1, 200),
    random_dimension(edit rng, 0, 200),
    random_dimension(edit rng, 0, 200),
  )

  var pieces = List<Piece>(), length: Metres = 0
  while length < load.spacing * 2 or (pieces.size < 5 and rng.chance(0.6)) {
    start = random_bend(edit rng, load)
    end = if rng.chance(0.5) { start } else { random_bend(edit rng, load) }
    longest = min(load.spacing.div([1, 1, 20][rng.below(3)], :up) * 3, 250)
    piece = Piece { length: random_metres(edit rng, 0.001, longest), start, end }
    pieces.push(piece)
    length += piece.length
  }

  heading = Radians.units(rng.between(Radians(-7).units, Radians(7).units))
  pose = Pose { point: Point { x: 12.5, y: -7.25 }, heading }

  Trial { road: Road.new(pose, pieces), load, model: PlainRun.new(pose, pieces, load) }
}

fn Trial.check_placing(self, placing: Placing) {
  plain = @model.placing_at(F64(placing.front_station)) else panic("the plain run has no place")
  expect (F64(placing.rear_station) - plain.rear_station).abs() < 1e-8
  expect ((F64(placing.heading) - plain.heading) / 2.0).sin().abs() < 1e-9
  expect placing.heading.abs() <= 3.141592653589793
  corners = [placing.front_left, placing.front_right, placing.rear_right, placing.rear_left]
  for index, corner in corners {
    expect Spot.from_point(corner).distance(plain.corners[index]) < 1e-7
  }
}

test "placings agree with the plain version" (seed: u64) {
  var rng = random.new(seed)
  trial = random_trial(edit rng)
  run = Run.new(trial.road, trial.load)
  expect trial.model.placing_at(F64(run.first_station - 0.00000001)) is none
  trial.check_placing(try run.placing_at(run.first_station))
  trial.check_placing(try run.placing_at(trial.road.length))
  for _ in 0..10 {
    station = random_metres(edit rng, run.first_station, run.last_station)
    trial.check_placing(try run.placing_at(station))
  }
}
