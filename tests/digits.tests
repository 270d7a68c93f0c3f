// Pins answers digit for digit, since an assessor has to be able to repeat an old report. The
// expected values are the package's own, so these tests say that an answer has changed, and not
// that it's wrong. Change one only if you mean to change what users get.

import codec
import random
import sha256
import spirals { LoadClearance, Metres, Nearest, Obstacle, Piece, Placing, Point, Pose, Run }
import ./common { point, pole, road_of }
import ./drawn { any_extreme_road, any_heading, any_obstacle_around, any_pose_on }
import ./drawn_loads { any_load, any_obstacle_near, any_placing, any_road_for }

fn point_digits(place: Point) -> Text { "{place.x} {place.y}" }
fn pose_digits(pose: Pose) -> Text { "{point_digits(pose.point)} {pose.heading}" }

fn nearest_digits(nearest: Nearest) -> Text {
  Nearest { piece, station, pose, obstacle_point, distance, side } = nearest
  "{piece} {station} {pose_digits(pose)} {point_digits(obstacle_point)} {distance} {side.name}"
}

// A digest of the spans of 20 drawn roads, and of 200 poses and 400 closest approaches on them.
fn digest_of_answers(seed: u64) -> Text {
  var rng = random.new(seed), lines = List<Text>()
  for _ in 0..20 {
    road = any_extreme_road(edit rng, any_heading(edit rng))
    for span in road.spans { lines.push("{span.end_station} {pose_digits(span.end)}") }
    for _ in 0..10 {
      pose = any_pose_on(road, edit rng)
      obstacle = any_obstacle_around(pose.point, edit rng)
      lines.push(pose_digits(pose))
      lines.push(nearest_digits(road.nearest(obstacle)))
      lines.push(nearest_digits(road.nearest_on(rng.below(road.spans.size), obstacle)))
    }
  }

  codec.hex(sha256.sha256(lines.join("\n"))[..8])
}

test digest_of_answers {
  1 => "cc15dd387a81970c"
  2 => "c9c15402288ed1fe"
  3 => "8e416d479f87a701"
  4 => "8fdf3d8d0d93bd89"
  5 => "adfdfd6b4e3dc041"
}

fn placing_digits(placing: Placing) -> Text {
  corners = [placing.front_left, placing.front_right, placing.rear_left, placing.rear_right]
  "{placing.front_station} {placing.rear_station} {placing.heading} {corners.map(point_digits)}"
}

fn clearance_digits(found: LoadClearance) -> Text {
  points = "{point_digits(found.body_point)} {point_digits(found.obstacle_point)}"
  "{found.is_clear} {found.distance} {placing_digits(found.placing)} {points}"
}

// A digest of 10 drawn runs, and of 50 placings and 50 clearances on them.
fn digest_of_load_answers(seed: u64) -> Text {
  var rng = random.new(seed), lines = List<Text>()
  for _ in 0..10 {
    load = any_load(edit rng)
    road = any_road_for(load, edit rng)
    run = Run.new(road, load)
    lines.push("{run.first_station} {run.error_bound}")
    for _ in 0..5 {
      lines.push(placing_digits(any_placing(run, edit rng)))
      lines.push(clearance_digits(run.clearance(any_obstacle_near(run, edit rng), 2)))
    }
  }

  codec.hex(sha256.sha256(lines.join("\n"))[..8])
}

test digest_of_load_answers {
  1 => "c1bb90bc6a39f5b0"
  2 => "a587e57b79764991"
  3 => "a07a08b35e753aba"
}

const two_straights = [Piece.straight(60), Piece.straight(40)]
const seven_straights = [Piece.straight(10); 7]
const three_turns = [Piece.arc(130, :left(20)); 3]

// The piece and the station that are given, where several are equally near.
fn chosen_place(pieces: [Piece], obstacle: Obstacle) -> (Int, Metres) {
  nearest = road_of(pieces).nearest(obstacle)
  (nearest.piece, nearest.station)
}

test chosen_place {
  // Beside a joint.
  two_straights, pole(60, 5)                         => (0, 60)
  seven_straights, pole(40, -5)                      => (3, 40)

  // Along a wall that's parallel to the road, or lies on it.
  two_straights, :wall(point(-10, 3), point(110, 3)) => (0, 0)
  two_straights, :wall(point(20, 3), point(90, 3))   => (0, 30)
  seven_straights, :wall(point(65, 3), point(12, 3)) => (1, 15)
  seven_straights, :wall(point(12, 0), point(65, 0)) => (1, 15)

  // At the centre of a ramp, beside each of its turns, and across them all.
  three_turns, pole(0, 20)                           => (0, 109.6875)
  three_turns, pole(25, 20)                          => (0, 31.415926536)
  three_turns, :wall(point(-30, 45), point(30, 45))  => (1, 188.495559215)
  three_turns, :wall(point(-30, 20), point(30, 20))  => (1, 219.911485751)
}
