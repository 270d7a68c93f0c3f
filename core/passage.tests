import random
import ../tests/common { origin }
import ../tests/drawn { any_length, any_metres, any_obstacle_around, any_start }
import ../tests/drawn_loads { any_cornered_pieces_for, any_corners_on, any_load, any_pieces_for }
import ./piece { Bend, Piece, split }
import ./profile { Stage }
import ./segment { Joint, Pose, Segment }
import ./target { Obstacle }
import ./units { Point }

fn lay(start: Pose, pieces: [Piece]) -> (List<Segment>, List<Stage>) {
  var segments = List<Segment>(), stages = List<Stage>(), joint = Joint.first(start)
  for index, piece in pieces {
    stages.push(Stage.new(piece, joint.station, joint.station + piece.length))
    for shape in split(piece) {
      segment = Segment.new(index, joint, shape)
      joint = segment.end
      segments.push(segment)
    }
  }

  (segments, stages)
}

// The proof of a search takes this on trust.
test "no moment of a stretch is nearer than its lower bound" (seed: u64) {
  var rng = random.new(seed)
  load = any_load(edit rng)
  start_pose = any_start(edit rng)
  pieces = if each(false, true) {
    any_cornered_pieces_for(load, edit rng)
  } else {
    any_pieces_for(load, edit rng)
  }

  (segments, stages) = lay(start_pose, pieces)
  course = try Course.new(segments, stages, segments[segments.size - 1].end.station, load)
  for _ in 0..20 {
    room = course.last_station - course.first_station
    stride = min(any_length(edit rng, 16) * (1 << rng.between(10, 22)), room.div(8, :down))
    start = any_metres(edit rng, course.first_station, course.last_station - stride * 8)
    corner = course.body_at(start + stride * 4).corners()[rng.below(4)]
    target = Target.new(any_obstacle_around(corner.to_point(), edit rng))
    views = List.filled_by(9, step => view_at(course, target, start + stride * step))
    bound = Stretch { from: views[0], to: views[8] }.lower_bound(course, target)
    expect views.all(view => bound <= view.distance + nanometre)
  }
}

// A straight and a wall beside it, or a ring and the pole at its centre.
fn any_level_pair(spacing: Metres, edit rng: random.Rng) -> (Bend, Obstacle) {
  y = spacing * rng.between(1, 30) + 30
  if rng.below(2) == 0 { return (:left(y), :pole(Point { x: 0, y })) }
  (:straight, :wall(Point { x: -1_000, y }, Point { x: 3_000, y }))
}

// Where the distance is level, nothing but a close bound can set a stretch aside. So this limits
// how many placings a search has to try, on any machine.
test "slight corners don't make a search halve a quarter of the spacing" (seed: u64) {
  var rng = random.new(seed)
  load = any_load(edit rng)
  (usual, obstacle) = any_level_pair(load.spacing, edit rng)
  (segments, stages) = lay(origin, any_corners_on(usual, 2, load, edit rng))
  course = try Course.new(segments, stages, segments[segments.size - 1].end.station, load)
  (target, length) = (Target.new(obstacle), load.spacing.div(4, :down))
  for _ in 0..20 {
    start = any_metres(edit rng, course.first_station, course.last_station - length)
    stretch = Stretch {
      from: view_at(course, target, start),
      to: view_at(course, target, start + length),
    }

    expect stretch.lower_bound(course, target) >= stretch.nearer_end().distance - slack
  }
}
