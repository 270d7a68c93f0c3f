import random { Rng }
import ../tests/drawn { any_length, any_obstacle_around }
import ../tests/drawn_loads { any_load, any_metres, any_pieces_for, any_start }
import ./load { Load }
import ./piece { split }
import ./profile { Stage }
import ./segment { Joint, Segment }

fn any_road_for(load: Load, edit rng: Rng) -> (List<Segment>, List<Stage>) {
  var segments = List<Segment>(), stages = List<Stage>(), joint = Joint.first(any_start(edit rng))
  for index, piece in any_pieces_for(load, edit rng) {
    stages.push(Stage.new(piece, joint.station, joint.station + piece.length))
    for shape in split(piece) {
      segment = Segment.new(index, joint, shape)
      joint = segment.end
      segments.push(segment)
    }
  }

  (segments, stages)
}

// The proof of a search takes this on trust.
test "no moment of a stretch is nearer than its lower bound" (seed: u64) {
  var rng = random.new(seed)
  load = any_load(edit rng)
  (segments, stages) = any_road_for(load, edit rng)
  course = try Course.new(segments, stages, segments[segments.size - 1].end.station, load)
  for _ in 0..20 {
    room = course.last_station - course.first_station
    stride = min(any_length(edit rng, 16) * (1 << rng.between(10, 22)), room.div(8, :down))
    start = any_metres(edit rng, course.first_station, course.last_station - stride * 8)
    corner = course.body_at(start + stride * 4).corners()[rng.below(4)]
    target = Target.new(any_obstacle_around(corner.to_point(), edit rng))
    views = List.filled_by(9, step => view_at(course, target, start + stride * step))
    bound = Stretch { from: views[0], to: views[8] }.lower_bound(course, target)
    expect views.all(view => bound <= view.distance + nanometre)
  }
}
