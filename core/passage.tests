import random
import ../spirals { course_of }
import ../tests/common { road_of }
import ../tests/drawn { any_metres, any_obstacle_around }
import ../tests/drawn_loads { any_kinks_on, any_load }
import ../tests/drawn_stretches { any_stretch, each_kind_of_road_for, steps }
import ./piece { Bend }
import ./target { Obstacle }
import ./units { Point }

// The proof of a search takes this on trust.
test "no moment of a stretch is nearer than its lower bound" (seed: u64) {
  var rng = random.new(seed)
  load = any_load(edit rng)
  road = each_kind_of_road_for(load, edit rng)
  course = course_of(road, load)
  for _ in 0..20 {
    bodies = any_stretch(course, least_bits: 10, most_bits: 38, edit rng)
    corner = bodies[steps / 2].corners()[rng.below(4)]
    target = Target.new(any_obstacle_around(corner.to_point(), edit rng))
    views = bodies.map(body => View.new(body, target))
    bound = Stretch { from: views[0], to: views[steps] }.lower_bound(course, target)
    expect views.all(view => bound <= view.distance + nanometre)
  }
}

// A straight and a wall beside it, or a ring and the pole at its centre.
fn any_level_pair(spacing: Metres, edit rng: random.Rng) -> (Bend, Obstacle) {
  y = spacing * rng.between(1, 30) + 30
  if rng.below(2) == 0 { return (:left(y), :pole(Point { x: 0, y })) }
  (:straight, :wall(Point { x: -1_000, y }, Point { x: 3_000, y }))
}

// Where the distance is level, nothing but a close bound can set a stretch aside. So this limits
// how many placings a search has to try, on any machine.
test "slight kinks don't make a search halve a quarter of the spacing" (seed: u64) {
  var rng = random.new(seed)
  load = any_load(edit rng)
  (usual, obstacle) = any_level_pair(load.spacing, edit rng)
  road = road_of(any_kinks_on(usual, 2, load, edit rng))
  course = course_of(road, load)
  (target, length) = (Target.new(obstacle), load.spacing.div(4, :down))
  for _ in 0..20 {
    start = any_metres(edit rng, course.first_station, course.last_station - length)
    stretch = Stretch {
      from: view_at(course, target, start),
      to: view_at(course, target, start + length),
    }

    expect stretch.lower_bound(course, target) >= stretch.nearer_end().distance - slack
  }
}
