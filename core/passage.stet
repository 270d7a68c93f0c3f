// Finds the moment of a load's run at which its body is nearest to an obstacle.
//
// A stretch of the run is set aside when a lower bound shows that no moment of it beats the best
// one so far, and is halved otherwise. So even the briefest touch can't be missed. ACCURACY.md
// derives the bounds.

part proofs/moments

import ./course { Course }
import ./fixed { Fixed }
import ./sway { Sway }
import ./target { Target }
import ./units { Metres, nanometre, to_metres }
import ./vector { Vector, stays_about_unit }
import ./view { View }

// A moment that's nearer than the best by less than this isn't worth looking for.
pub const slack: Metres = 0.00001

data Stretch { from: View, to: View }

// Whether a bound puts the body this far away or further, in each nanometre of the run.
// - That the bounds themselves are never too high is only tested.
pub spec fn keeps_away(course: Course, target: Target, distance: Metres) -> Bool {
  view_at(course, target, course.first_station).distance >= distance and every station: Metres {
    if course.first_station <= station < course.last_station {
      is_settled(course, target, station, distance)
    }
  }
}

// The same, for the nanometre that starts at a station.
spec fn is_settled(course: Course, target: Target, station: Metres, distance: Metres) -> Bool {
  opaque
  any stretch: Stretch {
    stretch.is_on(course, target)
      and stretch.has(station)
      and stretch.is_beyond(course, target, distance)
  }
}

spec fn Stretch.has(self, station: Metres) -> Bool {
  @from.body.front_station <= station < @to.body.front_station
}

spec fn Stretch.is_on(self, course: Course, target: Target) -> Bool {
  @is_sound() and is_seen(@from, course, target) and is_seen(@to, course, target)
}

// A stretch that's too short to halve is judged by its ends.
spec fn Stretch.is_beyond(self, course: Course, target: Target, distance: Metres) -> Bool {
  @is_sound()
    and distance
      <= if @length() <= 0.000000001 {
        min(@from.distance, @to.distance)
      } else {
        @lower_bound(course, target)
      }
}

// Whether it's the view from its own front station.
pub spec fn is_seen(view: View, course: Course, target: Target) -> Bool {
  opaque
  course.has(view.body.front_station) and view == view_at(course, target, view.body.front_station)
}

// Stops early at a distance of `touch` or less. A good guess at the front station saves the work of
// narrowing down closest approaches that are later beaten.
pub fn closest(course: Course, target: Target, guess: Metres, touch: Metres) -> View {
  proved require course.has(guess)
  claim never panics
  claim terminates
  claim result.is_sound() and is_seen(result, course, target)
  claim result.distance <= touch or keeps_away(course, target, result.distance - slack)

  whole_run = Stretch {
    from: view_at(course, target, course.first_station),
    to: view_at(course, target, course.last_station),
  }

  var best = nearer(whole_run.nearer_end(), view_at(course, target, guess))
  var waiting: List<Stretch> = [whole_run]
  while best.distance > touch and waiting.pop() is some(stretch) {
    invariant best.is_sound()
      and is_seen(best, course, target)
      and best.distance <= whole_run.from.distance
    invariant every each in waiting {
      each.is_on(course, target) and best.distance <= each.nearer_end().distance
    }

    // Each nanometre is either settled, or in a stretch that's still waiting.
    invariant every station: Metres {
      if whole_run.has(station) {
        is_settled(course, target, station, best.distance - slack) or is_waiting(waiting, station)
      }
    }

    decreases work_left(waiting)

    if stretch.length() <= nanometre
        or stretch.lower_bound(course, target) >= best.distance - slack {
      proof settles(stretch, course, target, best.distance - slack)
      continue
    }

    middle = view_at(course, target, stretch.middle())
    best = nearer(best, middle)

    // The half with the nearer end goes on top, since a good best lets more be set aside.
    (early, late) = (Stretch { ..stretch, to: middle }, Stretch { ..stretch, from: middle })
    (below, top) = if stretch.to.distance < stretch.from.distance {
      (early, late)
    } else {
      (late, early)
    }

    waiting.push(below)
    waiting.push(top)
  }

  best
}

pub fn view_at(course: Course, target: Target, station: Metres) -> View {
  proved require course.has(station)
  claim never panics
  claim terminates
  claim result.is_sound() and result.body.front_station == station
  claim result.body == course.body_at(station)

  View.new(course.body_at(station), target)
}

fn nearer(a: View, b: View) -> View {
  if b.distance < a.distance { b } else { a }
}

fn Stretch.length(self) -> Metres { @to.body.front_station - @from.body.front_station }

fn Stretch.middle(self) -> Metres { @from.body.front_station + @length().div(2, :down) }
fn Stretch.nearer_end(self) -> View { nearer(@from, @to) }

spec fn Stretch.is_sound(self) -> Bool {
  @from.is_sound() and @to.is_sound() and @from.body.front_station <= @to.body.front_station
}

// At no moment of the stretch is the body nearer than this.
fn Stretch.lower_bound(self, course: Course, target: Target) -> Metres {
  proved require @is_sound()
  claim never panics
  claim terminates

  // The front bogie is no nearer than the body at either end, and can only go so far in between.
  rough =
    (@from.distance + @to.distance - @length()).div(2, :down) - to_metres(course.shape.reach())
  sway = course.sway_between(@from.body, @to.body) else return rough

  // Any direction gives a true bound. This one is exact at the nearer end.
  end = @nearer_end()
  direction = target.direction_from(end.point) else return rough
  on_ground = @gap_on_ground(direction, target) - sway.of_body(course.shape)

  own_direction = direction.in_axes(end.body.axis)
  proof stays_about_unit(direction, own_direction, 1)
  on_board = min(
    @gap_on_board(own_direction, target.from, sway, course.load.spacing),
    @gap_on_board(own_direction, target.to, sway, course.load.spacing),
  )

  max(rough, to_metres(max(on_ground, on_board)))
}

// The least gap at the stretch's two ends, along a direction that's fixed to the ground. That suits
// a corner that passes a wall.
fn Stretch.gap_on_ground(self, direction: Vector, target: Target) -> Fixed {
  proved require @is_sound() and direction.is_about_unit(1)
  claim never panics
  claim result.is_within(1_020_000_000)

  min(
    min(@from.body.gap_along(direction, target.from), @from.body.gap_along(direction, target.to)),
    min(@to.body.gap_along(direction, target.from), @to.body.gap_along(direction, target.to)),
  )
}

// The least gap to one point over the whole stretch, along a direction that turns with the body.
// That suits a side that passes a pole.
fn Stretch.gap_on_board(
  self,
  own_direction: Vector,
  point: Vector,
  sway: Sway,
  spacing: Metres,
) -> Fixed {
  proved require @is_sound() and own_direction.is_about_unit(2) and point.is_on_grid()
  proved require 1 <= spacing <= 200
  claim never panics

  (from, to) = (@from.body, @to.body)
  gap = min(
    from.gap_along(own_direction.out_of_axes(from.axis), point),
    to.gap_along(own_direction.out_of_axes(to.axis), point),
  )

  gap - sway.of_point(from.in_own_axes(point), to.in_own_axes(point), spacing)
}
