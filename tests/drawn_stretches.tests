// Draws stretches of a load's run, for the tests of the limits that its search relies on.

import random { Rng }
import spirals { Load, Metres, Road }
import ../core/body { Body }
import ../core/course { Course }
import ./drawn { any_length, any_metres }
import ./drawn_loads { any_kinked_road_for, any_road_for }

// A stretch is looked at where it starts, and after each of this many even steps.
pub const steps = 8

// The limits are worked out in another way where a road has kinks, so this tries both kinds.
pub fn each_kind_of_road_for(load: Load, edit rng: Rng) -> Road {
  if each(false, true) { any_kinked_road_for(load, edit rng) } else { any_road_for(load, edit rng) }
}

pub fn bodies_along(course: Course, start: Metres, stride: Metres) -> List<Body> {
  List.filled_by(steps + 1, step => course.body_at(start + stride * step))
}

// Its stride is from 2^least_bits to 2^most_bits nanometres, if the run has room for that.
pub fn any_stretch(course: Course, least_bits: Int, most_bits: Int, edit rng: Rng) -> List<Body> {
  room = course.last_station - course.first_station
  wanted = any_length(edit rng, 16) * (1 << rng.between(least_bits, most_bits - 16))
  stride = min(wanted, room.div(steps, :down))
  start = any_metres(edit rng, course.first_station, course.last_station - stride * steps)
  bodies_along(course, start, stride)
}
