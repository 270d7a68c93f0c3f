// Draws single segments, and obstacles around them.
//
// An ordinary one has the sizes of a real road, where floats can follow and bends matter most. An
// extreme one may have any size that the grid allows.

import random { Rng }
import ../core/fixed { one, whole }
import ../core/piece { Part }
import ../core/segment { Joint, Pose, Segment }
import ../core/series { Sweep }
import ../core/target { Target }
import ../core/units { Metres, Point, Radians }
import ../core/vector { Vector }
import ./common { origin }
import ./drawn { any_length, any_metres }

pub fn segment_of(length: Metres, sweep: Sweep, heading: Radians) -> Segment {
  Segment.new(0, Joint.first(Pose { ..origin, heading }), Part { length, sweep })
}

// It turns as much as a series allows, or less.
fn any_sweep(edit rng: Rng) -> Sweep {
  start = rng.between(-32, 32)
  end = rng.between(max(start - 8, -32), min(start + 8, 32))
  Sweep { start_rate: one * start / 64, end_rate: one * end / 64 }
}

pub fn any_ordinary_segment(edit rng: Rng) -> Segment { segment_of(10, any_sweep(edit rng), -0.1) }

pub fn any_ordinary_point(edit rng: Rng) -> Point {
  Point { x: Metres(rng.between(-10, 20)), y: Metres(rng.between(-60, 60)) }
}

pub fn any_extreme_segment(edit rng: Rng) -> Segment {
  Sweep { start_rate, end_rate } = any_sweep(edit rng)
  easing = if rng.chance(0.7) { 0 } else { rng.between(1, 60) }
  sweep = Sweep { start_rate: start_rate >> easing, end_rate: end_rate >> easing }
  length = min(any_length(edit rng, 50), 4_096)
  segment_of(length, sweep, Radians.units(rng.between(Radians(-4).units, Radians(4).units)))
}

// Around the road, or around a centre of its curvature, where the distance is flattest.
fn any_extreme_point(segment: Segment, edit rng: Rng) -> Point {
  at = rng.between(0, whole)
  (position, velocity) = segment.motion_at(at)
  rate = segment.sweep.rate_at(at) >> 80
  centre = if rng.chance(0.4) and rate.abs() >= 64 {
    position.plus(Vector {
      x: -velocity.y / i128(rate) * 65_536,
      y: velocity.x / i128(rate) * 65_536,
    })
  } else {
    position
  }

  spread = if rng.chance(0.5) { segment.end.station } else { any_length(edit rng, 57) }
  Point { x, y } = centre.to_point()
  Point {
    x: x + any_metres(edit rng, -spread, spread),
    y: y + any_metres(edit rng, -spread, spread),
  }
}

pub fn any_extreme_target(segment: Segment, edit rng: Rng) -> Target {
  end = any_extreme_point(segment, edit rng)
  Target.new(
    if rng.chance(0.4) { :pole(end) } else { :wall(end, any_extreme_point(segment, edit rng)) }
  )
}
