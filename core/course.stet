// Where a load's bogies stand on a road that it can steer. ACCURACY.md shows that there's just one
// place for the rear bogie, and that it moves forwards with the front one.

part proofs/bogies

import ./body { Body, Shape }
import ./fixed { Area, Fixed, Fraction, area, ratio, whole }
import ./load { Load }
import ./profile { Stage, Track, bending_under }
import ./segment { Segment, covers, reaches, segment_at }
import ./series { max_velocity }
import ./sizes { product_is_within }
import ./sway { Sway }
import ./units { Metres, from_metres, is_wrapped, nanometre, reciprocal }
import ./vector { Vector, dot_is_within }

// The stations are the front bogie's, at each end of the run.
pub type Course {
  pub readonly segments: [Segment],
  pub readonly load: Load,
  pub readonly first_station: Metres,
  pub readonly last_station: Metres,
  pub readonly shape: Shape,
  stages: List<Stage>,
}
  claim @stages.size > 0
  claim covers(@segments, @last_station) and @load.spacing <= @first_station <= @last_station

// Returns none if the road has no place for both bogies.
pub fn Course.new(
  segments: [Segment],
  take stages: List<Stage>,
  length: Metres,
  load: Load,
) -> Course? {
  proved require covers(segments, length) and stages.size > 0
  claim never panics
  claim terminates
  claim if length.units * 5 >= load.spacing.units * 6 { result is not none }
  claim if result is some(course) {
    course.segments == segments and course.load == load and course.last_station == length
  }

  if length < load.spacing or not has_room(segments, load, length) { return none }

  var early = load.spacing - nanometre, first_station = min(length, load.longest_arc())
  while first_station - early > nanometre {
    decreases (first_station - early).units

    middle = early + (first_station - early).div(2, :down)
    if has_room(segments, load, middle) { first_station = middle } else { early = middle }
  }

  Course { segments, load, first_station, last_station: length, shape: Shape.new(load), stages }
}

pub spec fn Course.has(self, station: Metres) -> Bool { @first_station <= station <= @last_station }

// The body, when the front bogie is at this station.
pub fn Course.body_at(self, station: Metres) -> Body {
  proved require @has(station)
  claim never panics
  claim terminates
  claim result.is_sound() and result.front_station == station and result.shape == @shape

  front = position_at(@segments, station)
  spacing = from_metres(@load.spacing)
  Rear { station: rear_station, chord } = @rear_of(station, front, spacing)
  axis = Vector { x: share(chord.x, @load.spacing), y: share(chord.y, @load.spacing) }.nearer_unit()
  Body { shape: @shape, front_station: station, rear_station, front, axis }
}

pub fn Course.heading_of(self, body: Body) -> Fixed {
  proved require body.is_sound() and @has(body.front_station)
  claim never panics
  claim is_wrapped(result)

  // A segment turns by half a radian at most, and the axis is within a radian of the road.
  body.heading(segment_at(@segments, body.front_station).start.heading)
}

// How the body can sway on its way from one placing to a later one, or none if they're too far
// apart to say.
pub fn Course.sway_between(self, from: Body, to: Body) -> Sway? {
  proved require from.is_sound() and from.front_station <= to.front_station
  claim never panics
  claim terminates

  travel = to.front_station - from.front_station
  if travel > sway.max_length { return none }

  // The rear bogie's stations may have been rounded either way, but it never leaves the road.
  rear = Track {
    from: max(from.rear_station - nanometre, 0),
    to: min(to.rear_station, @last_station - nanometre) + nanometre,
  }

  front = Track { from: from.front_station, to: to.front_station }
  Sway.new(travel, bending_under(@stages, rear, front, @load.spacing), @load.spacing)
}

// The chord runs from the rear bogie to the front one.
data Rear { station: Metres, chord: Vector }

// Closes in on the rear bogie, between a place that's too far back and one that isn't.
fn Course.rear_of(self, station: Metres, front: Vector, spacing: Fixed) -> Rear {
  proved require @has(station) and front.is_near_grid() and spacing > 0 and spacing.is_within(200)
  claim never panics
  claim terminates
  claim 0 <= result.station <= station and is_within_spacing(result.chord, spacing)

  // Further back than this, a road that loops may come within the spacing again.
  earliest = station - @load.longest_arc()
  segment = @segments[
    @segments.partition_point(each => {
      each.end.station <= earliest
        or (each.end.station < station
          and not is_within_spacing(front.minus(each.end.position), spacing))
    })
  ]

  var far = segment.fraction_near(earliest), near = segment.fraction_near(station)
  var chord = if segment.end.station < station {
    front.minus(segment.end.position)
  } else {
    Vector {}
  }

  var at = segment.fraction_near(station - @load.spacing)
  while near - far > 1 and shortfall(chord, spacing) > allowance(spacing) {
    invariant is_within_spacing(chord, spacing)
      and 0 <= far
      and 0 <= near <= segment.fraction_near(station)
    decreases near - far

    if not (far < at < near) { at = far + (near - far) / 2 }
    (position, velocity) = segment.motion_at(at)
    tried = front.minus(position)
    if is_within_spacing(tried, spacing) { (near, chord) = (at, tried) } else { far = at }
    at = newton_step(at, tried, velocity, spacing)
  }

  proof comes_no_later(segment, near, station)
  Rear { station: segment.station_at(near), chord }
}

// Aims for the middle of the allowance. If that's off the segment, it stays where it is.
fn newton_step(at: Fraction, chord: Vector, velocity: Vector, spacing: Fixed) -> Fraction {
  proved require at >= 0 and spacing.is_within(200)
  proved require chord.is_within(500_400_000) and velocity.is_within(max_velocity)
  claim never panics

  proof dot_is_within(chord, velocity, 500_400_000, max_velocity)
  slope = chord.dot(velocity) * 2
  miss = shortfall(chord, spacing) - allowance(spacing) / 2
  if miss.abs() >= slope { return at }

  step = ratio(i128(miss.abs()), i128(slope))
  if miss > 0 { at - step } else if step <= whole - at { at + step } else { at }
}

// Multiplying is several times as fast as `Fixed.share_of`.
fn share(part: Fixed, spacing: Metres) -> Fixed {
  proved require 1 <= spacing <= 200 and part.abs() <= from_metres(spacing)
  claim never panics
  claim result.is_within(1)

  proof product_is_within(
    part.steps(),
    reciprocal(spacing).steps(),
    from_metres(spacing).steps(),
    reciprocal(spacing).steps(),
  )
  proof reciprocal_is_no_more(spacing)
  part.times(reciprocal(spacing))
}

fn is_within_spacing(chord: Vector, spacing: Fixed) -> Bool {
  proved require chord.is_within(500_400_000) and spacing.is_within(200)
  claim never panics

  chord.x.abs() <= spacing and chord.y.abs() <= spacing and shortfall(chord, spacing) >= 0
}

// Whether the rear bogie is on the road when the front one is at this station.
fn has_room(segments: [Segment], load: Load, station: Metres) -> Bool {
  proved require reaches(segments, station)
  claim never panics

  if station >= load.longest_arc() { return true }

  chord = position_at(segments, station).minus(segments[0].start.position)
  spacing = from_metres(load.spacing)
  shortfall(chord, spacing) <= allowance(spacing)
}

fn position_at(segments: [Segment], station: Metres) -> Vector {
  proved require reaches(segments, station)
  claim never panics
  claim result.is_within(250_170_000)

  segment = segment_at(segments, station)
  segment.position_at(segment.fraction_at(station))
}

// How far a chord's square is under the spacing's.
fn shortfall(chord: Vector, spacing: Fixed) -> Area {
  proved require chord.is_within(500_400_000) and spacing.is_within(200)
  claim never panics

  proof dot_is_within(chord, chord, 500_400_000, 500_400_000)
  area(spacing, spacing) - chord.dot(chord)
}

// The shortfall of a chord that's 2^-48 m too short. That's as good as exact, since the places on a
// segment are up to 2^-50 m apart.
fn allowance(spacing: Fixed) -> Area { Area(i128(spacing) >> 75) }
