// Where a load's bogies stand on a road that it can steer. ACCURACY.md shows that there's just one
// place for the rear bogie, and that it moves forwards with the front one.

import ./fixed { Area, Fixed, area }
import ./load { Load }
import ./segment { Segment }
import ./units { Metres, from_metres, nanometre }
import ./vector { Vector, dot_is_within }

// The stations are the front bogie's, at each end of the run.
pub type Course {
  pub readonly segments: [Segment],
  pub readonly load: Load,
  pub readonly first_station: Metres,
  pub readonly last_station: Metres,
}
  claim covers(@segments, @last_station) and @load.spacing <= @first_station <= @last_station

// Whether the segments run without a gap from station 0 to this one.
pub spec fn covers(segments: [Segment], length: Metres) -> Bool {
  segments.size > 0
    and segments[0].start.station == 0
    and segments[segments.size - 1].end.station == length
    and every i in 1..segments.size { segments[i].start == segments[i - 1].end }
}

// Returns none if the road has no place for both bogies.
pub fn Course.new(segments: [Segment], length: Metres, load: Load) -> Course? {
  proved require covers(segments, length)
  claim never panics
  claim terminates
  claim if length.units * 5 >= load.spacing.units * 6 { result is not none }
  claim if result is some(course) {
    course.segments == segments and course.load == load and course.last_station == length
  }

  if length < load.spacing or not has_room(segments, load, length) { return none }

  var early = load.spacing - nanometre, first_station = min(length, load.longest_arc())
  while first_station - early > nanometre {
    decreases (first_station - early).units

    middle = early + (first_station - early).div(2, :down)
    if has_room(segments, load, middle) { first_station = middle } else { early = middle }
  }

  Course { segments, load, first_station, last_station: length }
}

// Whether the rear bogie is on the road when the front one is at this station.
fn has_room(segments: [Segment], load: Load, station: Metres) -> Bool {
  proved require reaches(segments, station)
  claim never panics

  if station >= load.longest_arc() { return true }

  segment = segment_at(segments, station)
  front = segment.position_at(segment.fraction_at(station))
  spacing = from_metres(load.spacing)
  shortfall(front.minus(segments[0].start.position), spacing) <= allowance(spacing)
}

spec fn reaches(segments: [Segment], station: Metres) -> Bool {
  covers(segments, segments[segments.size - 1].end.station)
    and 0 <= station <= segments[segments.size - 1].end.station
}

fn segment_at(segments: [Segment], station: Metres) -> read Segment {
  proved require reaches(segments, station)
  claim never panics
  claim result.start.station <= station <= result.end.station

  segments[segments.partition_point(each => each.start.station <= station) - 1]
}

// How far a chord's square is under the spacing's.
fn shortfall(chord: Vector, spacing: Fixed) -> Area {
  proved require chord.is_within(500_400_000) and spacing.is_within(200)
  claim never panics

  proof dot_is_within(chord, chord, 500_400_000, 500_400_000)
  area(spacing, spacing) - chord.dot(chord)
}

// The shortfall of a chord that's 2^-48 m too short. That's as good as exact, since the places on a
// segment are up to 2^-50 m apart.
fn allowance(spacing: Fixed) -> Area { Area(i128(spacing) >> 75) }
