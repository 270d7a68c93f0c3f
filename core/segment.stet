// A part of a piece, laid on the grid.

import ./bounds { Rectangle }
import ./fixed { Fixed, Fraction, area, ratio, whole }
import ./piece { Part }
import ./series { Series, Sweep, direction_of, max_velocity }
import ./sizes { is_near }
import ./units {
  Metres, Point, Radians, from_metres, from_radians, is_length_of, is_wrapped, nanometre, to_metres,
  to_radians, wrap_angle,
}
import ./vector { Vector, dot_is_within }

const half_nanometre = from_metres(nanometre) / 2

// As the driver sees it. Something that's in line is on the road, or straight beyond an end of it.
pub type Side = left | right | in_line

// A heading is measured anticlockwise from the x axis.
pub data Pose { point: Point, heading: Radians }

// The same pose, with its heading brought within -pi to pi.
pub spec fn Pose.wrapped(self) -> Pose {
  if -3.141592653589793 <= @heading <= 3.141592653589793 { return self }
  Pose { point: @point, heading: to_radians(wrap_angle(from_radians(@heading))) }
}

// A pose at full precision, and how far along the road it is. It's what each segment hands to the
// next, so rounding to nanometres never builds up.
pub data Joint { station: Metres, position: Vector, direction: Vector, heading: Fixed }

// The first joint takes eight series, and there's at most one more for each nanometre of road.
pub spec fn Joint.is_sound(self) -> Bool {
  @station >= 0 and is_wrapped(@heading) and @direction.is_unit_after(8 + @station.units)
}

pub fn Joint.first(pose: Pose) -> Joint {
  proved require pose.point.is_on_grid()
  claim never panics
  claim result.station == 0 and result.is_sound()
  claim result.pose() == pose.wrapped()
  claim result.position.is_on_grid()

  heading = wrap_angle(from_radians(pose.heading))
  position = Vector.from_point(pose.point)
  Joint { station: 0, position, direction: direction_of(heading), heading }
}

pub fn Joint.pose(self) -> Pose {
  proved require is_wrapped(@heading)
  claim never panics

  Pose { point: @position.to_point(), heading: to_radians(@heading) }
}

pub type Segment {
  pub readonly piece: Size,
  pub readonly start: Joint,
  pub readonly end: Joint,
  pub readonly length: Fixed,
  pub readonly sweep: Sweep,
  series: Series,
}
  claim @series.adds_up_between(@start.position, @end.position)
  claim @start.station < @end.station and is_length_of(@length, @end.station - @start.station)
  claim @start.is_sound() and @end.is_sound()
  claim @start.position.is_on_grid() and @end.position.is_within(250_170_000)
  claim @length >= 0 and @length.is_within(4_096) and @sweep.is_gentle()
  claim @end.heading == wrap_angle(@start.heading + @sweep.turn_at(whole))

pub fn Segment.new(piece: Size, start: Joint, part: Part) -> Segment {
  proved require part.fits_series() and start.is_sound() and start.position.is_on_grid()
  proved require (start.station + part.length).units <= Int.max_value()
  claim never panics
  claim result.piece == piece and result.start == start
  claim result.end.station == start.station + part.length

  length = from_metres(part.length)
  series = Series.new(start.direction, part.sweep, length)
  end = Joint {
    station: start.station + part.length,
    position: start.position.plus(series.offset_at(whole)),
    direction: series.end_direction,
    heading: wrap_angle(start.heading + part.sweep.turn_at(whole)),
  }

  Segment { piece, start, end, length, sweep: part.sweep, series }
}

spec fn Segment.nanometres(self) -> Int { (@end.station - @start.station).units }

pub fn Segment.fraction_at(self, station: Metres) -> Fraction {
  proved require @start.station <= station <= @end.station
  claim never panics
  claim if station == @start.station { result == 0 }
  claim if station == @end.station { result == whole }

  // It's the station's share of the segment, rounded down.
  claim 0 <= (station - @start.station).units * whole - result * @nanometres() < @nanometres()

  ratio((station - @start.station).units, (@end.station - @start.station).units)
}

// The same for any station. One that's beyond the segment gives the nearer end.
pub fn Segment.fraction_near(self, station: Metres) -> Fraction {
  claim never panics
  claim result >= 0

  @fraction_at(station.clamp(@start.station, @end.station))
}

pub fn Segment.station_at(self, at: Fraction) -> Metres {
  proved require at >= 0
  claim never panics
  claim @start.station <= result <= @end.station

  // It's that share of the way along, to the nearest nanometre, unless that's all but a tie.
  claim is_near((result - @start.station).units * whole, at * @nanometres(), whole / 2 + (1 << 30))

  @start.station + to_metres(@length.scaled(at))
}

// The position, and the direction times the segment's length.
pub fn Segment.motion_at(self, at: Fraction) -> (Vector, Vector) {
  claim result.0 == @position_at(at)
  claim never panics
  claim result.0.is_near_grid() and result.1.is_within(max_velocity)

  (offset, velocity) = @series.motion_at(at)
  (@start.position.plus(offset), velocity)
}

pub fn Segment.side_of(self, at: Fraction, other: Vector) -> Side {
  proved require other.is_within(1_700_000_000)
  claim never panics

  (position, velocity) = @motion_at(at)
  proof dot_is_within(other.minus(position), velocity.left(), 2_000_000_000, max_velocity)
  leftward = other.minus(position).dot(velocity.left())
  if leftward.abs() < area(half_nanometre, @length) { return :in_line }
  if leftward > 0 { :left } else { :right }
}

pub fn Segment.pose_at(self, at: Fraction) -> Pose {
  claim never panics
  claim if at == 0 { result == @start.pose() }
  claim if at == whole { result == @end.pose() }

  Pose { point: @position_at(at).to_point(), heading: to_radians(@heading_at(at)) }
}

// The low and high limits of x and y, which make a rectangle that holds the whole curve.
pub fn Segment.extent(self) -> (Vector, Vector) {
  claim never panics
  claim result.0.is_near_grid() and result.1.is_near_grid()
  claim result.0.x <= @end.position.x <= result.1.x and result.0.y <= @end.position.y <= result.1.y

  (a, b) = (@start.position, @end.position)

  // A curve strays from its chord by at most an eighth of its greatest second derivative.
  bulge = @length.times(@sweep.fastest_rate()) / 8
  low = Vector { x: min(a.x, b.x) - bulge, y: min(a.y, b.y) - bulge }
  high = Vector { x: max(a.x, b.x) + bulge, y: max(a.y, b.y) + bulge }
  (low, high)
}

pub fn Segment.outline(self) -> Rectangle {
  claim never panics
  claim result.holds(@extent().0) and result.holds(@extent().1)

  (low, high) = @extent()
  Rectangle.around(low, high)
}

pub fn Segment.is_on_grid(self) -> Bool {
  claim never panics
  claim if result { @end.position.is_on_grid() }

  (low, high) = @extent()
  low.to_point().is_on_grid() and high.to_point().is_on_grid()
}

pub fn Segment.position_at(self, at: Fraction) -> Vector {
  claim never panics
  claim result.is_within(250_170_000)

  // The curve meets its joints to the last bit.
  claim if at == 0 { result == @start.position }
  claim if at == whole { result == @end.position }

  @start.position.plus(@series.offset_at(at))
}

fn Segment.heading_at(self, at: Fraction) -> Fixed {
  wrap_angle(@start.heading + @sweep.turn_at(at))
}

// Whether the segments run without a gap from station 0 to this one.
pub spec fn covers(segments: [Segment], length: Metres) -> Bool {
  segments.size > 0
    and segments[0].start.station == 0
    and segments[segments.size - 1].end.station == length
    and every i in 1..segments.size { segments[i].start == segments[i - 1].end }
}

pub spec fn reaches(segments: [Segment], station: Metres) -> Bool {
  covers(segments, segments[segments.size - 1].end.station)
    and 0 <= station <= segments[segments.size - 1].end.station
}

// At a joint, it's the segment that starts there, if one does.
pub fn segment_at(segments: [Segment], station: Metres) -> read Segment {
  proved require reaches(segments, station)
  claim never panics
  claim result.start.station <= station <= result.end.station

  segments[segments.partition_point(each => each.start.station <= station) - 1]
}
