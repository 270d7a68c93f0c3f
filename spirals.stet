// Roads made of straights, arcs and clothoid spirals, and how close they come to poles and walls.
//
// Everything is worked out in 128-bit integers, so an answer is the same on every machine.

pub module

part runs, entries, proofs/layout, proofs/ties

import ./core/body { Body }
import ./core/bounds { Tree }
import ./core/course { Course }
import ./core/fixed
import ./core/load as loads
import ./core/passage
import ./core/piece as plans
import ./core/profile { Stage }
import ./core/search
import ./core/segment as laid { Joint, Segment }
import ./core/series
import ./core/target as targets { Target }
import ./core/units

// A length or a coordinate, as an exact decimal with nine places.
pub type Metres = units.Metres

// An angle, as an exact decimal with fifteen places.
pub type Radians = units.Radians

pub type Point = units.Point
pub type Pose = laid.Pose
pub type Side = laid.Side
pub type Bend = plans.Bend
pub type Piece = plans.Piece
pub type Obstacle = targets.Obstacle

pub const max_coordinate: Metres = units.max_coordinate
pub const min_radius: Metres = plans.min_radius
pub const max_turn = plans.max_turn
pub const max_terms = series.max_terms

// The most that a road's windings can add up to, which limits its memory. A piece's winding is its
// length over its least radius, rounded down.
pub const max_winding = 100_000

// Why a road can't be built. Each number is the index of a piece.
pub type Refusal =
  | no_pieces
  | no_length(Size)
  | too_tight(Size)
  | too_long(Size)
  | winds_too_much(Size)
  | leaves_grid(Size)

Refusal is Shown {
  fn text(self) -> Text {
    match self {
      :no_pieces => "a road needs at least one piece"
      :no_length(index) => "piece {index} needs a length above zero"
      :too_tight(index) => "piece {index} is too tight: a radius has to be at least "
        + "{brief(min_radius)} m, and at least 1/{max_turn} of the piece's length"
      :too_long(index) => "piece {index} makes the road's length too great to hold"
      :winds_too_much(index) => "piece {index} makes the road wind too much: the pieces' lengths, "
        + "each divided by its least radius, can add up to {max_winding} at most"
      :leaves_grid(index) => "piece {index} reaches the grid's edge, at {brief(max_coordinate)} m"
    }
  }
}

fn brief(length: Metres) -> Text { length.text().without_trailing_zeros() }

// Where a piece lies. A station is a distance along the road from its start.
pub data Span { start_station: Metres, end_station: Metres, start: Pose, end: Pose }

// Where a road comes closest to an obstacle. The distance is from `pose` to `obstacle_point`.
// The error bound covers the distance, but not how far along the road the true closest place is.
pub data Nearest {
  piece: Size,
  station: Metres,
  pose: Pose,
  obstacle_point: Point,
  distance: Metres,
  side: Side,
}

pub data Clearance { is_clear: Bool, nearest: Nearest }

// Why a question can't be answered.
pub type QueryError = off_grid(Point) | no_such_piece(Int) | negative_margin

QueryError is Shown {
  fn text(self) -> Text {
    match self {
      :off_grid(point) => "({brief(point.x)}, {brief(point.y)}) is beyond the grid's edge, "
        + "at {brief(max_coordinate)} m"
      :no_such_piece(index) => "the road has no piece {index}"
      :negative_margin => "a margin can't be negative"
    }
  }
}

pub type Road {
  // There's one for each piece.
  pub readonly spans: List<Span>,
  pub readonly length: Metres,

  // Neither the position at a station nor a distance is further than this from the true one. It's
  // 2 nm, unless the road is absurdly long. It covers the arithmetic, and not the survey.
  pub readonly error_bound: Metres,
  pieces: List<Piece>,
  segments: List<Segment>,
  tree: Tree,

  // The segments of piece n are those in firsts[n]..firsts[n + 1].
  firsts: ProofOnly<List<Size>>,
}
  claim @error_bound >= 0.000000002
  claim just_covers_drift(@error_bound, @length, @segments.size)

  // There are no gaps, either in what callers see or in the 128-bit numbers beneath.
  claim every i in 1..@spans.size {
    @spans[i].start == @spans[i - 1].end and @spans[i].start_station == @spans[i - 1].end_station
  }

  claim is_unbroken(@segments)

  // The spans cover the whole length, and each is just what its own segments cover.
  claim @spans.size > 0 and @spans[0].start_station == 0
  claim @spans[@spans.size - 1].end_station == @length
  claim are_shared_out(@segments, @spans, @firsts)
  claim search.has_outlines(@tree, @segments)

  // It keeps the pieces that it was laid from.
  claim @pieces.size == @spans.size
  claim every i, piece in @pieces {
    plans.fits_format(piece) and @spans[i].end_station == @spans[i].start_station + piece.length
  }

// ACCURACY.md puts the drift of n segments over L metres under (n + 1) (L + 1) 2^-82 m. The bound
// is the next whole nanometre above that, and one more for the answer itself.
spec fn just_covers_drift(bound: Metres, length: Metres, segment_count: Int) -> Bool {
  drift = (segment_count + 1) * (length + 1).units
  (bound.units - 2) * (1 << 82) <= drift < (bound.units - 1) * (1 << 82)
}

// In nanometres.
spec fn total_length(pieces: [Piece]) -> Int { pieces.sum(piece => piece.length.units) }

spec fn total_winding(pieces: [Piece]) -> Int { pieces.sum(piece => plans.exact_winding(piece)) }

// Whether it's the first piece that takes the sum of the windings past the limit.
spec fn passes_winding_limit(pieces: [Piece], index: Size) -> Bool {
  index < pieces.size
    and total_winding(pieces[..index]) <= 100_000 < total_winding(pieces[..=index])
}

// Whether no piece is of no length or too tight, and the road's length can be held.
spec fn are_well_formed(pieces: [Piece]) -> Bool {
  total_length(pieces) <= Int.max_value()
    and every piece in pieces { piece.length > 0 and plans.fits_format(piece) }
}

// Lays the pieces end to end. Each sets off with the position and heading that the last ended on.
pub fn Road.new(start: Pose, pieces: [Piece]) -> Road fails Refusal {
  claim never panics
  claim terminates
  claim if succeeds { result.spans.size == pieces.size and result.pieces == pieces }
  claim if succeeds { result.spans[0].start == start.wrapped() }
  claim if succeeds {
    every i, span in result.spans { span.end_station == span.start_station + pieces[i].length }
  }

  claim if succeeds {
    every piece in pieces { piece.length > 0 and plans.fits_format(piece) }
  }

  claim if fails :too_tight(index) { index < pieces.size and not plans.fits_format(pieces[index]) }
  claim if fails :no_pieces { pieces.is_empty() }
  claim if fails :no_length(index) { index < pieces.size and pieces[index].length <= 0 }
  claim if fails :too_long(index) {
    index < pieces.size and total_length(pieces[..=index]) > Int.max_value()
  }

  claim if fails :winds_too_much(index) { passes_winding_limit(pieces, index) }
  claim (fails :winds_too_much(_)) == (are_well_formed(pieces) and total_winding(pieces) > 100_000)
  claim if fails :leaves_grid(index) { index < pieces.size }

  // A road's memory goes on its segments, and not one is made for a road that winds too much.
  claim before Segment.new(_, _, _) { total_winding(pieces) <= 100_000 }

  check_pieces(pieces)
  check_winding(pieces)
  if not start.point.is_on_grid() { fail :leaves_grid(0) }

  var spans = List<Span>(), segments = List<Segment>(), joint = Joint.first(start)
  spec var firsts: List<Size> = [0]
  for index, piece in pieces {
    invariant spans.size == index and are_shared_out(segments, spans, firsts)
    invariant joint.station.units == total_length(pieces[..index])
    invariant if index == 0 {
      joint.pose() == start.wrapped()
    } else {
      spans[0].start_station == 0 and spans[0].start == start.wrapped()
    }

    prove total_length(pieces[..index + 1]) == (joint.station + piece.length).units
    spec earlier = segments
    end = lay(index, piece, joint, edit segments)
    span = Span {
      start_station: joint.station,
      end_station: end.station,
      start: joint.pose(),
      end: end.pose(),
    }

    proof one_more_span(earlier, segments, spans, firsts, span, joint, end)
    spans.push(span)
    joint = end
    spec firsts = firsts + [segments.size]
  }

  tree = Tree.new(segments.map(segment => segment.outline()))
  error_bound = error_bound_of(joint.station, segments.size)
  Road {
    spans,
    length: joint.station,
    error_bound,
    pieces,
    segments,
    tree,
    firsts: proof_only(firsts),
  }
}

// The position and heading at a station, or none if that's beyond either end of the road. The
// heading is from -pi to pi.
pub fn Road.pose_at(self, station: Metres) -> Pose? {
  claim never panics
  claim terminates
  claim (result is not none) == (0 <= station <= @length)

  // At a joint, it's exactly the pose that the spans on both sides give.
  claim every span in @spans {
    (if station == span.start_station { result == span.start })
      and (if station == span.end_station { result == span.end })
  }

  // It sums the series that covers the station.
  claim every segment in @segments {
    if segment.start.station <= station < segment.end.station {
      result == segment.pose_at(segment.fraction_at(station))
    }
  }

  proof stations_rise(@segments)
  proof stations_are_on_road(self)
  if not (0 <= station <= @length) { return none }

  index = @segments.partition_point(each => each.start.station <= station) - 1
  proof joints_agree(self, index, station)
  segment = @segments[index]
  segment.pose_at(segment.fraction_at(station))
}

// The closest approach of the whole road. If several places tie, it's always the same one of them.
pub fn Road.nearest(self, obstacle: Obstacle) -> Nearest fails QueryError {
  claim never panics
  claim terminates
  claim succeeds == obstacle.is_on_grid()
  claim if fails { fails :off_grid(point) and point == obstacle.stray_end() }
  claim if succeeds { @has_place(result) and @has_measured(obstacle, result) }
  claim if succeeds {
    @has_none_nearer(0, @segments.size, obstacle, result.distance)
  }

  @nearest_among(0, @segments.size, obstacle)
}

// The closest approach of one piece, even if another comes closer.
pub fn Road.nearest_on(self, piece: Int, obstacle: Obstacle) -> Nearest fails QueryError {
  claim never panics
  claim terminates
  claim if not (0 <= piece < @spans.size) {
    fails :no_such_piece(named) and named == piece
  } else if not obstacle.is_on_grid() {
    fails :off_grid(point) and point == obstacle.stray_end()
  } else {
    succeeds
  }

  claim if succeeds {
    result.piece == piece and @has_place(result) and @has_measured(obstacle, result)
  }

  claim if succeeds {
    @has_none_nearer(@firsts[piece], @firsts[piece + 1], obstacle, result.distance)
  }

  if not (0 <= piece < @spans.size) { fail :no_such_piece(piece) }

  first = @segments.partition_point(segment => segment.piece < piece)
  end = @segments.partition_point(segment => segment.piece <= piece)
  prove first == @firsts[piece] and end == @firsts[piece + 1] by { firsts_rise(self) }
  @nearest_among(first, end, obstacle)
}

// Whether the whole road keeps more than a margin away from an obstacle. A case that's too close to
// call isn't clear.
pub fn Road.clearance(self, obstacle: Obstacle, margin: Metres) -> Clearance fails QueryError {
  claim never panics
  claim terminates
  claim if margin < 0 {
    fails :negative_margin
  } else if not obstacle.is_on_grid() {
    fails :off_grid(point) and point == obstacle.stray_end()
  } else {
    succeeds
  }

  claim if succeeds { Road.nearest(self, obstacle) returned result.nearest }
  claim if succeeds {
    result.is_clear == (result.nearest.distance > margin + @error_bound)
  }

  // Wherever the truth lies within the error bound, a clear obstacle doesn't touch the load.
  claim if succeeds and result.is_clear {
    every truth: Metres {
      if truth >= result.nearest.distance - @error_bound { truth > margin and truth > 0 }
    }
  }

  // No part of the road is overlooked in calling an obstacle clear.
  claim if succeeds and result.is_clear {
    @keeps_away(0, @segments.size, obstacle, margin + @error_bound)
  }

  // A margin with a stray minus sign would clear everything, even a wall across the road.
  if margin < 0 { fail :negative_margin }

  nearest = @nearest(obstacle)
  Clearance { is_clear: nearest.distance - @error_bound > margin, nearest }
}

fn Road.nearest_among(self, first: Size, end: Size, obstacle: Obstacle) -> Nearest
    fails QueryError {
  proved require first < end <= @segments.size
  claim never panics
  claim succeeds == obstacle.is_on_grid()
  claim if fails { fails :off_grid(point) and point == obstacle.stray_end() }
  claim if succeeds {
    @has_place(result)
      and @has_measured(obstacle, result)
      and any i in first..end { @segments[i].piece == result.piece }
  }

  claim if succeeds {
    result.distance >= 0 and @has_none_nearer(first, end, obstacle, result.distance)
  }

  (from, to) = obstacle.ends()
  if not from.is_on_grid() { fail :off_grid(from) }
  if not to.is_on_grid() { fail :off_grid(to) }

  target = Target.new(obstacle)
  closest = search.closest(@segments, @tree, first, end, target)
  segment = @segments[closest.segment]
  proof lies_in_its_span(self, closest.segment)
  obstacle_point = target.nearest_to(segment.position_at(closest.at))
  root = closest.squared_distance.root()
  distance = units.to_metres(root)
  prove every less: Metres {
    if 0 < less < distance { @keeps_away(first, end, obstacle, less) }
  } by {
    nanometre_covers_ties(closest, root.steps() >> 62, less)
  }

  Nearest {
    piece: segment.piece,
    station: segment.station_at(closest.at),
    pose: segment.pose_at(closest.at),
    obstacle_point: obstacle_point.to_point(),
    distance,
    side: segment.side_of(closest.at, obstacle_point),
  }
}

// Whether the search's bounds put every place on the segments in first..end this far from an
// obstacle, or further.
spec fn Road.keeps_away(self, first: Int, end: Int, obstacle: Obstacle, distance: Metres) -> Bool {
  opaque
  obstacle.is_on_grid() and 0 <= first and end <= @segments.size and every i in first..end {
    search.is_ruled_out(@segments[i], Target.new(obstacle), square_of(distance))
  }
}

// The same, for every distance that's even a nanometre less than this one.
spec fn Road.has_none_nearer(
  self,
  first: Int,
  end: Int,
  obstacle: Obstacle,
  distance: Metres,
) -> Bool {
  every less: Metres {
    if 0 < less < distance { @keeps_away(first, end, obstacle, less) }
  }
}

// In an Area's steps, rounded up.
spec fn square_of(distance: Metres) -> Int {
  opaque
  distance.units * distance.units * (1 << 68) / 1_000_000_000_000_000_000 + 1
}

// Whether its station is on the piece that it names.
spec fn Road.has_place(self, nearest: Nearest) -> Bool {
  @spans.get(nearest.piece) is some(span)
    and span.start_station <= nearest.station <= span.end_station
}

// Whether its piece, station, pose and distance are all those of one place on the road.
spec fn Road.has_measured(self, obstacle: Obstacle, nearest: Nearest) -> Bool {
  opaque
  any place: search.Closest { @is_measured_at(place, obstacle, nearest) }
}

spec fn Road.is_measured_at(
  self,
  place: search.Closest,
  obstacle: Obstacle,
  nearest: Nearest,
) -> Bool {
  obstacle.is_on_grid()
    and place.is_in_range()
    and @segments.get(place.segment) is some(segment)
    and place.is_on(segment, Target.new(obstacle))
    and nearest.piece == segment.piece
    and nearest.station == segment.station_at(place.at)
    and nearest.pose == segment.pose_at(place.at)
    and nearest.distance == units.to_metres(place.squared_distance.root())
}

fn check_pieces(pieces: [Piece]) fails Refusal {
  claim never panics
  claim if succeeds {
    every count in 0..=pieces.size { total_length(pieces[..count]) <= Int.max_value() }
  }

  claim if succeeds {
    pieces.size > 0 and every piece in pieces { piece.length > 0 and plans.fits_format(piece) }
  }

  claim if fails :too_tight(index) { index < pieces.size and not plans.fits_format(pieces[index]) }
  claim if fails :no_pieces { pieces.is_empty() }
  claim if fails :no_length(index) { index < pieces.size and pieces[index].length <= 0 }
  claim if fails :too_long(index) {
    index < pieces.size and total_length(pieces[..=index]) > Int.max_value()
  }

  if pieces.is_empty() { fail :no_pieces }

  var length: Metres = 0
  for index, piece in pieces {
    if piece.length <= 0 { fail :no_length(index) }
    if plans.is_too_tight(piece) { fail :too_tight(index) }
    length = length.checked_add(piece.length) else fail :too_long(index)
  }
}

fn check_winding(pieces: [Piece]) fails Refusal {
  proved require every piece in pieces { piece.length > 0 and plans.fits_format(piece) }
  claim never panics
  claim succeeds == (total_winding(pieces) <= 100_000)
  claim if fails {
    fails :winds_too_much(index) and passes_winding_limit(pieces, index)
  }

  var winding = 0
  for index, piece in pieces {
    winding += plans.winding(piece)
    if winding > max_winding { fail :winds_too_much(index) }
  }
}

// Adds a piece's segments, and returns where it ends.
fn lay(index: Size, piece: Piece, start: Joint, edit segments: List<Segment>) -> Joint
    fails Refusal {
  proved require leads_to(segments, start)
  proved require piece.length > 0 and plans.fits_format(piece)
  proved require (start.station + piece.length).units <= Int.max_value()
  claim never panics
  claim if fails { fails :leaves_grid(named) and named == index }
  claim if succeeds { leads_to(segments, result) }
  claim if succeeds { result.station == start.station + piece.length }
  claim if succeeds { extends(segments, old segments, index, start, result) }

  var joint = start
  for shape in plans.split(piece) {
    // Each segment starts on the joint that the last one ended on.
    invariant leads_to(segments, joint)
    invariant _rest.piece == piece and joint.station == start.station + _rest.done
    decreases (piece.length - joint.station + start.station).units

    segment = Segment.new(index, joint, shape)
    if not segment.is_on_grid() { fail :leaves_grid(index) }
    joint = segment.end
    segments.push(segment)
  }

  joint
}

fn error_bound_of(length: Metres, segment_count: Size) -> Metres {
  require length > 0
  claim just_covers_drift(result, length, segment_count)

  // Rounding an answer, and cutting a search short, cost under a nanometre together.
  rounding = units.nanometre

  // The first joint and each segment are off by under 2^-82 m, and under 2^-82 radians, which
  // swings the rest of the road. ACCURACY.md works these figures out.
  reach = i128(length.units) + Metres(1).units
  drift = Metres.units(Int((reach * (segment_count + 1)) >> 82) + 1)
  rounding + drift
}
