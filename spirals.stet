// Roads made of straights, arcs and clothoid spirals, and how close they come to poles and walls.
//
// Everything is worked out in 128-bit integers, so an answer is the same on every machine.

pub module

part runs, entries
part inner/checking, inner/laying, inner/measuring, inner/error_bounds, inner/specs
part proofs/layout, proofs/ties

import ./core/body { Body }
import ./core/bounds { Tree }
import ./core/course { Course }
import ./core/fixed
import ./core/load
import ./core/passage
import ./core/piece { exact_winding, fits_format, is_too_tight, split, winding }
import ./core/profile { Stage }
import ./core/search
import ./core/segment { Joint, Segment, segment_at }
import ./core/series
import ./core/target { Target }
import ./core/units

// A length or a coordinate, as an exact decimal with nine places.
pub type Metres = units.Metres

// An angle, as an exact decimal with fifteen places.
pub type Radians = units.Radians

pub type Point = units.Point
pub type Pose = segment.Pose
pub type Side = segment.Side
pub type Bend = piece.Bend
pub type Piece = piece.Piece
pub type Obstacle = target.Obstacle

pub const max_coordinate: Metres = units.max_coordinate
pub const min_radius: Metres = piece.min_radius
pub const max_turn = piece.max_turn
pub const max_terms = series.max_terms

// The most that a road's windings can add up to, which limits its memory. A piece's winding is its
// length over its least radius, rounded down.
pub const max_winding = 100_000

// Why a road can't be built. Each number is the index of a piece.
pub type Refusal =
  | no_pieces
  | no_length(Size)
  | too_tight(Size)
  | too_long(Size)
  | winds_too_much(Size)
  | leaves_grid(Size)

Refusal is Shown {
  fn text(self) -> Text {
    match self {
      :no_pieces => "a road needs at least one piece"
      :no_length(index) => "piece {index} needs a length above zero"
      :too_tight(index) => "piece {index} is too tight: a radius has to be at least "
        + "{brief(min_radius)} m, and at least 1/{max_turn} of the piece's length"
      :too_long(index) => "piece {index} makes the road's length too great to hold"
      :winds_too_much(index) => "piece {index} makes the road wind too much: the pieces' lengths, "
        + "each divided by its least radius, can add up to {max_winding} at most"
      :leaves_grid(index) => "piece {index} reaches the grid's edge, at {brief(max_coordinate)} m"
    }
  }
}

fn brief(length: Metres) -> Text { length.text().without_trailing_zeros() }

// Where a piece lies. A station is a distance along the road from its start.
pub data Span { start_station: Metres, end_station: Metres, start: Pose, end: Pose }

// Where a road comes closest to an obstacle. The distance is from `pose` to `obstacle_point`.
// The error bound covers the distance, but not how far along the road the true closest place is.
pub data Nearest {
  piece: Size,
  station: Metres,
  pose: Pose,
  obstacle_point: Point,
  distance: Metres,
  side: Side,
}

pub data Clearance { is_clear: Bool, nearest: Nearest }

// Why a question can't be answered.
pub type QueryError = off_grid(Point) | no_such_piece(Int) | negative_margin

QueryError is Shown {
  fn text(self) -> Text {
    match self {
      :off_grid(point) => "({brief(point.x)}, {brief(point.y)}) is beyond the grid's edge, "
        + "at {brief(max_coordinate)} m"
      :no_such_piece(index) => "the road has no piece {index}"
      :negative_margin => "a margin can't be negative"
    }
  }
}

pub type Road {
  // There's one for each piece.
  pub readonly spans: List<Span>,
  pub readonly length: Metres,

  // Neither the position at a station nor a distance is further than this from the true one. It's
  // 2 nm, unless the road is absurdly long. It covers the arithmetic, and not the survey.
  pub readonly error_bound: Metres,
  pieces: List<Piece>,
  segments: List<Segment>,
  tree: Tree,

  // The segments of piece n are those in firsts[n]..firsts[n + 1].
  firsts: ProofOnly<List<Size>>,
}
  claim just_covers_drift(@error_bound, @length, @segments.size)

  // There are no gaps, either in what callers see or in the 128-bit numbers beneath.
  claim every i in 1..@spans.size {
    @spans[i].start == @spans[i - 1].end and @spans[i].start_station == @spans[i - 1].end_station
  }

  claim is_unbroken(@segments)

  // The spans cover the whole length, and each is just what its own segments cover.
  claim @spans.size > 0 and @spans[0].start_station == 0
  claim @spans[@spans.size - 1].end_station == @length
  claim are_shared_out(@segments, @spans, @firsts)
  claim search.has_outlines(@tree, @segments)

  // It keeps the pieces that it was laid from.
  claim @pieces.size == @spans.size
  claim every i, piece in @pieces {
    fits_format(piece) and @spans[i].end_station == @spans[i].start_station + piece.length
  }

// Lays the pieces end to end. Each sets off with the position and heading that the last ended on.
pub fn Road.new(start: Pose, pieces: [Piece]) -> Road fails Refusal {
  claim never panics
  claim terminates
  claim if succeeds { result.spans.size == pieces.size and result.pieces == pieces }
  claim if succeeds { result.spans[0].start == start.wrapped() }
  claim if succeeds {
    every i, span in result.spans { span.end_station == span.start_station + pieces[i].length }
  }

  claim if succeeds {
    every piece in pieces { piece.length > 0 and fits_format(piece) }
  }

  claim if fails :too_tight(index) { index < pieces.size and not fits_format(pieces[index]) }
  claim if fails :no_pieces { pieces.is_empty() }
  claim if fails :no_length(index) { index < pieces.size and pieces[index].length <= 0 }
  claim if fails :too_long(index) {
    index < pieces.size and total_length(pieces[..=index]) > Int.max_value()
  }

  claim if fails :winds_too_much(index) { passes_winding_limit(pieces, index) }
  claim (fails :winds_too_much(_)) == (are_well_formed(pieces) and total_winding(pieces) > 100_000)
  claim if fails :leaves_grid(index) { index < pieces.size }

  // A road's memory goes on its segments, and not one is made for a road that winds too much.
  claim before Segment.new(_, _, _) { total_winding(pieces) <= 100_000 }

  check_pieces(pieces)
  check_winding(pieces)
  lay_road(start, pieces)
}

// The position and heading at a station, or none if that's beyond either end of the road. The
// heading is from -pi to pi.
pub fn Road.pose_at(self, station: Metres) -> Pose? {
  claim never panics
  claim terminates
  claim (result is not none) == (0 <= station <= @length)

  // At a joint, it's exactly the pose that the spans on both sides give.
  claim every span in @spans {
    (if station == span.start_station { result == span.start })
      and (if station == span.end_station { result == span.end })
  }

  // It sums the series that covers the station.
  claim every segment in @segments {
    if segment.start.station <= station < segment.end.station {
      result == segment.pose_at(segment.fraction_at(station))
    }
  }

  proof stations_rise(@segments)
  proof stations_are_on_road(self)
  if not (0 <= station <= @length) { return none }

  segment = segment_at(@segments, station)
  proof joints_agree(self, segment, station)
  segment.pose_at(segment.fraction_at(station))
}

// The closest approach of the whole road. If several places tie, it's always the same one of them.
pub fn Road.nearest(self, obstacle: Obstacle) -> Nearest fails QueryError {
  claim never panics
  claim terminates
  claim succeeds == obstacle.is_on_grid()
  claim if fails { fails :off_grid(point) and point == obstacle.stray_end() }
  claim if succeeds { @has_place(result) and @has_measured(obstacle, result) }
  claim if succeeds {
    @has_none_nearer(0, @segments.size, obstacle, result.distance)
  }

  @nearest_among(0, @segments.size, obstacle)
}

// The closest approach of one piece, even if another comes closer.
pub fn Road.nearest_on(self, piece: Int, obstacle: Obstacle) -> Nearest fails QueryError {
  claim never panics
  claim terminates
  claim if not (0 <= piece < @spans.size) {
    fails :no_such_piece(named) and named == piece
  } else if not obstacle.is_on_grid() {
    fails :off_grid(point) and point == obstacle.stray_end()
  } else {
    succeeds
  }

  claim if succeeds {
    result.piece == piece and @has_place(result) and @has_measured(obstacle, result)
  }

  claim if succeeds {
    @has_none_nearer(@firsts[piece], @firsts[piece + 1], obstacle, result.distance)
  }

  if not (0 <= piece < @spans.size) { fail :no_such_piece(piece) }

  first = @segments.partition_point(segment => segment.piece < piece)
  end = @segments.partition_point(segment => segment.piece <= piece)
  prove first == @firsts[piece] and end == @firsts[piece + 1] by { firsts_rise(self) }
  @nearest_among(first, end, obstacle)
}

// Whether the whole road keeps more than a margin away from an obstacle. A case that's too close to
// call isn't clear.
pub fn Road.clearance(self, obstacle: Obstacle, margin: Metres) -> Clearance fails QueryError {
  claim never panics
  claim terminates
  claim if fault_in(obstacle, margin) is some(fault) { fails fault } else { succeeds }
  claim if succeeds { Road.nearest(self, obstacle) returned result.nearest }
  claim if succeeds {
    result.is_clear == (result.nearest.distance > margin + @error_bound)
  }

  // Wherever the truth lies within the error bound, a clear obstacle doesn't touch the load.
  claim if succeeds and result.is_clear {
    every truth: Metres {
      if truth >= result.nearest.distance - @error_bound { truth > margin and truth > 0 }
    }
  }

  // No part of the road is overlooked in calling an obstacle clear.
  claim if succeeds and result.is_clear {
    @keeps_away(0, @segments.size, obstacle, margin + @error_bound)
  }

  // A margin with a stray minus sign would clear everything, even a wall across the road.
  if margin < 0 { fail :negative_margin }

  nearest = @nearest(obstacle)
  Clearance { is_clear: nearest.distance - @error_bound > margin, nearest }
}
