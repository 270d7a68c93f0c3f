// How a road's curvature varies along it.

import ./fixed { Fixed }
import ./piece { Piece, curvature_at, fits_format }
import ./units { Metres }

// The least and the greatest curvature on some part of a road. Left is positive.
pub data Curvatures { low: Fixed, high: Fixed }

pub spec fn Curvatures.are_sound(self) -> Bool {
  @low <= @high and @low.is_within(3_001) and @high.is_within(3_001)
}

fn Curvatures.union(self, other: Curvatures) -> Curvatures {
  Curvatures { low: min(@low, other.low), high: max(@high, other.high) }
}

// A piece, and where it lies. Its curvatures are kept because they're slow to work out.
pub type Stage { piece: Piece, start: Metres, end: Metres, curvatures: Curvatures }
  claim fits_format(@piece) and 0 <= @start < @end and @end == @start + @piece.length
  claim @curvatures.are_sound()

pub fn Stage.new(piece: Piece, start: Metres, end: Metres) -> Stage {
  proved require fits_format(piece) and 0 <= start < end and end == start + piece.length
  claim never panics

  Stage { piece, start, end, curvatures: curvatures_on(piece, 0, piece.length) }
}

// The stages are a whole road's, in order.
pub fn curvatures_between(stages: [Stage], from: Metres, to: Metres) -> Curvatures {
  proved require stages.size > 0
  claim never panics
  claim terminates
  claim result.are_sound()

  first = stages[..stages.size - 1].partition_point(stage => stage.end <= from)
  var found = stages[first].between(from, to)
  for stage in stages[first + 1..] {
    if stage.start >= to { break }
    found = found.union(stage.between(from, to))
  }

  found
}

fn Stage.between(self, from: Metres, to: Metres) -> Curvatures {
  claim never panics
  claim result.are_sound()

  if from <= @start and @end <= to { return @curvatures }
  curvatures_on(@piece, from.clamp(@start, @end) - @start, to.clamp(@start, @end) - @start)
}

// Curvature changes steadily along a piece, so it's least and greatest at the ends of any part.
fn curvatures_on(piece: Piece, from: Metres, to: Metres) -> Curvatures {
  proved require fits_format(piece) and piece.length > 0
  proved require 0 <= from <= piece.length and 0 <= to <= piece.length
  claim never panics
  claim result.are_sound()

  (a, b) = (curvature_at(piece, from), curvature_at(piece, to))
  Curvatures { low: min(a, b), high: max(a, b) }
}
