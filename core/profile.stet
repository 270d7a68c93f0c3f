// How a road's curvature varies along it, and how much of that a load feels.

import ./fixed { Fixed }
import ./piece { Piece, curvature_at, fits_format }
import ./units { Metres }

// The least and the greatest curvature on some part of a road. Left is positive.
data Curvatures { low: Fixed, high: Fixed }

spec fn Curvatures.are_sound(self) -> Bool {
  @low <= @high and @low.is_within(3_001) and @high.is_within(3_001)
}

fn Curvatures.union(self, other: Curvatures) -> Curvatures {
  Curvatures { low: min(@low, other.low), high: max(@high, other.high) }
}

fn Curvatures.bending(self) -> Bending {
  Bending { tightest: max(@high, -@low), spread: @high - @low }
}

// A piece, and where it lies. Its curvatures are kept because they're slow to work out.
pub type Stage { piece: Piece, start: Metres, end: Metres, curvatures: Curvatures }
  claim fits_format(@piece) and 0 <= @start < @end and @end == @start + @piece.length
  claim @curvatures.are_sound()

pub fn Stage.new(piece: Piece, start: Metres, end: Metres) -> Stage {
  proved require fits_format(piece) and 0 <= start < end and end == start + piece.length
  claim never panics

  Stage { piece, start, end, curvatures: curvatures_along(piece, 0, piece.length) }
}

// The road between two stations.
pub data Track { from: Metres, to: Metres }

// The curvature that a load feels: how great it can be, and how much it can vary.
pub data Bending { tightest: Fixed, spread: Fixed }

pub spec fn Bending.is_sound(self) -> Bool {
  @tightest >= 0 and @tightest.is_within(3_001) and @spread >= 0 and @spread.is_within(6_002)
}

// What a load feels while its bogies cover these tracks. The stages are a whole road's, in order.
//
// A piece that's very short hardly turns the load, however tight it is. So the longest piece's
// curvature is taken as usual, and the others count by how far they turn the road beyond that.
// ACCURACY.md shows that this can stand in for the whole range of curvature under the load.
pub fn bending_under(stages: [Stage], rear: Track, front: Track, spacing: Metres) -> Bending {
  proved require stages.size > 0 and spacing > 0 and rear.from >= 0 and 0 <= front.from <= front.to
  claim never panics
  claim terminates
  claim result.is_sound()

  (under, travel) = (Track { from: rear.from, to: front.to }, front.to - front.from)
  passed = stages_on(stages, under)
  plain = curvatures_of(passed, under).bending()

  // Without a kink, the rest would gain little, and slow an ordinary survey.
  if travel == 0 or not has_kink(passed) { return plain }

  longest = passed.max_by(stage => stage.length_on(under)) else panic("there's at least one")
  usual = longest.curvatures_on(under)
  crossed = excess_turn(passed, rear, usual) + excess_turn(passed, front, usual)

  // Each division may lose a step.
  steps = excess_turn(passed, under, usual) * 2 / spacing.units + crossed * 2 / travel.units + 2
  if steps > plain.spread.coarse_steps() { return plain }

  extra = Fixed.from_coarse_steps(Int(steps))
  Bending {
    tightest: min(plain.tightest, usual.bending().tightest + extra),
    spread: min(plain.spread, usual.bending().spread + extra),
  }
}

// Whether there are several pieces, and one is under an eighth as long as another.
fn has_kink(stages: [Stage]) -> Bool {
  if stages.size < 3 { return false }

  var shortest = stages[0].piece.length, longest = shortest
  for stage in stages {
    (shortest, longest) = (min(shortest, stage.piece.length), max(longest, stage.piece.length))
  }

  shortest < longest.div(8, :down)
}

// The stages that a track lies on.
fn stages_on(stages: [Stage], track: Track) -> [Stage] {
  proved require stages.size > 0
  claim never panics
  claim terminates
  claim result.size > 0

  first = stages[..stages.size - 1].partition_point(stage => stage.end <= track.from)
  more = stages[first + 1..].partition_point(stage => stage.start < track.to)
  stages[first..=first + more]
}

fn curvatures_of(stages: [Stage], track: Track) -> Curvatures {
  proved require stages.size > 0
  claim never panics
  claim terminates
  claim result.are_sound()

  var found = stages[0].curvatures_on(track)
  for stage in stages[1..] { found = found.union(stage.curvatures_on(track)) }
  found
}

// No less than the integral, along a track, of how far the curvature is outside the usual range.
// It's in coarse steps of curvature times nanometres.
fn excess_turn(stages: [Stage], track: Track, usual: Curvatures) -> i128 {
  proved require stages.size > 0 and track.from >= 0 and usual.are_sound()
  claim never panics
  claim terminates
  claim 0 <= result <= 1 << 110

  var turn: i128 = 0, done = track.from
  for stage in stages_on(stages, track) {
    invariant done >= 0 and 0 <= turn <= done.units * (1 << 47)

    Curvatures { low, high } = stage.curvatures_on(track)
    excess = max(high - usual.high, usual.low - low)
    end = max(min(stage.end, track.to), done)
    if excess > 0 { turn += i128(excess.coarse_steps() + 1) * (end - done).units }
    done = end
  }

  turn
}

fn Stage.length_on(self, track: Track) -> Metres {
  track.to.clamp(@start, @end) - track.from.clamp(@start, @end)
}

fn Stage.curvatures_on(self, track: Track) -> Curvatures {
  claim never panics
  claim result.are_sound()

  Track { from, to } = track
  if from <= @start and @end <= to { return @curvatures }
  if @curvatures.low == @curvatures.high { return @curvatures }
  curvatures_along(@piece, from.clamp(@start, @end) - @start, to.clamp(@start, @end) - @start)
}

// Curvature changes steadily along a piece, so it's least and greatest at the ends of any part.
fn curvatures_along(piece: Piece, from: Metres, to: Metres) -> Curvatures {
  proved require fits_format(piece) and piece.length > 0
  proved require 0 <= from <= piece.length and 0 <= to <= piece.length
  claim never panics
  claim result.are_sound()

  (a, b) = (curvature_at(piece, from), curvature_at(piece, to))
  Curvatures { low: min(a, b), high: max(a, b) }
}
