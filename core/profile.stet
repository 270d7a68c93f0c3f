// How a road's curvature varies along it, and how much of that a load feels.

import ./fixed { Fixed }
import ./piece { Piece, curvature_at, fits_format }
import ./units { Metres }

// The least and the greatest curvature on some part of a road. Left is positive.
data Curvatures { low: Fixed, high: Fixed }

spec fn Curvatures.are_sound(self) -> Bool {
  @low <= @high and @low.is_within(3_001) and @high.is_within(3_001)
}

fn Curvatures.union(self, other: Curvatures) -> Curvatures {
  Curvatures { low: min(@low, other.low), high: max(@high, other.high) }
}

fn Curvatures.bending(self) -> Bending {
  Bending { tightest: max(@high, -@low), spread: @high - @low }
}

// A piece, and where it lies. Its curvatures are kept because they're slow to work out.
pub type Stage { piece: Piece, start: Metres, end: Metres, curvatures: Curvatures }
  claim fits_format(@piece) and 0 <= @start < @end and @end == @start + @piece.length
  claim @curvatures.are_sound()

pub fn Stage.new(piece: Piece, start: Metres, end: Metres) -> Stage {
  proved require fits_format(piece) and 0 <= start < end and end == start + piece.length
  claim never panics

  Stage { piece, start, end, curvatures: curvatures_along(piece, 0, piece.length) }
}

// The road between two stations.
pub data Track { from: Metres, to: Metres }

// The curvature that a load feels: how great it can be, and how much it can vary. ACCURACY.md calls
// those K and D.
pub data Bending { tightest: Fixed, spread: Fixed }

pub spec fn Bending.is_sound(self) -> Bool {
  @tightest >= 0 and @tightest.is_within(3_001) and @spread >= 0 and @spread.is_within(6_002)
}

// What a load feels while its bogies cover these tracks. The stages are a whole road's, in order.
//
// The whole range of curvature under the load always gives true limits. Past a kink, which is a
// very short bend, there's a second way to get them, and each figure is the lesser of the two.
pub fn bending_under(stages: [Stage], rear: Track, front: Track, spacing: Metres) -> Bending {
  proved require stages.size > 0 and spacing > 0 and rear.from >= 0 and 0 <= front.from <= front.to
  claim never panics
  claim terminates
  claim result.is_sound()

  under = Track { from: rear.from, to: front.to }
  passed = stages_on(stages, under)
  by_range = curvatures_of(passed, under).bending()
  if may_have_kink(passed) and bending_by_turn(passed, rear, front, spacing) is some(by_turn) {
    Bending {
      tightest: min(by_range.tightest, by_turn.tightest),
      spread: min(by_range.spread, by_turn.spread),
    }
  } else {
    by_range
  }
}

// Whether the second way is worth its time, which would slow an ordinary survey. Both ways are true
// on any road, so these two figures are rules of thumb, and nothing in ACCURACY.md rests on them.
// - A kink interrupts the road, so it comes with a piece on each side. Two are just a joint.
// - Unless a piece is far shorter than the longest, counting it by its turn gains little. An eighth
//   leaves out most of an ordinary road's straights, spirals and arcs.
fn may_have_kink(stages: [Stage]) -> Bool {
  if stages.size < 3 { return false }

  var shortest = stages[0].piece.length, longest = shortest
  for stage in stages {
    (shortest, longest) = (min(shortest, stage.piece.length), max(longest, stage.piece.length))
  }

  shortest < longest.div(8, :down)
}

// A kink hardly turns the load, however tight it is. So the longest piece's curvature is taken as
// usual, and the others count by how far they turn the road beyond that. It adds the
// 2 S / B + 2 S' / h of ACCURACY.md's "Kinks", and returns none if that's too great to hold.
fn bending_by_turn(stages: [Stage], rear: Track, front: Track, spacing: Metres) -> Bending? {
  require stages.size > 0
  proved require spacing > 0 and rear.from >= 0 and 0 <= front.from <= front.to
  claim never panics
  claim terminates
  claim if result is some(bending) { bending.tightest >= 0 and bending.spread >= 0 }

  under = Track { from: rear.from, to: front.to }
  longest = stages.max_by(stage => stage.length_on(under)) else panic("there's at least one")
  usual = longest.curvatures_on(under)

  turn_under_load = excess_turn(stages, under, usual)                                    // S
  turn_at_bogies = excess_turn(stages, rear, usual) + excess_turn(stages, front, usual)  // S'
  from_load = try curvature_for(turn_under_load * 2, spacing)                            // 2 S / B
  from_bogies = try curvature_for(turn_at_bogies * 2, front.to - front.from)             // 2 S' / h

  Bending { tightest, spread } = usual.bending()
  Bending { tightest: tightest + from_load + from_bogies, spread: spread + from_load + from_bogies }
}

// How far a road turns, as a curvature in coarse steps times a length in nanometres.
type Turn = distinct i128

// No less than the curvature that makes a turn over this length, or none if that's too great to
// hold, as it is over no length.
fn curvature_for(turn: Turn, length: Metres) -> Fixed? {
  proved require 0 <= i128(turn) <= 1 << 112 and length >= 0
  claim never panics

  if length == 0 { return none }
  Fixed.from_coarse_steps(try Int.of(i128(turn) / length.units + 1))
}

// The stages that a track lies on.
fn stages_on(stages: [Stage], track: Track) -> [Stage] {
  proved require stages.size > 0
  claim never panics
  claim terminates
  claim result.size > 0

  first = stages[..stages.size - 1].partition_point(stage => stage.end <= track.from)
  more = stages[first + 1..].partition_point(stage => stage.start < track.to)
  stages[first..=first + more]
}

fn curvatures_of(stages: [Stage], track: Track) -> Curvatures {
  proved require stages.size > 0
  claim never panics
  claim terminates
  claim result.are_sound()

  var found = stages[0].curvatures_on(track)
  for stage in stages[1..] { found = found.union(stage.curvatures_on(track)) }
  found
}

// No less than the integral, along a track, of how far the curvature is outside the usual range.
fn excess_turn(stages: [Stage], track: Track, usual: Curvatures) -> Turn {
  proved require stages.size > 0 and track.from >= 0 and usual.are_sound()
  claim never panics
  claim terminates
  claim 0 <= i128(result) <= 1 << 110

  var turn: i128 = 0, done = track.from
  for stage in stages_on(stages, track) {
    invariant done >= 0 and 0 <= turn <= done.units * (1 << 47)

    Curvatures { low, high } = stage.curvatures_on(track)
    excess = max(high - usual.high, usual.low - low)
    end = max(min(stage.end, track.to), done)
    if excess > 0 { turn += i128(excess.coarse_steps() + 1) * (end - done).units }
    done = end
  }

  Turn(turn)
}

fn Stage.length_on(self, track: Track) -> Metres {
  track.to.clamp(@start, @end) - track.from.clamp(@start, @end)
}

fn Stage.curvatures_on(self, track: Track) -> Curvatures {
  claim never panics
  claim result.are_sound()

  Track { from, to } = track
  if from <= @start and @end <= to { return @curvatures }
  if @curvatures.low == @curvatures.high { return @curvatures }
  curvatures_along(@piece, from.clamp(@start, @end) - @start, to.clamp(@start, @end) - @start)
}

// Curvature changes steadily along a piece, so it's least and greatest at the ends of any part.
fn curvatures_along(piece: Piece, from: Metres, to: Metres) -> Curvatures {
  proved require fits_format(piece) and piece.length > 0
  proved require 0 <= from <= piece.length and 0 <= to <= piece.length
  claim never panics
  claim result.are_sound()

  (a, b) = (curvature_at(piece, from), curvature_at(piece, to))
  Curvatures { low: min(a, b), high: max(a, b) }
}
