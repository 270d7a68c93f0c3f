// A piece of road as its plans give it, and how it's split so that its series converge quickly.

import ./fixed { Fixed }
import ./series { Sweep }
import ./sizes { factor_is_within, is_near, product_is_within }
import ./units { Metres, from_metres, reciprocal }

// On a tighter curve, the smallest step along the road would turn it by more than a microradian.
pub const min_radius: Metres = 0.001

// The most that a piece's length can be, as a multiple of its tightest radius. That many radians is
// about as much as a Radians can hold.
pub const max_turn = 9_000

// A series' rounding errors grow with its length. Up to this, they stay below an Area's last bit.
const max_part_length: Metres = 4_096

// Which way a road is turning at some point, and with what radius.
pub type Bend = straight | left(Metres) | right(Metres)

// The curvature changes steadily with distance, from the first bend to the second.
pub data Piece { length: Metres, start: Bend, end: Bend }

// A part of a piece that one series can cover.
pub data Part { length: Metres, sweep: Sweep }

pub spec fn Part.fits_series(self) -> Bool { 0 < @length <= 4_096 and @sweep.is_gentle() }

pub fn Piece.straight(length: Metres) -> Piece {
  Piece { length, start: :straight, end: :straight }
}

pub fn Piece.arc(length: Metres, bend: Bend) -> Piece { Piece { length, start: bend, end: bend } }

pub fn Piece.spiral(length: Metres, start: Bend, end: Bend) -> Piece {
  Piece { length, start, end }
}

// The limits on a curve as README.md gives them, for claims.
pub spec fn fits_format(piece: Piece) -> Bool {
  bend_fits(piece.start, piece.length) and bend_fits(piece.end, piece.length)
}

spec fn bend_fits(bend: Bend, length: Metres) -> Bool {
  if bend is :left(radius) | :right(radius) {
    radius >= 0.001 and length.units <= radius.units * 9_000
  } else {
    true
  }
}

// A piece's length over its least radius, rounded down, as README.md gives it, for claims.
pub spec fn exact_winding(piece: Piece) -> Int {
  claim result >= 0

  max(winding_at(piece.start, piece.length), winding_at(piece.end, piece.length))
}

spec fn winding_at(bend: Bend, length: Metres) -> Int {
  if bend is :left(radius) | :right(radius) and radius > 0 and length > 0 {
    length.units / radius.units
  } else {
    0
  }
}

// Curvature changes steadily, so a piece is tightest at one of its ends. A straight has no radius.
pub fn least_radius(piece: Piece) -> Metres? {
  match (piece.start, piece.end) {
    (:straight, :straight) => none
    (:straight, :left(radius) | :right(radius)) => radius
    (:left(radius) | :right(radius), :straight) => radius
    (:left(first) | :right(first), :left(last) | :right(last)) => min(first, last)
  }
}

pub fn is_too_tight(piece: Piece) -> Bool {
  claim result == not fits_format(piece)

  radius = least_radius(piece) else return false
  radius < min_radius or piece.length.units > i128(radius.units) * max_turn
}

// How many whole times its least radius goes into its length.
pub fn winding(piece: Piece) -> Int {
  proved require piece.length > 0 and fits_format(piece)
  claim never panics
  claim result == exact_winding(piece) and result <= max_turn

  radius = least_radius(piece) else return 0
  piece.length.units / radius.units
}

// Walks along a piece, and halves its stride whenever the next part would converge slowly. That
// can't go on forever, since a part that's a nanometre long turns by a microradian at most.
pub type Parts { pub readonly piece: Piece, pub readonly done: Metres, stride: Metres }
  claim 0 <= @done <= @piece.length and @stride > 0 and fits_format(@piece)

pub fn split(piece: Piece) -> Parts {
  require piece.length > 0, not is_too_tight(piece)

  Parts { piece, done: 0, stride: piece.length }
}

pub Parts is Iterator {
  fn next(edit self) -> Part? {
    claim never panics

    // The parts add up to the piece.
    claim @piece == old @piece
    claim if result is some(found) {
      found.fits_series() and @done == old @done + found.length
    } else {
      @done == old @done and @done == @piece.length
    }

    while @done < @piece.length {
      decreases @stride.units

      if part_at(@piece, @done, min(@stride, @piece.length - @done)) is some(found) {
        @done += found.length
        return found
      }

      @stride = @stride.div(2, :up)
    }

    none
  }
}

// Returns none if one series can't cover this much.
fn part_at(piece: Piece, from: Metres, length: Metres) -> Part? {
  proved require fits_format(piece) and 0 <= from < from + length <= piece.length
  claim if length == 0.000000001 { result is not none }
  claim never panics
  claim if result is some(found) { found.length == length and found.fits_series() }

  if length > max_part_length { return none }

  sweep = Sweep {
    start_rate: rate_over(length, curvature_at(piece, from)),
    end_rate: rate_over(length, curvature_at(piece, from + length)),
  }

  if sweep.converges_quickly() { Part { length, sweep } } else { none }
}

fn rate_over(length: Metres, per_metre: Fixed) -> Fixed {
  proved require 0 < length <= max_part_length and per_metre.is_within(3_001)
  claim if length == 0.000000001 { is_near(result.steps(), 0, 1 << 80) }
  claim never panics
  claim result.is_within(3_001 * 4_096)

  metres = from_metres(length)
  proof product_is_within(per_metre.steps(), metres.steps(), 3_001 << 96, metres.steps())
  per_metre.times(metres)
}

pub fn curvature_at(piece: Piece, distance: Metres) -> Fixed {
  proved require fits_format(piece) and 0 <= distance <= piece.length and piece.length > 0
  claim never panics
  claim result.is_within(3_001)

  change = i128(curvature(piece.end) - curvature(piece.start))
  curvature(piece.start) + Fixed(share_of_change(change, distance.units, piece.length.units))
}

fn share_of_change(change: i128, distance: Int, length: Int) -> i128 {
  proved require Fixed(change).is_within(2_000) and 0 <= distance <= length and length > 0
  claim never panics
  claim Fixed(result).is_within(2_001)

  proof product_is_within(change, distance, 2_000 << 96, length)
  share = change.mul_div(distance, length, :half_even)
  prove share is not none by { cases change < 0 }
  so_far = share else panic("the distance is within the piece")
  proof factor_is_within(length, so_far, 2_001 << 96)
  so_far
}

fn curvature(bend: Bend) -> Fixed {
  proved require bend_fits(bend, 0)
  claim never panics
  claim result.is_within(1_000)

  match bend {
    :straight => 0
    :left(radius) => reciprocal(radius)
    :right(radius) => -reciprocal(radius)
  }
}
