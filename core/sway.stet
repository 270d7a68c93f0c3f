// Limits on how far a load's movement between two placings strays from a straight line at a steady
// speed. ACCURACY.md derives them.

import ./body { Shape }
import ./fixed { Fixed, one }
import ./profile { Bending }
import ./sizes { product_is_within }
import ./units { Metres, from_metres, reciprocal }
import ./vector { Vector }

// A longer stretch has to be halved first. That limits how many pieces are read for one stretch.
pub const max_length: Metres = 4_096

pub type Sway {
  // How far the front bogie travels.
  length: Fixed,

  // The length times the tightest curvature that the load feels.
  turn: Fixed,

  // The most that the axis's heading can stray from turning steadily. It's zero on an arc.
  pub readonly wobble: Fixed,
}
  claim @length >= 0 and @length.is_within(4_096)
  claim 0 <= @turn <= one / 2 and 0 <= @wobble <= one / 4

// Returns none if the road bends too much on the way for the limits to hold, or to be of any use.
pub fn Sway.new(travel: Metres, bending: Bending, spacing: Metres) -> Sway? {
  proved require 0 <= travel <= max_length and bending.is_sound() and 1 <= spacing <= 200
  claim never panics

  length = from_metres(travel)
  tightest = bending.tightest
  turn = product(tightest, length)
  if turn > one / 2 { return none }

  change = product(bending.spread, length)
  if change > one { return none }

  // This is ACCURACY.md's D h^2 / B. The bogies work against each other far less on a bend whose
  // radius is twice the spacing or more.
  base_wobble = product(product(change, length), reciprocal(spacing))
  is_wide_bend = product(tightest, from_metres(spacing)) <= one / 2
  wobble = if is_wide_bend { base_wobble / 2 } else { base_wobble * 3 }
  if wobble > one / 4 { return none }
  Sway { length, turn, wobble }
}

// For any point of the body, as someone on the ground sees it.
pub fn Sway.of_body(self, shape: Shape) -> Fixed {
  claim never panics
  claim result >= 0 and result.is_within(100_000_000)

  product(@turn, @length) / 8 + product(@wobble + product(@turn, @turn) / 4, shape.reach())
}

// For a point on the ground, as the driver sees it move from one place to another.
pub fn Sway.of_point(self, before: Vector, after: Vector, spacing: Metres) -> Fixed {
  proved require before.is_within(709_000_000) and after.is_within(709_000_000)
  proved require 1 <= spacing <= 200
  claim never panics
  claim result >= 0 and result.is_within(1_100_000_000)

  lever = before.x.abs() + before.y.abs() + @length + from_metres(spacing)
  moved = after.minus(before)
  part_of(lever, @wobble * 3 / 2)
    + part_of(moved.x.abs(), @turn / 3)
    + part_of(moved.y.abs(), @turn / 3)
}

fn product(a: Fixed, b: Fixed) -> Fixed {
  proved require a >= 0 and b >= 0 and a.is_within(8_192) and b.is_within(4_096)
  claim never panics
  claim result >= 0 and result.is_within(8_192 * 4_096)

  proof product_is_within(a.steps(), b.steps(), 8_192 << 96, 4_096 << 96)
  a.times(b)
}

fn part_of(length: Fixed, share: Fixed) -> Fixed {
  proved require length >= 0 and length.is_within(1_500_000_000) and 0 <= share <= one
  claim never panics
  claim 0 <= result.steps() <= 1_500_000_000 * share.steps()

  proof product_is_within(length.steps(), share.steps(), 1_500_000_000 << 96, share.steps())
  length.times(share)
}
