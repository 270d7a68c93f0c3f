// The proof of a search takes it on trust that a segment's extent holds the whole curve.

import random
import ../tests/drawn_segments { any_extreme_segment, any_ordinary_segment, segment_of }
import ./fixed { one }

test "a segment stays within its extent" (seed: u64) {
  var rng = random.new(seed)
  segment = any_ordinary_segment(edit rng)
  (low, high) = segment.extent()
  for n in 0..=16 {
    position = segment.position_at(whole / 16 * n)
    expect low.x <= position.x <= high.x and low.y <= position.y <= high.y
  }
}

test "a segment of any size and heading stays within its extent, but for rounding" (seed: u64) {
  var rng = random.new(seed)
  segment = any_extreme_segment(edit rng)
  (low, high) = segment.extent()
  for n in 0..=32 {
    Vector { x, y } = segment.position_at(whole / 32 * n)
    expect low.x - 256 <= x <= high.x + 256 and low.y - 256 <= y <= high.y + 256
  }
}

test "an arc that bulges straight out from its chord stays within its extent" {
  // It sets off a quarter of a radian short of each axis, and turns by half a radian.
  heading: Radians = each(-0.25, 1.320796326794897, 2.891592653589793, -1.820796326794897)
  sweep = Sweep { start_rate: one / 2, end_rate: one / 2 }
  segment = segment_of(4_096, sweep, heading)
  (low, high) = segment.extent()
  Vector { x, y } = segment.position_at(whole / 2)
  expect low.x <= x <= high.x and low.y <= y <= high.y
}
