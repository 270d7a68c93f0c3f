// The proof of a search takes a probe's lower bound on trust. A search seldom gives a wrong answer
// when a bound is a little too high, so these test the bounds.

import random
import ../tests/drawn_segments {
  any_extreme_segment, any_extreme_target, any_ordinary_point, any_ordinary_segment,
}
import ./fixed { one }

test "no place on a stretch is nearer than a probe's lower bound" (seed: u64, is_pole: Bool) {
  var rng = random.new(seed)
  segment = any_ordinary_segment(edit rng)
  end = any_ordinary_point(edit rng)
  target = Target.new(if is_pole { :pole(end) } else { :wall(end, any_ordinary_point(edit rng)) })
  for stretch in [Stretch {}, Stretch { from: whole / 2, to: whole / 4 * 3 }] {
    stride = (stretch.to - stretch.from) / 16
    probes = List.filled_by(17, n => Probe.new(segment, stretch.from + stride * n, target))
    least = probes.map(probe => probe.squared_distance).min() else panic("there are 17")
    expect probes.all(probe => probe.lower_bound(segment, stretch) <= least + 16)
  }
}

// The least squared distance of 33 places, plus the rounding that ACCURACY.md allows a bound.
fn highest_fair_bound(segment: Segment, stretch: Stretch, target: Target) -> Area {
  stride = (stretch.to - stretch.from) / 32
  squares = List.filled_by(
    33,
    n => target.squared_distance_to(segment.position_at(stretch.from + stride * n)),
  )
  least = squares.min() else panic("there are 33")
  least + (least >> 68) + 16
}

test "a lower bound holds at every size, and after any number of halvings" (seed: u64) {
  var rng = random.new(seed)
  segment = any_extreme_segment(edit rng)
  target = any_extreme_target(segment, edit rng)
  for halvings in [0, 1, 2, rng.between(3, 57)] {
    width = whole >> halvings
    from = width * rng.below(1 << halvings)
    stretch = Stretch { from, to: from + width }
    highest = highest_fair_bound(segment, stretch, target)
    for at in [stretch.from, stretch.middle(), stretch.to, rng.between(stretch.from, stretch.to)] {
      expect Probe.new(segment, at, target).lower_bound(segment, stretch) <= highest
    }
  }
}

// The bound has room to spare, so sampling wouldn't notice if a part of its allowance were lost.
test "a pole's lower bound is the one that ACCURACY.md derives" (seed: u64) {
  var rng = random.new(seed)
  segment = any_ordinary_segment(edit rng)
  probe = Probe.new(segment, rng.between(0, whole), Target.new(:pole(any_ordinary_point(edit rng))))
  (start, end) = (in_radians(segment.sweep.start_rate), in_radians(segment.sweep.end_rate))
  (rate, change) = (max(start.abs(), end.abs()), (end - start).abs())
  (slope, convexity) = (in_square_metres(probe.slope), in_square_metres(probe.convexity))
  at = F64(probe.at) / F64(whole)
  reach = max(at, 1.0 - at)

  third = change * in_square_metres(probe.sideways).abs()
    + rate * (rate + change) * (slope.abs() + convexity.abs() * reach)
  flattened = convexity - third * reach / 2.0
  var lowest = 0.0
  for offset in [-at, 1.0 - at, (-slope / flattened).clamp(-at, 1.0 - at)] {
    lowest = min(lowest, (2.0 * slope + flattened * offset) * offset)
  }

  expected = max(in_square_metres(probe.squared_distance) + lowest, 0.0)
  expect (in_square_metres(probe.lower_bound(segment, Stretch {})) - expected).abs() < 1e-9
}

fn in_radians(rate: Fixed) -> F64 { F64(i128(rate)) / F64(i128(one)) }
fn in_square_metres(square: Area) -> F64 { F64(i128(square)) / F64(i128(1) << 68) }

test "outlines are no further apart than the segment and the obstacle are" (seed: u64) {
  var rng = random.new(seed)
  segment = any_extreme_segment(edit rng)
  target = any_extreme_target(segment, edit rng)
  tree = Tree.new([segment.outline()])
  var walk = tree.walk(target.outline(), 0, 1)
  expect walk.next_within(highest_fair_bound(segment, Stretch {}, target)) == 0
}
