import random
import ../tests/common { origin }
import ./fixed { one }
import ./piece { Part }
import ./segment { Joint, Pose }
import ./series { Sweep }
import ./units { Metres, Point, Radians }
import ./vector { Vector }

// A segment of 10 m that turns as much as a series allows, or less.
fn random_segment(edit rng: random.Rng) -> Segment {
  start = rng.between(-32, 32)
  end = rng.between(max(start - 8, -32), min(start + 8, 32))
  sweep = Sweep { start_rate: one * start / 64, end_rate: one * end / 64 }
  joint = Joint.first(Pose { ..origin, heading: -0.1 })
  Segment.new(0, joint, Part { length: 10, sweep })
}

fn random_point(edit rng: random.Rng) -> Point {
  Point { x: Metres(rng.between(-10, 20)), y: Metres(rng.between(-60, 60)) }
}

// A search seldom gives a wrong answer when a bound is a little too high, so these test the bounds.
test "no place on a stretch is nearer than a probe's lower bound" (seed: u64, is_pole: Bool) {
  var rng = random.new(seed)
  segment = random_segment(edit rng)
  end = random_point(edit rng)
  target = Target.new(if is_pole { :pole(end) } else { :wall(end, random_point(edit rng)) })
  for stretch in [Stretch {}, Stretch { from: whole / 2, to: whole / 4 * 3 }] {
    stride = (stretch.to - stretch.from) / 16
    probes = List.filled_by(17, n => Probe.new(segment, stretch.from + stride * n, target))
    least = probes.map(probe => probe.squared_distance).min() else panic("there are 17")
    expect probes.all(probe => probe.lower_bound(segment, stretch) <= least + 16)
  }
}

test "a segment stays between its corners" (seed: u64) {
  var rng = random.new(seed)
  segment = random_segment(edit rng)
  (low, high) = segment.corners()
  for n in 0..=16 {
    position = segment.position_at(whole / 16 * n)
    expect low.x <= position.x <= high.x and low.y <= position.y <= high.y
  }
}

// The proof of a search takes two things on trust: a probe's lower bound, and a segment's corners.
// The tests from here on try those at every size and heading.

// Every power of two, up to 2^bits, is as likely as any other.
fn any_size(edit rng: random.Rng, bits: Int) -> Int { rng.between(1, 1 << rng.between(0, bits)) }

fn any_segment(edit rng: random.Rng) -> Segment {
  Sweep { start_rate, end_rate } = random_segment(edit rng).sweep
  easing = if rng.chance(0.7) { 0 } else { rng.between(1, 60) }
  sweep = Sweep { start_rate: start_rate >> easing, end_rate: end_rate >> easing }
  length = min(Metres.units(any_size(edit rng, 50)), 4_096)
  heading = Radians.units(rng.between(Radians(-4).units, Radians(4).units))
  Segment.new(0, Joint.first(Pose { ..origin, heading }), Part { length, sweep })
}

// Around the road, or around a centre of its curvature, where the distance is flattest.
fn any_point(segment: Segment, edit rng: random.Rng) -> Point {
  at = rng.between(0, whole)
  (position, velocity) = segment.motion_at(at)
  rate = segment.sweep.rate_at(at) >> 80
  centre = if rng.chance(0.4) and rate.abs() >= 64 {
    position.plus(Vector {
      x: -velocity.y / i128(rate) * 65_536,
      y: velocity.x / i128(rate) * 65_536,
    })
  } else {
    position
  }

  spread = if rng.chance(0.5) { segment.end.station.units } else { any_size(edit rng, 57) }
  Point { x, y } = centre.to_point()
  Point {
    x: x + Metres.units(rng.between(-spread, spread)),
    y: y + Metres.units(rng.between(-spread, spread)),
  }
}

fn any_target(segment: Segment, edit rng: random.Rng) -> Target {
  end = any_point(segment, edit rng)
  Target.new(if rng.chance(0.4) { :pole(end) } else { :wall(end, any_point(segment, edit rng)) })
}

// The least squared distance of 33 places, plus the rounding that ACCURACY.md allows a bound.
fn highest_fair_bound(segment: Segment, stretch: Stretch, target: Target) -> Area {
  stride = (stretch.to - stretch.from) / 32
  squares = List.filled_by(
    33,
    n => target.squared_distance_to(segment.position_at(stretch.from + stride * n)),
  )
  least = squares.min() else panic("there are 33")
  least + (least >> 68) + 16
}

test "a lower bound holds at every size, and after any number of halvings" (seed: u64) {
  var rng = random.new(seed)
  segment = any_segment(edit rng)
  target = any_target(segment, edit rng)
  for halvings in [0, 1, 2, rng.between(3, 57)] {
    width = whole >> halvings
    from = width * rng.below(1 << halvings)
    stretch = Stretch { from, to: from + width }
    highest = highest_fair_bound(segment, stretch, target)
    for at in [stretch.from, stretch.middle(), stretch.to, rng.between(stretch.from, stretch.to)] {
      expect Probe.new(segment, at, target).lower_bound(segment, stretch) <= highest
    }
  }
}

// The bound has room to spare, so sampling wouldn't notice if a part of its allowance were lost.
test "a pole's lower bound is the one that ACCURACY.md derives" (seed: u64) {
  var rng = random.new(seed)
  segment = random_segment(edit rng)
  probe = Probe.new(segment, rng.between(0, whole), Target.new(:pole(random_point(edit rng))))
  (start, end) = (in_radians(segment.sweep.start_rate), in_radians(segment.sweep.end_rate))
  (rate, change) = (max(start.abs(), end.abs()), (end - start).abs())
  (slope, convexity) = (in_square_metres(probe.slope), in_square_metres(probe.convexity))
  at = F64(probe.at) / F64(whole)
  reach = max(at, 1.0 - at)

  third = change * in_square_metres(probe.sideways).abs()
    + rate * (rate + change) * (slope.abs() + convexity.abs() * reach)
  flattened = convexity - third * reach / 2.0
  var lowest = 0.0
  for offset in [-at, 1.0 - at, (-slope / flattened).clamp(-at, 1.0 - at)] {
    lowest = min(lowest, (2.0 * slope + flattened * offset) * offset)
  }

  expected = max(in_square_metres(probe.squared_distance) + lowest, 0.0)
  expect (in_square_metres(probe.lower_bound(segment, Stretch {})) - expected).abs() < 1e-9
}

fn in_radians(rate: Fixed) -> F64 { F64(i128(rate)) / F64(i128(one)) }
fn in_square_metres(square: Area) -> F64 { F64(i128(square)) / F64(i128(1) << 68) }

test "a segment of any size and heading stays between its corners, but for rounding" (seed: u64) {
  var rng = random.new(seed)
  segment = any_segment(edit rng)
  (low, high) = segment.corners()
  for n in 0..=32 {
    Vector { x, y } = segment.position_at(whole / 32 * n)
    expect low.x - 256 <= x <= high.x + 256 and low.y - 256 <= y <= high.y + 256
  }
}

test "an arc that bulges straight out from its chord stays between its corners" {
  // It sets off a quarter of a radian short of each axis, and turns by half a radian.
  heading: Radians = each(-0.25, 1.320796326794897, 2.891592653589793, -1.820796326794897)
  joint = Joint.first(Pose { ..origin, heading })
  sweep = Sweep { start_rate: one / 2, end_rate: one / 2 }
  segment = Segment.new(0, joint, Part { length: 4_096, sweep })
  (low, high) = segment.corners()
  Vector { x, y } = segment.position_at(whole / 2)
  expect low.x <= x <= high.x and low.y <= y <= high.y
}

test "outlines are no further apart than the segment and the obstacle are" (seed: u64) {
  var rng = random.new(seed)
  segment = any_segment(edit rng)
  target = any_target(segment, edit rng)
  tree = Tree.new([segment.outline()])
  var walk = tree.walk(target.outline(), 0, 1)
  expect walk.next_within(highest_fair_bound(segment, Stretch {}, target)) == 0
}
