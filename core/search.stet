// Finds the point of a road that's nearest to an obstacle.
//
// Newton's method only proposes places to look. A stretch of road is set aside when a lower bound
// shows that none of it beats the best place so far, and is halved otherwise. So a nearer place
// can't be missed, even around a centre of curvature, where Newton's method goes astray.
// ACCURACY.md derives the bound.

part proofs/coverage

import ./bounds { Tree }
import ./fixed { Area, Fixed, Fraction, area, ratio, whole }
import ./segment { Segment }
import ./series { max_velocity }
import ./sizes { product_is_within }
import ./target { Target }
import ./vector { dot_is_within, length_limits_coordinates }

// From the middle of a segment, Newton's method seldom needs more probes than this if it works.
const max_probes = 6

// A stretch can be halved 62 times, and each time leaves one half waiting.
const max_waiting = 64

pub data Closest { segment: Size, at: Fraction, squared_distance: Area }

data Stretch { from: Fraction = 0, to: Fraction = whole }

// The squared distance at one place, and how it changes. At an offset t, it's about
// squared_distance + 2 * slope * t + convexity * t^2.
data Probe {
  at: Fraction,
  squared_distance: Area,
  slope: Area,
  convexity: Area,

  // How far the road is to the left of the obstacle, times the segment's length.
  sideways: Area,

  // The part of the convexity that comes from the road's turning.
  bending: Area,

  // How far the road can run before another point of the obstacle may be the nearest.
  free_run: Fixed,
}

spec fn Stretch.has(self, at: Int) -> Bool { 0 <= @from <= at <= @to }

// Whether it's no longer than a segment that has been halved this many times.
spec fn Stretch.is_halved(self, times: Int) -> Bool {
  0 <= times <= 62 and 0 <= @from < @to and @to - @from <= 1 << (62 - times)
}

// In square metres, the most that the squared distance can be, and the most for a probe's other
// areas.
const max_square = 502_000_000_000_000_000
const max_change = 12_000_000_000_000_000

spec fn Probe.is_in_range(self) -> Bool {
  @squared_distance >= 0
    and @squared_distance.is_within(max_square)
    and @slope.is_within(max_change)
    and @convexity.is_within(max_change)
    and @sideways.is_within(max_change)
    and @bending.is_within(max_change)
}

pub spec fn Closest.is_in_range(self) -> Bool { @at >= 0 and @squared_distance >= 0 }

pub spec fn has_outlines(tree: Tree, segments: [Segment]) -> Bool {
  tree.leaves().size == segments.size
    and every i, segment in segments { tree.leaves()[i] == segment.outline() }
}

// Whether a bound puts each of a segment's 2^62 + 1 places at this squared distance or more.
// - That the bounds themselves are never too high is only tested.
pub spec fn is_ruled_out(segment: Segment, target: Target, limit: Int) -> Bool {
  opaque
  segment.outline().exact_gap(target.outline()) >= limit
    or are_settled(segment, target, 0, whole + 1, limit)
}

spec fn are_settled(segment: Segment, target: Target, first: Int, end: Int, limit: Int) -> Bool {
  opaque
  every place in first..end {
    any look: Look {
      look.stretch.has(place) and look.stretch.has(look.at) and look.bound(segment, target) >= limit
    }
  }
}

// A stretch, and where it's probed.
data Look { stretch: Stretch, at: Fraction }

// A stretch that's too short to halve, at under 10^-15 m, is judged by the probe's own distance.
spec fn Look.bound(self, segment: Segment, target: Target) -> Int {
  opaque

  require @stretch.has(@at)

  probe = Probe.new(segment, @at, target)
  bound = probe.lower_bound(segment, @stretch)
  i128(if @stretch.to - @stretch.from <= 1 { max(bound, probe.squared_distance) } else { bound })
}

// Whether its distance is the one that's measured from its place on this segment.
pub spec fn Closest.is_on(self, segment: Segment, target: Target) -> Bool {
  @squared_distance == target.squared_distance_to(segment.position_at(@at))
}

// Searches the segments in first..end.
pub fn closest(segments: [Segment], tree: Tree, first: Size, end: Size, target: Target) -> Closest {
  require first < end <= segments.size
  proved require has_outlines(tree, segments)
  claim terminates
  claim never panics
  claim first <= result.segment < end and result.is_in_range()
  claim result.is_on(segments[result.segment], target)
  claim every i in first..end { is_ruled_out(segments[i], target, result.tie_limit()) }

  squared_distance = target.squared_distance_to(segments[first].start.position)
  var best = Closest { segment: first, at: 0, squared_distance }
  var walk = tree.walk(target.outline(), first, end)
  while walk.next_within(best.square_to_beat()) is some(index) {
    // The best so far is a real place, and only the segments that are still to come can beat it.
    invariant first <= best.segment < end and best.is_on(segments[best.segment], target)
    invariant every i in first..end {
      walk.owes(i) or is_ruled_out(segments[i], target, best.tie_limit())
    }

    decreases walk.work_left()

    best.improve_on(index, segments[index], target)
  }

  best
}

// The squared distance under which a place is nearer than this one, and not just tied with it.
pub spec fn Closest.tie_limit(self) -> Int {
  i128(@squared_distance) - (i128(@squared_distance) >> 68) - 16
}

// Anything above this is a tie, give or take rounding. Without that allowance, a search from the
// centre of an arc would have to visit every point of it.
fn Closest.square_to_beat(self) -> Area { @squared_distance - (@squared_distance >> 68) - 16 }

fn Closest.improve_on(edit self, index: Size, segment: Segment, target: Target) {
  proved require @is_in_range()
  claim terminates
  claim never panics
  claim @improves(old self, index, segment, target)
  claim is_ruled_out(segment, target, @tie_limit())

  var waiting = [Stretch {}; max_waiting], count = 1
  while count > 0 {
    invariant 0 <= count < max_waiting and every i in 0..count { waiting[i].is_halved(i) }

    // The waiting stretches run without a gap from what's settled to the segment's end.
    invariant every i in 0..count {
      waiting[i].to == if i == 0 { whole } else { waiting[i - 1].from }
    }

    invariant are_settled(
      segment,
      target,
      0,
      if count == 0 { whole + 1 } else { waiting[count - 1].from },
      @tie_limit(),
    )

    decreases (whole - top(waiting, count).from + min(count, 1), top(waiting, count).to)

    count -= 1
    stretch = waiting[count]
    if @settle(index, segment, stretch, target) or stretch.to - stretch.from <= 1 { continue }

    waiting[count] = Stretch { from: stretch.middle(), to: stretch.to }
    waiting[count + 1] = Stretch { from: stretch.from, to: stretch.middle() }
    count += 2
  }
}

// Looks for a closer place on a stretch. Returns true once it's sure that none is left.
fn Closest.settle(
  edit self,
  index: Size,
  segment: Segment,
  stretch: Stretch,
  target: Target,
) -> Bool {
  proved require @is_in_range() and stretch.has(stretch.from)
  claim never panics
  claim @improves(old self, index, segment, target)
  claim if result or stretch.to - stretch.from <= 1 {
    are_settled(segment, target, stretch.from, stretch.to + 1, @tie_limit())
  }

  var at = stretch.middle()
  for done in 0..max_probes {
    invariant if done > 0 and stretch.to - stretch.from <= 1 {
      are_settled(segment, target, stretch.from, stretch.to + 1, @tie_limit())
    }

    probe = Probe.new(segment, at, target)
    if probe.squared_distance < @squared_distance {
      self = Closest { segment: index, at, squared_distance: probe.squared_distance }
    }

    proof look_settles(segment, target, Look { stretch, at }, @tie_limit())
    if probe.lower_bound(segment, stretch) >= @square_to_beat() { return true }

    step = stretch.step_to_lowest(at, probe.slope, probe.convexity)
    if step == 0 { break }
    at += step
  }

  false
}

fn Probe.new(segment: Segment, at: Fraction, target: Target) -> Probe {
  claim result.squared_distance == target.squared_distance_to(segment.position_at(at))
  claim never panics
  claim result.at == at and result.is_in_range()

  motion = segment.motion_at(at)
  (gap, velocity) = (target.gap_to(motion.0), target.aligned(motion.1))
  proof {
    length_limits_coordinates(velocity, 7_300_000)
    dot_is_within(gap, velocity, 708_000_000, 7_300_000)
    dot_is_within(gap, velocity.left(), 708_000_000, 7_300_000)
  }

  sideways = gap.dot(velocity.left())
  bending = sideways.times(segment.sweep.rate_at(at))
  free_run = if target.is_pole() { segment.length } else { gap.x.abs() }

  // Alongside a wall, only movement across it changes the distance.
  squared_speed = if free_run == 0 { area(velocity.y, velocity.y) } else { velocity.dot(velocity) }
  Probe {
    at,
    squared_distance: gap.dot(gap),
    slope: gap.dot(velocity),
    convexity: squared_speed + bending,
    sideways,
    bending,
    free_run,
  }
}

// No place on the stretch has a smaller squared distance than this.
fn Probe.lower_bound(self, segment: Segment, stretch: Stretch) -> Area {
  proved require @is_in_range() and stretch.has(@at)
  claim never panics

  reach = max(@at - stretch.from, stretch.to - @at)
  rate = segment.sweep.fastest_rate()
  rate_change = segment.sweep.rate_change().abs()

  // If the nearest point may slide along a wall, only the bending can be counted on.
  may_slide = @free_run < segment.length.scaled(reach)
  convexity = if may_slide { @bending } else { @convexity }

  // Flattens the parabola by the most that the third derivative could take from it.
  steepest = @slope.abs() + convexity.abs().scaled(reach)
  proof product_is_within(rate.steps(), (rate + rate_change).steps(), 1 << 95, 1 << 96)
  third = @sideways.abs().times(rate_change) + steepest.times(rate.times(rate + rate_change))
  flattened = convexity - third.scaled(reach) / 2

  step = stretch.step_to_lowest(@at, @slope, flattened)
  max(@squared_distance + (@slope * 2 + flattened.scaled(step)).scaled(step), 0)
}

fn Stretch.middle(self) -> Fraction { @from + (@to - @from) / 2 }

// The offset t from `at` that makes 2 * slope * t + convexity * t^2 least, within the stretch.
fn Stretch.step_to_lowest(self, at: Fraction, slope: Area, convexity: Area) -> Fraction {
  proved require @has(at) and slope.is_within(max_change) and convexity.is_within(3 * max_change)
  claim never panics
  claim @has(at + result)

  (back, ahead) = (@from - at, @to - at)
  if convexity <= 0 {
    return if slope * 2 + convexity.scaled(back + ahead) < 0 { ahead } else { back }
  }

  to_vertex = ratio(i128(min(slope.abs(), convexity)), i128(convexity))
  if slope < 0 { min(to_vertex, ahead) } else { max(-to_vertex, back) }
}
