import random
import ./fixed { one }
import ./piece { Part }
import ./segment { Joint, Pose }
import ./series { Sweep }
import ./units { Metres, Point }

// A segment of 10 m that turns as much as a series allows, or less.
fn random_segment(edit rng: random.Rng) -> Segment {
  start = rng.between(-32, 32)
  end = rng.between(max(start - 8, -32), min(start + 8, 32))
  sweep = Sweep { start_rate: one * start / 64, end_rate: one * end / 64 }
  joint = Joint.first(Pose { point: Point { x: 0, y: 0 }, heading: -0.1 })
  Segment.new(0, joint, Part { length: 10, sweep })
}

fn random_point(edit rng: random.Rng) -> Point {
  Point { x: Metres(rng.between(-10, 20)), y: Metres(rng.between(-60, 60)) }
}

// A search seldom gives a wrong answer when a bound is a little too high, so these test the bounds.
test "no place on a stretch is nearer than a probe's lower bound" (seed: u64, is_pole: Bool) {
  var rng = random.new(seed)
  segment = random_segment(edit rng)
  end = random_point(edit rng)
  target = Target.new(if is_pole { :pole(end) } else { :wall(end, random_point(edit rng)) })
  for stretch in [Stretch {}, Stretch { from: whole / 2, to: whole / 4 * 3 }] {
    stride = (stretch.to - stretch.from) / 16
    probes = List.filled_by(17, n => Probe.new(segment, stretch.from + stride * n, target))
    least = probes.map(probe => probe.squared_distance).min() else panic("there are 17")
    expect probes.all(probe => probe.lower_bound(segment, stretch) <= least + 16)
  }
}

test "a segment stays between its corners" (seed: u64) {
  var rng = random.new(seed)
  segment = random_segment(edit rng)
  (low, high) = segment.corners()
  for n in 0..=16 {
    position = segment.position_at(whole / 16 * n)
    expect low.x <= position.x <= high.x and low.y <= position.y <= high.y
  }
}
