// Builds about the longest road that's allowed, which is one of the few whose drift shows in its
// error bound. It takes 3 GB. The expected values come from mpmath, at 80 digits.

import spirals { Piece, Point, Pose, Road, Run }
import ../tests/common { check, girder }

fn main() {
  // It goes 14 times around the origin.
  start = Pose { point: Point { x: 0, y: -100_000_000 }, heading: 0 }
  road = Road.new(start, [Piece.arc(9_000_000_000, :left(100_000_000))])
  check(road.error_bound == 0.000000009, "the error bound")

  end = Point { x: 89_399_666.360055789, y: 44_807_361.612917015 }
  check(road.pose_at(road.length) == Pose { point: end, heading: 2.035405699485789 }, "the end")

  pole = Point { x: 100_000_003, y: 0 }
  check(road.nearest(:pole(pole)).distance == 3, "the distance")
  check(road.clearance(:pole(pole), 2.999999990).is_clear, "a clearance just beyond the bound")
  check(not road.clearance(:pole(pole), 2.999999991).is_clear, "a clearance within the bound")

  // The rear corner swings out by 1.5 m, and by 2.5 micrometres more.
  run = Run.new(road, girder())
  check(run.error_bound == 0.000020068, "a load's error bound")
  check(
    (run.clearance(:pole(pole), 0).distance - 1.4999975).abs() <= run.error_bound,
    "a load's distance",
  )
}
