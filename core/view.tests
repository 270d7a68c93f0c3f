import ../tests/common { point, pole }
import ./body { Shape }
import ./fixed { one }
import ./load { Load }
import ./target { Obstacle }
import ./units { Point }

// The body points north. It covers x from -1.5 to 1.5 if it's 3 m wide, and y from -50 to 5.
fn seen(width: Metres, obstacle: Obstacle) -> (Metres, Point) {
  shape = Shape.new(Load.new(width, 40, 5, 10))
  body = Body {
    shape,
    front_station: 40,
    rear_station: 0,
    front: Vector {},
    axis: Vector { y: one },
  }

  view = View.new(body, Target.new(obstacle))
  (view.distance, view.point.to_point())
}

test seen {
  // Beside it, behind it, off a corner, and under it.
  3, pole(4, -20)                               => (2.5, point(1.5, -20))
  3, pole(1, -52)                               => (2, point(1, -50))
  3, pole(-4.5, 9)                              => (5, point(-1.5, 5))
  3, pole(1, -7)                                => (0, point(1, -7))

  // Either end of a wall faces a side, or a corner faces the wall.
  3, :wall(point(4, -20), point(9, -20))        => (2.5, point(1.5, -20))
  3, :wall(point(-9, -30), point(-4, -20))      => (2.5, point(-1.5, -20))
  3, :wall(point(0.5, -57), point(8.5, -51))    => (5, point(1.5, -50))

  // A wall is under it, runs right through it, or cuts off one corner.
  3, :wall(point(1, -7), point(-1, -9))         => (0, point(1, -7))
  3, :wall(point(-9, -23.5), point(9, -21.5))   => (0, point(0, -22.5))
  3, :wall(point(-2.2, -6.5), point(-0.2, 5.5)) => (0, point(-1.2, -0.5))
  0, :wall(point(-9, -20), point(9, -10))       => (0, point(0, -15))
}
