// Poses and distances that mpmath worked out to 80 digits, from the closed form of a clothoid (the
// complex error function). They have to match to the last digit.

import spirals { Metres, Obstacle, Piece, Point, Pose, Radians, Road }
import ./common { point, pole }

fn pose(x: Metres, y: Metres, heading: Radians) -> Pose { Pose { point: Point { x, y }, heading } }

fn on_reverse_bend(station: Metres) -> Pose? {
  pieces = [
    Piece.straight(100),
    Piece.spiral(80, :straight, :left(200)),
    Piece.arc(120, :left(200)),
    Piece.spiral(110, :left(200), :right(60)),
    Piece.spiral(90, :right(60), :right(25)),
    Piece.spiral(60, :right(25), :straight),
  ]

  Road.new(pose(32_512_345.678, 5_412_345.321, 2.5), pieces).pose_at(station)
}

test on_reverse_bend {
  130     => pose(32_512_241.362920280, 5_412_422.895649672, 2.528125000000000)
  333.333 => pose(32_512_048.892487102, 5_412_458.482757597, -2.925945728065950)
  470     => pose(32_511_950.833752637, 5_412_510.861319853, 1.191666666666667)
  560     => pose(32_512_016.356374410, 5_412_492.494673992, -1.091666666666667)
}

test "a spiral across most of the grid" {
  spiral = Piece.spiral(400_000_000, :straight, :left(300_000_000))
  road = Road.new(pose(-200_000_000, -200_000_000, 0.5), [spiral])
  expect road.spans[0].end == pose(94_467_591.283040609, 58_986_344.854128060, 1.166666666666667)
  expect road.error_bound == 0.000000002
}

test "the tightest spiral allowed, which winds 358 times each way" {
  road = Road.new(pose(0, 0, -9_000), [Piece.spiral(9, :left(0.001), :right(0.001))])
  expect road.spans[0].end == pose(-0.146558022, -0.081779991, -2.478640118832165)
}

test "rounding doesn't build up over 3,000 pieces" {
  weave = [
    Piece.spiral(70, :straight, :left(300)),
    Piece.spiral(130, :left(300), :right(300)),
    Piece.spiral(70.5, :right(300), :straight),
  ]

  road = Road.new(pose(0, 0, 0), List.filled_by(3_000, index => weave[index % 3]))
  expect road.pose_at(270_500) == pose(249_733.504558065, -78_737.208121827, -0.833333333333333)
}

const far_pole = Obstacle.pole(point(-250_000_000, 250_000_000))
const far_wall = Obstacle.wall(point(250_000_000, -249_000_000), point(249_999_999, 250_000_000))

fn from_reverse_spiral(radius: Metres, obstacle: Obstacle) -> Metres {
  spiral = Piece.spiral(radius * 4, :left(radius), :right(radius * 2))
  Road.new(pose(0, 0, 0.5), [spiral]).nearest(obstacle).distance
}

// At each size, the second pole is beside the first centre of curvature.
test from_reverse_spiral {
  0.001, pole(0.001, 0.001)                            => 0.00037992
  0.001, pole(-0.00048, 0.00088)                       => 0.001002367
  0.001, far_pole                                      => 353_553_390.590793437
  0.001, :wall(point(0.0009, 0), point(0.0007, 0.003)) => 0.000176279
  0.001, far_wall                                      => 249_999_999.500368089
  60, pole(60, 60)                                     => 22.795187846
  60, pole(-28.8, 52.8)                                => 60.142007897
  60, far_pole                                         => 353_553_241.773797175
  60, :wall(point(54, 0), point(42, 180))              => 10.576761054
  60, far_wall                                         => 249_999_961.466120498
  50_000_000, pole(50_000_000, 50_000_000)             => 18_995_989.87204036
  50_000_000, pole(-24_000_000, 44_000_000)            => 50_118_339.913815744
  50_000_000, far_pole                                 => 268_940_844.041754212
  50_000_000, :wall(point(45_000_000, 0), point(35_000_000, 150_000_000)) => 8_813_967.545382697
  50_000_000, far_wall                                 => 218_304_264.913490024
}
