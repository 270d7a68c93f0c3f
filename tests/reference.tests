// Poses that mpmath worked out to 80 digits, from the closed form of a clothoid (the complex error
// function). They have to match to the last digit.

import spirals { Metres, Piece, Point, Pose, Radians, Road }

fn pose(x: Metres, y: Metres, heading: Radians) -> Pose { Pose { point: Point { x, y }, heading } }

fn on_reverse_bend(station: Metres) -> Pose? {
  pieces = [
    Piece.straight(100),
    Piece.spiral(80, :straight, :left(200)),
    Piece.arc(120, :left(200)),
    Piece.spiral(110, :left(200), :right(60)),
    Piece.spiral(90, :right(60), :right(25)),
    Piece.spiral(60, :right(25), :straight),
  ]

  Road.new(pose(32_512_345.678, 5_412_345.321, 2.5), pieces).pose_at(station)
}

test on_reverse_bend {
  130     => pose(32_512_241.362920280, 5_412_422.895649672, 2.528125000000000)
  333.333 => pose(32_512_048.892487102, 5_412_458.482757597, -2.925945728065950)
  470     => pose(32_511_950.833752637, 5_412_510.861319853, 1.191666666666667)
  560     => pose(32_512_016.356374410, 5_412_492.494673992, -1.091666666666667)
}

test "a spiral across most of the grid" {
  spiral = Piece.spiral(400_000_000, :straight, :left(300_000_000))
  road = Road.new(pose(-200_000_000, -200_000_000, 0.5), [spiral])
  expect road.spans[0].end == pose(94_467_591.283040609, 58_986_344.854128060, 1.166666666666667)
  expect road.error_bound == 0.000000002
}

test "the tightest spiral allowed, which winds 358 times each way" {
  road = Road.new(pose(0, 0, -9_000), [Piece.spiral(9, :left(0.001), :right(0.001))])
  expect road.spans[0].end == pose(-0.146558022, -0.081779991, -2.478640118832165)
}

test "rounding doesn't build up over 3,000 pieces" {
  weave = [
    Piece.spiral(70, :straight, :left(300)),
    Piece.spiral(130, :left(300), :right(300)),
    Piece.spiral(70.5, :right(300), :straight),
  ]

  road = Road.new(pose(0, 0, 0), List.filled_by(3_000, index => weave[index % 3]))
  expect road.pose_at(270_500) == pose(249_733.504558065, -78_737.208121827, -0.833333333333333)
}
