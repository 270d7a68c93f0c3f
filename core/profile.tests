import ./fixed { one }

// The curvatures, in 64ths, on a straight, a reverse spiral, a kink and an arc.
fn sixty_fourths(from: Metres, to: Metres) -> (Int, Int) {
  stages = [
    Stage.new(Piece.straight(10), 0, 10),
    Stage.new(Piece.spiral(8, :left(16), :right(16)), 10, 18),
    Stage.new(Piece.arc(0.000000001, :left(1)), 18, 18.000000001),
    Stage.new(Piece.arc(5, :right(32)), 18.000000001, 23.000000001),
  ]

  track = Track { from, to }
  Curvatures { low, high } = curvatures_of(stages_on(stages, track), track)
  (Int(i128(low) * 64 / i128(one)), Int(i128(high) * 64 / i128(one)))
}

test sixty_fourths {
  -0.000000001, 10 => (0, 0)
  3, 11            => (0, 4)
  10, 11           => (3, 4)
  12, 17           => (-3, 2)
  9, 18            => (-4, 4)
  17, 20           => (-4, 64)
  18.000000001, 23 => (-2, -2)
}

// What bogies 32 m apart feel on their way, in 1,024ths, rounded down. The road is an arc of 4 of
// those, with a kink at station 100 that turns 1/16 of a radian further.
fn felt(rear_from: Metres, travel: Metres) -> (Int, Int) {
  stages = [
    Stage.new(Piece.arc(100, :left(256)), 0, 100),
    Stage.new(Piece.arc(0.062745099, :left(1)), 100, 100.062745099),
    Stage.new(Piece.arc(100, :left(256)), 100.062745099, 200.062745099),
  ]

  rear = Track { from: rear_from, to: rear_from + travel }
  front = Track { from: rear.from + 32, to: rear.to + 32 }
  Bending { tightest, spread } = bending_under(stages, rear, front, 32)
  (Int(i128(tightest) * 1_024 / i128(one)), Int(i128(spread) * 1_024 / i128(one)))
}

test felt {
  // The kink isn't under the load, or is between the bogies.
  20, 8      => (4, 0)
  80, 8      => (8, 4)
  80, 0.1    => (8, 4)

  // The front bogie crosses it, or the rear one, or both.
  64, 8      => (24, 20)
  96, 8      => (24, 20)
  50, 64     => (12, 8)

  // It never counts for more than its own curvature.
  67.99, 0.1 => (1_024, 1_020)
}
