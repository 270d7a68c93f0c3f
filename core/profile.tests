import ./fixed { one }

// The curvatures, in 64ths, on a straight, a reverse spiral, a kink and an arc.
fn sixty_fourths(from: Metres, to: Metres) -> (Int, Int) {
  stages = [
    Stage.new(Piece.straight(10), 0, 10),
    Stage.new(Piece.spiral(8, :left(16), :right(16)), 10, 18),
    Stage.new(Piece.arc(0.000000001, :left(1)), 18, 18.000000001),
    Stage.new(Piece.arc(5, :right(32)), 18.000000001, 23.000000001),
  ]

  Curvatures { low, high } = curvatures_between(stages, from, to)
  (Int(i128(low) * 64 / i128(one)), Int(i128(high) * 64 / i128(one)))
}

test sixty_fourths {
  -0.000000001, 10 => (0, 0)
  3, 11            => (0, 4)
  10, 11           => (3, 4)
  12, 17           => (-3, 2)
  9, 18            => (-4, 4)
  17, 20           => (-4, 64)
  18.000000001, 23 => (-2, -2)
}
