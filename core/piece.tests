test is_too_tight {
  Piece.straight(9_000_000_000)                       => false
  Piece.arc(1, :left(0.001))                          => false
  Piece.arc(1, :left(0.000999999))                    => true
  Piece.arc(1, :right(0))                             => true
  Piece.arc(1, :right(-50))                           => true
  Piece.arc(1, :right(9_000_000_000))                 => false
  Piece.spiral(9_000, :straight, :right(1))           => false
  Piece.spiral(9_000.000000001, :straight, :right(1)) => true
  Piece.spiral(9_000.000000001, :left(1), :straight)  => true
}

fn part_lengths(piece: Piece) -> List<Metres> { split(piece).map(each_part => each_part.length) }

test part_lengths {
  Piece.straight(4_096)                                  => [4_096]
  Piece.straight(5_000)                                  => [2_500, 2_500]
  Piece.arc(40, :left(100))                              => [40]
  Piece.arc(120, :right(100))                            => [30, 30, 30, 30]
  Piece.spiral(80, :straight, :left(200))                => [40, 40]
  Piece.spiral(0.000000001, :left(0.001), :right(0.001)) => [0.000000001]
}

type Short = Piece where 0 < it.length <= 100_000

test "the parts cover a piece exactly, and each converges quickly" (piece: Short) {
  if is_too_tight(piece) { return }
  expect part_lengths(piece).sum() == piece.length
  expect split(piece).all(each_part => each_part.sweep.converges_quickly())
}
