import random { Rng }
import ../tests/drawn { any_bend_of, any_length }

test is_too_tight {
  Piece.straight(9_000_000_000)                       => false
  Piece.arc(1, :left(0.001))                          => false
  Piece.arc(1, :left(0.000999999))                    => true
  Piece.arc(1, :right(0))                             => true
  Piece.arc(1, :right(-50))                           => true
  Piece.arc(1, :right(9_000_000_000))                 => false
  Piece.spiral(9_000, :straight, :right(1))           => false
  Piece.spiral(9_000.000000001, :straight, :right(1)) => true
  Piece.spiral(9_000.000000001, :left(1), :straight)  => true
}

test winding {
  Piece.straight(9_000_000_000)            => 0
  Piece.arc(49.999999999, :left(50))       => 0
  Piece.arc(50, :right(50))                => 1
  Piece.arc(9, :left(0.001))               => 9_000
  Piece.spiral(100, :straight, :right(8))  => 12
  Piece.spiral(100, :left(8), :straight)   => 12
  Piece.spiral(100, :left(8), :right(50))  => 12
  Piece.spiral(100, :right(50), :right(8)) => 12
}

fn part_lengths(piece: Piece) -> List<Metres> { split(piece).map(part => part.length) }

test part_lengths {
  Piece.straight(4_096)                                  => [4_096]
  Piece.straight(5_000)                                  => [2_500, 2_500]
  Piece.arc(40, :left(100))                              => [40]
  Piece.arc(120, :right(100))                            => [30, 30, 30, 30]
  Piece.spiral(80, :straight, :left(200))                => [40, 40]
  Piece.spiral(0.000000001, :left(0.001), :right(0.001)) => [0.000000001]
}

type Short = Piece where 0 < it.length <= 100_000

test "the parts cover a piece exactly, and each converges quickly" (piece: Short) {
  if is_too_tight(piece) { return }
  expect part_lengths(piece).sum() == piece.length
  expect split(piece).all(part => part.sweep.converges_quickly())
}

// Either end may be straight, and any winding is about as likely as twice that.
fn any_piece(edit rng: Rng) -> Piece {
  length = any_length(edit rng, 52)
  least = max(min_radius, length.div(rng.between(1, 1 << rng.between(0, 10)), :up))
  bends = List.filled_by(2, _ => {
    any_bend_of(least + any_length(edit rng, 52) * rng.below(2), edit rng)
  })

  Piece.spiral(length, bends[0], bends[1])
}

// Each part becomes a segment. So a limit on winding leaves no way for a few short pieces to fill
// the memory.
test "only winding and length make a piece take more than eight parts" (seed: u64) {
  var rng = random.new(seed)
  piece = any_piece(edit rng)
  for_length = piece.length.units / Metres(2_048).units + 1
  expect split(piece).count() <= max(8 + 4 * winding(piece), for_length)
}
