// Refuses pieces that can't make a road, before any of it is laid.

part of spirals

fn check_pieces(pieces: [Piece]) fails Refusal {
  claim never panics
  claim if succeeds {
    every count in 0..=pieces.size { total_length(pieces[..count]) <= Int.max_value() }
  }

  claim if succeeds {
    pieces.size > 0 and every piece in pieces { piece.length > 0 and plans.fits_format(piece) }
  }

  claim if fails :too_tight(index) { index < pieces.size and not plans.fits_format(pieces[index]) }
  claim if fails :no_pieces { pieces.is_empty() }
  claim if fails :no_length(index) { index < pieces.size and pieces[index].length <= 0 }
  claim if fails :too_long(index) {
    index < pieces.size and total_length(pieces[..=index]) > Int.max_value()
  }

  if pieces.is_empty() { fail :no_pieces }

  var length: Metres = 0
  for index, piece in pieces {
    if piece.length <= 0 { fail :no_length(index) }
    if plans.is_too_tight(piece) { fail :too_tight(index) }
    length = length.checked_add(piece.length) else fail :too_long(index)
  }
}

fn check_winding(pieces: [Piece]) fails Refusal {
  proved require every piece in pieces { piece.length > 0 and plans.fits_format(piece) }
  claim never panics
  claim succeeds == (total_winding(pieces) <= 100_000)
  claim if fails {
    fails :winds_too_much(index) and passes_winding_limit(pieces, index)
  }

  var winding = 0
  for index, piece in pieces {
    winding += plans.winding(piece)
    if winding > max_winding { fail :winds_too_much(index) }
  }
}
