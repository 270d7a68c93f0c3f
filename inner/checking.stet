// Refuses pieces that can't make a road, before any of it is laid.

part of spirals

// Road.new's claims say when each of these refusals is given.
fn check_pieces(pieces: [Piece]) fails Refusal {
  claim never panics

  if pieces.is_empty() { fail :no_pieces }

  var length: Metres = 0
  for index, piece in pieces {
    // Road.new's proof needs a far longer search without this.
    invariant length.units == total_length(pieces[..index])

    if piece.length <= 0 { fail :no_length(index) }
    if is_too_tight(piece) { fail :too_tight(index) }
    length = length.checked_add(piece.length) else fail :too_long(index)
  }
}

fn check_winding(pieces: [Piece]) fails Refusal {
  proved require every piece in pieces { piece.length > 0 and fits_format(piece) }
  claim never panics
  claim succeeds == (total_winding(pieces) <= 100_000)
  claim if fails {
    fails :winds_too_much(index) and passes_winding_limit(pieces, index)
  }

  var total = 0
  for index, piece in pieces {
    total += winding(piece)
    if total > max_winding { fail :winds_too_much(index) }
  }
}
