// Lays a road's pieces end to end, as segments.

part of spirals

// Road.new's claims say what this returns.
fn lay_road(start: Pose, pieces: [Piece]) -> Road fails Refusal {
  proved require pieces.size > 0 and are_well_formed(pieces)
  claim never panics

  if not start.point.is_on_grid() { fail :leaves_grid(0) }

  var spans = List<Span>(), segments = List<Segment>(), joint = Joint.first(start)
  spec var firsts: List<Size> = [0]
  for index, piece in pieces {
    invariant spans.size == index and are_shared_out(segments, spans, firsts)
    invariant joint.station.units == total_length(pieces[..index])
    invariant if index == 0 {
      joint.pose() == start.wrapped()
    } else {
      spans[0].start_station == 0 and spans[0].start == start.wrapped()
    }

    prove total_length(pieces[..index + 1]) == (joint.station + piece.length).units
    spec earlier = segments
    end = lay_piece(index, piece, joint, edit segments)
    span = Span {
      start_station: joint.station,
      end_station: end.station,
      start: joint.pose(),
      end: end.pose(),
    }

    proof one_more_span(earlier, segments, spans, firsts, span, joint, end)
    spans.push(span)
    joint = end
    spec firsts = firsts + [segments.size]
  }

  tree = Tree.new(segments.map(segment => segment.outline()))
  error_bound = road_error_bound(joint.station, segments.size)
  Road {
    spans,
    length: joint.station,
    error_bound,
    pieces,
    segments,
    tree,
    firsts: proof_only(firsts),
  }
}

// Adds a piece's segments, and returns where it ends.
fn lay_piece(index: Size, piece: Piece, start: Joint, edit segments: List<Segment>) -> Joint
    fails Refusal {
  proved require leads_to(segments, start)
  proved require piece.length > 0 and fits_format(piece)
  proved require (start.station + piece.length).units <= Int.max_value()
  claim never panics
  claim if fails { fails :leaves_grid(named) and named == index }
  claim if succeeds { leads_to(segments, result) }
  claim if succeeds { result.station == start.station + piece.length }
  claim if succeeds { extends(segments, old segments, index, start, result) }

  var joint = start
  for part in split(piece) {
    // Each segment starts on the joint that the last one ended on.
    invariant leads_to(segments, joint)
    invariant _rest.piece == piece and joint.station == start.station + _rest.done
    decreases (piece.length - joint.station + start.station).units

    segment = Segment.new(index, joint, part)
    if not segment.is_on_grid() { fail :leaves_grid(index) }
    joint = segment.end
    segments.push(segment)
  }

  joint
}
