// The terms that the claims on the public calls use. They spell out each limit for themselves, and
// share no rule with the code that they check, so that one slip can't change both.

part of spirals

// In nanometres.
spec fn total_length(pieces: [Piece]) -> Int { pieces.sum(piece => piece.length.units) }

spec fn total_winding(pieces: [Piece]) -> Int { pieces.sum(piece => exact_winding(piece)) }

// Whether it's the first piece that takes the sum of the windings past the limit.
spec fn passes_winding_limit(pieces: [Piece], index: Size) -> Bool {
  index < pieces.size
    and total_winding(pieces[..index]) <= 100_000 < total_winding(pieces[..=index])
}

// Whether no piece is of no length or too tight, and the road's length can be held.
spec fn are_well_formed(pieces: [Piece]) -> Bool {
  total_length(pieces) <= Int.max_value()
    and every piece in pieces { piece.length > 0 and fits_format(piece) }
}

// ACCURACY.md puts the drift of n segments over L metres under (n + 1) (L + 1) 2^-82 m. The bound
// is the next whole nanometre above that, and one more for the answer itself.
spec fn just_covers_drift(bound: Metres, length: Metres, segment_count: Int) -> Bool {
  drift = (segment_count + 1) * (length + 1).units
  (bound.units - 2) * (1 << 82) <= drift < (bound.units - 1) * (1 << 82)
}

// README.md's 0.01 mm. The claims don't use `passage.slack`, since raising that would then loosen
// them, where it ought to make their proofs fail.
const promised_slack: Metres = 0.00001

// Whether a run allows for each row of ACCURACY.md's tables for a load, apart from the drift.
spec fn covers_load_errors(touch: Metres, error_bound: Metres) -> Bool {
  micrometre: Metres = 0.000001
  (stations, axis, rounding, placing) = (micrometre, micrometre * 7, micrometre, micrometre)
  touch >= promised_slack + stations + axis + rounding and error_bound >= touch + placing
}

// What a clearance or an entry is refused for, if anything.
spec fn fault_in(obstacle: Obstacle, margin: Metres) -> QueryError? {
  if margin < 0 { return :negative_margin }
  if obstacle.stray_end() is some(point) { :off_grid(point) } else { none }
}

// Whether the search's bounds put every place on the segments in first..end this far from an
// obstacle, or further.
spec fn Road.keeps_away(self, first: Int, end: Int, obstacle: Obstacle, distance: Metres) -> Bool {
  opaque
  obstacle.is_on_grid() and 0 <= first and end <= @segments.size and every i in first..end {
    search.is_ruled_out(@segments[i], Target.new(obstacle), square_of(distance))
  }
}

// The same, for every distance that's even a nanometre less than this one.
spec fn Road.has_none_nearer(
  self,
  first: Int,
  end: Int,
  obstacle: Obstacle,
  distance: Metres,
) -> Bool {
  every less: Metres {
    if 0 < less < distance { @keeps_away(first, end, obstacle, less) }
  }
}

// In an Area's steps, rounded up.
spec fn square_of(distance: Metres) -> Int {
  opaque
  distance.units * distance.units * (1 << 68) / 1_000_000_000_000_000_000 + 1
}

// Whether its station is on the piece that it names.
spec fn Road.has_place(self, nearest: Nearest) -> Bool {
  @spans.get(nearest.piece) is some(span)
    and span.start_station <= nearest.station <= span.end_station
}

// Whether its piece, station, pose and distance are all those of one place on the road.
spec fn Road.has_measured(self, obstacle: Obstacle, nearest: Nearest) -> Bool {
  opaque
  any place: search.Closest { @is_measured_at(place, obstacle, nearest) }
}

spec fn Road.is_measured_at(
  self,
  place: search.Closest,
  obstacle: Obstacle,
  nearest: Nearest,
) -> Bool {
  obstacle.is_on_grid()
    and place.is_in_range()
    and @segments.get(place.segment) is some(segment)
    and place.is_on(segment, Target.new(obstacle))
    and nearest.piece == segment.piece
    and nearest.station == segment.station_at(place.at)
    and nearest.pose == segment.pose_at(place.at)
    and nearest.distance == units.to_metres(place.squared_distance.root())
}

// Whether its distance is the one that's measured at its placing, or zero for a miss that's within
// the error bound.
spec fn Run.has_measured(self, obstacle: Obstacle, found: LoadClearance) -> Bool {
  station = found.placing.front_station
  if not (obstacle.is_on_grid() and @course.has(station)) { return false }

  view = passage.view_at(@course, Target.new(obstacle), station)
  if found.distance == 0 { return view.distance < @error_bound }
  found.distance == view.distance and found.body_point == view.point.to_point()
}

spec fn is_whole_millimetres(length: Metres) -> Bool {
  length >= 0 and length.units % 1_000_000 == 0
}

// Whether it's the nearest whole millimetre, or the greater of two that are equally near.
spec fn is_figure_for(figure: Metres, distance: Metres) -> Bool {
  is_whole_millimetres(figure) and distance - 0.0005 < figure <= distance + 0.0005
}

// Whether the text is just this figure, in metres with three decimals, and this verdict.
spec fn shows(text: Str, figure: Metres, is_clear: Bool) -> Bool {
  verdict = if is_clear { " m, clear" } else { " m, not clear" }
  text == fixed_point_text(figure.units / 1_000_000, 3) + verdict
}
