// Why rounding never puts the rear bogie ahead of the front one, or makes the axis too long.

part of course

proof fn comes_no_later(segment: Segment, at: Fraction, station: Metres) {
  require segment.start.station <= station, 0 <= at <= segment.fraction_near(station)
  claim segment.station_at(at) <= station

  mul_monotonic(
    at,
    segment.fraction_near(station),
    (segment.end.station - segment.start.station).units,
  )
}

proof fn reciprocal_is_no_more(length: Metres) {
  require 1 <= length <= 200
  claim from_metres(length).steps() * reciprocal(length).steps() <= 1 << 192

  (a, b) = (from_metres(length).steps(), reciprocal(length).steps())
  mul_monotonic(a * 1_000_000_000, length.units * (1 << 96), b)
}
