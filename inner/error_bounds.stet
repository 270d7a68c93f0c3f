// The error bounds, which ACCURACY.md works out.

part of spirals

fn error_bound_of(length: Metres, segment_count: Size) -> Metres {
  require length > 0
  claim just_covers_drift(result, length, segment_count)

  // Rounding an answer, and cutting a search short, cost under a nanometre together.
  rounding = units.nanometre

  // The first joint and each segment are off by under 2^-82 m, and under 2^-82 radians, which
  // swings the rest of the road. ACCURACY.md works these figures out.
  reach = i128(length.units) + Metres(1).units
  drift = Metres.units(Int((reach * (segment_count + 1)) >> 82) + 1)
  rounding + drift
}
