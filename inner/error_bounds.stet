// The error bounds, which ACCURACY.md works out.

part of spirals

fn road_error_bound(length: Metres, segment_count: Size) -> Metres {
  require length > 0
  claim just_covers_drift(result, length, segment_count)

  // Rounding an answer, and cutting a search short, cost under a nanometre together.
  rounding = units.nanometre

  // The first joint and each segment are off by under 2^-82 m, and under 2^-82 radians, which
  // swings the rest of the road. ACCURACY.md works these figures out.
  reach = i128(length.units) + Metres(1).units
  drift = Metres.units(Int((reach * (segment_count + 1)) >> 82) + 1)
  rounding + drift
}

// ACCURACY.md's tables for a load give each of these by name, and its reason.
const station_error: Metres = 0.000001
const axis_error: Metres = 0.000007
const rounding_error: Metres = 0.000001
const segments_per_nanometre = 1 << 18
const placing_error: Metres = 0.000001

// How far above the true distance a load's search can end.
fn most_overstated(road: Road) -> Metres {
  passage.slack + station_error + axis_error + rounding_error + load_drift(road)
}

// How far below it. A search ends on a real placing, so only that placing's own error counts.
fn most_understated(road: Road) -> Metres { placing_error + load_drift(road) }

fn load_drift(road: Road) -> Metres {
  road.error_bound * 2 + Metres.units(road.segments.size / segments_per_nanometre)
}
