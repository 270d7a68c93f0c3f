type Distance = Metres where -1_000_000_000 <= it <= 1_000_000_000

test "a length survives the round trip" (length: Distance) {
  expect to_metres(from_metres(length)) == length
}

test "a length is rounded to the nearest nanometre" {
  tenth = from_metres(nanometre) / 10
  expect [-16, -14, 14, 16].map(tenths => to_metres(tenth * tenths).units) == [-2, -1, 1, 2]
}

fn wrapped(angle: Radians) -> Radians { to_radians(wrap_angle(from_radians(angle))) }

test wrapped {
  0.000000000000001  => 0.000000000000001
  3.141592653589793  => 3.141592653589793
  -3.141592653589793 => -3.141592653589793
  4                  => -2.283185307179586
  -4                 => 2.283185307179586
  9000               => 2.478640118832165
}
