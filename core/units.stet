// The exact decimals that callers use, and their conversions to and from fixed point.

import ./fixed { Fixed, one }

// A whole number of nanometres.
pub type Metres = Decimal(9)

pub type Radians = Decimal(15)

pub data Point { x: Metres, y: Metres }

pub const nanometre = Metres.units(1)

// The grid runs this far each way from its origin. The square of its diagonal just fits in an Area.
pub const max_coordinate: Metres = 250_000_000

const steps_per_metre = Metres(1).units
const steps_per_radian = Radians(1).units
const pi: Fixed = 0x3_243f_6a88_85a3_08d3_1319_8a2e

pub fn Point.is_on_grid(self) -> Bool {
  -max_coordinate <= @x <= max_coordinate and -max_coordinate <= @y <= max_coordinate
}

// Whether they're less than a Fixed's last bit apart.
pub spec fn is_length_of(value: Fixed, length: Metres) -> Bool {
  -steps_per_metre < value.steps() * steps_per_metre - length.units * one.steps() < steps_per_metre
}

pub fn from_metres(length: Metres) -> Fixed {
  proved require -2_000_000_000 <= length <= 2_000_000_000
  claim never panics
  claim to_metres(result) == length
  claim is_length_of(result, length)

  steps = length.units
  one * (steps / steps_per_metre) + one * (steps % steps_per_metre) / steps_per_metre
}

pub fn from_radians(angle: Radians) -> Fixed {
  claim result.is_within(10_000)
  claim never panics
  claim (i128(result) * steps_per_radian - angle.units * i128(one)).abs() <= steps_per_radian

  steps = i128(one).mul_div(angle.units, steps_per_radian, :half_even)
  prove steps is not none by { cases angle < 0 }
  Fixed(steps else panic("any angle is under 2^14"))
}

// One over a length, which is the curvature of a circle with that radius.
pub fn reciprocal(radius: Metres) -> Fixed {
  require radius > 0
  claim if radius >= 0.001 { result.is_within(1_000) }

  one * steps_per_metre / radius.units
}

pub fn to_metres(length: Fixed) -> Metres { Metres.units(nearest_step(length, steps_per_metre)) }

pub fn to_radians(angle: Fixed) -> Radians {
  proved require is_wrapped(angle)
  claim never panics
  claim -3.141592653589793 <= result <= 3.141592653589793

  Radians.units(nearest_step(angle, steps_per_radian))
}

// The same direction, as an angle from -pi to pi.
pub fn wrap_angle(angle: Fixed) -> Fixed {
  claim is_wrapped(result) and (i128(angle) - i128(result)) % (2 * i128(pi)) == 0
  claim if is_wrapped(angle) { result == angle }

  if -pi <= angle <= pi { return angle }
  Fixed(i128(angle + pi).floor_mod(i128(pi * 2))) - pi
}

pub spec fn is_wrapped(angle: Fixed) -> Bool { -pi <= angle <= pi }

// The lowest 32 bits are dropped to make room for the product. They're far smaller than any step.
fn nearest_step(value: Fixed, steps_per_unit: Int) -> Int {
  Int(((i128(value) >> 32) * steps_per_unit + (i128(1) << 63)) >> 64)
}
