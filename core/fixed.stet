// The 128-bit fixed-point numbers that all the geometry is worked out in.

import u128

const fixed_bits = 96
const area_bits = 68
const fraction_bits = 62

// A coarse step is 2^-34 m, so that its square is one step of an Area.
const coarse_shift = fixed_bits - area_bits / 2

// A length in metres, an angle in radians or a plain number, in steps of 2^-96.
pub type Fixed = distinct i128

// The product of two lengths, in steps of 2^-68 square metres.
pub type Area = distinct i128

// A number from -1 to 1, in steps of 2^-62. It's one machine word, so scaling by it takes half the
// multiplications that a Fixed would.
pub type Fraction = Int where -whole <= it <= whole

pub const one = Fixed(i128(1) << fixed_bits)
pub const whole = 1 << fraction_bits

// A number as an integer of any size, for claims.
pub spec fn Fixed.steps(self) -> Int { i128(self) }

// Whether its size is at most this many whole units.
pub spec fn Fixed.is_within(self, limit: Int) -> Bool {
  -limit * (1 << 96) <= @steps() <= limit * (1 << 96)
}

// Both factors have to be under 2^30 in size. Every product here is rounded down.
pub inline fn Fixed.times(self, other: Fixed) -> Fixed {
  claim is_rounded_down(i128(result), i128(self), i128(other), 1 << 96)

  Fixed(shifted_product(i128(self), i128(other), fixed_bits))
}

pub inline fn area(a: Fixed, b: Fixed) -> Area {
  claim is_rounded_down(i128(result), i128(a), i128(b), 1 << 124)

  Area(shifted_product(i128(a), i128(b), 2 * fixed_bits - area_bits))
}

pub inline fn Area.times(self, factor: Fixed) -> Area {
  claim is_rounded_down(i128(result), i128(self), i128(factor), 1 << 96)

  Area(shifted_product(i128(self), i128(factor), fixed_bits))
}

pub inline fn Fixed.scaled(self, by: Fraction) -> Fixed { Fixed(fraction_of(i128(self), by)) }
pub inline fn Area.scaled(self, by: Fraction) -> Area { Area(fraction_of(i128(self), by)) }

pub fn Fixed.share_of(self, total: Fixed) -> Fixed {
  require -total <= self <= total, total > 0
  claim result.is_within(1) and (result >= 0) == (self >= 0)

  Fixed(i128(self).mul_div(i128(one), i128(total), :floor) else panic("a share is at most 1"))
}

pub fn Fixed.abs(self) -> Fixed { max(self, -self) }
pub fn Area.abs(self) -> Area { max(self, -self) }

// Rounds down.
pub fn Fixed.coarse_steps(self) -> Int { Int(i128(self) >> coarse_shift) }

// The square root, rounded down to a coarse step.
pub fn Area.root(self) -> Fixed {
  require self >= 0

  square = i128(self)
  if square == 0 { return 0 }

  // Newton's method comes down to the root from any start that's above it.
  var root = i128(1) << ((u128.wrap(square).bit_width() + 1) / 2)
  loop {
    next = (root + square / root) / 2
    if next >= root { return Fixed(root << coarse_shift) }
    root = next
  }
}

// `part / total`, rounded down. If the total needs over 64 bits, it may be off by a step either
// way.
pub fn ratio(part: i128, total: i128) -> Fraction {
  require 0 <= part <= total, total > 0
  claim if part == 0 { result == 0 }
  claim if part == total { result == whole }

  excess = max(u128.wrap(total).bit_width() - 64, 0)
  Int(((part >> excess) << fraction_bits) / (total >> excess))
}

// `(a * b) >> shift`, where the product has up to 256 bits.
inline fn shifted_product(a: i128, b: i128, shift: Int) -> i128 {
  require 64 < shift < 128

  lowest = i128(u64.wrap(a).mul_high(u64.wrap(b)))
  middle = high_word(a) * low_word(b) + low_word(a) * high_word(b) + lowest
  ((high_word(a) * high_word(b)) << (128 - shift)) + (middle >> (shift - 64))
}

inline fn fraction_of(n: i128, by: Fraction) -> i128 {
  claim is_rounded_down(result, n, by, whole)
  claim -max(n, -n) <= result <= max(n, -n)

  ((high_word(n) * by) << (64 - fraction_bits)) + ((low_word(n) * by) >> fraction_bits)
}

inline fn high_word(n: i128) -> i128 { n >> 64 }
inline fn low_word(n: i128) -> i128 { i128(u64.wrap(n)) }

// Whether `product` is the exact a * b / scale, rounded down.
spec fn is_rounded_down(product: i128, a: i128, b: i128, scale: i128) -> Bool {
  product * scale <= a * b < (product + 1) * scale
}
