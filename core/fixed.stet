// The 128-bit fixed-point numbers that all the geometry is worked out in.

part proofs/arithmetic

import u128
import ./sizes { is_near, product_is_within }

const fixed_bits = 96
const area_bits = 68
const fraction_bits = 62

// A coarse step is 2^-34 m, so that its square is one step of an Area.
const coarse_shift = fixed_bits - area_bits / 2

// A length in metres, an angle in radians or a plain number, in steps of 2^-96.
pub type Fixed = distinct i128

// The product of two lengths, in steps of 2^-68 square metres.
pub type Area = distinct i128

// A number from -1 to 1, in steps of 2^-62. It's one machine word, so scaling by it takes half the
// multiplications that a Fixed would.
pub type Fraction = Int where -whole <= it <= whole

pub const one = Fixed(i128(1) << fixed_bits)
pub const whole = 1 << fraction_bits

// A number as an integer of any size, for claims.
pub spec fn Fixed.steps(self) -> Int { i128(self) }

// Whether its size is at most this many whole units.
pub spec fn Fixed.is_within(self, limit: Int) -> Bool {
  -limit * (1 << 96) <= @steps() <= limit * (1 << 96)
}

pub spec fn Area.is_within(self, limit: Int) -> Bool { is_near(i128(self), 0, limit * (1 << 68)) }

// Every product here is rounded down.
pub inline fn Fixed.times(self, other: Fixed) -> Fixed {
  proved require can_multiply(i128(self), i128(other), 96)
  claim never panics
  claim is_rounded_down(i128(result), i128(self), i128(other), 1 << 96)

  Fixed(shifted_product(i128(self), i128(other), fixed_bits))
}

pub inline fn area(a: Fixed, b: Fixed) -> Area {
  proved require can_multiply(i128(a), i128(b), 124)
  claim never panics
  claim is_rounded_down(i128(result), i128(a), i128(b), 1 << 124)

  Area(shifted_product(i128(a), i128(b), 2 * fixed_bits - area_bits))
}

pub inline fn Area.times(self, factor: Fixed) -> Area {
  proved require @is_within(1 << 58) and factor.is_within(1)
  claim never panics
  claim is_near(i128(result), 0, max(i128(self), -i128(self)))
  claim is_rounded_down(i128(result), i128(self), i128(factor), 1 << 96)

  proof product_is_within(i128(self), i128(factor), max(i128(self), -i128(self)), 1 << 96)
  Area(shifted_product(i128(self), i128(factor), fixed_bits))
}

pub inline fn Fixed.scaled(self, by: Fraction) -> Fixed {
  proved require can_scale(i128(self))

  Fixed(fraction_of(i128(self), by))
}

pub inline fn Area.scaled(self, by: Fraction) -> Area {
  proved require can_scale(i128(self))

  Area(fraction_of(i128(self), by))
}

pub fn Fixed.share_of(self, total: Fixed) -> Fixed {
  require -total <= self <= total, total > 0
  claim never panics
  claim result.is_within(1) and (result >= 0) == (self >= 0)

  share = i128(one).mul_div(i128(self), i128(total), :floor)
  prove share is not none
  Fixed(share else panic("a share is at most 1"))
}

pub fn Fixed.abs(self) -> Fixed { max(self, -self) }
pub fn Area.abs(self) -> Area { max(self, -self) }

// Rounds down.
pub fn Fixed.coarse_steps(self) -> Int { Int(i128(self) >> coarse_shift) }

pub fn Fixed.from_coarse_steps(steps: Int) -> Fixed { Fixed(i128(steps) << coarse_shift) }

// The square root, rounded down to a coarse step.
pub fn Area.root(self) -> Fixed {
  require self >= 0
  claim never panics
  claim is_root(result.steps() >> 62, i128(self)) and result.steps() % (1 << 62) == 0

  square = i128(self)
  if square == 0 { return 0 }

  // Newton's method comes down to the root from any start that's above it.
  var root = i128(1) << ((u128.wrap(square).bit_width() + 1) / 2)
  prove 1 <= root <= 1 << 64 and square < root * root by {
    cases (u128.wrap(square).bit_width() + 1) / 2
  }

  loop {
    invariant 1 <= root <= 1 << 64 and square < (root + 1) * (root + 1)
    decreases root

    proof step_stays_above_root(square, root)
    next = (root + square / root) / 2
    if next >= root { return Fixed(root << coarse_shift) }
    root = next
  }
}

pub spec fn is_root(root: Int, square: Int) -> Bool {
  0 <= root <= 1 << 64 and root * root <= square < (root + 1) * (root + 1)
}

// `part / total`, rounded down. If the total needs over 64 bits, it may be off by a step either
// way.
pub fn ratio(part: i128, total: i128) -> Fraction {
  require 0 <= part <= total, total > 0
  claim never panics
  claim result >= 0
  claim if part == 0 { result == 0 }
  claim if part == total { result == whole }
  claim if total < 1 << 64 { 0 <= part * whole - result * total < total }

  excess = max(u128.wrap(total).bit_width() - 64, 0)
  Int(((part >> excess) << fraction_bits) / (total >> excess))
}

// `(a * b) >> shift`, where the product has up to 256 bits.
inline fn shifted_product(a: i128, b: i128, shift: Int) -> i128 {
  require 64 < shift < 128
  proved require (shift == 96 or shift == 124) and can_multiply(a, b, shift)
  claim never panics

  proof partial_products_fit(a, b, shift)
  lowest = i128(u64.wrap(a).mul_high(u64.wrap(b)))
  middle = high_word(a) * low_word(b) + low_word(a) * high_word(b) + lowest
  ((high_word(a) * high_word(b)) << (128 - shift)) + (middle >> (shift - 64))
}

inline fn fraction_of(n: i128, by: Fraction) -> i128 {
  proved require can_scale(n)
  claim never panics
  claim is_rounded_down(result, n, by, whole)
  claim -max(n, -n) <= result <= max(n, -n)

  proof product_is_within(high_word(n), by, 15 << 59, whole)
  proof product_is_within(n, by, max(n, -n), whole)
  ((high_word(n) * by) << (64 - fraction_bits)) + ((low_word(n) * by) >> fraction_bits)
}

inline fn high_word(n: i128) -> i128 { n >> 64 }
inline fn low_word(n: i128) -> i128 { i128(u64.wrap(n)) }

// Whether `product` is the exact a * b / scale, rounded down.
spec fn is_rounded_down(product: i128, a: i128, b: i128, scale: i128) -> Bool {
  product * scale <= a * b < (product + 1) * scale
}

spec fn can_scale(n: Int) -> Bool { -(15 << 123) <= n <= 15 << 123 }

// Whether `(a * b) >> shift` and each of its partial products fit, with a sixteenth to spare.
pub spec fn can_multiply(a: Int, b: Int, shift: Size) -> Bool {
  can_scale(max(a, -a) + max(b, -b)) and -(15 << (123 + shift)) <= a * b <= 15 << (123 + shift)
}
