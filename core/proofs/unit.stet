// Why a step of Newton's method never leaves a vector longer than 1.

part of vector

const scale = i128(one)

proof fn factor_never_overshoots(vector: Vector, square: Int, factor: Int) {
  spec exact = vector.exact_dot(vector)

  require vector.is_within(1) or vector.is_short()
  require 0 <= square * scale <= exact <= (square + 2) * scale, factor == (3 * scale - square) / 2

  claim 0 <= factor <= 2 * scale and exact * factor * factor <= (1 << 384) + (1 << 291)

  prove exact <= 1 << 193
  rest = 3 * scale - square

  // With s for the square, 4 - s (3 - s)^2 is (s - 1)^2 (4 - s), which isn't negative.
  mul_nonnegative((square - scale) * (square - scale), 4 * scale - square)
  product_grows(2 * factor, 2 * factor, rest, rest)
  mul_monotonic(4 * factor * factor, rest * rest, square)
  prove square * factor * factor <= 1 << 288
  product_grows(factor, factor, 2 * scale, 2 * scale)
  mul_monotonic(exact, (square + 2) * scale, factor * factor)
}

spec fn is_scaled(after: Fixed, before: Fixed, factor: Int) -> Bool {
  after.steps() * scale <= before.steps() * factor < (after.steps() + 1) * scale
}

proof fn rounding_adds_little(before: Fixed, factor: Int, after: Fixed) {
  spec exact = before.steps() * factor

  require before.is_within(2), 0 <= factor <= 2 * scale, is_scaled(after, before, factor)

  claim after.steps() * after.steps() * (1 << 192) <= exact * exact + (1 << 292)

  product_is_within(before.steps(), factor, 2 * scale, 2 * scale)
  product_is_within(after.steps() * scale - exact, after.steps() * scale + exact, scale, 1 << 196)
}

proof fn rounding_keeps_it_short(before: Vector, factor: Int, after: Vector) {
  require before.is_within(2), 0 <= factor <= 2 * scale
  require before.exact_dot(before) * factor * factor <= (1 << 384) + (1 << 291)
  require is_scaled(after.x, before.x, factor), is_scaled(after.y, before.y, factor)
  claim after.is_short()

  rounding_adds_little(before.x, factor, after.x)
  rounding_adds_little(before.y, factor, after.y)
  prove after.exact_dot(after) <= (1 << 192) + (1 << 102)
}
