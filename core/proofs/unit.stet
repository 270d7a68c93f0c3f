// Why a step of Newton's method never leaves a vector longer than 1, and other limits on vectors.

part of vector

const scale = i128(one)

proof fn factor_never_overshoots(vector: Vector, square: Int, factor: Int) {
  spec exact = vector.exact_dot(vector)

  require vector.is_within(1) or vector.is_short()
  require 0 <= square * scale <= exact <= (square + 2) * scale, factor == (3 * scale - square) / 2

  claim 0 <= factor <= 2 * scale and exact * factor * factor <= (1 << 384) + (1 << 291)

  prove exact <= 1 << 193
  rest = 3 * scale - square

  // With s for the square, 4 - s (3 - s)^2 is (s - 1)^2 (4 - s), which isn't negative.
  mul_nonnegative((square - scale) * (square - scale), 4 * scale - square)
  mul_monotonic(4 * factor * factor, rest * rest, square)
}

spec fn is_scaled(after: Fixed, before: Fixed, factor: Int) -> Bool {
  after.steps() * scale <= before.steps() * factor < (after.steps() + 1) * scale
}

proof fn rounding_adds_little(before: Fixed, factor: Int, after: Fixed) {
  spec exact = before.steps() * factor

  require before.is_within(2), 0 <= factor <= 2 * scale, is_scaled(after, before, factor)

  claim after.steps() * after.steps() * (1 << 192) <= exact * exact + (1 << 292)

  product_is_within(after.steps() * scale - exact, after.steps() * scale + exact, scale, 1 << 196)
}

proof fn rounding_keeps_it_short(before: Vector, factor: Int, after: Vector) {
  require before.is_within(2), 0 <= factor <= 2 * scale
  require before.exact_dot(before) * factor * factor <= (1 << 384) + (1 << 291)
  require is_scaled(after.x, before.x, factor), is_scaled(after.y, before.y, factor)
  claim after.is_short()

  rounding_adds_little(before.x, factor, after.x)
  prove after.exact_dot(after) <= (1 << 192) + (1 << 102)
}

// Measuring a vector along and across an axis doesn't stretch it.
pub proof fn turning_keeps_length(vector: Vector, axis: Vector) {
  spec turned = Vector { x: vector.along(axis), y: vector.along(axis.left()) }

  require vector.is_within(501_000_000), axis.is_short()

  claim turned.is_hardly_longer_than(vector) and turned.is_within(709_000_000)

  (along, across) = (vector.exact_dot(axis), vector.exact_dot(axis.left()))
  square = vector.exact_dot(vector)
  dot_is_within(vector, vector, 501_000_000, 501_000_000)

  // Measuring both ways multiplies the squared length by the axis's own.
  prove along * along + across * across == square * axis.exact_dot(axis)
  mul_monotonic(axis.exact_dot(axis), (1 << 192) + (1 << 102), square)
  squares_are_near(turned.x.steps() * scale, along)
  squares_are_near(turned.y.steps() * scale, across)
  length_limits_coordinates(turned, 709_000_000)
}

proof fn squares_are_near(a: Int, b: Int) {
  require is_near(a, b, 2 * scale), is_near(a, 0, 1 << 223)
  claim is_near(a * a, b * b, 1 << 322)

  product_is_within(a - b, a + b, 2 * scale, 1 << 225)
}

pub proof fn dot_is_within(a: Vector, b: Vector, most_a: Int, most_b: Int) {
  spec most = most_a * most_b * (1 << 192)

  require a.is_within(most_a), b.is_within(most_b)

  claim is_near(a.x.steps() * b.x.steps(), 0, most) and is_near(a.y.steps() * b.y.steps(), 0, most)

  product_is_within(a.x.steps(), b.x.steps(), most_a * scale, most_b * scale)
  product_is_within(a.y.steps(), b.y.steps(), most_a * scale, most_b * scale)
}

pub proof fn length_limits_coordinates(vector: Vector, most: Int) {
  require most >= 0, vector.exact_dot(vector) <= most * most * (1 << 192)
  claim vector.is_within(most)

  root_is_within(vector.x.steps(), vector.y.steps(), most * scale)
  root_is_within(vector.y.steps(), vector.x.steps(), most * scale)
}

// How far a vector across the grid can reach along one that's about a unit long.
pub proof fn reach_is_limited(vector: Vector, direction: Vector) {
  require vector.is_within(501_000_000), direction.is_about_unit(3)
  claim vector.along(direction).is_within(1_020_000_000)

  most = scale + (scale >> 6)
  root_is_within(direction.x.steps(), direction.y.steps(), most)
  root_is_within(direction.y.steps(), direction.x.steps(), most)
}

// Changing axes keeps a vector about a unit long.
pub proof fn stays_about_unit(before: Vector, after: Vector, changes: Int) {
  require 0 <= changes <= 2, before.is_about_unit(changes), after.is_hardly_longer_than(before)
  claim after.is_about_unit(changes + 1)
}
