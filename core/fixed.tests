import big { Integer }

// The high word of a Fixed that's under 2^15 in size, and of one that's under 2^29.
type Small = Int where -(1 << 47) <= it < 1 << 47
type Large = Int where -(1 << 61) <= it < 1 << 61

fn join(high: Int, low: u64) -> i128 { (i128(high) << 64) + low }

fn plain_product(a: i128, b: i128, shift: Size) -> i128? {
  Integer.from_i128(a).mul(Integer.from_i128(b)).shr(shift).to_i128()
}

test "products agree with big integers" (a: (Small, u64), b: (Small, u64)) {
  (x, y) = (join(a.0, a.1), join(b.0, b.1))
  expect i128(Fixed(x).times(Fixed(y))) == plain_product(x, y, 96)
  expect i128(Area(x).times(Fixed(y))) == plain_product(x, y, 96)
}

test "areas agree with big integers" (a: (Large, u64), b: (Large, u64)) {
  (x, y) = (join(a.0, a.1), join(b.0, b.1))
  expect i128(area(Fixed(x), Fixed(y))) == plain_product(x, y, 124)
}

test "scaling agrees with big integers" (high: Large, low: u64, by: Fraction) {
  x = join(high, low)
  expect i128(Fixed(x).scaled(by)) == plain_product(x, by, 62)
  expect i128(Area(x).scaled(by)) == plain_product(x, by, 62)
}

test "a root is the largest whose square isn't too much" (high: Large, low: u64) {
  square = join(high, low).abs()
  root = i128(Area(square).root()) >> 62
  expect root * root <= square < (root + 1) * (root + 1)
}

test "a ratio is within a step of the true one" (a: (Large, u64), b: (Large, u64)) {
  part = join(a.0, a.1).abs()
  total = part + join(b.0, b.1).abs() + 1
  expect part.mul_div(whole, total, :floor) is some(exact)
    and (exact - ratio(part, total)).abs() <= 1
  expect ratio(0, total) == 0 and ratio(total, total) == whole
}
