// Facts about the sizes of integers, which several modules' proofs use.

pub spec fn is_near(a: Int, b: Int, slack: Int) -> Bool { -slack <= a - b <= slack }

pub proof fn product_is_within(a: Int, b: Int, most_a: Int, most_b: Int) {
  require is_near(a, 0, most_a), is_near(b, 0, most_b)
  claim is_near(a * b, 0, most_a * most_b)
}

pub proof fn factor_is_within(count: Int, a: Int, most: Int) {
  require count > 0, is_near(count * a, 0, count * most)
  claim is_near(a, 0, most)
}

pub proof fn square_grows(a: Int, b: Int) {
  require 0 <= a <= max(b, -b)
  claim a * a <= b * b
}

pub proof fn root_is_within(a: Int, b: Int, most: Int) {
  require most >= 0, a * a + b * b <= most * most
  claim is_near(a, 0, most)
}
