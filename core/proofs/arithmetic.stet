// Why a product doesn't overflow on the way, and why a root is right.

part of fixed

proof fn partial_products_fit(a: Int, b: Int, shift: Size) {
  spec crossed = (a >> 64) * low_part(b) + low_part(a) * (b >> 64)

  require shift == 96 or shift == 124, can_multiply(a, b, shift)

  claim is_near(crossed, 0, 31 << 122)
  claim is_near((a >> 64) * (b >> 64), 0, if shift == 96 { 31 << 90 } else { 31 << 118 })

  product_is_within(a >> 64, low_part(b), max(a >> 64, -(a >> 64)), 1 << 64)
  product_is_within(b >> 64, low_part(a), max(b >> 64, -(b >> 64)), 1 << 64)
  product_is_within(low_part(a), low_part(b), 1 << 64, 1 << 64)
}

spec fn low_part(n: Int) -> Int { n - (n >> 64) * (1 << 64) }

proof fn step_stays_above_root(square: Int, root: Int) {
  spec next = (root + square / root) / 2

  require square >= 1, root >= 1, square < (root + 1) * (root + 1)

  claim next >= 1 and square < (next + 1) * (next + 1) and square / root <= root + 2
  claim if next >= root { root * root <= square }
}
