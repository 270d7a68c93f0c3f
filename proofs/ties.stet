// Why rounding a distance, and the search's allowance for ties, cost under a nanometre together.

part of spirals

// The root is in steps of 2^-34 m, and is at least half a nanometre more than `less`.
proof fn nanometre_covers_ties(closest: search.Closest, root: Int, less: Metres) {
  require fixed.is_root(root, i128(closest.squared_distance)), less > 0
  require (2 * less.units + 1) * (1 << 33) <= root * 1_000_000_000
  claim square_of(less) <= closest.tie_limit()

  // Half a nanometre is over eight steps.
  (low, high) = (less.units * (1 << 34), (root - 8) * 1_000_000_000)
  product_grows(low, low, high, high)
}
