// The last row is the road that test/longest_road.stet builds.
test road_error_bound {
  0.000000001, 1           => 0.000000002
  40_000_000, 100_000_000  => 0.000000002
  9_000_000_000, 537_299   => 0.000000002
  9_000_000_000, 537_300   => 0.000000003
  9_000_000_000, 4_194_304 => 0.000000009
}
