test "a load's limits are included" {
  expect Load.new(0, 1, 0, 0) succeeds
  expect Load.new(50, 200, 200, 200) succeeds
}

test "a load is refused for the first dimension that's at fault" {
  expect Load.new(each(-1, -0.000000001, 50.000000001), each(40, 0), 5, 10) fails :width
  expect Load.new(3, each(0.999, 200.000000001), each(5, -1), 10) fails :spacing
  expect Load.new(3, 40, each(-0.000000001, 200.000000001), each(10, -1)) fails :front_overhang
  expect Load.new(3, 40, 5, each(-0.000000001, 200.001)) fails :rear_overhang
}
