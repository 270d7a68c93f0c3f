import ../tests/common { OnGrid, origin }

type Nonzero = OnGrid where it != origin.point

fn check_unit(vector: Vector) {
  unit = vector.unit()
  expect (unit.along(unit) - one).abs() <= 8
  expect vector.along(unit) > 0
  expect vector.along(unit.left()).abs() <= (vector.along(unit) >> 92) + 2
}

test "a unit vector has length 1, and the same direction" (point: Nonzero) {
  check_unit(Vector.from_point(point))
}

test "a diagonal, which takes the most steps" { check_unit(Vector { x: -one, y: one }) }
