import ./fixed { whole }

const east = Vector { x: one }

// Within 2^-89, which allows a few steps of rounding for each term.
fn is_close(a: Vector, b: Vector) -> Bool { (a.x - b.x).abs() <= 128 and (a.y - b.y).abs() <= 128 }

test "a straight is exact" {
  series = Series.new(east, Sweep { start_rate: 0, end_rate: 0 }, one * 100)
  expect series.offset_at(whole / 4) == Vector { x: one * 25 }
  expect series.end_direction == east
}

// The expected values in these two tests come from mpmath, at 60 digits.
test "the direction of one radian" {
  expected = Vector { x: 0x8a51407da8345c91c2466d97, y: 0xd76aa47848677020c6e9e90a }
  expect is_close(direction_of(one), expected)
}

test "a spiral at the limits of convergence matches its integral" {
  series = Series.new(east, Sweep { start_rate: one * 3 / 8, end_rate: one / 2 }, one)
  expected = Vector { x: 0xf878888dcd3838daea11babf, y: 0x3484ab0a32a573ce95959f3a }
  expect is_close(series.offset_at(whole), expected)
}

test "every sweep that's allowed has converged by the last term" {
  for start in -16..=16 {
    for end in -16..=16 {
      sweep = Sweep { start_rate: one * start / 16, end_rate: one * end / 16 }
      if not sweep.converges_quickly() { continue }
      series = Series.new(east, sweep, one)
      expect series.terms.last() is some(term) and is_negligible(term)
      expect is_close(series.end_direction, direction_of(sweep.turn_at(whole)))
    }
  }
}
