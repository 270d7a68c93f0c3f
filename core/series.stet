// The power series of a short clothoid. Arcs and straights are special cases of it.
//
// Let u run from 0 to 1 along the curve, and let it turn at a rate of a + s*u radians per unit of
// u. As a complex number, its direction d then has d' = i * (a + s*u) * d, so the coefficients of d
// obey
//
//   (n + 1) * c[n + 1] = i * (a * c[n] + s * c[n - 1]).
//
// The position is the integral of d, times the curve's length.

import ./fixed { Fixed, Fraction, one, whole }
import ./vector { Vector }

pub const max_terms = 32

// With these limits, Cauchy's estimate on a circle of radius 16 gives |c[n]| <= e^24 / 16^n. So the
// coefficients from max_terms on add up to less than 2^-93.
const max_rate = one / 2
const max_rate_change = one / 8

// A coefficient this small is rounding noise. After two in a row, the rest are smaller still.
const negligible: Fixed = 4

// Item n is 1 / (n + 1).
const reciprocals: List<Fixed> = List.filled_by(max_terms, n => one / (n + 1))

// How a curve turns. Each rate is the curvature at one end, times the length of the curve.
pub data Sweep { start_rate: Fixed, end_rate: Fixed }

pub fn Sweep.rate_change(self) -> Fixed { @end_rate - @start_rate }
pub fn Sweep.fastest_rate(self) -> Fixed { max(@start_rate.abs(), @end_rate.abs()) }
pub fn Sweep.rate_at(self, at: Fraction) -> Fixed { @start_rate + @rate_change().scaled(at) }

// The angle turned since the start.
pub fn Sweep.turn_at(self, at: Fraction) -> Fixed { (@start_rate + @rate_at(at)).scaled(at) / 2 }

pub fn Sweep.converges_quickly(self) -> Bool {
  @fastest_rate() <= max_rate and @rate_change().abs() <= max_rate_change
}

// The offset from a curve's start. Term n is the coefficient of u^(n + 1).
pub type Series { terms: List<Vector>, pub readonly end_direction: Vector }
  // The ceiling is written out, so that raising max_terms can't raise it unnoticed.
  claim @terms.size <= 32

// Whether the terms add up to exactly the way from one position to another.
pub spec fn Series.adds_up_between(self, from: Vector, to: Vector) -> Bool {
  adds_up(@terms, from, to)
}

spec fn adds_up(terms: [Vector], from: Vector, to: Vector) -> Bool {
  i128(to.x) == i128(from.x) + terms.sum(term => i128(term.x))
    and i128(to.y) == i128(from.y) + terms.sum(term => i128(term.y))
}

// `direction` is the unit vector that the curve sets off along.
pub fn Series.new(direction: Vector, sweep: Sweep, length: Fixed) -> Series {
  require sweep.converges_quickly()

  var terms = [Vector {}; max_terms], count = 0, end_direction = Vector {}
  var previous = Vector {}, coefficient = direction
  while count < max_terms and not (is_negligible(previous) and is_negligible(coefficient)) {
    terms[count] = coefficient.times(length.times(reciprocals[count]))
    end_direction = end_direction.plus(coefficient)
    pull = coefficient.times(sweep.start_rate).plus(previous.times(sweep.rate_change()))
    (previous, coefficient) = (coefficient, pull.left().times(reciprocals[count]))
    count += 1
  }

  Series { terms: copy terms[..count], end_direction }
}

pub fn Series.offset_at(self, at: Fraction) -> Vector {
  claim if at == 0 { result == Vector {} }
  claim if at == whole { @adds_up_between(Vector {}, result) }

  var sum = Vector {}
  for index, term in reverse @terms {
    // At either end, scaling rounds nothing away.
    invariant if at == 0 { sum == Vector {} }
    invariant if at == whole { adds_up(@terms[index..], Vector {}, sum) }

    sum = sum.plus(term).scaled(at)
  }

  sum
}

// The offset, and its derivative with respect to u.
pub fn Series.motion_at(self, at: Fraction) -> (Vector, Vector) {
  var offset = Vector {}, velocity = Vector {}
  for term in reverse @terms {
    sum = offset.plus(term)
    (offset, velocity) = (sum.scaled(at), velocity.scaled(at).plus(sum))
  }

  (offset, velocity)
}

// The cosine and sine of a heading, found by following eight arcs that each turn an eighth of it.
pub fn direction_of(heading: Fixed) -> Vector {
  require heading.abs() <= max_rate * 8

  eighth = Sweep { start_rate: heading / 8, end_rate: heading / 8 }
  var direction = Vector { x: one }
  for _ in 0..8 { direction = Series.new(direction, eighth, one).end_direction }
  direction
}

fn is_negligible(coefficient: Vector) -> Bool {
  coefficient.x.abs() <= negligible and coefficient.y.abs() <= negligible
}
