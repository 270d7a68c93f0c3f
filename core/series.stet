// The power series of a short clothoid. Arcs and straights are special cases of it.
//
// Let u run from 0 to 1 along the curve, and let it turn at a rate of a + s*u radians per unit of
// u. As a complex number, its direction d then has d' = i * (a + s*u) * d, so the coefficients of d
// obey
//
//   (n + 1) * c[n + 1] = i * (a * c[n] + s * c[n - 1]).
//
// The position is the integral of d, times the curve's length.

part proofs/direction

import ./fixed { Fixed, Fraction, one, whole }
import ./sizes { factor_is_within, is_near, product_is_within }
import ./vector { Vector }

pub const max_terms = 32

// With these limits, Cauchy's estimate on a circle of radius 16 gives |c[n]| <= e^24 / 16^n. So the
// coefficients from max_terms on add up to less than 2^-93.
const max_rate = one / 2
const max_rate_change = one / 8

// A coefficient this small is rounding noise. After two in a row, the rest are smaller still.
const negligible: Fixed = 4

// Limits on coordinates, in metres. They're far above what's reached, but rule out overflow.
const max_term = 5_000
const max_offset = max_terms * max_term
pub const max_velocity = max_terms * max_offset

// Item n is 1 / (n + 1).
const reciprocals: List<Fixed> = List.filled_by(max_terms, n => one / (n + 1))

// How a curve turns. Each rate is the curvature at one end, times the length of the curve.
pub data Sweep { start_rate: Fixed, end_rate: Fixed }

pub fn Sweep.rate_change(self) -> Fixed { @end_rate - @start_rate }
pub fn Sweep.fastest_rate(self) -> Fixed { max(@start_rate.abs(), @end_rate.abs()) }

pub fn Sweep.rate_at(self, at: Fraction) -> Fixed {
  proved require @is_gentle()
  claim never panics
  claim result.is_within(1)

  @start_rate + @rate_change().scaled(at)
}

// The angle turned since the start.
pub fn Sweep.turn_at(self, at: Fraction) -> Fixed {
  proved require @is_gentle()
  claim never panics
  claim result.is_within(1)

  (@start_rate + @rate_at(at)).scaled(at) / 2
}

// What converges_quickly tests, for claims.
pub spec fn Sweep.is_gentle(self) -> Bool {
  -(1 << 95) <= @start_rate.steps() <= 1 << 95
    and -(1 << 95) <= @end_rate.steps() <= 1 << 95
    and -(1 << 93) <= @exact_change() <= 1 << 93
}

spec fn Sweep.exact_change(self) -> Int { @end_rate.steps() - @start_rate.steps() }

pub fn Sweep.converges_quickly(self) -> Bool {
  claim result == @is_gentle()

  @fastest_rate() <= max_rate and @rate_change().abs() <= max_rate_change
}

// The offset from a curve's start. Term n is the coefficient of u^(n + 1).
pub type Series { terms: List<Vector>, pub readonly end_direction: Vector }
  // The ceiling is written out, so that raising max_terms can't raise it unnoticed.
  claim @terms.size <= 32
  claim every term in @terms { term.is_within(max_term) }

// Whether the terms add up to exactly the way from one position to another.
pub spec fn Series.adds_up_between(self, from: Vector, to: Vector) -> Bool {
  adds_up(@terms, from, to)
}

spec fn adds_up(terms: [Vector], from: Vector, to: Vector) -> Bool {
  i128(to.x) == i128(from.x) + terms.sum(term => i128(term.x))
    and i128(to.y) == i128(from.y) + terms.sum(term => i128(term.y))
}

// `direction` is the unit vector that the curve sets off along.
pub fn Series.new(direction: Vector, sweep: Sweep, length: Fixed) -> Series {
  require sweep.converges_quickly()
  proved require direction.is_unit_after(1 << 64) and 0 <= length and length.is_within(4_096)
  claim never panics

  // Following a curve turns the direction, and hardly stretches it.
  claim is_as_long(result.end_direction, direction)

  var terms = [Vector {}; max_terms], count = 0, end_direction = Vector {}
  var previous = Vector {}, coefficient = direction
  spec var summed: List<Vector> = []
  proof unit_is_under_ceiling(direction)
  while count < max_terms and not (is_negligible(previous) and is_negligible(coefficient)) {
    invariant summed.size == count and is_on_course(summed, coefficient, sweep)
    invariant previous == item(summed, count - 1) and (summed + [coefficient])[0] == direction
    invariant adds_up(summed, Vector {}, end_direction) and end_direction.is_within(2 * count)

    terms[count] = term_of(count, coefficient, length)
    end_direction = end_direction.plus(coefficient)
    next = next_coefficient(count, previous, coefficient, sweep)
    proof stays_on_course(summed, coefficient, next, sweep)
    spec summed = summed + [coefficient]
    (previous, coefficient) = (coefficient, next)
    count += 1
  }

  proof sum_is_as_long(summed, coefficient, sweep, end_direction)
  Series { terms: copy terms[..count], end_direction }
}

// Integrates c[n].
inline fn term_of(n: Int, coefficient: Vector, length: Fixed) -> Vector {
  proved require 0 <= n < max_terms and is_under(coefficient, first_ceiling)
  proved require 0 <= length and length.is_within(4_096)
  claim never panics
  claim result.is_within(max_term)

  share = length.times(reciprocals[n])
  prove 0 <= share and share.is_within(4_096)
  coefficient.times(share)
}

// Works out c[n + 1] from c[n - 1] and c[n].
inline fn next_coefficient(n: Int, previous: Vector, coefficient: Vector, sweep: Sweep) -> Vector {
  proved require 0 <= n < max_terms and sweep.is_gentle()
  proved require is_under(previous, ceiling(n - 1)) and is_under(coefficient, ceiling(n))
  claim never panics
  claim is_under(result, ceiling(n + 1))
  claim follows(n + 1, previous, coefficient, result, sweep, 100)

  proof {
    pull_is_small(previous.x.steps(), coefficient.x.steps(), sweep)
    pull_is_small(previous.y.steps(), coefficient.y.steps(), sweep)
  }

  pull = coefficient.times(sweep.start_rate).plus(previous.times(sweep.rate_change()))
  next = pull.left().times(reciprocals[n])
  proof {
    coordinate_follows(
      n,
      -previous.y.steps(),
      -coefficient.y.steps(),
      sweep,
      -pull.y.steps(),
      next.x.steps(),
    )
    coordinate_follows(
      n,
      previous.x.steps(),
      coefficient.x.steps(),
      sweep,
      pull.x.steps(),
      next.y.steps(),
    )
  }

  next
}

pub fn Series.offset_at(self, at: Fraction) -> Vector {
  claim never panics
  claim if at == 0 { result == Vector {} }
  claim if at == whole { @adds_up_between(Vector {}, result) }
  claim result.is_within(max_offset)

  var sum = Vector {}
  for index, term in reverse @terms {
    // At either end, scaling rounds nothing away.
    invariant if at == 0 { sum == Vector {} }
    invariant if at == whole { adds_up(@terms[index..], Vector {}, sum) }
    invariant sum.is_within((@terms.size - index) * max_term)

    sum = sum.plus(term).scaled(at)
  }

  sum
}

// The offset, and its derivative with respect to u.
pub fn Series.motion_at(self, at: Fraction) -> (Vector, Vector) {
  claim result.0 == @offset_at(at)
  claim never panics
  claim result.0.is_within(max_offset) and result.1.is_within(max_velocity)

  var offset = Vector {}, velocity = Vector {}
  for index, term in reverse @terms {
    invariant offset == Series.offset_at.given(self, at).after(@terms.size - index).sum
    invariant offset.is_within((@terms.size - index) * max_term)
    invariant velocity.is_within((@terms.size - index) * max_offset)

    sum = offset.plus(term)
    (offset, velocity) = (sum.scaled(at), velocity.scaled(at).plus(sum))
  }

  (offset, velocity)
}

// The cosine and sine of a heading, found by following eight arcs that each turn an eighth of it.
pub fn direction_of(heading: Fixed) -> Vector {
  require heading.abs() <= max_rate * 8
  claim never panics
  claim result.is_unit_after(8)

  eighth = Sweep { start_rate: heading / 8, end_rate: heading / 8 }
  var direction = Vector { x: one }
  for done in 0..8 {
    invariant direction.is_unit_after(done)

    direction = Series.new(direction, eighth, one).end_direction
  }

  direction
}

fn is_negligible(coefficient: Vector) -> Bool {
  coefficient.x.abs() <= negligible and coefficient.y.abs() <= negligible
}
