// Why a series doesn't stretch the direction. If each did, however slightly, a long road would
// drift and in the end overflow.
//
// The squared length of the sum of the coefficients is the sum of c[j] . c[k] over all j and k. By
// the recurrence, each of those but c[0] . c[0] is flow(j, k) - flow(j + 1, k - 1), give or take
// rounding. So all the others cancel.

part of series

// Sizes here are in steps of a Fixed.
const scale = i128(one)
const first_ceiling = scale * 9 / 8

// Item n + 1 is the most that a coordinate of c[n] can be.
const ceilings: List<i128> = list_ceilings()

fn list_ceilings() -> List<i128> {
  var most: List<i128> = [0, first_ceiling]
  for n in 0..max_terms {
    most.push((most[n + 1] / 2 + most[n] / 8 + 102) / (n + 1) + 1)
  }

  most
}

spec fn ceiling(n: Int) -> Int { ceilings.get(n + 1) else 0 }

spec fn item(coefficients: [Vector], n: Int) -> Vector { coefficients.get(n) else Vector {} }

spec fn is_under(vector: Vector, most: Int) -> Bool {
  is_near(vector.x.steps(), 0, most) and is_near(vector.y.steps(), 0, most)
}

spec fn is_as_long(a: Vector, b: Vector) -> Bool {
  is_near(a.exact_dot(a), b.exact_dot(b), 1 << 126)
}

// Whether c[n - 2], c[n - 1] and c[n] obey the recurrence.
spec fn follows(
  n: Int,
  first: Vector,
  second: Vector,
  third: Vector,
  sweep: Sweep,
  slack: Int,
) -> Bool {
  opaque
  (a, s) = (sweep.start_rate.steps(), sweep.exact_change())
  is_near(n * third.x.steps() * scale, -a * second.y.steps() - s * first.y.steps(), slack * scale)
    and is_near(
      n * third.y.steps() * scale,
      a * second.x.steps() + s * first.x.steps(),
      slack * scale,
    )
}

// The slack is enough for the zeros that stand in for the coefficients that are left out.
spec fn follows_at(c: [Vector], n: Int, sweep: Sweep) -> Bool {
  follows(n, item(c, n - 2), item(c, n - 1), item(c, n), sweep, 1 << 16)
}

// What's true of the coefficients that have been summed, and of the next one.
spec fn is_on_course(c: [Vector], next: Vector, sweep: Sweep) -> Bool {
  c.size <= max_terms
    and (every n in 0..c.size { is_under(c[n], first_ceiling) and follows_at(c, n, sweep) })
    and follows(c.size, item(c, c.size - 2), item(c, c.size - 1), next, sweep, 100)
    and is_under(item(c, c.size - 1), ceiling(c.size - 1))
    and is_under(next, ceiling(c.size))
}

// What's true of them all, once the rest are too small to matter.
spec fn is_solution(c: [Vector], sweep: Sweep) -> Bool {
  c.size <= max_terms and every n in 0..max_terms + 2 {
    is_under(item(c, n), first_ceiling) and follows_at(c, n, sweep)
  }
}

proof fn ceilings_fall(n: Int) {
  require 0 <= n < max_terms
  claim 0 <= ceiling(n - 1) <= first_ceiling and 0 <= ceiling(n) <= first_ceiling
  claim 4 * ceiling(n) + ceiling(n - 1) + 800 <= 8 * (n + 1) * ceiling(n + 1)
}

proof fn unit_is_under_ceiling(direction: Vector) {
  require direction.is_unit_after(1 << 64)
  claim is_under(direction, first_ceiling) and not is_under(direction, 4)
}

proof fn pull_is_small(first: Int, second: Int, sweep: Sweep) {
  require is_near(first, 0, first_ceiling), is_near(second, 0, first_ceiling), sweep.is_gentle()
  claim is_near(second * sweep.start_rate.steps() + first * sweep.exact_change(), 0, scale * scale)
}

// One coordinate of next_coefficient.
proof fn coordinate_follows(n: Int, first: Int, second: Int, sweep: Sweep, pull: Int, third: Int) {
  spec exact = sweep.start_rate.steps() * second + sweep.exact_change() * first

  require 0 <= n < max_terms, sweep.is_gentle()
  require is_near(first, 0, ceiling(n - 1)), is_near(second, 0, ceiling(n))
  require is_near(pull * scale, exact, 2 * scale)
  require is_near(third * scale, pull * reciprocals[n].steps(), scale)

  claim is_near((n + 1) * third * scale, exact, 100 * scale)
  claim is_near(third, 0, ceiling(n + 1))

  reciprocal = reciprocals[n].steps()
  ceilings_fall(n)
  product_is_within(sweep.start_rate.steps(), second, 1 << 95, ceiling(n))
  product_is_within(sweep.exact_change(), first, 1 << 93, ceiling(n - 1))
  product_is_within(pull, reciprocal * (n + 1) - scale, scale, 32)
  product_is_within(n + 1, third * scale - pull * reciprocal, 32, scale)
}

proof fn stays_on_course(c: [Vector], last: Vector, next: Vector, sweep: Sweep) {
  require is_on_course(c, last, sweep), c.size < max_terms, is_under(next, ceiling(c.size + 1))
  require follows(c.size + 1, item(c, c.size - 1), last, next, sweep, 100)
  claim is_on_course(c + [last], next, sweep)

  ceilings_fall(c.size)
}

// Whether the series stopped early or ran to its last term, what it left out is small.
proof fn tail_is_small(c: [Vector], next: Vector, sweep: Sweep) {
  require is_on_course(c, next, sweep), sweep.is_gentle()
  require is_under(item(c, c.size - 1), 1 << 10), is_under(next, 1 << 10)
  claim is_solution(c, sweep)

  prove follows_at(c, c.size + 1, sweep)
}

spec fn cross(a: Vector, b: Vector) -> Int { a.x.steps() * b.y.steps() - a.y.steps() * b.x.steps() }

// Its vectors are c[j - 2], c[j - 1], c[k - 1] and c[k].
spec fn twist(j2: Vector, j1: Vector, k1: Vector, k0: Vector, sweep: Sweep) -> Int {
  opaque
  sweep.start_rate.steps() * cross(j1, k0) + sweep.exact_change() * (cross(j2, k0) + cross(j1, k1))
}

spec fn flow(c: [Vector], sweep: Sweep, j: Int, k: Int) -> Int {
  opaque
  if j + k <= 0 { return 0 }
  twist(item(c, j - 2), item(c, j - 1), item(c, k - 1), item(c, k), sweep) / (j + k)
}

spec fn row_flow(c: [Vector], sweep: Sweep, j: Int, count: Int) -> Int {
  if count <= 0 {
    0
  } else {
    row_flow(c, sweep, j, count - 1) + flow(c, sweep, j, count - 1)
  }
}

proof fn dot_is_two_twists(
  j: Int,
  k: Int,
  j2: Vector,
  j1: Vector,
  j0: Vector,
  k2: Vector,
  k1: Vector,
  k0: Vector,
  sweep: Sweep,
) {
  require follows(j, j2, j1, j0, sweep, 1 << 16), is_under(j0, first_ceiling)
  require follows(k, k2, k1, k0, sweep, 1 << 16), is_under(k0, first_ceiling)
  claim is_near(
    (j + k) * (j0.exact_dot(k0) * scale),
    twist(j2, j1, k1, k0, sweep) - twist(j1, j0, k2, k1, sweep),
    1 << 211,
  )

  dot_follows(j, j2, j1, j0, k0, sweep)
  dot_follows(k, k2, k1, k0, j0, sweep)
}

// The recurrence, with both sides multiplied by another coefficient.
proof fn dot_follows(
  n: Int,
  first: Vector,
  second: Vector,
  third: Vector,
  other: Vector,
  sweep: Sweep,
) {
  spec a = sweep.start_rate.steps()
  spec s = sweep.exact_change()

  require follows(n, first, second, third, sweep, 1 << 16), is_under(other, first_ceiling)

  claim is_near(
    n * third.exact_dot(other) * scale,
    a * cross(second, other) + s * cross(first, other),
    1 << 210,
  )

  x_error = n * third.x.steps() * scale + a * second.y.steps() + s * first.y.steps()
  y_error = n * third.y.steps() * scale - a * second.x.steps() - s * first.x.steps()
  product_is_within(x_error, other.x.steps(), 1 << 112, 1 << 97)
  product_is_within(y_error, other.y.steps(), 1 << 112, 1 << 97)
}

proof fn quotients_are_near(count: Int, value: Int, a: Int, b: Int) {
  require count > 0, is_near(count * value, a - b, 1 << 211)
  claim is_near(value, a / count - b / count, pair_slack())

  factor_is_within(count, value - a / count + b / count, pair_slack())
}

spec fn pair_slack() -> Int { (1 << 211) + 2 }

// The one product that doesn't cancel.
spec fn first_square(c: [Vector]) -> Int { item(c, 0).exact_dot(item(c, 0)) * scale }

proof fn pair_cancels(c: [Vector], sweep: Sweep, j: Int, k: Int) {
  require is_solution(c, sweep), 0 <= j < max_terms + 2, 0 <= k < max_terms + 2
  claim is_near(
    item(c, j).exact_dot(item(c, k)) * scale,
    flow(c, sweep, j, k)
      - flow(c, sweep, j + 1, k - 1)
      + if j + k == 0 { first_square(c) } else { 0 },
    pair_slack(),
  )

  if j + k > 0 {
    (j2, j1, j0) = (item(c, j - 2), item(c, j - 1), item(c, j))
    (k2, k1, k0) = (item(c, k - 2), item(c, k - 1), item(c, k))
    dot_is_two_twists(j, k, j2, j1, j0, k2, k1, k0, sweep)
    quotients_are_near(
      j + k,
      j0.exact_dot(k0) * scale,
      twist(j2, j1, k1, k0, sweep),
      twist(j1, j0, k2, k1, sweep),
    )
  }
}

proof fn nothing_flows_out(c: [Vector], sweep: Sweep, j: Int, k: Int) {
  require c.size <= max_terms, j == 0 or j == max_terms + 2 or k == -1 or k == max_terms + 1
  claim flow(c, sweep, j, k) == 0
}

proof fn outer_row_is_still(c: [Vector], sweep: Sweep, j: Int, count: Int) {
  require c.size <= max_terms, j == 0 or j == max_terms + 2
  claim row_flow(c, sweep, j, count) == 0

  if count > 0 { outer_row_is_still(c, sweep, j, count - 1) }
}

spec fn x_total(c: [Vector], count: Int) -> Int {
  claim if count >= 0 { result == c[..min(count, c.size)].sum(term => i128(term.x)) }

  if count <= 0 { 0 } else { x_total(c, count - 1) + item(c, count - 1).x.steps() }
}

spec fn y_total(c: [Vector], count: Int) -> Int {
  claim if count >= 0 { result == c[..min(count, c.size)].sum(term => i128(term.y)) }

  if count <= 0 { 0 } else { y_total(c, count - 1) + item(c, count - 1).y.steps() }
}

proof fn row_cancels(c: [Vector], sweep: Sweep, j: Int, count: Int) {
  require is_solution(c, sweep), 0 <= j < max_terms + 2, 0 <= count <= max_terms + 2
  claim is_near(
    (item(c, j).x.steps() * x_total(c, count) + item(c, j).y.steps() * y_total(c, count)) * scale,
    row_flow(c, sweep, j, count)
      - row_flow(c, sweep, j + 1, count - 1)
      + if j == 0 and count > 0 { first_square(c) } else { 0 },
    count * pair_slack(),
  )

  if count > 0 {
    row_cancels(c, sweep, j, count - 1)
    pair_cancels(c, sweep, j, count - 1)
    nothing_flows_out(c, sweep, j + 1, -1)
  }
}

proof fn rows_cancel(c: [Vector], sweep: Sweep, total: Vector, count: Int) {
  require is_solution(c, sweep), 0 <= count <= max_terms + 2
  require total.x.steps() == x_total(c, max_terms + 2), total.y.steps() == y_total(c, max_terms + 2)
  claim is_near(
    (x_total(c, count) * total.x.steps() + y_total(c, count) * total.y.steps()) * scale,
    (if count > 0 { first_square(c) } else { 0 }) - row_flow(c, sweep, count, max_terms + 2),
    count * (max_terms + 2) * pair_slack(),
  )

  if count > 0 {
    rows_cancel(c, sweep, total, count - 1)
    row_cancels(c, sweep, count - 1, max_terms + 2)
    nothing_flows_out(c, sweep, count, max_terms + 1)
  } else {
    outer_row_is_still(c, sweep, 0, max_terms + 2)
  }
}

proof fn sum_is_as_long(c: [Vector], next: Vector, sweep: Sweep, total: Vector) {
  require is_on_course(c, next, sweep), sweep.is_gentle(), adds_up(c, Vector {}, total)
  require c.size == max_terms or (is_under(item(c, c.size - 1), 4) and is_under(next, 4))
  claim is_as_long(total, item(c, 0))

  tail_is_small(c, next, sweep)
  rows_cancel(c, sweep, total, max_terms + 2)
  outer_row_is_still(c, sweep, max_terms + 2, max_terms + 2)
}
