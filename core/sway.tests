// A search seldom gives a wrong answer when a limit is a little too low, so these test the limits.

import random
import ../spirals { course_of }
import ../tests/common { road_of }
import ../tests/drawn { any_point_around }
import ../tests/drawn_loads { any_load, tightest_radius }
import ../tests/drawn_stretches { any_stretch, bodies_along, each_kind_of_road_for, steps }
import ./body { Body }
import ./course { Course }
import ./fixed { whole }
import ./load { Load }
import ./piece { Bend, Piece }

// A long stretch seldom has limits on its sway, so these are shorter than passage.tests draws.
fn any_short_stretch(course: Course, edit rng: random.Rng) -> List<Body> {
  any_stretch(course, least_bits: 4, most_bits: 36, edit rng)
}

// The places have to keep this close to a steady straight line, give or take rounding.
fn check_strays(places: [Vector], limit: Fixed, rounding: Metres) {
  way = places[steps].minus(places[0])
  for step, place in places {
    stray = place.minus(places[0].plus(way.scaled(whole / steps * step)))
    expect stray.dot(stray).root() <= limit + units.from_metres(rounding)
  }
}

// A point's limit has other terms, which could hide a wobble that's too low.
fn check_heading(course: Course, bodies: [Body], sway: Sway) {
  headings = [0, steps / 2, steps].map(step => course.heading_of(bodies[step]))
  stray = units.wrap_angle(headings[0] + headings[2] - headings[1] * 2) / 2
  expect stray.abs() <= sway.wobble + units.from_radians(0.000000000001)
}

test "no corner strays further than the body can sway" (seed: u64) {
  var rng = random.new(seed)
  load = any_load(edit rng)
  road = each_kind_of_road_for(load, edit rng)
  course = course_of(road, load)
  for _ in 0..20 {
    bodies = any_short_stretch(course, edit rng)
    sway = course.sway_between(bodies[0], bodies[steps]) else continue
    for corner in 0..4 {
      places = bodies.map(body => body.corners()[corner])
      check_strays(places, sway.of_body(course.shape), 0.000000001)
    }
  }
}

test "no point on the ground strays further than the driver can see it sway" (seed: u64) {
  var rng = random.new(seed)
  load = any_load(edit rng)
  road = each_kind_of_road_for(load, edit rng)
  course = course_of(road, load)
  for _ in 0..20 {
    bodies = any_short_stretch(course, edit rng)
    sway = course.sway_between(bodies[0], bodies[steps]) else continue
    point = Vector.from_point(any_point_around(bodies[0].front.to_point(), edit rng))
    places = bodies.map(body => body.in_own_axes(point))

    // The axis is good to 2^-47 radians, which shows on the far side of the grid.
    rounding: Metres = if places[0].dot(places[0]).root() < units.from_metres(10_000) {
      0.000000001
    } else {
      0.000005
    }

    check_strays(places, sway.of_point(places[0], places[steps], load.spacing), rounding)
  }
}

// Random roads seldom have the sharpest swing, where a bogie meets a bend that reverses.
test "neither a corner nor the heading strays too far on the tightest reverse bend" {
  between = Piece.arc(each(0.1, 0.4, 2), :right(0.6))
  road = road_of([Piece.arc(2, :left(0.6)), between, Piece.arc(2, :left(0.6))])
  course = course_of(road, Load.new(0, 1, 200, 200))
  for centimetres in 190..400 {
    station = Metres(centimetres).div(100, :down)
    bodies = bodies_along(course, station, 0.001)
    sway = try course.sway_between(bodies[0], bodies[steps])
    check_strays(bodies.map(body => body.corners()[2]), sway.of_body(course.shape), 0.000000001)
    check_heading(course, bodies, sway)
  }
}

// A random stretch seldom has a bogie meet a sharp kink halfway, where that counts for most.
test "nothing strays too far as a bogie crosses a kink, or as one lies between the bogies" {
  spacing: Metres = each(1, 40)
  load = Load.new(0, spacing, 0, 0)
  least = tightest_radius(load)
  usual = Piece.arc(spacing * 2, each(Bend.straight, :left(least), :right(least)))
  kink = Piece.arc(spacing.div(each(10_000, 100), :down), :left(least))
  road = road_of([usual, kink, usual])
  course = course_of(road, load)
  stride = spacing.div(each(200, 40), :down)
  for twentieths in 0..25 {
    start = usual.length + spacing.div(20, :down) * twentieths - stride * (steps / 2)
    bodies = bodies_along(course, start, stride)
    sway = try course.sway_between(bodies[0], bodies[steps])
    check_strays(
      bodies.map(body => body.front),
      sway.of_body(Shape.new(Load.new(0, 1, 0, 0))),
      0.000000001,
    )
    check_heading(course, bodies, sway)
  }
}
