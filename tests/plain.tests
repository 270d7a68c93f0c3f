// A slow, plain version of the geometry, which shares no method with the package. It integrates the
// heading numerically in floats, and finds the least distance by trying the whole road.

import spirals { Bend, Obstacle, Piece, Point, Pose }

// The longest step of integration and of searching, in metres.
const stride = 0.5

pub data Spot { x: F64, y: F64 }

pub fn Spot.from_point(point: Point) -> Spot { Spot { x: F64(point.x), y: F64(point.y) } }
pub fn Spot.distance(self, other: Spot) -> F64 { (@x - other.x).hypot(@y - other.y) }

pub fn Spot.distance_from(self, obstacle: Obstacle) -> F64 {
  match obstacle {
    :pole(point) => @distance(Spot.from_point(point))
    :wall(from, to) => @distance_from_line(Spot.from_point(from), Spot.from_point(to))
  }
}

// From the straight line that runs between two spots, and no further.
pub fn Spot.distance_from_line(self, a: Spot, b: Spot) -> F64 {
  if a == b { return @distance(a) }

  (across, up) = (b.x - a.x, b.y - a.y)
  run = ((@x - a.x) * across + (@y - a.y) * up) / (across * across + up * up)
  share = run.clamp(0.0, 1.0)
  @distance(Spot { x: a.x + share * across, y: a.y + share * up })
}

// `sharpness` is how much the curvature changes in a metre.
pub data Place {
  station: F64,
  spot: Spot,
  heading: F64,
  curvature: F64 = 0.0,
  sharpness: F64 = 0.0,
}

pub fn Place.beside(self, leftward: F64) -> Spot {
  Spot { x: @spot.x - leftward * @heading.sin(), y: @spot.y + leftward * @heading.cos() }
}

fn Place.heading_after(self, run: F64) -> F64 {
  @heading + run * (@curvature + @sharpness * run / 2.0)
}

// The nodes and weights of four-point Gauss-Legendre quadrature, on 0 to 1.
const quadrature = [
  (0.0694318442029737124, 0.1739274225687269287),
  (0.3300094782075718676, 0.3260725774312730713),
  (0.6699905217924281324, 0.3260725774312730713),
  (0.9305681557970262876, 0.1739274225687269287),
]

fn Place.after(self, run: F64) -> Place {
  var spot = @spot
  for (node, weight) in quadrature {
    spot.x += run * weight * @heading_after(run * node).cos()
    spot.y += run * weight * @heading_after(run * node).sin()
  }

  curvature = @curvature + @sharpness * run
  Place { ..self, station: @station + run, spot, heading: @heading_after(run), curvature }
}

pub type PlainRoad { places: List<Place> }

pub fn PlainRoad.new(start: Pose, pieces: [Piece]) -> PlainRoad {
  var here = Place { station: 0.0, spot: Spot.from_point(start.point), heading: F64(start.heading) }
  var places = List<Place>()
  for piece in pieces {
    length = F64(piece.length)
    here.curvature = curvature_of(piece.start)
    here.sharpness = (curvature_of(piece.end) - here.curvature) / length
    steps = 8 + ((length / stride).to_int() else panic("a length is finite"))
    for _ in 0..steps {
      places.push(here)
      here = here.after(length / F64(steps))
    }
  }

  PlainRoad { places: places + [here] }
}

pub fn PlainRoad.at(self, station: F64) -> Place {
  before = @places[@places.partition_point(place => place.station <= station) - 1]
  before.after(station - before.station)
}

// Narrows down each dip in the distance by a ternary search.
pub fn PlainRoad.least(self, distance: fn(Spot) -> F64) -> F64 {
  var least = F64.infinity()
  for index, place in @places {
    (before, after) = (@places[max(index - 1, 0)], @places[min(index + 1, @places.size - 1)])
    if distance(place.spot) > min(distance(before.spot), distance(after.spot)) { continue }

    var low = before.station, high = after.station
    for _ in 0..70 {
      (early, late) = (low + (high - low) / 3.0, high - (high - low) / 3.0)
      if distance(@at(early).spot) < distance(@at(late).spot) { high = late } else { low = early }
    }

    least = min(least, distance(@at(low).spot))
  }

  least
}

fn curvature_of(bend: Bend) -> F64 {
  match bend {
    :straight => 0.0
    :left(radius) => 1.0 / F64(radius)
    :right(radius) => -1.0 / F64(radius)
  }
}
