// A slow, plain version of a load's run, which shares no method with the package. It places the
// body in floats, as README.md describes it, and finds the least distance by trying the whole run.

import spirals { Load, Obstacle, Piece, Pose }
import ./plain { PlainRoad, Spot }

pub type PlainRun { road: PlainRoad, load: Load }

// The corners go round the body: front left, front right, rear right and rear left.
pub data PlainPlacing { rear_station: F64, heading: F64, corners: [Spot; 4] }

pub fn PlainRun.new(start: Pose, pieces: [Piece], load: Load) -> PlainRun {
  PlainRun { road: PlainRoad.new(start, pieces), load }
}

// Walks back until the rear bogie is far enough away. Returns none if the road runs out first.
fn PlainRun.rear_station(self, front_station: F64) -> F64? {
  (front, spacing) = (@road.at(front_station).spot, F64(@load.spacing))
  var near = front_station, far = front_station
  while @road.at(far).spot.distance(front) < spacing - 1e-11 {
    if far == 0.0 { return none }
    (near, far) = (far, max(far - spacing / 8.0, 0.0))
  }

  for _ in 0..40 {
    middle = (near + far) / 2.0
    if @road.at(middle).spot.distance(front) < spacing { near = middle } else { far = middle }
  }

  far
}

pub fn PlainRun.placing_at(self, front_station: F64) -> PlainPlacing? {
  rear_station = try @rear_station(front_station)
  (front, rear) = (@road.at(front_station).spot, @road.at(rear_station).spot)
  heading = (front.y - rear.y).atan2(front.x - rear.x)
  (ahead, behind) = (F64(@load.front_overhang), F64(@load.rear_overhang))
  half_width = F64(@load.width) / 2.0
  corners = [
    shifted(front, heading, ahead, half_width),
    shifted(front, heading, ahead, -half_width),
    shifted(rear, heading, -behind, -half_width),
    shifted(rear, heading, -behind, half_width),
  ]

  PlainPlacing { rear_station, heading, corners }
}

fn shifted(spot: Spot, heading: F64, forwards: F64, leftwards: F64) -> Spot {
  Spot {
    x: spot.x + forwards * heading.cos() - leftwards * heading.sin(),
    y: spot.y + forwards * heading.sin() + leftwards * heading.cos(),
  }
}

// Positive if the spot is to the left of the way from a to b.
fn leftness(spot: Spot, a: Spot, b: Spot) -> F64 {
  (b.x - a.x) * (spot.y - a.y) - (b.y - a.y) * (spot.x - a.x)
}

fn PlainPlacing.edges(self) -> List<(Spot, Spot)> {
  List.filled_by(4, index => (@corners[index], @corners[(index + 1) % 4]))
}

pub fn PlainPlacing.distance_from(self, obstacle: Obstacle) -> F64 {
  (from, to) = (Spot.from_point(obstacle.ends().0), Spot.from_point(obstacle.ends().1))
  edges = @edges()
  if edges.all(((a, b)) => leftness(from, a, b) < 0.0) { return 0.0 }

  var least = F64.infinity()
  for (a, b) in edges {
    if leftness(from, a, b) * leftness(to, a, b) < 0.0
        and leftness(a, from, to) * leftness(b, from, to) < 0.0 {
      return 0.0
    }

    least = min(least, a.distance_from(obstacle))
    least = min(least, min(from.distance_from_line(a, b), to.distance_from_line(a, b)))
  }

  least
}

// Narrows down each dip among evenly spaced placings by a ternary search. It may miss a brief one.
pub fn PlainRun.least(self, first_station: F64, last_station: F64, obstacle: Obstacle) -> F64 {
  stations =
    List.filled_by(101, n => first_station + (last_station - first_station) * F64(n) / 100.0)
  distances = stations.map(station => @distance_at(station, obstacle))
  var least = F64.infinity()
  for index, distance in distances {
    (before, after) = (max(index - 1, 0), min(index + 1, 100))
    least = min(least, distance)
    if distance > min(distances[before], distances[after]) { continue }
    if max(distances[before], distances[after]) - distance < 1e-9 { continue }

    var low = stations[before], high = stations[after]
    for _ in 0..35 {
      (early, late) = (low + (high - low) / 3.0, high - (high - low) / 3.0)
      if @distance_at(early, obstacle) < @distance_at(late, obstacle) {
        high = late
      } else {
        low = early
      }
    }

    least = min(least, @distance_at(low, obstacle))
  }

  least
}

fn PlainRun.distance_at(self, front_station: F64, obstacle: Obstacle) -> F64 {
  placing = @placing_at(front_station) else panic("the station is within the run")
  placing.distance_from(obstacle)
}
