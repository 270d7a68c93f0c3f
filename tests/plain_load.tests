// A slow, plain version of a load's run, in floats, written from the ticket's words.

import spirals { Load, Piece, Pose }
import ./plain { PlainRoad, Spot }

pub type PlainRun { road: PlainRoad, load: Load }

// The corners go round the body: front left, front right, rear right and rear left.
pub data PlainPlacing { rear_station: F64, heading: F64, corners: [Spot; 4] }

pub fn PlainRun.new(start: Pose, pieces: [Piece], load: Load) -> PlainRun {
  PlainRun { road: PlainRoad.new(start, pieces), load }
}

// Walks back until the rear bogie is far enough away. Returns none if the road runs out first.
fn PlainRun.rear_station(self, front_station: F64) -> F64? {
  (front, spacing) = (@road.at(front_station).spot, F64(@load.spacing))
  var near = front_station, far = front_station
  while @road.at(far).spot.distance(front) < spacing - 1e-11 {
    if far == 0.0 { return none }
    (near, far) = (far, max(far - spacing / 8.0, 0.0))
  }

  for _ in 0..40 {
    middle = (near + far) / 2.0
    if @road.at(middle).spot.distance(front) < spacing { near = middle } else { far = middle }
  }

  far
}

pub fn PlainRun.placing_at(self, front_station: F64) -> PlainPlacing? {
  rear_station = try @rear_station(front_station)
  (front, rear) = (@road.at(front_station).spot, @road.at(rear_station).spot)
  heading = (front.y - rear.y).atan2(front.x - rear.x)
  (ahead, behind) = (F64(@load.front_overhang), F64(@load.rear_overhang))
  half_width = F64(@load.width) / 2.0
  corners = [
    shifted(front, heading, ahead, half_width),
    shifted(front, heading, ahead, -half_width),
    shifted(rear, heading, -behind, -half_width),
    shifted(rear, heading, -behind, half_width),
  ]

  PlainPlacing { rear_station, heading, corners }
}

fn shifted(spot: Spot, heading: F64, forwards: F64, leftwards: F64) -> Spot {
  Spot {
    x: spot.x + forwards * heading.cos() - leftwards * heading.sin(),
    y: spot.y + forwards * heading.sin() + leftwards * heading.cos(),
  }
}
