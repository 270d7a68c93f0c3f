// A long load's run along a road, and how close its whole body comes to poles and walls.

part of spirals

pub type Load = loads.Load
pub type BadDimension = loads.BadDimension

// Why a load can't follow a road. The number is the index of a piece.
pub type RunRefusal = cannot_steer(Size) | too_short

RunRefusal is Shown {
  fn text(self) -> Text {
    match self {
      :cannot_steer(index) => "the load can't steer piece {index}: a radius has to be at least "
        + "three fifths of the bogie spacing"
      :too_short => "the road is too short for both of the load's bogies"
    }
  }
}

// Where a load stands. The heading is its axis's, from -pi to pi, and the corners are named as the
// driver sees them.
pub data Placing {
  front_station: Metres,
  rear_station: Metres,
  heading: Radians,
  front_left: Point,
  front_right: Point,
  rear_left: Point,
  rear_right: Point,
}

// A load's journey from one end of a road to the other. It borrows the road.
pub type Run {
  // The front bogie's station when the rear one is at the road's start, rounded up to a nanometre.
  pub readonly first_station: Metres,

  // The front bogie's station at the road's end.
  pub readonly last_station: Metres,
  course: Course,
}
  claim @first_station == @course.first_station and @last_station == @course.last_station

pub fn Run.new(road: Road, load: Load) -> Run fails RunRefusal {
  from road
  claim never panics
  claim terminates
  claim if road.pieces.any(piece => load.is_defeated_by(piece)) {
    fails :cannot_steer(index)
      and index < road.pieces.size
      and load.is_defeated_by(road.pieces[index])
      and every earlier in 0..index { not load.is_defeated_by(road.pieces[earlier]) }
  } else if road.length < load.spacing {
    fails :too_short
  } else if road.length.units * 5 >= load.spacing.units * 6 {
    succeeds
  } else {
    succeeds or fails :too_short
  }

  claim if succeeds {
    result.course.load == load and result.course.segments == road.segments
  }

  claim if succeeds {
    load.spacing <= result.first_station <= result.last_station == road.length
  }

  if road.pieces.find_where(piece => not load.can_steer(piece)) is some(index) {
    fail :cannot_steer(index)
  }

  stages = List.filled_by(road.pieces.size, index => {
    Stage.new(road.pieces[index], road.spans[index].start_station, road.spans[index].end_station)
  })

  course = Course.new(road.segments, stages, road.length, load) else fail :too_short
  Run { first_station: course.first_station, last_station: course.last_station, course }
}

// Where the load stands when its front bogie is at a station, or none if that's outside the run.
pub fn Run.placing_at(self, front_station: Metres) -> Placing? {
  claim never panics
  claim terminates
  claim (result is not none) == (@first_station <= front_station <= @last_station)
  claim if result is some(placing) {
    placing.front_station == front_station and 0 <= placing.rear_station <= front_station
  }

  if not (@first_station <= front_station <= @last_station) { return none }
  @placing_of(@course.body_at(front_station))
}

fn Run.placing_of(self, body: Body) -> Placing {
  proved require body.is_sound() and @course.has(body.front_station)
  claim never panics

  corners = body.corners()
  Placing {
    front_station: body.front_station,
    rear_station: body.rear_station,
    heading: units.to_radians(@course.heading_of(body)),
    front_left: corners[0].to_point(),
    front_right: corners[1].to_point(),
    rear_left: corners[2].to_point(),
    rear_right: corners[3].to_point(),
  }
}
