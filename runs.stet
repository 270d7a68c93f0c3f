// A long load's run along a road, and how close its whole body comes to poles and walls.

part of spirals

pub type Load = load.Load
pub type BadDimension = load.BadDimension

// Why a load can't follow a road. The number is the index of a piece.
pub type RunRefusal = cannot_steer(Size) | too_short

RunRefusal is Shown {
  fn text(self) -> Text {
    match self {
      :cannot_steer(index) => "the load can't steer piece {index}: a radius has to be at least "
        + "three fifths of the bogie spacing"
      :too_short => "the road is too short for both of the load's bogies"
    }
  }
}

// Where a load stands. The heading is its axis's, from -pi to pi, and the corners are named as the
// driver sees them.
pub data Placing {
  front_station: Metres,
  rear_station: Metres,
  heading: Radians,
  front_left: Point,
  front_right: Point,
  rear_left: Point,
  rear_right: Point,
}

// Where a load comes closest to an obstacle. At a distance of zero, the two points are the same.
// The error bound covers the distance, but not how far along the run the true closest place is.
pub data LoadClearance {
  is_clear: Bool,
  distance: Metres,
  placing: Placing,
  body_point: Point,
  obstacle_point: Point,
}

// A load's journey from one end of a road to the other. It borrows the road.
pub type Run {
  // The front bogie's station when the rear one is at the road's start, rounded up to a nanometre.
  pub readonly first_station: Metres,

  // The front bogie's station at the road's end.
  pub readonly last_station: Metres,

  // No distance, corner or rear station is further than this from the true one. It's 0.02 mm on any
  // real road. It covers the arithmetic, and not the survey.
  pub readonly error_bound: Metres,

  // A search that ends this close may have passed over a touch.
  touch: Metres,
  road: read Road,
  course: Course,
}
  claim @last_station == @road.length
  claim covers_load_errors(@touch, @error_bound)
  claim @first_station == @course.first_station and @last_station == @course.last_station

  // This is far more than any road gives, and only keeps sums from overflowing.
  claim @error_bound <= 10_000

pub fn Run.new(road: Road, load: Load) -> Run fails RunRefusal {
  from road
  claim never panics
  claim terminates
  claim if road.pieces.any(piece => load.is_defeated_by(piece)) {
    fails :cannot_steer(index)
      and index < road.pieces.size
      and load.is_defeated_by(road.pieces[index])
      and every earlier in 0..index { not load.is_defeated_by(road.pieces[earlier]) }
  } else if road.length < load.spacing {
    fails :too_short
  } else if road.length.units * 5 >= load.spacing.units * 6 {
    succeeds
  } else {
    succeeds or fails :too_short
  }

  claim if succeeds {
    result.course.load == load and result.course.segments == road.segments
  }

  claim if succeeds {
    load.spacing <= result.first_station <= result.last_station == road.length
  }

  // A road of more segments than this would take over a terabyte.
  claim if succeeds and road.length <= 10_000_000 and road.segments.size <= 1 << 32 {
    result.error_bound <= 0.0001
  }

  if road.pieces.find_where(piece => not load.can_steer(piece)) is some(index) {
    fail :cannot_steer(index)
  }

  proof stations_are_on_road(road)
  stages = List.filled_by(road.pieces.size, index => {
    Stage.new(road.pieces[index], road.spans[index].start_station, road.spans[index].end_station)
  })

  course = Course.new(road.segments, stages, road.length, load) else fail :too_short

  touch = most_overstated(road)
  error_bound = touch + most_understated(road)
  Run {
    first_station: course.first_station,
    last_station: course.last_station,
    error_bound,
    touch,
    road,
    course,
  }
}

// Where the load stands when its front bogie is at a station, or none if that's outside the run.
pub fn Run.placing_at(self, front_station: Metres) -> Placing? {
  claim never panics
  claim terminates
  claim (result is not none) == (@first_station <= front_station <= @last_station)
  claim if result is some(placing) {
    placing.front_station == front_station and 0 <= placing.rear_station <= front_station
  }

  if not (@first_station <= front_station <= @last_station) { return none }
  @placing_of(@course.body_at(front_station))
}

// Whether the whole body keeps more than a margin away from an obstacle, all through the run. A
// case that's too close to call isn't clear. If several placings tie, it's always the same one of
// them.
pub fn Run.clearance(self, obstacle: Obstacle, margin: Metres) -> LoadClearance fails QueryError {
  claim never panics
  claim terminates
  claim if fault_in(obstacle, margin) is some(fault) { fails fault } else { succeeds }
  claim if succeeds { result.is_clear == (result.distance > margin + @error_bound) }
  claim if succeeds { @placing_at(result.placing.front_station) == result.placing }
  claim if succeeds and result.distance == 0 { result.body_point == result.obstacle_point }
  claim if succeeds { @has_measured(obstacle, result) }

  // Unless it gives zero, no moment is overlooked that's nearer by more than the search's slack.
  claim if succeeds and result.distance > 0 {
    passage.keeps_away(@course, Target.new(obstacle), result.distance - promised_slack)
  }

  // So the bounds put a clear obstacle beyond the margin at every moment, with room for rounding.
  claim if succeeds and result.is_clear {
    passage.keeps_away(@course, Target.new(obstacle), margin + promised_slack)
  }

  if margin < 0 { fail :negative_margin }

  proof stations_are_on_road(@road)
  guess = max(@road.nearest(obstacle).station, @first_station)
  target = Target.new(obstacle)
  closest = passage.closest(@course, target, guess, @touch)
  obstacle_point = target.nearest_to(closest.point).to_point()
  touches = closest.distance <= @touch
  distance: Metres = if touches { 0 } else { closest.distance }
  LoadClearance {
    is_clear: distance - @error_bound > margin,
    distance,
    placing: @placing_of(closest.body),
    body_point: if touches { obstacle_point } else { closest.point.to_point() },
    obstacle_point,
  }
}

fn Run.placing_of(self, body: Body) -> Placing {
  proved require body.is_sound() and @course.has(body.front_station)
  claim never panics

  corners = body.corners()
  Placing {
    front_station: body.front_station,
    rear_station: body.rear_station,
    heading: units.to_radians(@course.heading_of(body)),
    front_left: corners[0].to_point(),
    front_right: corners[1].to_point(),
    rear_left: corners[2].to_point(),
    rear_right: corners[3].to_point(),
  }
}
