// Why what a load's search has set aside stays settled, and why the search ends.

part of passage

spec fn is_waiting(waiting: [Stretch], station: Metres) -> Bool {
  any stretch in waiting { stretch.has(station) }
}

// The most stretches that can come of halving these.
spec fn work_left(waiting: [Stretch]) -> Int {
  claim result >= 0

  waiting.sum(
    stretch => max(
      2 * (stretch.to.body.front_station - stretch.from.body.front_station).units - 1,
      1,
    )
  )
}

proof fn settles(stretch: Stretch, course: Course, target: Target, distance: Metres) {
  require stretch.is_on(course, target), stretch.is_beyond(course, target, distance)
  claim every station: Metres {
    if stretch.has(station) { is_settled(course, target, station, distance) }
  }
}

pub proof fn stays_settled(
  course: Course,
  target: Target,
  station: Metres,
  earlier: Metres,
  distance: Metres,
) {
  about is_settled(course, target, station, earlier), is_settled(course, target, station, distance)
  claim if is_settled(course, target, station, earlier) and distance <= earlier {
    is_settled(course, target, station, distance)
  }
}
