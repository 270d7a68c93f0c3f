// Turns a search of a road's segments into a caller's closest approach.

part of spirals

fn Road.nearest_among(self, first: Size, end: Size, obstacle: Obstacle) -> Nearest
    fails QueryError {
  proved require first < end <= @segments.size
  claim never panics
  claim succeeds == obstacle.is_on_grid()
  claim if fails { fails :off_grid(point) and point == obstacle.stray_end() }
  claim if succeeds {
    @has_place(result)
      and @has_measured(obstacle, result)
      and any i in first..end { @segments[i].piece == result.piece }
  }

  claim if succeeds {
    result.distance >= 0 and @has_none_nearer(first, end, obstacle, result.distance)
  }

  (from, to) = obstacle.ends()
  if not from.is_on_grid() { fail :off_grid(from) }
  if not to.is_on_grid() { fail :off_grid(to) }

  target = Target.new(obstacle)
  closest = search.closest(@segments, @tree, first, end, target)
  segment = @segments[closest.segment]
  proof lies_in_its_span(self, closest.segment)
  obstacle_point = target.nearest_to(segment.position_at(closest.at))
  root = closest.squared_distance.root()
  distance = units.to_metres(root)
  prove every less: Metres {
    if 0 < less < distance { @keeps_away(first, end, obstacle, less) }
  } by {
    nanometre_covers_ties(closest, root.steps() >> 62, less)
  }

  Nearest {
    piece: segment.piece,
    station: segment.station_at(closest.at),
    pose: segment.pose_at(closest.at),
    obstacle_point: obstacle_point.to_point(),
    distance,
    side: segment.side_of(closest.at, obstacle_point),
  }
}
