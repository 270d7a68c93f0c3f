// A route that's assessed in sections, each of which is a road of its own.

import random { Rng }
import spirals { Bend, Load, Metres, Obstacle, Piece, Point, Road, Run }
import ./common { girder, road_of }
import ./drawn { any_metres, any_start }
import ./drawn_loads { any_load, any_obstacle_near, any_pieces_for, tightest_radius }

// The girder's entry for a pole, from the part of an arc that's between two stations.
fn from_section(first: Metres, last: Metres, x: Metres, y: Metres) -> Text {
  arc = road_of([Piece.arc(150, :left(50))])
  start = arc.pose_at(first) else panic("the station is on the arc")
  section = Road.new(start, [Piece.arc(last - first, :left(50))])
  "{Run.new(section, girder()).entry(:pole(Point { x, y }), 1)}"
}

test from_section {
  0, 150, 45, 47  => "0.000 m, not clear"
  0, 150, 40, 50  => "4.326 m, clear"

  // These overlap by six fifths of the spacing.
  0, 99, 45, 47   => "0.000 m, not clear"
  51, 150, 45, 47 => "0.000 m, not clear"
  0, 99, 40, 50   => "4.326 m, clear"
  51, 150, 40, 50 => "4.326 m, clear"

  // End to end, neither has the load astride the join.
  0, 75, 45, 47   => "3.068 m, clear"
  75, 150, 45, 47 => "2.915 m, clear"
}

// Just as much road as README.md asks neighbours to share. The bogies are furthest apart along the
// road on the tightest arc, so that's often drawn.
fn any_overlap(load: Load, edit rng: Rng) -> List<Piece> {
  var left = (load.spacing * 6).div(5, :up), pieces = List<Piece>()
  radius = tightest_radius(load)
  tightest = [Bend.left(radius), :right(radius)][rng.below(2)]
  if rng.below(2) == 0 { return [Piece.arc(left, tightest)] }

  for piece in any_pieces_for(load, edit rng) {
    if left == 0 { break }
    pieces.push(Piece { ..piece, length: min(piece.length, left) })
    left -= min(piece.length, left)
  }

  pieces
}

// Each section is an overlap, some road of its own, and the next overlap.
data Route { whole: Road, sections: List<Road> }

fn any_route(load: Load, edit rng: Rng) -> Route {
  parts = List.filled_by(7, index => {
    if index % 2 == 0 { any_overlap(load, edit rng) } else { any_pieces_for(load, edit rng) }
  })

  whole = Road.new(any_start(edit rng), parts.flat_map(pieces => pieces))
  sections = [0, 2, 4].map(first => {
    start = whole.spans[parts[..first].sum(pieces => pieces.size)].start
    Road.new(start, parts[first..first + 3].flat_map(pieces => pieces))
  })

  Route { whole, sections }
}

test "sections that overlap by six fifths of the spacing miss nothing" (seed: u64) {
  var rng = random.new(seed)
  load = any_load(edit rng)
  Route { whole, sections } = any_route(load, edit rng)
  run = Run.new(whole, load)

  // Just after the front bogie has left the first section, only the second can have the placing.
  astride =
    try run.placing_at(sections[0].length + any_metres(edit rng, 0, load.spacing.div(50, :up)))
  corners = [astride.front_left, astride.front_right, astride.rear_left, astride.rear_right]
  for obstacle in corners.map(corner => Obstacle.pole(corner))
      + [any_obstacle_near(run, edit rng)] {
    distances = sections.map(section => Run.new(section, load).clearance(obstacle, 0).distance)
    least = try distances.min()
    expect (least - run.clearance(obstacle, 0).distance).abs() <= run.error_bound * 2
  }
}
