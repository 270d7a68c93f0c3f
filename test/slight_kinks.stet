// Asks about obstacles that stay level with a load while it passes 1,000 slight kinks. Each
// answer has to take under 3 s.

import spirals { Bend, Load, Metres, Obstacle, Piece, Point, Road, Run }
import ../tests/common { girder, road_of }

const wall = Obstacle.wall(Point { x: 0, y: 4 }, Point { x: 10_000, y: 4 })

// Straights of 10 m, each followed by a nanometre of arc, to the left and right in turn.
fn zigzag(radius: Metres) -> Road {
  var pieces = List<Piece>()
  for index in 0..1_000 {
    bend: Bend = if index % 2 == 0 { :left(radius) } else { :right(radius) }
    pieces.extend([Piece.straight(10), Piece.arc(0.000000001, bend)])
  }

  road_of(pieces)
}

fn check_entry(run: Run, margin: Metres, expected: Str) {
  started = Clock.monotonic()
  entry = "{run.entry(wall, margin)}"
  taken = Clock.monotonic() - started
  if entry != expected { panic("the entry is {entry}, and not {expected}") }
  if taken >= 3s { panic("an entry took {taken}") }
}

fn main() {
  for (radius, load) in [(Metres(24), girder()), (Metres(0.6), Load.new(3, 1, 200, 200))] {
    road = zigzag(radius)
    run = Run.new(road, load)
    check_entry(run, 1, "2.500 m, clear")
    check_entry(run, 2.5, "2.500 m, not clear")
  }
}
