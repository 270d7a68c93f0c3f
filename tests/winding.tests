// The limit on how much a road may wind, as a caller sees it.

import spirals { Metres, Piece, Point, Pose, Road }

const origin = Pose { point: Point { x: 0, y: 0 }, heading: 0 }

// This arc has its curvature where its radius should be. It winds 2,500.
const slip = Piece.arc(5, :left(0.002))

// A failing test would otherwise try to print the whole road.
fn length_of(pieces: [Piece], start: Pose = origin) -> Metres { Road.new(start, pieces).length }

test "a slip is refused at the piece that takes the road past the limit" {
  expect length_of([slip; 41]) fails refusal and "{refusal}".starts_with("piece 40 ")
}
