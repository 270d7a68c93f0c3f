// Worked cases for report entries, as a caller sees them.

import spirals { Bend, Load, Metres, Obstacle, Piece, Pose, Road, Run }
import ./common { girder, point, pole, road_of }

const straight = [Piece.straight(200)]
const arc = [Piece.arc(150, :left(50))]

fn from_line(pieces: [Piece], obstacle: Obstacle, margin: Metres) -> Text {
  "{road_of(pieces).entry(obstacle, margin)}"
}

test from_line {
  straight, pole(100, 4), 3.5                         => "4.000 m, clear"
  straight, pole(100, 4), 4                           => "4.000 m, not clear"
  straight, pole(100, 2.5004), 2.5                    => "2.500 m, not clear"
  straight, pole(100, 2.500499999), 2.5               => "2.500 m, not clear"
  straight, pole(100, 2.5005), 2.5                    => "2.501 m, clear"
  straight, pole(100, 2.499), 2.5                     => "2.499 m, not clear"
  straight, pole(100, 9.9996), 5                      => "10.000 m, clear"
  straight, pole(100, -1234.5), 5                     => "1234.500 m, clear"
  straight, :wall(point(100, -10), point(100, 10)), 0 => "0.000 m, not clear"
  straight, pole(100, 0.0004), 0                      => "0.000 m, not clear"
  straight, pole(100, 0.05), 0                        => "0.050 m, clear"
  arc, pole(46, 50), 2                                => "4.000 m, clear"
}

test "an entry gives its figure, its verdict and the closest approach as values" {
  margin: Metres = each(3.5, 4)
  entry = road_of(straight).entry(pole(100, 4), margin)
  expect entry.figure == 4 and entry.is_clear == (margin == 3.5)
  expect entry.nearest.side == :left and entry.nearest.station == 100
  expect road_of(straight).entry(pole(100, 9.9996), 5).figure == 10
}

test "a clearance keeps its own digits and verdict" {
  found = road_of(straight).clearance(pole(100, 2.5004), 2.5)
  expect found.nearest.distance == 2.5004 and found.is_clear
}

fn line_at_fine_margin(margin: Metres) -> Text { from_line(straight, pole(100, 2.5005), margin) }

// Rounding up never clears an obstacle. The error bound is 0.000000002.
test line_at_fine_margin {
  2.500499997 => "2.501 m, clear"
  2.500499998 => "2.501 m, not clear"
  2.5005      => "2.501 m, not clear"
  2.5008      => "2.501 m, not clear"
}

test "a fine margin isn't rounded" {
  expect from_line(straight, pole(100, 2.5004), 2.499999999) == "2.500 m, clear"
  expect from_line(straight, pole(100, 2.5004), 2.5002) == "2.500 m, not clear"
}

test "an entry from the line is refused as a clearance is" {
  expect from_line(arc, pole(each(46, 250_000_001), 0), -0.001) fails :negative_margin
  expect from_line(arc, pole(250_000_001, 0), 1) fails :off_grid(named)
    and named == point(250_000_001, 0)
}

fn from_load(pieces: [Piece], obstacle: Obstacle, margin: Metres) -> Text {
  road = road_of(pieces)
  "{Run.new(road, girder()).entry(obstacle, margin)}"
}

test from_load {
  arc, pole(46, 50), 2                          => "0.000 m, not clear"
  arc, pole(40, 50), 4.325                      => "4.326 m, clear"
  arc, pole(40, 50), 4.326                      => "4.326 m, not clear"
  arc, :wall(point(58, 0), point(58, 100)), 1.5 => "1.967 m, clear"
  straight, pole(100, 4.0004), 2.5              => "2.500 m, not clear"
  straight, pole(100, 4.0005), 2.5              => "2.501 m, clear"
}

test "a run of one placing" {
  pieces = [Piece.straight(40)]
  road = road_of(pieces)
  run = Run.new(road, girder())
  expect run.first_station == run.last_station
  expect from_load(pieces, each(pole(48, 5.5), pole(-13, -5.5)), 1) == "5.000 m, clear"
  expect from_load(pieces, :wall(point(20, 4), point(20, 4)), 1) == "2.500 m, clear"
}

test "a short bend between two straights, to the left or to the right" {
  side = each(1, -1)
  bend: Bend = if side == 1 { :left(24) } else { :right(24) }
  pieces = [Piece.straight(100), Piece.arc(2.4, bend), Piece.straight(100)]
  y = Metres(4) * side
  survey = [pole(101, y), pole(80, -y), :wall(point(60, -y), point(140, -y))]
  expect survey.map(obstacle => from_load(pieces, obstacle, 2))
    == ["1.504 m, not clear", "1.787 m, not clear", "1.533 m, not clear"]
  expect survey.map(obstacle => from_line(pieces, obstacle, 2))
    == ["3.975 m, clear", "4.000 m, clear", "4.000 m, clear"]
}

test "a load's entry has the placing and the points that its clearance gives" {
  road = road_of(arc)
  run = Run.new(road, girder())
  obstacle = each(pole(40, 50), pole(46, 50), :wall(point(58, 0), point(58, 100)))
  margin: Metres = each(1.5, 4.325, 4.326)
  (entry, found) = (run.entry(obstacle, margin), run.clearance(obstacle, margin))
  expect entry.placing == found.placing
  expect entry.body_point == found.body_point and entry.obstacle_point == found.obstacle_point
}

fn load_at_fine_margin(margin: Metres) -> Text { from_load(straight, pole(100, 4.0005), margin) }

// The body passes 2.5005 away, and the error bound is 0.000020008.
test load_at_fine_margin {
  2.500479991 => "2.501 m, clear"
  2.500479992 => "2.501 m, not clear"
  2.5008      => "2.501 m, not clear"
}

test "an entry from a load is refused as a clearance is" {
  expect from_load(arc, pole(each(46, 250_000_001), 0), -0.001) fails :negative_margin
  expect from_load(arc, pole(250_000_001, 0), 1) fails :off_grid(named)
    and named == point(250_000_001, 0)
}

test "an entry right across the grid, against the least margin and the greatest" {
  edge = spirals.max_coordinate
  road = Road.new(Pose { point: point(edge - 200, edge), heading: 0 }, straight)
  run = Run.new(road, Load.new(50, 200, 200, 200))
  opposite = pole(-edge, -edge)
  expect road.entry(opposite, 0).text() == "707106639.765 m, clear"
  expect run.entry(opposite, 0).text() == "707106480.666 m, clear"

  greatest = Metres.units(Int.max_value())
  expect not road.entry(opposite, greatest).is_clear and not run.entry(opposite, greatest).is_clear
}
