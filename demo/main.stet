// Assesses a bend for a load that needs 3.5 m on each side of the centre line.

import spirals { Metres, Obstacle, Piece, Point, Pose, Road }

type Rounded = Decimal(3)

const margin: Metres = 3.5

const survey: List<(Text, Obstacle)> = [
  ("lamp post", :pole(Point { x: 1_140, y: 2_004 })),
  ("telegraph pole", :pole(Point { x: 1_235, y: 2_030.5 })),
  ("churchyard wall", :wall(Point { x: 1_200, y: 2_004 }, Point { x: 1_270, y: 2_038 })),
]

fn to_millimetre(station: Metres) -> Rounded {
  Rounded.from_decimal(station, :half_even) else panic("fewer places always fit")
}

fn main() {
  start = Pose { point: Point { x: 1_000, y: 2_000 }, heading: 0 }
  road = Road.new(start, [
    Piece.straight(100),
    Piece.spiral(80, :straight, :left(200)),
    Piece.arc(120, :left(200)),
    Piece.spiral(80, :left(200), :straight),
  ])

  for (name, obstacle) in survey {
    entry = road.entry(obstacle, margin)
    station = to_millimetre(entry.nearest.station)
    Console.print("{name}: {entry}, {entry.nearest.side} at station {station}")
  }
}
