# spirals
This Stet package tells a route assessor how close a long load comes to the poles and walls beside a road. A long load cuts inside a bend and its tail swings outside, so the package measures from the whole body, at every moment of the journey. A road is made of straights, arcs and clothoid spirals. No floats are used, so a report has the same digits on every machine.

## Report on a survey
Add the package to your project with `stet add PATH/TO/THIS/FOLDER roads/spirals`. Then put this in src/main.stet, and run it with `stet run src/main.stet`.

```stet
import roads/spirals { Load, Obstacle, Piece, Point, Pose, Road, Run }

const survey: List<(Text, Obstacle)> = [
  ("lamp post", :pole(Point { x: 40, y: 50 })),
  ("road sign", :pole(Point { x: 46, y: 50 })),
  ("garden wall", :wall(Point { x: 58, y: 0 }, Point { x: 58, y: 100 })),
]

fn main() {
  // The road bends left for 150 m, with a radius of 50 m.
  start = Pose { point: Point { x: 0, y: 0 }, heading: 0 }
  road = Road.new(start, [Piece.arc(150, :left(50))])
  girder = Load.new(width: 3, spacing: 40, front_overhang: 5, rear_overhang: 10)

  // One run serves the whole survey. The margin is 1.5 m.
  run = Run.new(road, girder)
  for (name, obstacle) in survey { Console.print("{name}: {run.entry(obstacle, 1.5)}") }
}
```

It prints an *entry* for each obstacle. The sign is 4 m from the road's line, but the girder cuts the bend and strikes it.

```text
lamp post: 4.326 m, clear
road sign: 0.000 m, not clear
garden wall: 1.967 m, clear
```

An entry's figure is the least distance from the body, rounded to the nearest millimetre, and half a millimetre rounds up. The entry is clear when that figure is more than your margin, but rounding up never clears an obstacle. At a margin of 2.5008, a pole 2.5005 m away is `2.501 m, not clear`. Give margins in whole millimetres, and on any real road the figure alone decides. **Your margin has to cover the obstacle's thickness and the survey's own error.**

**If you assess a route in sections, neighbouring sections must overlap by at least six fifths of the bogie spacing.** A run keeps both bogies on its own road. With less overlap, neither run may have the load astride the join, so both may clear an obstacle that it strikes, and nothing warns you. Start each section on the route's own pose there, and avoid cutting a spiral, whose radius at the cut would have to be rounded.

**Build natively if you can. In a browser, choose Wasm and not plain JavaScript.** A survey of 10,000 obstacles takes about 5 s natively, 10 s as Wasm and 12 minutes as JavaScript, with the same digits. A web page is plain JavaScript unless you move its work to Wasm, as `stet doc BROWSER.wasm` shows.

## Describe the road and the load
A road's pieces follow one another from its start. Each is a `Piece.straight(100)`, a `Piece.arc(120, :left(200))` or a `Piece.spiral(80, :straight, :left(200))`, which tightens over 80 m to a radius of 200 m. A *station* is a distance along the road.

Lengths are `Metres`, which are exact decimals with nine places, and `Metres.read(text)` reads one from a survey file. Headings are `Radians`, anticlockwise from the x axis, so they aren't compass bearings.

A load's body is a solid rectangle, centred on the axis through its two bogies. They stand on the road's line, the spacing apart in a straight line. The run starts with the rear bogie at the road's start, and ends with the front one at the road's end.

Anything outside these limits is refused, with a failure that says why.
- A load's width is from 0 to 50 m, its bogie spacing from 1 to 200 m, and each overhang from 0 to 200 m.
- A load can't steer a radius under three fifths of its spacing, and the road needs a place for both bogies.
- No radius may be under 1 mm, or under 1/9,000 of its piece's length.
- The road and the obstacles have to stay on the grid, which runs to 250,000 km each way.
- A road's windings may add up to 100,000 at most. A piece's *winding* is its length divided by its least radius, rounded down, and a straight's is zero.

A road at the winding limit takes about 0.4 GB of memory. Add about 2 KB for each ordinary piece, 10 KB for each tight spiral, and up to 0.4 GB for each million km.

## Ask other questions
| Call | What it returns |
|-|-|
| `run.entry(obstacle, margin)` | It returns the `figure` and `is_clear`, with the clearance's placing and points. |
| `run.clearance(obstacle, margin)` | It returns the unrounded distance, a placing at which it occurs, and the nearest points of the body and the obstacle. It's clear if the distance exceeds the margin plus the error bound. |
| `run.placing_at(front_station)` | It returns the rear bogie's station, the heading and the four corners, or none outside `run.first_station` to `run.last_station`. |
| `road.entry(obstacle, margin)`, `road.clearance(obstacle, margin)` | They do the same from the road's line, so **your margin has to cover the load's half-width and swing too.** demo/main.stet is an example. |
| `road.nearest(obstacle)`, `road.nearest_on(piece, obstacle)` | They return the closest approach of the whole line, or of one piece counted from 0, with its station, pose, distance and side. |
| `road.pose_at(station)` | It returns the point and heading there, or none beyond the road's ends. |
| `road.spans`, `road.length` | They give where each piece starts and ends, and the whole length. |
| `run.error_bound`, `road.error_bound` | They give the most that a distance or a position can be wrong by. On any real road, that's 0.02 mm for a load and 2 nm for the line. |

An error bound doesn't cover *where* a closest approach is, since any place whose distance is within the bound of the least may be given.

## What's proved
**That a clear obstacle is truly clear is only partly proved.** It's proved that the road has no gaps, that the search for the closest approach considers all of the road or the journey, and that each figure and verdict follows correctly from the distance that was found. The geometry is only tested: that the road and the load are where they should be, and that the search is right each time that it judges part of the way to be too far off to matter. Those tests compare the package with independent calculations, on many random roads and loads.

In detail, the compiler proves the following for every input.

**No call crashes.** Building a road or a run, and asking any question of one, always finishes without overflow or panic, as long as memory lasts. No series has more than 32 terms, and each fixed-point product and square root is the exact one, rounded down. How long a search takes isn't proved.

**A road has no gaps.** It starts on the given pose, with the heading brought within -pi to pi, and each span is exactly as long as its piece. Each piece begins on exactly the coordinates, heading and station where the previous one ends. `pose_at` answers for just the stations on the road, and at a joint it gives the spans' own pose. Likewise, `placing_at` answers for just the stations of the run.

**A search skips a stretch only when its estimate says that nothing there is nearer.** An *estimate* is the least that the distance could be on that stretch.
- From the line, the piece, station, pose and distance all belong to one place on the road, or on the piece that was asked about. By the estimates, no other place there is nearer by a nanometre or more. A stretch under 10^-15 m long is judged by one of its ends.
- From a load, the distance is the one that's measured at the placing that's given, or zero if that is under the error bound. Unless it's zero, the estimates put the body no nearer at any moment, to within 0.01 mm. A stretch of one nanometre is judged by its ends.

**Verdicts and entries follow their rules.** A clearance is clear exactly when its distance exceeds the margin plus the error bound. An entry's figure is the nearest millimetre to that distance, and the entry is clear exactly when the figure is more than the margin and the clearance is clear too. Its text is just the figure and the verdict.

**The error bounds are the stated ones,** though it's only tested that answers keep within them. A road's is the one that [ACCURACY.md](ACCURACY.md) works out. A load's is at most 0.1 mm on a road of up to 10,000 km that fits in a terabyte of memory.

**Refusals are true.**
- No road is built with a piece that's too tight. A road that's refused for its tightness, its lengths or having no pieces really has that fault.
- A road with none of those faults is refused for winding just when it's over the limit, at the first piece that takes it there, and before any of it is laid.
- A load is refused just when a dimension is outside its limits, and a road is refused for steering just when a radius is under three fifths of the spacing. The first fault is named. Otherwise a run is refused if the road is shorter than the spacing, and accepted if it's a fifth longer or more.
- A question is refused just when its obstacle is off the grid, its piece doesn't exist or its margin is negative, and the reason that's given is a true one.

## What's only tested
ACCURACY.md argues by hand for the error bounds and the estimates, which it calls lower bounds.
- A road's positions, headings, distances, sides and nearest points are compared with 80-digit reference values, and with a plain version on random roads.
- A load's placings, distances, nearest points and touches are compared with a plain version, on random loads and roads as tight as they can steer.
- The estimates are tried at random, from a nanometre to the whole grid for a road, and with and without tiny bends for a load. If one were too high, a nearer place could be missed.
- Overlapping sections are compared with the whole route, on random loads and routes.
- Tests also cover which roads leave the grid, just where a run begins, and whether a road that's less than a fifth longer than the spacing is too short.
- The digits of 3,300 drawn answers are pinned, in development, optimized, Wasm and JavaScript builds.

Memory and speed are only measured. To repeat the proofs and the tests, run `stet prove --thorough` and `stet test --thorough --scripts`, which needs over 3 GB.

## Speed
bench/main.stet measured these times on one core of a Xeon, with Node 22 running the Wasm and the JavaScript. Its route has 1,000 km and 10,000 pieces, and its load has bogies 40 m apart. A slower machine or a harder route can take several times as long, so time your own browser.

| | Native | Wasm | Plain JavaScript |
|-|-:|-:|-:|
| Building the route | 40 ms | 100 ms | 4 s |
| Starting a run | 1.3 ms | 2.5 ms | 40 ms |
| A load's entry for a pole or a short wall | 0.5 ms | 1 ms | 70 ms |
| A pole, from the line | 4 µs | 10 µs | 0.6 ms |
| A short wall, from the line | 13 µs | 30 µs | 2 ms |

```sh
stet build bench/main.stet -o tmp/bench && tmp/bench
stet run bench/main.stet --wasm --release
stet build bench/main.stet --js tmp/js && node tmp/js/main.js 3000
```

A wall that's many kilometres long takes time in proportion to the road around it. **A road of very many short bends can be slow** if the load comes about equally near one obstacle at each of them. That takes up to about 0.5 ms a piece natively, so a wall beside 150,000 arcs of 5 and 10 cm took from 17 to 71 s.
