# spirals
A Stet package that tells a route assessor how close a road, or the whole body of a long load on it, comes to poles and walls. It chains straights, arcs and clothoid spirals, and sums their series in 128-bit fixed point. It uses no floats, so its answers are the same on every machine.

Add it to your project with `stet add PATH/TO/THIS/FOLDER roads/spirals`.

```stet
import roads/spirals { Piece, Point, Pose, Road }

fn main() {
  start = Pose { point: Point { x: 1_000, y: 2_000 }, heading: 0 }
  road = Road.new(start, [
    Piece.straight(100),
    Piece.spiral(80, :straight, :left(200)),  // Over 80 m, it tightens to a radius of 200 m.
    Piece.arc(120, :left(200)),
  ])

  lamp_post = road.clearance(:pole(Point { x: 1_140, y: 2_004 }), 3.5)
  Console.print("{lamp_post.nearest.distance} m away, clear: {lamp_post.is_clear}")
}
```

That prints `3.328747324 m away, clear: false`. demo/main.stet is a longer example, with a wall.

| Call | What it returns |
|-|-|
| `Road.new(start, pieces)` | A road. It fails with a `Refusal` that names the piece at fault. |
| `road.pose_at(station)` | The point and heading that far along the road, or none beyond its ends. |
| `road.nearest(obstacle)` | The piece, station, pose, distance and side of the closest approach, and the obstacle's own nearest point. An obstacle is `:pole(point)` or `:wall(from, to)`. |
| `road.nearest_on(piece, obstacle)` | The same for one piece, counted from 0. |
| `road.clearance(obstacle, margin)` | The closest approach, and whether its distance exceeds the margin plus the error bound. |
| `road.spans`, `road.length` | Where each piece starts and ends, and the whole length. |
| `road.error_bound` | The most that a distance, or the position at a station, can be wrong by. It's 2 nm for any real road. |

- Lengths are `Metres`, exact decimals with nine places. `Metres.read(text)` reads one from a survey file.
- Headings are `Radians`, anticlockwise from the x axis. They aren't compass bearings.
- A road's distances are from the line that the pieces describe. **Your margin has to cover the load's half-width and swing, the obstacle's thickness, and the survey's own error.** A `Run`, below, allows for the first two.
- The error bound doesn't cover *where* a closest approach is. Any place whose distance is within the bound of the least may be given. Where a wall just touches a bend of 1 km radius, that can be most of a millimetre along the road.
- A curve is too tight if a radius is under 1 mm, or under 1/9,000 of the piece's length. Coordinates run to 250,000 km each way.
- **A road's windings may add up to 100,000 at most.** A piece's *winding* is its length divided by its least radius, rounded down to a whole number, and a straight's is zero. A road that winds more is refused as `:winds_too_much`, with the first piece that takes the sum past the limit. The refusals for a piece's length or tightness, or the road's length, come before that one, and leaving the grid comes after it.
- **A road can still take about 0.4 GB of memory for winding up to that limit.** Its pieces and its length add to that: about 2 KB for an ordinary piece and 10 KB for a tight spiral, and up to 0.4 GB for each million km. So 100,000 tight spirals can take 1.1 GB, and the longest roads about 4 GB.

## A long load
A long load cuts inside a bend, and its tail swings outside. A `Run` measures from its whole body, at every moment of its journey.

**If you assess a route in sections, neighbouring sections must overlap by at least six fifths of the bogie spacing.** A run keeps both bogies on its own road. With less overlap, the placings that have a bogie on each side of the join can be in neither run, so both may call an obstacle clear that the load strikes, and nothing warns you. With that overlap, the least of the sections' distances is the whole route's, to within twice the load's error bound. Start each section on the route's own pose there, and avoid cutting a spiral, whose radius at the cut would have to be rounded.

```stet
import roads/spirals { Load, Piece, Point, Pose, Road, Run }

fn main() {
  start = Pose { point: Point { x: 0, y: 0 }, heading: 0 }
  road = Road.new(start, [Piece.arc(150, :left(50))])
  girder = Load.new(width: 3, spacing: 40, front_overhang: 5, rear_overhang: 10)
  run = Run.new(road, girder)

  // The pole is 10 m from the line, but the girder cuts inside the bend.
  pole = run.clearance(:pole(Point { x: 40, y: 50 }), 5)
  Console.print("{pole.distance} m away, clear: {pole.is_clear}")
}
```

That prints `4.325757186 m away, clear: false`.

| Call | What it returns |
|-|-|
| `Load.new(width, spacing, front_overhang, rear_overhang)` | A load. It fails with a `BadDimension` that names the first one outside its limits. |
| `Run.new(road, load)` | The load's run along the road, which it borrows. Make one for a whole survey. It fails with `:cannot_steer(piece)` or `:too_short`. |
| `run.placing_at(front_station)` | The rear bogie's station, the axis's heading and the four corners, or none outside the run. |
| `run.clearance(obstacle, margin)` | The least distance over the whole run, a placing at which it occurs, the nearest points of the body and the obstacle there, and whether the distance exceeds the margin plus the load's error bound. |
| `run.first_station`, `run.last_station` | The front bogie's stations, from when the rear one is at the road's start to the road's end. |
| `run.error_bound` | The most that a distance, a corner or a rear station can be wrong by. It's 0.02 mm for any real road, and at most 0.1 mm for a road of up to 10,000 km that fits in a terabyte of memory. |

- **The width is from 0 to 50 m, the bogie spacing from 1 to 200 m, and each overhang from 0 to 200 m.**
- **No piece may have a radius under three fifths of the spacing,** and the road needs a place for both bogies.
- The body is a solid rectangle, centred on the straight axis through both bogies. They stand on the road's line, the spacing apart in a straight line. The body may hang over the road's ends and the grid's edge.
- A body that touches, crosses or covers an obstacle is at distance zero, and the two points are then the same. A miss by less than the error bound may be given as zero too.
- Any placing whose distance is within the bound of the least may be given, but always the same one.
- Your margin still has to cover the obstacle's thickness, and the survey's own error.

## Report entries
An entry gives an obstacle's distance in whole millimetres, with a verdict that goes by that figure.

```stet
import roads/spirals { Load, Obstacle, Piece, Point, Pose, Road, Run }

fn main() {
  start = Pose { point: Point { x: 0, y: 0 }, heading: 0 }
  road = Road.new(start, [Piece.arc(150, :left(50))])
  run = Run.new(road, Load.new(width: 3, spacing: 40, front_overhang: 5, rear_overhang: 10))

  pole = Obstacle.pole(Point { x: 40, y: 50 })
  Console.print("From the line: {road.entry(pole, 5)}")
  Console.print("From the load: {run.entry(pole, 5)}")
}
```

That prints `From the line: 10.000 m, clear` and `From the load: 4.326 m, not clear`.

| Call | What it returns |
|-|-|
| `road.entry(obstacle, margin)` | The `figure`, `is_clear`, and the `nearest` that `road.clearance` gives. |
| `run.entry(obstacle, margin)` | The `figure`, `is_clear`, and the `placing`, `body_point` and `obstacle_point` that `run.clearance` gives. |
| `entry.text()` or `"{entry}"` | The figure in metres, with three decimals and no thousands separators, and the verdict. |

- The figure is a `Metres`. It's the clearance's distance, rounded to the nearest millimetre, and half a millimetre rounds up.
- An entry is clear when its figure is more than the margin. At a margin of 2.5, a pole 2.5004 m away is `2.500 m, not clear`, though `clearance` calls it clear.
- **Rounding up never clears an obstacle that `clearance` doesn't.** At a margin of 2.5008, a pole 2.5005 m away is `2.501 m, not clear`. Give margins in whole millimetres, and on any real road the figure alone decides.

## What's proved
**That a clear obstacle is truly clear is only partly proved.** The proofs cover how a road is put together, how it's searched, and how a distance becomes a verdict. The geometry beneath them is [only tested](#whats-only-tested), for roads, loads and entries alike.

**No crashes.** `Road.new`, `pose_at`, `nearest`, `nearest_on`, `clearance` and `entry`, and for a load `Run.new`, `placing_at`, `clearance` and `entry`, always finish, and never overflow or panic, whatever they're given. That doesn't cover running out of memory, or say how long they take.

**The road has no gaps, and has the start and the lengths that were asked for.**
- It starts at station 0 on the given pose, with the heading brought within -pi to pi. Each span is exactly as long as its piece, and the last ends at the road's length.
- Each piece begins on exactly the coordinates, heading and station where the previous one ends, both in `spans` and in the 128-bit numbers beneath, and the two agree.
- A piece is split into *segments*, each short enough for one series. Each series meets its segment's two ends to the last bit.
- `pose_at` answers for just the stations on the road, and works from the right place on the right segment. At a joint, it gives exactly the spans' own pose.

**A search skips a stretch of road only when its estimate says that nothing there is nearer.** An *estimate* is the least that the distance could be, anywhere on a stretch.
- The piece, station, pose and distance that are returned all belong to one place on the road. `nearest_on` keeps to its piece.
- By those estimates, no place on the road is nearer than that by a nanometre or more. For `nearest_on`, no place on its piece is. A stretch under 10^-15 m long is judged by one of its ends.
- An obstacle is called clear exactly when the distance exceeds the margin plus the error bound. The estimates then put the whole road at least the margin plus the error bound away.

**The error bound** is exactly the one that [ACCURACY.md](ACCURACY.md) works out, including the drift along the road.

**Refusals.**
- No road is built from a piece that's too tight, and no other piece is refused as too tight. A road that's refused for having no pieces, a piece of no length or too great a length really has that fault. Which roads are refused for leaving the grid is only tested, and a curve within 256 m of its edge may be.
- A road is refused as winding too much just when its windings add up to over 100,000 and it has none of those faults in its lengths or tightness. The first piece that takes the sum past the limit is named, and none of the road is laid. How much memory an accepted road takes is only measured.
- A question is refused just when its obstacle is off the grid, its piece doesn't exist or its margin is negative, and the reason that's given is a true one. The point that's named is the first end that's off the grid.

**Loads.**
- A load is refused just when a dimension is outside its limits, and the first such one is named.
- A road is refused as one that the load can't steer just when a radius is under three fifths of the spacing, and the first such piece is named. Otherwise it's too short if it's shorter than the spacing, and accepted if it's a fifth longer or more. Between those, and for just where the run begins, the answer is only tested.
- `placing_at` answers for just the stations from `first_station` to `last_station`.
- A clearance's placing is the one that `placing_at` gives. Its distance is either the one that's measured there or zero, and it's zero only if the measured one is under the error bound.
- Unless the distance is zero, the search's estimates cover the whole run. By them, the body is never nearer than that by more than 0.01 mm. A stretch that's only a nanometre long is judged by its ends.
- An obstacle is called clear exactly when the distance exceeds the margin plus the load's error bound. It's refused for just the same reasons as by a road's `clearance`.
- The load's error bound is at most 0.1 mm on a road of up to 10,000 km and 2^32 segments.

**Entries,** from the line and from a load.
- The figure is the whole millimetre that's nearest to the clearance's distance, or the greater of two that tie. The closest approach and the refusals are the clearance's own.
- An entry is clear exactly when its figure is more than the margin and the clearance is clear too. If the margin is in whole millimetres, and the error bound is under 0.5 mm, the figure alone decides.
- Its text is just the figure, with three decimals, and the verdict.

**Arithmetic.** No series has more than 32 terms to sum. A search makes several evaluations, and their number has no proved limit. Each fixed-point product and square root is the exact one, rounded down.

## What's only tested
ACCURACY.md argues by hand for the error bounds and the estimates, which it calls lower bounds.
- That the road runs the way its headings point, and that a piece bends as its radii say.
- That positions and distances are within the error bound of the true curve's, and that `side` and `obstacle_point` are right. The tests compare the package with 80-digit reference values, and with a plain version on random roads.
- That a search's estimates are never too high. If one were, a nearer place could be missed. A road's are tried on sizes from a nanometre to the whole grid, and around centres of curvature. A load's are tried on random runs, with and without kinks.
- That a load's placings, distances and nearest points are within its error bound, and that a touch gives zero. The tests compare them with a plain version, on random loads and roads as tight as they can steer.
- That sections which overlap by six fifths of the spacing miss nothing. The tests compare them with the whole route, on random loads and routes.
- That the digits are the same everywhere. tests/digits.tests pins 3,000 drawn answers for roads and 300 for loads, and which of several equally near places is given.

`stet test --scripts` also checks those digits in optimized, Wasm and JavaScript builds, assesses a load against 10,000 obstacles, times a wall beside 1,000 slight kinks, builds roads that wind as much as they may, and builds a road of 9 million km, which takes 3 GB.

## Speed
**Build natively if you can. In a browser, choose Wasm, and not plain JavaScript,** which takes about 70 times as long over a load's entry. Keep plain JavaScript for a few questions about a short road. All three give the same digits. A web page is plain JavaScript unless you move its work to Wasm, as `stet doc BROWSER.wasm` shows.

bench/main.stet measured these times, on one core of a Xeon, with Node 22 running the Wasm and the JavaScript. Its route has 1,000 km and 10,000 pieces, and its load has bogies 40 m apart. A slower machine or a harder route can take several times as long, so time your own browser.

| | Native | Wasm | Plain JavaScript |
|-|-:|-:|-:|
| Building the route | 40 ms | 100 ms | 4 s |
| A pose | 0.3 µs | 0.7 µs | 50 µs |
| A pole, from the line | 4 µs | 10 µs | 0.6 ms |
| A short wall, from the line | 13 µs | 30 µs | 2 ms |
| Starting a run | 1.3 ms | 2.5 ms | 40 ms |
| A placing | 60 µs | 130 µs | 6 ms |
| A load's entry for a pole or a short wall | 0.5 ms | 1 ms | 70 ms |
| **So a survey of 10,000 of those** | **5 s** | **10 s** | **12 minutes** |

```sh
stet build bench/main.stet -o tmp/bench && tmp/bench
stet run bench/main.stet --wasm --release
stet build bench/main.stet --js tmp/js && node tmp/js/main.js 3000
```

The times that follow are all native. A wall that's many kilometres long takes time in proportion to the road in and around the rectangle that it's the diagonal of, which is up to 40 ms from that route's line. The slowest survey that was tried, with a load of 600 m on a route that weaves every 40 m, took 18 s. A load passes a wall of 10 km beside a straight in under a millisecond. With a slight kink every 10 m of that straight, given as a tiny bend, it takes under 0.2 s.

**A road of very many short bends can still be slow,** if the load comes about equally near one obstacle at each of them, as it does beside a long wall. That takes up to about 0.5 ms for each piece. With 10 km of road that wiggles left and right in 150,000 arcs of 5 and 10 cm, the wall took from 17 to 71 s, depending on the load. With a bend of 1 cm after every 10 cm of straight, it took up to 50 s.
