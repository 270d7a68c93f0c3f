# spirals
A Stet package that tells a route assessor how close a road comes to poles and walls. It chains straights, arcs and clothoid spirals, and sums their series in 128-bit fixed point. It uses no floats, so its answers are the same on every machine.

Add it to your project with `stet add PATH/TO/THIS/FOLDER roads/spirals`.

```stet
import roads/spirals { Piece, Point, Pose, Road }

fn main() {
  start = Pose { point: Point { x: 1_000, y: 2_000 }, heading: 0 }
  road = Road.new(start, [
    Piece.straight(100),
    Piece.spiral(80, :straight, :left(200)),  // Over 80 m, it tightens to a radius of 200 m.
    Piece.arc(120, :left(200)),
  ])

  lamp_post = road.clearance(:pole(Point { x: 1_140, y: 2_004 }), 3.5)
  Console.print("{lamp_post.nearest.distance} m away, clear: {lamp_post.is_clear}")
}
```

That prints `3.328747324 m away, clear: false`. demo/main.stet is a longer example, with a wall.

| Call | What it returns |
|-|-|
| `Road.new(start, pieces)` | A road. It fails with a `Refusal` that names the piece at fault. |
| `road.pose_at(station)` | The point and heading that far along the road, or none beyond its ends. |
| `road.nearest(obstacle)` | The piece, station, pose, distance and side of the closest approach, and the obstacle's own nearest point. An obstacle is `:pole(point)` or `:wall(from, to)`. |
| `road.nearest_on(piece, obstacle)` | The same for one piece, counted from 0. |
| `road.clearance(obstacle, margin)` | The closest approach, and whether its distance exceeds the margin plus the error bound. |
| `road.spans`, `road.length` | Where each piece starts and ends, and the whole length. |
| `road.error_bound` | The most that a distance, or the position at a station, can be wrong by. It's 2 nm for any real road. |

- Lengths are `Metres`, exact decimals with nine places. `Metres.read(text)` reads one from a survey file.
- Headings are `Radians`, anticlockwise from the x axis. They aren't compass bearings.
- Distances are from the line that the pieces describe. **Your margin has to cover the load's half-width and swing, the obstacle's thickness, and the survey's own error.**
- The error bound doesn't cover *where* a closest approach is. Any place whose distance is within the bound of the least may be given. Where a wall just touches a bend of 1 km radius, that can be most of a millimetre along the road.
- A curve is too tight if a radius is under 1 mm, or under 1/9,000 of the piece's length. Coordinates run to 250,000 km each way.

## What's proved
**No crashes.** `Road.new`, `pose_at`, `nearest`, `nearest_on` and `clearance` always finish, and never overflow or panic, whatever they're given. That doesn't cover running out of memory, or say how long they take.

**The road is laid as it was asked for.**
- It starts at station 0 on the given pose, with the heading brought within -pi to pi. Each span is exactly as long as its piece, and the last ends at the road's length.
- Each piece begins on exactly the coordinates, heading and station where the previous one ends, both in `spans` and in the 128-bit numbers beneath, and the two agree. Each series meets its two ends to the last bit.
- `pose_at` answers for just the stations on the road, and sums the series that covers the station, at the right share of its length. At a joint, it gives exactly the spans' own pose.
- That the road runs the way its headings point, and that a piece bends as its radii say, are only tested.

**A search skips nothing that its bounds leave open.** It has two bounds on how near a stretch of road can be: a rectangle around the stretch, and a parabola under its squared distance. *That those two are never too high is only tested,* and all that's said here of nearer places rests on it.
- The piece, station, pose and distance that are returned all belong to one place on the road. `nearest_on` keeps to its piece. Measuring the distance from that place to the obstacle is only tested.
- A bound puts every place that it was asked about at least as far away, less a nanometre. A stretch that's too short to halve, at under 10^-15 m, is judged by one of its ends.
- An obstacle is called clear exactly when that distance exceeds the margin plus the error bound. A bound then puts every place on the road at least that far away.

**The error bound** is exactly the one that [ACCURACY.md](ACCURACY.md) works out, including the drift along the road. That it's enough is argued there by hand, and tested.

**Refusals.**
- No road is built from a piece that's too tight, and no other piece is refused as too tight. A road that's refused for having no pieces, a piece of no length or too great a length really has that fault. Which roads are refused for leaving the grid is only tested, and a curve within 256 m of its edge may be.
- A question is refused just when its obstacle is off the grid, its piece doesn't exist or its margin is negative, and the reason that's given is a true one. The point that's named is the first end that's off the grid.

**Arithmetic.** No series has more than 32 terms to sum. A search makes several evaluations, and their number has no proved limit. Each fixed-point product and square root is the exact one, rounded down.

## What's only tested
- That positions and distances are within the error bound of the true curve's, and that `side` and `obstacle_point` are right. The tests compare the package with 80-digit reference values, and with a plain version on random roads.
- The search's two bounds, on sizes from a nanometre to the whole grid, and around centres of curvature.
- That the digits are the same everywhere. tests/digits.tests pins 3,000 drawn answers, and which of several equally near places is given.

`stet test --scripts` also checks those digits in optimized, Wasm and JavaScript builds, and builds a road of 9 million km, which takes 3 GB.

## Speed
bench/main.stet times a route of 1,000 km and 10,000 pieces. On one core of a Xeon, building it takes about 60 ms, a pose 0.3 µs, a pole 4 µs and a wall 13 µs. A wall that's many kilometres long takes time in proportion to the road in and around the rectangle that it's the diagonal of, which is up to 40 ms on that route. Build it with `stet build bench/main.stet -o tmp/bench`.
