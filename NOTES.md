# Notes

## Open questions
- **How tight is too tight?** SPEC.md gives no number. A curve is refused if its radius is under 1 mm, where the smallest step along the road turns the heading by over a microradian. It's also refused if it's over 9,000 times as long as its tightest radius, since that many radians is about all that an angle can hold. Memory grows with how far a road turns, and has no cap: 30 of the tightest arcs, 270 m in all, take 1 GB. No real road comes near that, but a service that takes roads from strangers would want a lower limit.
- **Should the error bound cover where the closest approach is?** It covers only how close it is. Beside a bend of 800 m radius, the station given for a wall can be 7 nm from the true one, and on a bend of 1 km that a wall just touches, 0.6 mm. More Newton steps could narrow that, but would change the digits of old reports, and no bound could hold for a wall that's all but parallel to a straight.
- **What is a clearance measured from?** From the line that the pieces describe, seen from above. The margin has to cover the load's half-width, its swing in bends, and the obstacle's own thickness.
- **Which way do headings run?** Anticlockwise from the x axis, in radians, as in mathematics. They aren't compass bearings.

## Rules that must always hold
1. My road has no gaps: each piece begins on exactly the coordinates where the previous one ends.
2. An obstacle is called clear only when its distance exceeds my margin plus the error bound.
3. The error bound is honest: no distance, and no position at a station, is further than that from the truth, and no part of the road that's nearer by more than that is overlooked.
4. A curve that's too tight for the number format is refused, and never evaluated badly.
5. No evaluation sums more than a fixed number of terms.
6. The same road and obstacle give the same answer, digit for digit, on every machine.
7. No road, station, obstacle or margin makes a call panic or run forever, as long as memory lasts.

## Other rules
- A road needs at least one piece, each piece needs a length above zero, and the whole length has to fit in a `Metres` (about 9 million km).
- Curvature may jump between pieces, as from a straight into an arc. The heading can't.
- A start heading may be any angle. Every heading that's returned is from -pi to pi.
- A road or an obstacle beyond the grid is refused. A curve is judged by rectangles around it, so one that comes within 256 m of the edge may be refused too.
- A wall that's refused as beyond the grid is named by the end at fault, or by its first end if both are.
- A negative margin is refused. A margin of zero is allowed.
- A wall whose two ends are the same point is a pole. A wall that crosses the road is at distance zero.
- Where several places are equally near, the answer is always the same one, but not always the earliest. At a joint, it may name either piece.
- A closest approach's station is rounded to a nanometre after its pose is worked out, so `pose_at` of that station may differ in the last digits.
- A side is as the driver sees it. An obstacle on the road's line, or straight beyond an end of it, is `:in_line`.
