# Notes

## Rules that must always hold
1. My road has no gaps: each piece begins on exactly the coordinates where the previous one ends.
2. An obstacle is called clear only when its distance exceeds my margin plus the error bound. For my load, that means that every part of the body stays further than my margin from it, at every moment of the run, however brief.
3. The error bounds are honest. No distance, from the line or from my load, and no position at a station, is further than its bound from the truth, and no part of the road that's nearer by more than that is overlooked.
4. A curve that's too tight for the number format is refused, and never evaluated badly.
5. No evaluation sums more than a fixed number of terms.
6. The same question, about a road or a load, gets the same answer, digit for digit, on every machine. No road, load, station, obstacle or margin makes a call panic or run forever, as long as memory lasts.
7. An entry never says clear beside a figure that isn't more than my margin.
8. An entry's figure is never more than half a millimetre from the distance that `clearance` gives, and its text shows just that figure and its verdict.
9. Sections that overlap by six fifths of the bogie spacing miss nothing: the least of their distances is the whole route's, to within twice the load's error bound.
10. A road that winds too much is refused before its memory is spent, and no other road is refused for that.

## Other rules for roads
- A road needs at least one piece, each piece needs a length above zero, and the whole length has to fit in a `Metres` (about 9 million km).
- A road is refused first for a piece's length or tightness or for its whole length, then for winding too much, and last for leaving the grid. The refusal names the piece at fault.
- A curve is judged by rectangles around it, so one that comes within 256 m of the grid's edge may be refused as leaving it.
- A wall that's refused as beyond the grid is named by the end at fault, or by its first end if both are.
- Curvature may jump between pieces, as from a straight into an arc. The heading can't.
- A start heading may be any angle. Every heading that's returned is from -pi to pi.
- A negative margin is refused before an obstacle that's off the grid, for a load too. A margin of zero is allowed.
- A wall whose two ends are the same point is a pole. A wall that crosses the road is at distance zero, and one that crosses twice may be given either crossing.
- Where several places are equally near, the answer is always the same one, but not always the earliest. At a joint, it may name either piece.
- A closest approach's station is rounded to a nanometre after its pose is worked out, so `pose_at` of that station may differ in the last digits.
- A side is as the driver sees it. An obstacle on the road's line, or straight beyond an end of it, is `:in_line`.

## Other rules for loads
- A run's first front station is rounded up to a nanometre. A straight that's exactly as long as the spacing has one placing.
- A spiral is judged by the radius at each of its ends, however short it is.
- The body may hang over the road's ends and the grid's edge.
- Where several placings are equally near, the answer is always the same one.
- A body that touches, crosses or covers an obstacle is at distance zero, and its two points are then the same. A miss by less than the error bound may be given as zero too.
- At distance zero, the shared point is on the obstacle, and within the error bound of the body. The placing is one at which they touch, or all but touch, and needn't be the first or the deepest.

## Other rules for entries
- An entry's text gives its figure in metres, with three decimals and no thousands separators.
