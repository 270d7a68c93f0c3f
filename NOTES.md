# Notes

## Open questions
- **How tight is too tight?** SPEC.md gives no number. A curve is refused if its radius is under 1 mm, where the smallest step along the road turns the heading by over a microradian. It's also refused if it's over 9,000 times as long as its tightest radius, since that many radians is about all that an angle can hold.
- **What is a clearance measured from?** From the line that the pieces describe, seen from above. The margin has to cover the load's half-width, its swing in bends, and the obstacle's own thickness.
- **Which way do headings run?** Anticlockwise from the x axis, in radians, as in mathematics. They aren't compass bearings.

## Rules that must always hold
1. My road has no gaps: each piece begins on exactly the coordinates where the previous one ends.
2. An obstacle is called clear only when its distance exceeds my margin plus the error bound.
3. The error bound is honest: no position or distance is further than that from the truth, and no nearer part of the road is overlooked.
4. A curve that's too tight for the number format is refused, and never evaluated badly.
5. No evaluation sums more than a fixed number of terms.
6. The same road and obstacle give the same answer, digit for digit, on every machine.
