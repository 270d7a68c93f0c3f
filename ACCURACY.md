# Where the error bound comes from
This is an argument by hand. The tests check its conclusions, but it isn't proved. README.md says which proofs rest on it.

A *step* is 2^-96, the last bit of a Fixed. A segment is at most 2^12 m long, and its curvature is at most 2^10 per metre.

## Drift along the road
| Source | Error in one segment |
|-|-|
| The curvature (under 2 steps) times the length, and the length (1 step) times the curvature | Under 2^13 + 2^10 + 1 steps of heading |
| The series' terms that are left out | Under 16 steps of direction |
| Rounding in up to 32 coefficients | Under 2^8 steps of direction |
| Rounding in the terms, and in their sum | Under 2^8 steps of position, and 2^4 more for each metre |

So a segment bends or stretches the rest of the road by under 2^14 steps, or 2^-82, and shifts it by less than that. The first joint takes eight series and up to 1,468 subtractions of 2 pi, and is within the same figure. A road of n segments and L metres therefore drifts by under (n + 1) (L + 1) 2^-82 m. The bound has that, rounded up to a nanometre, and one more nanometre for the answer itself.

## A position
Turning a station into a Fraction moves it by at most 2^-50 m. Rounding both coordinates moves the point by at most 0.71 nm.

## The lower bound of a search
Let u run from 0 to 1 along a segment, V be the derivative of its position, w the vector from the obstacle to the road, and k the rate of turn, so that V' = i k V. Let s = k', and let K be the greatest |k|. With G = w . V (the `slope`) and H = w . iV (`sideways`):

    (|w|^2)' = 2 G        G' = |V|^2 + k H = C        H' = -k G        C' = s H - k^2 G

Let M be the greatest |C'| within r of a probe. There |G| is at most |G| + |C| r + M r^2 / 2, and |H| grows by at most K r times that. As r <= 1, K <= 1/2 and |s| <= 1/8:

    M <= 32/27 T,  where T = |s| |H| + K (K + |s|) (|G| + |C| r)

By Taylor's theorem, the squared distance at an offset t is at least |w|^2 + 2 G t + (C - M r / 3) t^2. The code takes off T r / 2, which is more, and finds that parabola's lowest point.

That holds for a pole, and for a wall while one end of it stays the nearest point. Otherwise, the squared distance from a wall is a convex function of position, so it's at least |w|^2 + 2 w . (the offset from the probe). That obeys the same equations with w held still, which drops |V|^2 from C.

## A distance
Squared distances are in steps of 2^-68 m^2. The search allows 16 of those for a tie, and rounding in the lower bound comes to under 16 more. That matters most at a distance of zero, where it's 0.33 nm. The square root loses under 0.06 nm, and rounding it at most 0.5 nm, which makes 0.89 nm.

The bound is on the distance, and not on where the nearest point is. From the centre of an arc, every station of the arc is as near as any other.
