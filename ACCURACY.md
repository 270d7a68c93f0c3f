# Where the error bound comes from
This is an argument by hand. The tests check its conclusions, but it isn't proved.

A *step* is 2^-96, the last bit of a Fixed. A segment is at most 2^12 m long, and its curvature is at most 2^10 per metre.

## Drift along the road
| Source | Error in one segment |
|-|-|
| The curvature (under 2 steps) times the length, and the length (1 step) times the curvature | Under 2^13 + 2^10 + 1 steps of heading |
| The series' terms that are left out | Under 16 steps of direction |
| Rounding in up to 32 coefficients | Under 2^8 steps of direction |
| Rounding in the terms, and in their sum | Under 2^8 steps of position, and 2^4 more for each metre |

So a segment bends or stretches the rest of the road by under 2^14 steps, or 2^-82, and shifts it by less than that. The first joint takes eight series and up to 1,468 subtractions of 2 pi, and is within the same figure. A road of n segments and L metres therefore drifts by under (n + 1) (L + 1) 2^-82 m. The bound has that, rounded up to a nanometre, and one more nanometre for the answer itself.

## A position
Turning a station into a Fraction moves it by at most 2^-50 m. Rounding both coordinates moves the point by at most 0.71 nm.
