# Where the error bound comes from
This is an argument by hand. The tests check its conclusions, but it isn't proved. README.md says which proofs rest on it.

A *step* is 2^-96, the last bit of a Fixed. A segment is at most 2^12 m long, and its curvature is at most 2^10 per metre.

## Drift along the road
| Source | Error in one segment |
|-|-|
| The curvature (under 2 steps) times the length, and the length (1 step) times the curvature | Under 2^13 + 2^10 + 1 steps of heading |
| The series' terms that are left out | Under 16 steps of direction |
| Rounding in up to 32 coefficients | Under 2^8 steps of direction |
| Rounding in the terms, and in their sum | Under 2^8 steps of position, and 2^4 more for each metre |

So a segment bends or stretches the rest of the road by under 2^14 steps, or 2^-82, and shifts it by less than that. The first joint takes eight series and up to 1,468 subtractions of 2 pi, and is within the same figure. A road of n segments and L metres therefore drifts by under (n + 1) (L + 1) 2^-82 m. The bound has that, rounded up to a nanometre, and one more nanometre for the answer itself.

## A position
Turning a station into a Fraction moves it by at most 2^-50 m. Rounding both coordinates moves the point by at most 0.71 nm.

## The lower bound of a search
Let u run from 0 to 1 along a segment, V be the derivative of its position, w the vector from the obstacle to the road, and k the rate of turn, so that V' = i k V. Let s = k', and let K be the greatest |k|. With G = w . V (the `slope`) and H = w . iV (`sideways`):

    (|w|^2)' = 2 G        G' = |V|^2 + k H = C        H' = -k G        C' = s H - k^2 G

Let M be the greatest |C'| within r of a probe. There |G| is at most |G| + |C| r + M r^2 / 2, and |H| grows by at most K r times that. As r <= 1, K <= 1/2 and |s| <= 1/8:

    M <= 32/27 T,  where T = |s| |H| + K (K + |s|) (|G| + |C| r)

By Taylor's theorem, the squared distance at an offset t is at least |w|^2 + 2 G t + (C - M r / 3) t^2. The code takes off T r / 2, which is more, and finds that parabola's lowest point.

That holds for a pole, and for a wall while one end of it stays the nearest point. Otherwise, the squared distance from a wall is a convex function of position, so it's at least |w|^2 + 2 w . (the offset from the probe). That obeys the same equations with w held still, which drops |V|^2 from C.

## A distance
Squared distances are in steps of 2^-68 m^2. The search allows 16 of those for a tie, and rounding in the lower bound comes to under 16 more. That matters most at a distance of zero, where it's 0.33 nm. The square root loses under 0.06 nm, and rounding it at most 0.5 nm, which makes 0.89 nm.

The bound is on the distance, and not on where the nearest point is. From the centre of an arc, every station of the arc is as near as any other.

## Where a load's bogies stand
Let B be the spacing. The curvature under the load is at most K in size, where K B <= 5/3, and its least and greatest values differ by D.

Walk along the road from either bogie. Let c be the length of the chord so far, p the angle from the chord to the road, and k the curvature. Then c' = cos p and p' = k - sin p / c, so

    (c sin p)' = k c c'

While c grows, 2 sin p / c is therefore a weighted mean of the curvatures that were passed, and |sin p| <= K c / 2. So c grows for at least 2 / K >= 1.2 B of road, and reaches B within 1.2 B asin(5/6), which is under 1.19 B. The rear bogie is the only place within 1.2 B behind the front one whose chord is B. At both bogies, the road is within asin(5/6) of the axis, and the cosine of that is over 0.55.

So if two sections of a route share 1.2 B of road, the rear bogie is on the second before the front one leaves the first, and every placing is in one of their runs.

## How a load sways
Derivatives here are by the front station. Let a be the angle from the axis to the road at the front bogie, and b the angle from the road to the axis at the rear one. The rear station's derivative is v = cos a / cos b, and the axis turns at

    w = sin(a + b) / (B cos b),  so that |w| <= 1.41 K

Both 2 sin a / B and 2 sin b / B are means of the curvature, so they differ by at most D. Then w is within 1.64 D of the first, and w / v is within 1.64 D of the second. As a' = k - w at the front, and b' = w - k v at the rear:

    |a'| <= 2.64 D        |b'| <= 2.64 D v        B w' = a' cos(a + b) / cos b + b' cos a / cos^2 b        |w'| <= 21 D / B

That holds where the curvature jumps too. With C for the least cosine, the 1.64 is 1 / (2 C^2), and the 21 is (1 + 1 / (2 C^2)) (1 / C + 1 / C^3). So where K B <= 1/2, they fall to 0.54 and 3.3.

Over a stretch of length h, let `turn` be K h. Let `wobble` be 3 D h^2 / B, or a sixth of that where K B <= 1/2. Something whose acceleration is at most M strays from a steady straight line by at most M h^2 / 8.

- **Seen from the ground,** a point of the body that's r from the front bogie has M <= K + (|w'| + w^2) r. It strays by at most `turn` h / 8 + (`wobble` + `turn`^2 / 4) r.
- **Seen from the body,** a point q on the ground has M <= |a'| + |w'| |q| + |w| |q'|. If it ends up m from where it began, |q'| <= m / h + M h / 2. With `turn` <= 1/2, it strays by at most 1.5 `wobble` (|q| + h + B) + `turn` m / 3, where q is its first place. That's zero at the centre of an arc.

## Kinks
A *kink* is a bend that's very short. A nanometre of the tightest bend makes K and D as great as they can be, though it hardly turns the road. Smaller figures will do.

Take any range of curvature as usual, and let K and D be that range's. Let e be how far the road's curvature is outside it. Let S be the integral of e over all the road that's under the load during a stretch, and S' the sum of its integrals over the road that each bogie covers. Curvature enters the limits above in just two ways.

- **As one of the two means.** Its weights are 2 c c' / B^2, which is at most 2 / B. So for the means, and for C and w, which come from them, K and D grow by at most 2 S / B.
- **At a bogie.** There e adds to the front bogie's acceleration and to |a'|, and e v adds to |b'|, whose integral by the front station is that of e by the rear one. An acceleration whose integral is J makes something stray by at most J h / 4, and moves its velocity from the mean by at most J, just as the limits allow for a steady one of 2 J / h. So 2 S' / h more of K covers the front bogie. B |w'| gains at most 2 S' / (C^2 h), and as much more of D covers both that and |a'|.

So the limits hold with 2 S / B + 2 S' / h added to the usual range's K and D. In core/profile.stet, `bending_by_turn` works that out, with S as `turn_under_load` and S' as `turn_at_bogies`, and rounds it up. `bending_under` takes each figure only if it's less than the one for the whole range of curvature. Nothing is left out of the road, so the error bound is the same.

## The lower bounds of a load's search
A stretch of the run takes the greatest of three bounds.

- The front bogie moves at a speed of 1, and the body stays within its `reach` of it. So the distance is at least the mean of those at the two ends, less h / 2 and that reach.
- Along any unit vector, the gap from the body's furthest corner to the obstacle's nearest end is at most their distance. If each corner moved steadily in a straight line, that gap would be least at one end of the stretch. So the smaller gap at the two ends, less the sway that's seen from the ground, is a bound.
- The same holds for a unit vector that's fixed to the body, with the sway of each end of the obstacle.

## A load's error bound
The names are those in inner/error_bounds.stet, apart from the first. A search can end above the true distance for these reasons:

| Name | Source | Allowed for |
|-|-|-|
| `passage.slack` | A stretch is set aside if its bound is within this of the best distance | 10 µm |
| `station_error` | Front stations are whole nanometres, and no point of the body moves at over 1,000 times the front bogie's speed | 1 µm |
| `axis_error` | The chord between the bogies is up to 2^-48 m short, so the axis is off by under 2^-47.3 radians. That's under 0.01 nm at a corner. The third bound feels it at the obstacle, up to 708,000 km away, and by under half as much again in its sway | 7 µm |
| `rounding_error` | Rounding comes to under 0.01 µm | 1 µm |
| `load_drift` | The road's own drift moves the body, and turns it, by at most the road's bound each. Between the bogies, each segment turns the axis by under 2^-79 radians, which is under 2^-18 nm at the obstacle | Twice the road's bound, and 1 nm for each 2^18 segments (`segments_per_nanometre`) |

So a search ends less than 19 µm and the drift above the true distance, which is `most_overstated`. If it ends that close to zero the body may have touched, so zero is given. It can end below the true distance for these:

| Name | Source | Allowed for |
|-|-|-|
| `placing_error` | The distance that it ends on is a real placing's, so only that placing's axis and rounding count | 1 µm |
| `load_drift` | As above | As above |

Those make `most_understated`, and the bound is the sum of the two.
