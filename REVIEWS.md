# Reviews

## 2027-01-08, after report entries
**No bug found.**

What I tried, from a separate project that added the package with `stet add`:
- 2,000 random roads and loads, with 14 poles and walls each, against an independent model. They had the tightest bends that a load can steer, very short pieces, loads at their limits, obstacles at centres of curvature or grazing the body, and starts near the grid's corner. Distances, points, placings, sides and entries agreed, within the error bounds.
- The ends of 400 roads, with radii from about 1 mm to 30,000 km, against a 50-digit closed form. The worst was 0.7 nm out.
- Entries on each side of half a millimetre, the least and greatest margins and coordinates, misses just around the load's error bound, roads just too short or too tight for a load, and README.md's three examples.
- Ties and level distances: a ramp of 20 laps, arcs made of 600 pieces, walls along weaving roads, and obstacles 100,000 km away. On roads of 10 km, the slowest took under 2 s, apart from the one below. A wall along 1,000 km of weaving took 6 s.

For the owner to decide. README.md or NOTES.md names each of these already:
1. **An entry can't always be checked by eye.** On a straight of 200, at a margin of 2.5008, the pole (100, 2.5005) is `2.501 m, not clear`, where the ticket's rule gives clear. The pole is inside the margin, so this is the safe answer. It's the open question in NOTES.md.
2. **A small input can use up memory, and isn't refused.** 30 arcs of length 9 and radius 0.001 took 1 GB and about 10 s, and that grows with each arc. It matters if roads come from strangers.
3. **One question about a load can take minutes.** The road is 1,000 straights of 10, each followed by a nanometre of radius 0.6, to the left and right in turn. The load is 3 wide, with a spacing of 1 and overhangs of 200. The wall from (0, 4) to (10,000, 4) took 117 s. No surveyed road is like that.

## 2027-01-08, a second look
**No bug found.**

What I tried, from a separate project, where the review above didn't look:
- `pose_at` inside pieces, `nearest_on` and `nearest`, on 1,000 random roads of every size, against a 90-digit closed form. The 6,000 poles and walls were built from known places, and the start headings included the least and greatest. No position was over 0.71 nm out. Two roads of 9 million km were within their bounds too.
- `placing_at`, `first_station` and the too-short refusal against the same closed form, on 1,000 runs. About 400 of those roads were within a fifth of the spacing, where README.md says that the answer is only tested.
- 5,280 walls beside the 880 runs that were accepted. Driving the road backwards, mirroring it, swapping a wall's ends or cutting it in two changed no distance by more than 0.005 mm. A wider load was never further away, beyond the error bound.
- Those questions in development and Wasm builds, and with many tasks sharing one `Run`. The digits were all the same. So were JavaScript's, on all 1,000 roads and on the 135 runs that it had time for.
- Every refusal's text, the least and greatest arguments, and printing, comparing and keeping the package's values.
- Times on 1,400 laps of a ramp, 400 hairpins, an arc of 600,000 km, and a ring and a straight that were fitted from 1 m pieces. Each took under 3 s. A wall beside 10 km with a 1 mm fillet every 5 m took 9 s, which is gap 3 above.

For the owner to decide:
1. **A route that's assessed in sections can clear a pole that the load strikes.** Take README.md's girder, on its arc of 150, to the left, of radius 50. At a margin of 1, the pole (45, 47) is `0.000 m, not clear`. Build that arc as two roads of 75, the second starting where the first ends, and it's `3.068 m, clear` from one and `2.915 m, clear` from the other. Each answer is right for its own run, since a run keeps both bogies on its road, and so neither has the load astride the join. README.md says where a run starts and ends, but doesn't warn that sections have to overlap. An overlap of 1.2 times the spacing covers every placing.
2. **A load's questions are about 200 times slower in JavaScript.** A pole beside an ordinary winding road took 108 ms, against 0.54 ms natively and 1.5 ms in Wasm. At that rate a survey of 10,000 takes 18 minutes. README.md gives times only for a native build.
