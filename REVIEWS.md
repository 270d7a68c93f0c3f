# Reviews

## 2027-01-08, after report entries
**No bug found.**

What I tried, from a separate project that added the package with `stet add`:
- 2,000 random roads and loads, with 14 poles and walls each, against an independent model. They had the tightest bends that a load can steer, very short pieces, loads at their limits, obstacles at centres of curvature or grazing the body, and starts near the grid's corner. Distances, points, placings, sides and entries agreed, within the error bounds.
- The ends of 400 roads, with radii from about 1 mm to 30,000 km, against a 50-digit closed form. The worst was 0.7 nm out.
- Entries on each side of half a millimetre, the least and greatest margins and coordinates, misses just around the load's error bound, roads just too short or too tight for a load, and README.md's three examples.
- Ties and level distances: a ramp of 20 laps, arcs made of 600 pieces, walls along weaving roads, and obstacles 100,000 km away. On roads of 10 km, the slowest took under 2 s, apart from the one below. A wall along 1,000 km of weaving took 6 s.

For the owner to decide. README.md or NOTES.md names each of these already:
1. **An entry can't always be checked by eye.** On a straight of 200, at a margin of 2.5008, the pole (100, 2.5005) is `2.501 m, not clear`, where the ticket's rule gives clear. The pole is inside the margin, so this is the safe answer. It's the open question in NOTES.md.
2. **A small input can use up memory, and isn't refused.** 30 arcs of length 9 and radius 0.001 took 1 GB and about 10 s, and that grows with each arc. It matters if roads come from strangers.
3. **One question about a load can take minutes.** The road is 1,000 straights of 10, each followed by a nanometre of radius 0.6, to the left and right in turn. The load is 3 wide, with a spacing of 1 and overhangs of 200. The wall from (0, 4) to (10,000, 4) took 117 s. No surveyed road is like that.
