# Notes

## Open questions about the spec
- **What is "chance"?** It's taken to be the same number of points, scattered independently and
  evenly over the same region. So a pattern whose density follows a trend counts as clumped.
- **One side or both?** The spec tests for "more clumped than chance", and also reports spacing. So
  the test looks both ways unless the caller asks for one.
- **What is a tie?** Values that are equal to the last digit, since a tolerance wouldn't put the
  curves in one order. So a copy of a pattern that was shifted or turned, with its coordinates
  rounded, may not tie with it. Against 99 such copies, `compare_curves` gave one pattern p = 0.01.
- **Should a test that can't succeed be refused?** With one distance, both sides and 19 simulations,
  the highest curve ties with the lowest. So p is at least 0.1, however clumped the pattern is,
  unless K has ties of its own. That's reported as not significant, since refusing it would depend
  on how the simulations came out.
- **Should K be refused where its correction is capped?** In a strip of 1,000 by 1, K at a distance
  of 100 is half of what it should be, with no warning. It's returned, since the simulations get the
  same cap, and so a test stays fair.
- **Is a line with no width part of the region?** A spike of the outline is, and so is an edge that
  two holes share, or a flat hole within another hole. A point that's observed there is accepted,
  and its neighbors may count 100 times. The alternative is to refuse such points or polygons.
- **Should a tight packing get more sweeps by itself?** The default run leaves it too sparse and
  faintly striped, and only README.md warns of that. Running until it settles could take far longer.

## Rules that must always hold
1. Every point that I get back lies inside my region.
2. Each clustered point names the parent that it was scattered from, even one beyond the border.
3. No two points are ever closer than the hard minimum distance that I set, whether as
   `min_distance` or as a repulsion with a factor of 0.
4. A pattern looks the same at the border as in the middle.
5. The verdict comes from my pattern's exact rank among the simulations, over all distances
   together, and a simulation that ties with it counts against significance.
6. A pattern that is mere chance is called significant no more often than the level that I chose.
7. The same seed gives me the same pattern and the same verdict.

## Other rules
- A point that's within rounding of a slanted or curved border may count as on either side of it.
  But with whole coordinates, one that's exactly on an edge of up to 90 million units is inside.
- A hole's edge is border, and so is inside, even one that it shares with the outline. But nothing
  beyond the outline is, even where a hole with no width passes over a bay.
- Edges that overlap only by the rounding of their coordinates count as touching, at any slope. A
  polygon that's no thicker than that rounding has no area.
- For K, a neighbor at exactly the distance counts. For spacing, a pair at exactly `min_distance` or
  `range` is allowed and costs nothing.
- In K's border correction, a neighbor stands in for at most 100.
- K is the same to the last digit for any order of the points, and whatever other distances are asked
  for. To that end, each neighbor's weight is rounded to the nearest 2^-40.
- K and the test need at least two points. Points in the same place are allowed.
- The default distances are 50 even steps up to a quarter of the region's width, which is the least
  of its bounds' two sides and the root of its area. They stop sooner where a point would have 1,000
  neighbors.
- A test is refused if it has too few simulations for a rank of 1 to be significant at its level.
- A significant pattern stands out where it leaves the envelope, and also where it has its most
  extreme rank, since ties can leave it only touching the envelope.
- `parents` leaves out those with no offspring in the region.
- A model is refused if it calls for over 2^48 points, and a test if it calls for 2^48 simulations
  or more. Below that, time and memory are the only limits.
- A spaced pattern is simulated over the region's whole bounding box, so that's what sets its cost.
