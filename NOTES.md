# Notes

## Open questions about the spec
None.

## Rules that must always hold
These hold with a map, a grid or a unit too.
1. Every point that I get back lies inside my region.
2. Each clustered point names the parent that it was scattered from, even one beyond the border.
3. No two points are ever closer than the hard minimum distance that I set, whether as
   `min_distance` or as a repulsion with a factor of 0.
4. A pattern looks the same at the border as in the middle, if there's no map or all of its weights
   are equal. With a unit, a multiple only gets the points of the region that are nearest to it.
5. The verdict comes from my pattern's exact rank among the simulations, over all distances
   together, and a simulation that ties with it counts against significance.
6. A pattern that is mere chance is called significant no more often than the level that I chose.
   Chance is even over the region, or follows my map, or is even within each cell of my grid.
   With a unit, it's then recorded to that unit.
7. The same seed gives me the same pattern and the same verdict.
8. No point that I get back ever lies where the map's weight is 0. A hidden parent may.
9. With a unit, every coordinate of every point that I get back is a whole multiple of it, as nearly
   as a computer's numbers allow. A hidden parent isn't rounded.
10. With a unit, the distance between two recorded points depends only on how many units apart they
    are along each axis, never on where they lie.
11. Chance points that I record to a unit are never refused for where rounding put them, so long as
    two remain to be tested.

## Other rules
- A line with no width is part of the region, and a point that's observed there is accepted. That
  goes for a spike of the outline, and for any hole's edge, even one that it shares with the outline
  or another hole, or a flat hole within another. But nothing beyond the outline is inside, even
  where a hole with no width passes over a bay.
- A point that's within rounding of a slanted or curved border may count as on either side of it.
  But with whole coordinates, one that's exactly on an edge of up to 90 million units is inside. A
  multiple of a unit that's beyond the region only in its last digit is still outside.
- Edges that overlap only by the rounding of their coordinates count as touching, at any slope.
- Whatever is no thicker than rounding, or only touches, has no area. That goes for a polygon, for a
  cell's part of the region, and for the ground within half a unit of an observed point.
- For K, a neighbor at exactly the distance counts. For spacing, a pair at exactly `min_distance` or
  `range` is allowed and costs nothing.
- K is the same to the last digit for any order of the points, and whatever other distances are asked
  for. To that end, each neighbor's border correction is rounded to the nearest 2^-40. A copy of a
  pattern that was shifted or turned, with its coordinates rounded, may not tie with it.
- In K, a map's weights may be of any size. A pair that counts under 1e-150 of the greatest may be
  counted as up to that much.
- K and the tests need at least two points, which may be in the same place. If there's also a point
  to refuse, the refusal names that point, unless my list has under two points to begin with.
- The default distances are 50 even steps up to a quarter of the region's width, which is the least
  of its bounds' two sides and the root of its area. They stop sooner where a point would have 1,000
  neighbors.
- A test is refused if it has too few simulations for a rank of 1 to be significant at its level.
  With one distance, both sides and 19 simulations, p is at least 0.1 unless K has ties of its own.
  That's reported as not significant, and isn't refused.
- A significant pattern stands out where it leaves the envelope, and also where it has its most
  extreme rank, since ties can leave it only touching the envelope.
- A model is refused if it calls for over 2^48 points, and a test if it calls for 2^48 simulations
  or more. So are clusters if `mean_offspring` times the region's greatest weight is over 2^48. So is
  a grid or a map with no cells, with 2^48 columns or rows, or whose coordinates times their number
  would overflow. Below that, time and memory are the only limits.
- A spaced pattern is simulated over the region's whole bounding box, so that's what sets its cost.
