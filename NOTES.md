# Notes

## Open questions about the spec
None.

## Rules that must always hold
These hold with a map, a grid or a unit too.
1. Every point that I get back lies inside my region.
2. Each clustered point names the parent that it was scattered from, even one beyond the border.
3. No two points are ever closer than the hard minimum distance that I set, whether as
   `min_distance` or as a repulsion with a factor of 0.
4. A pattern looks the same at the border as in the middle, if there's no map or all of its weights
   are equal. With a unit, a multiple only gets the points of the region that are nearest to it.
5. The verdict comes from my pattern's exact rank among the simulations, over all distances
   together, and a simulation that ties with it counts against significance.
6. A pattern that is mere chance is called significant no more often than the level that I chose.
   Chance is even over the region, or follows my map, or is even within each cell of my grid.
   With a unit, it's then recorded to that unit.
7. The same seed gives me the same pattern and the same verdict.
8. No point that I get back ever lies where the map's weight is 0. A hidden parent may.
9. With a unit, every coordinate of every point that I get back is a whole multiple of it, as nearly
   as a computer's numbers allow. A hidden parent isn't rounded.
10. With a unit, the distance between two recorded points depends only on how many units apart they
    are along each axis, never on where they lie.
11. Chance points that I record to a unit are never refused for where rounding put them, so long as
    two remain to be tested.

## Other rules
- A point on a line between cells belongs to the cell to its right, or above. On or beyond a grid's
  sides, the nearest cell holds. A line is at the number that's nearest to where the sides put it,
  taking each side as the decimal that it prints as.
- A grid is refused if it has no cells or doesn't cover the region's bounds. So is a map, and also if
  its rows are ragged, a weight is negative or not finite, or no area of the region has any weight.
- A cell's part of the region has no area if it's no thicker than rounding. So a map with weight only
  there is refused, and in a test within cells, a point there stays where it is.
- A map multiplies the density of independent points, the density of offspring where they land, and
  the activity of spaced points, beyond the border too. Parents stay even.
- In K on a map, a pair counts 1 over the product of its weights, and the sum is divided by that of
  all pairs. An observed point on weight 0 is refused, unless a test with a unit leaves it out.
- A test against a map simulates as many points in proportion to the weight, and measures K on the
  map. A test within cells keeps each cell's count, and measures plain K.
- Values tie only if they're equal to the last digit. So a copy of a pattern that was shifted or
  turned, with its coordinates rounded, may not tie with it.
- A test looks both ways unless I ask for one. With one distance, both sides and 19 simulations, p is
  at least 0.1 unless K has ties of its own. That's reported as not significant, and isn't refused.
- A line with no width is part of the region: a spike of the outline, an edge that two holes share,
  or a flat hole within another hole. A point that's observed there is accepted.
- A tight packing gets no more sweeps unless I ask for them.
- A point that's within rounding of a slanted or curved border may count as on either side of it.
  But with whole coordinates, one that's exactly on an edge of up to 90 million units is inside.
- A hole's edge is border, and so is inside, even one that it shares with the outline. But nothing
  beyond the outline is, even where a hole with no width passes over a bay.
- Edges that overlap only by the rounding of their coordinates count as touching, at any slope. A
  polygon that's no thicker than that rounding has no area.
- For K, a neighbor at exactly the distance counts. For spacing, a pair at exactly `min_distance` or
  `range` is allowed and costs nothing.
- In K's border correction, a neighbor stands in for at most 100. K is returned with no warning
  where that makes it too low.
- K is the same to the last digit for any order of the points, and whatever other distances are asked
  for. To that end, each neighbor's weight is rounded to the nearest 2^-40.
- On a map, K is the same to the last digit in the same way, and the weights may be of any size. A
  pair that counts under 1e-150 of the greatest may be counted as up to that much.
- K and the test need at least two points. Points in the same place are allowed.
- The default distances are 50 even steps up to a quarter of the region's width, which is the least
  of its bounds' two sides and the root of its area. They stop sooner where a point would have 1,000
  neighbors.
- A test is refused if it has too few simulations for a rank of 1 to be significant at its level.
- A significant pattern stands out where it leaves the envelope, and also where it has its most
  extreme rank, since ties can leave it only touching the envelope.
- `parents` leaves out those with no offspring in the region.
- A model is refused if it calls for over 2^48 points, and a test if it calls for 2^48 simulations
  or more. So are clusters if `mean_offspring` times the region's greatest weight is over 2^48, and a
  grid with 2^48 columns or rows, or whose coordinates times their number would overflow. Below that,
  time and memory are the only limits.
- A spaced pattern is simulated over the region's whole bounding box, so that's what sets its cost.
- A unit is refused unless it's a finite number above 0. A multiple is the number that I'd write for
  it, so 3 units of 0.1 are 0.3. One that's beyond the region only in its last digit is still outside.
- A drawn point whose nearest multiples are outside the region, or on weight 0, is left out. It's
  drawn again if the count is fixed, as it is in a test's simulations. Such a call is refused if every
  point would be left out. Other models just have fewer.
- With a unit, spaced points repel from where they fall. A hard minimum holds there, and between
  their exact multiples too, so with one they never coincide.
- A test with a unit takes each observed point to be at its nearest multiples, and refuses one that's
  over a thousandth of the unit from them. Its simulations are recorded as drawn points are.
- An observed point is only left out for ground that has some area within half a unit of it. Ground
  that just touches that square, or is no thicker than rounding there, doesn't count.
- A test that has both a point to refuse and under two remaining is refused for that point, unless my
  list has under two points to begin with.
