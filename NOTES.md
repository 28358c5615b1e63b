# Notes

## Open questions about the spec
- **What is "chance"?** It's taken to be the same number of points, scattered independently and
  evenly over the same region. So a pattern whose density follows a trend counts as clumped.
- **One side or both?** The spec tests for "more clumped than chance", and also reports spacing. So
  the test looks both ways unless the caller asks for one.

## Rules that must always hold
1. Every point that I get back lies inside my region.
2. Each clustered point names the parent that it was scattered from, even one beyond the border.
3. No two points are ever closer than the hard minimum distance that I set.
4. A pattern looks the same at the border as in the middle.
5. The verdict comes from my pattern's exact rank among the simulations, over all distances
   together, and a simulation that ties with it counts against significance.
6. A pattern that is mere chance is called significant no more often than the level that I chose.
7. The same seed gives me the same pattern and the same verdict.
