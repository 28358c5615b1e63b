# Reviews

## 2027-01-08, at 96986ea
Three bugs were found. Each shows with a unit of 0.1, and not with the same data scaled to a unit of 1.

**Tried, with nothing wrong.** K agreed with a brute-force count in a square, a disc and two polygons
with holes, with and without a map, for points on edges and corners and in the same place. False
alarms with a unit were near the level, in a triangle and on five maps. Units from 1e-9 to 2.5,
including 1/3 and 0.3048, worked at coordinates in the millions. Coarse units, a million cells and
100,000 corners each took at most 7 s to draw.

### Bugs
**1. With a unit of 0.1, spaced patterns are too sparse, and striped.**
- Input: `draw_spaced` in the square from (0, 0) to (10, 10), with
  `Spacing { activity: 200.0, min_distance: 0.1 }` and `unit: 0.1`, for seeds 0 to 9.
- Right: about 3,590 points. That's what the same model gives at ten times the size (a side of 100,
  activity 2, minimum 1, unit 1). NOTES.md allows a pair at exactly `min_distance`, says that 3 units
  of 0.1 are 0.3, and has a pattern look the same at the border as in the middle.
- Seen: 2,909 on average, or 19% too few. In a square of side 2, over seeds 0 to 199, 266 pairs stood
  side by side at x = 0.1 and 0.2, and none at 0.2 and 0.3. The column x = 0.1 got 1,311 points and
  x = 0.9 got 989, where at a unit of 1 every inner column got 1,393 to 1,460. A minimum of 0.2
  (activity 50) lost 4%, and one of 0.3 (activity 20) lost 2%.

**2. With a unit of 0.1, a test misses many neighbors that are at exactly the distance.**
- Input: `test_pattern` in the square from (0, 0) to (100, 100), with the points (10, 50) and
  (10.3, 50), seed 1, `distances: [0.3]` and `unit: 0.1`.
- Right: K = 10,000 and p = 0.001, which is what (10.3, 50) and (10.6, 50) get. NOTES.md says that a
  neighbor at exactly the distance counts, and README.md takes points to be exactly at their multiples.
- Seen: K = 0 and p = 1. The default distances are affected too. Take `draw_exactly_to_unit` of 300
  points in that square, with seed 0 and a unit of 1. Divided by 10, and tested in a square of side 10
  with a unit of 0.1, they have K = 0.0268 at 0.1, where it should be 0.0401. For 100 such chance
  patterns no verdict changed, so the harm is to the reported curve and to tests at a few distances.

**3. A multiple of 0.1 that's on a line between cells can go to the cell on its left.**
- Input: the square from (0, 0) to (8.4, 8.4), and a map over it with the one row `[1, 1, 1, 0]`, so
  that the weight is 0 from x = 6.3 on. Call `draw_exactly_to_unit` for 1,000 points, with seed 1 and
  a unit of 0.1.
- Right: no point at x = 6.3, as there's none at x = 63 at ten times the size. A point on a line
  belongs to the cell to its right, and no point is ever on weight 0 (rule 8).
- Seen: 9 points at x = 6.3. With the row `[0, 0, 0, 1]`, a test of (6.3, 1) and (7, 2) is refused,
  because "the point at index 0 is where the map's weight is 0". Of 500 grids with cells from 0.1 to
  10 wide, 51 had such a line. NOTES.md's "nearest to its true place" excuses this only if the side
  isn't taken to be the 8.4 that the user wrote.

### For the owner to decide
These are as README.md, NOTES.md or the ticket says, but could hurt a user.
- **Honest field data is usually refused in a round plot, or beside weight 0.** Chance points were
  rounded to 1 and tested with that unit. The test refused 99 of 100 sets of 1,000 in a disc of radius
  50, and 59 of 100 sets of 50 in a disc of radius 12.62. In the ticket's plot with weight 0 from
  x = 50 on, it refused 87 of 100 sets of 200. The ticket lists no such refusal.
- **A point on the border can be called outside.** With a unit of 0.7 and a side computed as
  `3.0 * 0.7`, a point at that same number "isn't in the region". That held for 424 of the sides from
  1 to 1,000 units. In the triangle (0, 0), (10, 0), (0, 10), 12 of the 101 multiples of 0.1 on the
  slanted edge are outside, such as (0.1, 9.9).
- **A unit can empty whole parts of a map, with no warning.** With 40 rows that are 0.25 wide and 2.5
  apart, and a unit of 1, only 20 rows got any points. `draw_independent` gave 1,973 in place of 3,983.
- **A hard minimum far below the unit still removes many points.** In the ticket's plot, activity 0.5
  and a minimum of 0.1 gave 4,883 points, and 3,280 with a unit of 1. The ticket says that points may
  coincide, and come back as they'd have been recorded.
- **A unit can hide clumping beside a very low weight.** On the map `[1, 0.001]`, clusters (parent
  density 0.02, 5 offspring, deviation 2, 99 simulations) were significant in 24 of 40 runs with no
  unit, and 4 of 40 with a unit of 1. On `[1, 0.01]` it was 2 and 4, and on `[1, 0]` it was 40 both ways.
- **`test_within_cells` still has the false alarms that the ticket was about.** It called 1,000 chance
  points, rounded to 1, significant in 19 of 20 runs on a grid of 4 by 4.
- **Of two heavy spots within a hard minimum, the lighter can nearly always win.** Two cells of side 1
  were 2 apart, with weights of 10,000 and 90,000, activity 1 and a minimum of 5. The lighter, on the
  left, got the point in 376 of 400 draws, where 40 is right. With weights of 100 and 900 it got 61.
- **One very heavy cell makes clusters slow.** 330 points took 48 s, as README.md says.

K in a thin strip or on a spike, a tight packing, and 19 simulations at one distance all behaved as
NOTES.md says. The owner has settled those.

## 2027-01-08, second review, at b8c71c4
One more bug was found. The code hasn't changed since the review above, so its findings still stand.

**Tried, with nothing wrong.** All four models put points where an outside calculation said, in 90
random discs and polygons with holes, on maps, with and without a unit, and at coordinates in the
millions. With no unit, 300 sweeps gave about the same counts as 10,000 or more, for 12 even models
and on maps of thin rows and small spots. Stripes in tight packings stayed near README.md's 7%.
`test_within_cells` raised about as many false alarms as the level, or fewer. Keyholes, repeated
corners, -0 and rings given twice were measured or refused rightly. A polygon with 2,500 holes and
100,000 corners, on a map of a million cells, took 18 s and 0.9 GB to draw in. README.md's first
example and its example of a unit print what it shows.

### Bugs
**4. With a unit and a hard minimum, small spots or thin rows of a map get far too few spaced points.**
- Input: the square from (0, 0) to (1000, 1000), and a map over it of 1,000 by 1,000 cells. The weight
  is 1 where the row and the column are both 20, 70, 120 and so on, and 0 elsewhere. Call `draw_spaced`
  with `Spacing { activity: 10.0, min_distance: 2.0 }` and `unit: 10.0`, for seeds 0 to 9.
- Right: 364 points on average. Each of the 400 spots has room for one point, and has it 10 times in
  11. The spots are 50 apart, and each rounds to its own corner, which has weight 1. So the unit
  leaves no point out, and brings no pair within the minimum. The same call gave 360 with no unit, 362
  with a unit of 5, and 362 with a unit of 10 and 3,000 sweeps.
- Seen: 271 on average (248 to 293), with no warning. README.md's reasons for more sweeps don't
  apply, since nothing is tightly packed and no spot is within reach of another.
- With spots at 20, 60, 100 and so on and a unit of 20, it gave 175 where 568 is right. At an activity
  of 1, it gave 156 where 312 is right.
- Rows show it too. Take a map of one column and 10,000 rows, with weight 1 in rows 500, 1500 and so
  on. With activity 10, a minimum of 1 and a unit of 10, it gave 695, and 910 with 10,000 sweeps.

### For the owner to decide
These follow from what README.md says, but could hurt a user.
- **One stray point on a very low weight turns "clumped" into "spaced".** In the ticket's plot, clusters
  were drawn in the left half (parent density 0.004, 10 offspring, deviation 2). Tested against the map
  `[1, 0.000001]` with 199 simulations, all 20 patterns were clumped. With one more point at (90, 50),
  all 20 were significant and only `:spaced`. On `[1, 0.001]`, that point took them from 20 clumped to
  none significant. The stray's pairs swamp the divisor of K, and nothing in the report points to it.
- **A weak repulsion with a long range takes minutes.** In the ticket's plot, with activity 0.1 and a
  range of 50, a factor of 0.999 took 56 s for 582 points. A factor of 1, which repels nothing, took
  152 s for 984 points, and 0.2 s with a range of 5. README.md gives the margin of five ranges, but its
  times give no hint of this. With `margin: 1.0`, the first took 5 s.
