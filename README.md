# pointpatterns
This package tells you whether points on a map, such as trees, defects or shops, are more clumped or
more evenly spaced than chance would make them, and at which distances. It also draws random patterns
that cluster, repel or do neither. It's for Stet programs, and you add it to yours like this:

    stet add PATH/TO/THIS/FOLDER local/pointpatterns

## Testing your own points
Give `test_pattern` the region that you surveyed, the points that you found there, and a seed for its
simulations. If you rounded the coordinates, give the unit that you rounded to as well. Save this as
your program's src/main.stet, and run it with `stet run`.
```stet
import local/pointpatterns { Point, Region }

fn main() {
  // A round plot of 500 square metres, whose trees were recorded to the nearest metre.
  plot = Region.disc(Point { x: 0.0, y: 0.0 }, 12.62)
  positions = [
    (-6, 4), (-5, 5), (-7, 5), (-6, 6), (-5, 3), (13, 0), (3, -7), (4, -6), (2, -6), (4, -8),
    (3, -5), (5, 7), (6, 8), (6, 6), (-8, -5), (0, 1),
  ]

  trees = positions.map(((x, y)) => Point { x: F64(x), y: F64(y) })

  report = pointpatterns.test_pattern(plot, trees, seed: 1, unit: 1.0)
  Console.print("p = {report.p_value}")
  for scale in report.scales {
    Console.print("{scale.departure} from {scale.from.to_fixed(1)} to {scale.to.to_fixed(1)} m")
  }

  for index in report.left_out {
    Console.print("left out the tree at {trees[index].x}, {trees[index].y}")
  }
}
```
```text
p = 0.001
clumped from 1.5 to 4.1 m
left out the tree at 13, 0
```
None of 999 patterns of mere chance was as extreme as these trees, which have too many neighbors
within 1.5 to 4.1 metres. If p had been over 0.05, no distances would be listed. The tree at (13, 0) is
outside the plot, but rounding could have put it there, so the test leaves it out and says so. A point
that's further out gets the test refused.

[Testing](#testing) describes the options and the report, and [How far it's checked](#how-far-its-checked)
says what's proved and what's only tested.

## Regions
| Call | Region |
|-|-|
| `Region.rectangle(left, bottom, right, top)` | An upright rectangle |
| `Region.disc(center, radius)` | A disc |
| `Region.polygon(outline, holes)` | Any polygon whose edges don't cross. The holes are optional |

A region has `area`, `bounds` and `contains(point)`, and includes its border. The plane is flat, so
project latitudes and longitudes first.

## Drawing
The same seed gives the same pattern. The points aren't always in a random order, so shuffle them
before you take a part. This program draws clusters and tests them, and the later examples use its
`plot`.
```stet
import local/pointpatterns { Clusters, Region }

fn main() {
  plot = Region.rectangle(0.0, 0.0, 100.0, 50.0)
  groves = Clusters { parent_density: 0.003, mean_offspring: 10.0, spread: :gaussian(2.0) }
  trees = pointpatterns.draw_clustered(plot, groves, seed: 2).points()

  report = pointpatterns.test_pattern(plot, trees, seed: 2)
  Console.print("{trees.size} trees, p = {report.p_value}")
  for scale in report.scales {
    Console.print("{scale.departure} from {scale.from} to {scale.to}")
  }
}
```
```text
139 trees, p = 0.001
clumped from 0.5 to 12.5
```
demo/main.stet maps and tests one pattern of each kind. To build it, run
`stet build demo/main.stet -o tmp/demo`.

| Call | Pattern |
|-|-|
| `draw_independent(region, density, seed)` | Independent points (Poisson), with `density` per unit of area on average |
| `draw_exactly(region, count, seed)` | That many independent points |
| `draw_clustered(region, clusters, seed)` | Offspring around hidden parents, with a `:gaussian(deviation)` spread (Thomas) or a `:disc(radius)` one (Matérn) |
| `draw_spaced(region, spacing, seed)` | Points that repel (Strauss, hard core, or both) |

**Clustered** points are in `offspring`, each with a `point` and a `parent`, which is an index into
`parents`. That list has only the parents with some offspring in the region. Parents beyond the border
send in their offspring from any distance, with no cutoff.

**Spaced** points never come closer than `min_distance`. With a `repulsion`, each pair within its
`range` makes a pattern `factor` times as likely. `activity` is the density that there'd be without
either, so the real density is lower.
```stet
shade = Spacing { activity: 0.15, min_distance: 2.0, repulsion: Repulsion { range: 5.0, factor: 0.3 } }
trees = pointpatterns.draw_spaced(plot, shade, seed: 1)
```
These come from a Markov chain, so their distribution is a close approximation. It runs in a box that
goes beyond the region by five times the longer of those two distances. If discs of diameter
`min_distance` would cover over half of the ground, the default run leaves the pattern too sparse.
Then pass more sweeps, as in `effort: Effort { sweeps: 3000 }`, until the count stops growing. Too
short a run also leaves faint stripes, one `min_distance` apart, of up to about 7% in density.

A weak repulsion with a long range is slow. In a plot of side 100, a range of 50 and a factor of 0.999
took a minute for 582 points.

## Testing
`ripley_k(region, points, distances)` returns K at each distance: the mean number of neighbors within
it, divided by the density. It's about π r² for independent points. Ripley's isotropic correction
makes up for neighbors beyond the border. It counts a neighbor at most 100 times, so in a thin strip
K comes out too low at distances over 30 times the strip's width.

`test_pattern(region, points, seed)` ranks that curve among those of 999 patterns of as many
independent points. It ranks whole curves, by their extreme rank length (Myllymäki et al., 2017), so
looking at many distances doesn't add false alarms. `TestOptions` sets the `simulations`, the `level`
(0.05), the `distances` and the `side`. It looks both ways (`:either`) unless you ask for `:clumped`
or `:spaced`.

| In the report | What it is |
|-|-|
| `rank` | 1, plus the simulations that are at least as extreme. A tie counts against significance |
| `p_value`, `is_significant` | `rank / (simulations + 1)`, and whether that's at most the level |
| `scales` | The runs of distances at which it's `:clumped` or `:spaced`, if it's significant |
| `steps` | For each distance, the observed K and the envelope's `low` and `high`, ready to plot |
| `left_out` | The indexes of your points that [rounding to a unit](#recording-to-a-unit) put off the ground. It's empty with no unit |

- K is a running total, so a scale can reach past the distance at which points interact.
- Looking both ways doubles the simulations that you need. At a single distance, use at least 39 for
  a level of 0.05.
- A trend in density counts as clumping, and rounded coordinates can stand out too. To allow for
  those, see [Uneven ground](#uneven-ground) and [Recording to a unit](#recording-to-a-unit).
- To test against another model, or with another curve, pass the curves to `compare_curves`. Values
  only tie if they're equal to the last digit, so a curve of your own mustn't depend on the order of
  the points.
```stet
distances = pointpatterns.default_distances(plot, trees.size)
observed = pointpatterns.ripley_k(plot, trees, distances)
simulated = List.filled_by(99, i => {
  pointpatterns.ripley_k(plot, pointpatterns.draw_spaced(plot, shade, seed: 100 + i), distances)
})

report = pointpatterns.compare_curves(distances, observed, simulated)
```

Bad input, such as a point outside the region, fails with a `Problem` that says what's wrong.

## Uneven ground
A `Grid` is an upright rectangle cut into equal columns and equal rows. A `DensityMap` is a grid with
a weight for each cell, given as rows, **bottom row first**. Either has to cover the region's bounds.
A point on a line between cells belongs to the cell to its right, or above. The lines are where the
sides put them as you wrote them, so four columns from 0 to 8.4 have one at 6.3. On or beyond the
grid's sides, the nearest cell holds. `grid.cell_of(point)` and `map.weight_at(point)` look a point up.
```stet
soil = DensityMap.new(plot.bounds, [[1.0, 4.0], [0.0, 2.0]])
trees = pointpatterns.draw_independent(plot, 0.03, seed: 1, map: soil)

against_map = pointpatterns.test_pattern(plot, trees, seed: 1, map: soil)
without_map = pointpatterns.test_within_cells(plot, trees, Grid.new(plot.bounds, 4, 2), seed: 1)
```

| Call | With `map:` |
|-|-|
| `draw_independent` | The density at each place is multiplied by the weight there |
| `draw_exactly_on_map(region, count, seed, map)` | That many points fall in proportion to the weight |
| `draw_clustered` | The density of offspring is multiplied by the weight where they land. Parents stay even, and may stand on weight 0 |
| `draw_spaced` | The activity at each place is multiplied by the weight there, beyond the border too |
| `ripley_k` | Each ordered pair counts 1 over the product of its two weights. K is the region's area, times the border-corrected counts within the distance, over the plain counts of all pairs. Equal weights give the plain K |
| `test_pattern` | Each simulation has as many points, independent and in proportion to the weight. Every curve is K on the map |

A map is refused if its rows are ragged, if a weight is negative or not finite, or if it gives no area
of the region a weight above 0. An observed point on weight 0 is refused too, unless a
[unit](#recording-to-a-unit) explains it.

- **Cells of weight 0 aren't border,** so they move K away from π r². If half of the region has
  weight 0, K at short distances is about twice that. A test stays fair, since its simulations have
  the same gaps.
- **A map that was estimated from the same points doesn't give a fair test.** It has soaked up some
  of their clumping, and the simulations get no such fit. Use a map from other data, or a grid.
- **A test against a map finds little when the weights span thousands.** At 3,000 to 1 it found 3 of 60
  clustered patterns, where a test within a 5 by 5 grid found them all. One stray point on a weight of
  a millionth turned 20 of 20 clumped verdicts into spaced ones.
- A weight that packs spaced points tightly needs more sweeps, as a high activity does. So do small
  spots of very great weight that are within reach of each other, since the first to get a point
  holds on to it.

If you only know that the ground varies, use `test_within_cells(region, points, grid, seed)`. Each
simulation has exactly as many points in each cell as you observed, scattered evenly over that cell's
part of the region. A point whose cell has no area in the region stays where it is. The curves are the
plain K, and the options and the report are those of `test_pattern`.

- **Clumps larger than a cell count as ground,** and a trend within a cell counts as clumping. So
  choose cells that are larger than the clumps you're looking for, and choose them before you look.
- **This test takes no unit, and has false alarms on coarsely rounded points.** It called 19 of 20
  chance patterns significant, for 1,000 points at whole numbers in a plot of side 100.

## Recording to a unit
If you record points to the nearest metre or pixel, give that `unit`, such as 1 or 0.1. Both
coordinates of each drawn point are then at the nearest whole multiple of it, counted from 0. Points
may coincide. A multiple is the number that you'd write, so 3 units of 0.1 are 0.3.
```stet
stakes = pointpatterns.draw_exactly_to_unit(plot, 200, seed: 1, unit: 0.1)
Console.print("the first stake is at {stakes[0].x}, {stakes[0].y}")

report = pointpatterns.test_pattern(plot, stakes, seed: 1, unit: 0.1)
Console.print("p = {report.p_value}")
```
```text
the first stake is at 39.1, 37.9
p = 0.166
```

| Call | With `unit:`, and with or without `map:` |
|-|-|
| `draw_independent` | Each point is rounded |
| `draw_exactly_to_unit(region, count, seed, unit)` | That many rounded points |
| `draw_clustered` | Offspring are rounded, and parents aren't |
| `draw_spaced` | Points repel from where they fall, and are then rounded. A hard minimum holds both before and after, so with one they never coincide |
| `test_pattern` | Each simulation is drawn as by `draw_exactly_to_unit`. Your points are taken to be exactly at their multiples |

A unit is refused unless it's a finite number above 0. So is an observed point with a coordinate that's
more than a thousandth of the unit from every multiple. `test_within_cells` and `ripley_k` take no
unit, so for K between exact multiples, read a report's `steps`.

- **The distance between two recorded points is that between their exact multiples.** So 0.2 and 0.3
  keep a hard minimum of 0.1, though `distance_to` puts them a little closer. A test measures your
  pairs and its simulations' in the same way. A minimum or a tested distance that misses such a
  distance by no more than **1e-12 of itself** counts as equal to it, as `3.0 * 0.1` does to 0.3.
- **A drawn point is left out if its nearest multiples are outside the region, or on weight 0.** A fixed
  count draws it again, and is refused if every point would be left out. The other models just have
  fewer points.
- **A test leaves out an observed point there too,** if some area of the region with weight above 0 is
  within half a unit of its multiples along both axes. The test is then that of the remaining points,
  and the report's `left_out` lists the others. Any other point outside, or on weight 0, is refused by
  its index in your list. So is a test with under two points remaining.
- A multiple gets only the points of the region that are nearest to it. So a row of multiples along a
  side has half as many as the next.
- A unit that's coarser than a map's rows can leave some of them empty.
- A hard minimum leaves fewer points with a unit, even if it's far below the unit. With a minimum of 0.1
  and a unit of 1, about 3,300 remained of 4,900. There are far fewer if the unit is so large that they
  run out of multiples.
- For the chain's margin, a hard minimum counts as 3 units longer. A unit needs no extra sweeps, even on
  a map of small spots or thin rows.

## Speed
bench/main.stet gave these times on four cores. Only the two tests use more than one.

| Job | Time |
|-|-|
| Draw a million independent or clustered points | under 0.1 s |
| Draw 77,000 spaced points | 6 s |
| K of a million points, with 1,000 neighbors each | 17 s |
| Test 1,000 points in a square, or in a polygon with 1,000 corners | 1 s, or 9 s |
| Test 10,000 points in a square | 1 minute |

A test in a polygon takes time in proportion to its corners, so simplify a detailed coastline first.
With 100,000 corners, 1,000 points take about a quarter of an hour. K is also slower if the points
crowd into a tiny part of the region.

These times are for a map of a million cells in a square, on a machine about half as fast.

| Job | Time |
|-|-|
| Draw a million independent points | 1.5 s |
| Draw 76,000 spaced points | 21 s |
| Test 1,000 points | 5 s |
| Test 1,000 points, with nearly all of the weight in three cells | 12 s, or 32 s if they're in a corner |
| Test 1,000 points within cells, with no map | 2.5 s |

Each cluster can cost as much to draw as one that has `mean_offspring` times the region's greatest
weight. With 10 offspring and one cell of weight 1,000,000 among cells of weight 1, 330 points took
48 s. Spaced points, like K, are slower if many thousands crowd into a tiny part of the region.

With a unit, a test takes about 40% longer. A unit adds little to a draw, unless it's longer than a
hard minimum distance. A fixed count is also slow in a slanted strip that passes between nearly all of
the multiples. One that was a million units long and held none took 34 s to refuse.

## How far it's checked
It's proved that every drawn point is inside its region, and that each clustered point names a parent
that could have scattered it. It's also proved that a verdict comes from your pattern's exact rank among
the simulations, with ties counted against significance. A hard minimum distance is checked on every
call.

The statistics are only tested. That covers whether each model has the right distribution, whether K is
computed correctly, and whether false alarms come as often as the level says. Much of the geometry is
only tested too, such as which cell a point is in.

To check all of this yourself, run `stet prove --thorough`, and then `stet test --thorough --scripts`.
The rest of this section says just where each proof stops.

**Proved,** for every call that returns, with a unit or without:

| What's proved | Where the proof stops, and tests take over |
|-|-|
| Every drawn point is inside its region. In a rectangle it's between the four sides, and in a disc within the radius. In a polygon it's in or on the outline, and not within the holes, going by how many edges a ray from it crosses | The formula for where an edge meets the ray. That tangled outlines and overlapping holes are refused, without which counting edges would mislead |
| No independent or clustered point is where the map's weight is 0, and the weight at a point is the one that was given for its cell | Which cell a point is in. The same goes for every rule here about weights or cells |
| `draw_exactly`, `draw_exactly_on_map` and `draw_exactly_to_unit` return as many points as were asked for | How many the other models return |
| With a unit, every drawn or simulated point has been rounded. Rounding gives the nearest multiple to 14 digits, for units from 1e-18 to 1e18 and coordinates of up to 1e10 units | The last digits, and other sizes. That what was rounded is the place where the point fell, except in clusters |
| Before any rounding, each clustered point is at an offset from its named parent that the spread could have drawn. Each parent is named by some point | How far the spread reaches, even that it stays within a `:disc`'s radius. That the point didn't come from another parent within reach |
| `draw_spaced` starts its chain with the sweeps that were asked for, and with the whole margin on all four sides | What the chain does, and that the default effort is enough |
| In both tests and in `compare_curves`, the rank is exactly the number of curves that are at least as extreme as the observed one, counting itself and every tie. The p-value and `is_significant` follow from it | That patterns which should tie get the same K, as the same points do in another order, or mirrored |
| Both tests rank the pattern's K among those of all their simulations, which have as many points, in the same region, measured in the same way | K itself, its correction, and how it counts weights. With a unit, that the pattern which is measured is your own points, moved to their nearest multiples |
| `test_pattern` measures just the points that are in the region and on some weight, once they're rounded, and `left_out` lists exactly the rest. With no unit, and in every other report, that list is empty | Whether a point has ground within half a unit, which decides between leaving it out and refusing it. The index that a refusal names |
| In `test_pattern`, no simulated point is on weight 0. In `test_within_cells`, each simulation keeps each cell's count | That `test_within_cells` moves a point exactly when its cell has some area in the region |
| The ranking is fair: if each curve of a set takes a turn as the observed one, the share of them that's called significant is at most the level | That simulated points are independent, and spread evenly or as the map says. Only then is that share the chance of a false alarm |
| A report shows the curve that was ranked, and has scales exactly when it's significant | Where the scales lie and which way they point, and the envelope |
| A test refuses bad input, and gives good input a verdict unless a value of K isn't finite | That K is finite, and that good regions, models, grids and maps are accepted, as are the default distances. Whether a map gives any area of the region a weight. Whether a point is too far from a unit's multiples, and whether a unit leaves any point to draw |
| `distance_to` agrees with Pythagoras to 13 digits, for distances from 1e-18 to 1e25 | Shorter and longer ones |

**Checked on every call:** no two spaced points are closer than `min_distance`, or than the `range` of
a repulsion whose `factor` is 0. That's as `distance_to` measures it, or with a unit, between their
multiples. `draw_spaced` would panic rather than return such a pair, and the check is proved to miss
none. It checks in the same way that no spaced point is where the map's weight is 0.

These rules are about numbers as a computer holds them, in which 0.3 - 0.2 is a little under 0.1. So
they don't say what happens to decimals that are exactly on a slanted border or a line between cells,
or exactly a given distance apart. One on a slanted border may count as on either side of it.

**Checked by the compiler:** no call that takes a seed reads a clock, fresh random numbers or anything
else from outside.

**Only tested,** besides the table's right-hand column:
- That each model has the right distribution, with a map or a unit or without. They're compared with
  slow textbook samplers and with known formulas.
- That a pattern looks the same at the border as in the middle, with no map or with equal weights, and
  before any rounding. A small region is compared with a window in a large one.
- That false alarms come as often as the level says, and that real clumping and spacing are found.
- That a grid's lines are where its sides put them as they're written.
- That with a unit, a distance depends only on how many units apart two points are, and a pair at
  exactly a minimum or a tested distance is allowed or counted. Patterns and curves are compared with
  the same ones in whole numbers.
- That chance points which were rounded by hand are never refused for where that put them.
- That a seed repeats its result, and another seed gives another.
