// A user's calls for points that are recorded to a unit.

import pointpatterns {
  Cell, Clusters, DensityMap, Effort, Grid, Point, Problem, Region, Report, Repulsion, Side,
  Spacing, TestOptions,
}
import random
import ./samples {
  Lattice, any_region, at, averages, brief, by_hand, close_pairs, field, groves, halves, mean,
  patchwork, recorded, regions, ring, soft_spacing,
}

fn are_multiples(points: [Point], unit: F64) -> Bool {
  points.all(point => point == by_hand(point, unit))
}

fn map_or_none() -> DensityMap? {
  if each(false, true) { patchwork() } else { none }
}

test "independent points with a unit keep their density" {
  patterns =
    List.filled_by(300, seed => pointpatterns.draw_independent(field(), 0.01, seed, unit: 0.5))
  expect averages(patterns.map(points => F64(points.size)), 100.0)
  expect patterns.all(points => are_multiples(points, 0.5))
}

test "independent points are left out if rounding takes them off the region or onto weight 0" {
  (region, map, unit) = (regions()[each(0..3)], map_or_none(), each(1.0, 0.1))
  expect pointpatterns.draw_independent(region, 20.0, 1, map, unit)
    == recorded(pointpatterns.draw_independent(region, 20.0, 1, map), region, map, unit)
}

test "a side that's at a multiple of a decimal keeps its points" {
  points = pointpatterns.draw_independent(Region.rectangle(-0.7, 0.0, 0.3, 1.0), 1e3, 1, unit: 0.1)
  expect points.any(point => point.x == -0.7) and points.any(point => point.x == 0.3)
}

fn count_at(points: [Point], x: F64) -> F64 { F64(points.count(point => point.x == x)) }

test "a fixed count goes to the nearest multiples, so those on the border get half as many" {
  points = pointpatterns.draw_exactly_to_unit(field(), 100_000, 1, 10.0)
  multiples = List.filled_by(11, i => 10.0 * F64(i))
  expect points.size == 100_000
  expect points.all(point => multiples.has(point.x) and multiples.has(point.y))
  expect count_at(points, 50.0).is_near(10_000.0, 500.0)
  expect count_at(points, 0.0).is_near(5000.0, 400.0)
}

test "on a map, a multiple gets the weight of the ground that's nearest to it" {
  points = pointpatterns.draw_exactly_to_unit(field(), 100_000, 1, 10.0, halves(1.0, 4.0))
  for (x, expected) in [(40.0, 4000.0), (50.0, 10_000.0), (60.0, 16_000.0)] {
    expect count_at(points, x).is_near(expected, 600.0)
  }
}

// Whether two samples could come from the same distribution, going by the count at each place.
fn agree(ours: [Point], plain: [Point]) -> Bool {
  var counts = Map<(u64, u64), [Int; 2]>()
  for sample, points in [ours, plain] {
    for p in points {
      counts.get_or_insert((p.x.bits(), p.y.bits()), [0, 0])[sample] += 1
    }
  }

  ours.size == plain.size
    and counts.all((_, n) => F64(n[0] - n[1]).abs() <= 4.0 * F64(n[0] + n[1]).sqrt())
}

test "a fixed count falls as points do that are rounded by hand" {
  (region, map) = (regions()[each(0..3)], map_or_none())
  plain = recorded(pointpatterns.draw_independent(region, 500.0, 1, map), region, map, 1.0)
  expect agree(pointpatterns.draw_exactly_to_unit(region, plain.size, 2, 1.0, map), plain)
}

test "weight that's all rounded onto weight 0 makes no difference, however great" {
  // These cells are at the multiple (50, 50), and just to its left.
  var rows = List.filled_by(50, row => List.filled_by(50, column => F64(1 + (row + column) % 7)))
  (rows[25][25], rows[25][24]) = (0.0, 0.0)
  light = DensityMap.new(field().bounds, rows)
  rows[25][24] = 1e300
  heavy = DensityMap.new(field().bounds, rows)
  expect agree(
    pointpatterns.draw_exactly_to_unit(field(), 50_000, 1, 10.0, heavy),
    pointpatterns.draw_exactly_to_unit(field(), 50_000, 2, 10.0, light),
  )
}

test "a strip that holds only two multiples gives each its share" {
  // It passes (0, 0) where it's a third as thick as at (1000, 1).
  strip =
    Region.polygon([at(-1.0, -0.0011), at(1001.0, 1.0007), at(1001.0, 1.0013), at(-1.0, -0.0009)])
  points = pointpatterns.draw_exactly_to_unit(strip, 10_000, 1, 1.0)
  expect points.all(point => point == at(0.0, 0.0) or point == at(1000.0, 1.0))
  expect averages(points.map(point => point.y), 0.75)
}

test "a fixed count is refused if no point could be recorded, and a free one is 0" {
  (region, map, unit): (Region, DensityMap?, F64) = match each(0..5) {
    0 => (Region.rectangle(1.0, 1.0, 9.0, 9.0), none, 10.0)
    1 => (Region.rectangle(0.0, 0.2, 1e12, 0.8), none, 1.0)
    2 => (Region.disc(at(0.5, 0.5), 0.7), none, 1.0)
    3 => (Region.polygon([at(0.0, 0.5), at(99.0, 99.4), at(99.0, 99.6)]), none, 1.0)
    else => (field(), halves(0.0, 1.0), 1000.0)
  }

  expect pointpatterns.draw_exactly_to_unit(region, 1, 1, unit, map) fails :unit_too_coarse
  expect pointpatterns.draw_independent(region, 100.0 / region.area, 1, map, unit) == []
}

test "a unit of any size gives a fixed count at once, if the region has a multiple" {
  unit = each(5e-324, 1e-300, 1e-15, 1e-9, 7.0, 1e9, F64.max_value())
  points = pointpatterns.draw_exactly_to_unit(regions()[2], 100, 1, unit)
  expect points.size == 100 and points.all(point => regions()[2].contains(point))
}

test "a fixed count is only refused where no free point is recorded" (seed: Int) {
  var rng = random.new(seed)
  (origin, unit) = ([0.0, -7.0, 6e6][rng.below(3)], [1.0, 0.5, 0.2][rng.below(3)])
  corners = Lattice { origin, step: 0.1, steps: 20 }.any_corners(5, edit rng)
  radius = 0.1 * F64(rng.between(1, 9))
  region = any_region(corners, corners[0], radius, edit rng) else return
  weights = [0.0, 1e-200, 1.0]
  rows = List.filled_by(4, _ => List.filled_by(4, _ => weights[rng.below(3)]))
  map: DensityMap? = if rng.chance(0.5) { DensityMap.new(region.bounds, rows) } else { none }
  free = pointpatterns.draw_independent(
    region,
    100.0 / region.area,
    seed,
    map,
    unit,
  ) catch :no_weight {
    return
  }

  points = pointpatterns.draw_exactly_to_unit(region, 8, seed, unit, map) catch :unit_too_coarse {
    expect free == []
    return
  }

  expect points.size == 8 and points == recorded(points, region, map, unit)
}

test "offspring are rounded, and their parents aren't" {
  draws =
    List.filled_by(300, seed => pointpatterns.draw_clustered(field(), groves, seed, unit: 0.5))
  expect averages(draws.map(families => F64(families.offspring.size)), 300.0)
  for families in draws {
    expect are_multiples(families.points(), 0.5)
    expect families.parents.all(parent => parent != by_hand(parent, 0.5))
  }
}

test "rounded offspring are inside and name their parents, and no parent is left childless" (
  seed: Int,
) {
  (region, map) = (regions()[each(0..3)], map_or_none())
  model = Clusters { parent_density: 0.3, mean_offspring: 2.0, spread: :disc(0.5) }
  families = pointpatterns.draw_clustered(region, model, seed, map, 1.0)
  expect families.points() == recorded(families.points(), region, map, 1.0)
  expect Set.of(families.offspring.map(child => child.parent)).size == families.parents.size
  for child in families.offspring {
    // Some place that's nearest to the point is within the spread's radius of the parent.
    parent = families.parents[child.parent]
    gaps = [child.point.x - parent.x, child.point.y - parent.y].map(d => max(d.abs() - 0.5, 0.0))
    expect gaps[0].hypot(gaps[1]) <= 0.5 + 1e-12
  }
}

test "clusters have as many points and close pairs as those that are rounded by hand" {
  (region, map) = (regions()[2], map_or_none())
  model = Clusters { parent_density: 0.1, mean_offspring: 5.0, spread: :gaussian(1.0) }
  check_alike(
    seed => pointpatterns.draw_clustered(region, model, seed, map, 1.0).points(),
    seed => recorded(
      pointpatterns.draw_clustered(region, model, seed, map).points(),
      region,
      map,
      1.0,
    ),
  )
}

// Compares two ways to draw a pattern from a seed.
fn check_alike(
  ours: fn(Int) -> List<Point> fails Problem,
  plain: fn(Int) -> List<Point> fails Problem,
) {
  pairs = List.filled_by(1000, i => (ours(2 * i), plain(2 * i + 1)))
  expect averages(pairs.map(((a, b)) => F64(a.size - b.size)), 0.0)
  expect averages(pairs.map(((a, b)) => F64(close_pairs(a, 2.1) - close_pairs(b, 2.1))), 0.0)
}

test "spaced points with a unit are as many as with none" {
  set_time_limit(120s)
  patterns =
    List.filled_by(40, seed => pointpatterns.draw_spaced(field(), soft_spacing, seed, unit: 0.1))
  expect mean(patterns.map(points => F64(points.size))).is_near(206.0, 4.0)
  expect patterns.all(points => are_multiples(points, 0.1))
}

test "with no hard minimum, spaced points repel from where they fall, and may coincide" {
  (region, map, effort) = (regions()[each(0..3)], map_or_none(), Effort { sweeps: 20 })
  model = Spacing { activity: 3.0, repulsion: Repulsion { range: 0.7, factor: 0.5 } }
  points = pointpatterns.draw_spaced(region, model, 1, effort, map, 1.0)
  plain = recorded(pointpatterns.draw_spaced(region, model, 1, effort, map), region, map, 1.0)
  expect points.sorted_by(p => (p.x, p.y)) == plain.sorted_by(p => (p.x, p.y))
  expect close_pairs(points, 0.5) > 0
}

test "a hard minimum holds between rounded points, however crowded" (seed: Int) {
  var rng = random.new(seed)
  (region, unit) = (regions()[rng.below(3)], [1.0, 0.5, 0.1][rng.below(3)])
  map: DensityMap? = if rng.chance(0.5) { patchwork() } else { none }
  (activity, hard) = (F64(10).powi(rng.between(0, 4)), 0.1 * F64(rng.between(4, 30)))
  model = if rng.chance(0.5) {
    Spacing { activity, min_distance: hard }
  } else {
    Spacing { activity, repulsion: Repulsion { range: hard, factor: 0.0 } }
  }

  points =
    pointpatterns.draw_spaced(region, model, seed, Effort { sweeps: 1, margin: 0.2 }, map, unit)
  expect points == recorded(points, region, map, unit)

  // In whole tenths, a pair at exactly the minimum is measured exactly.
  tenths = points.map(point => by_hand(at(10.0 * point.x, 10.0 * point.y), 1.0))
  expect close_pairs(tenths, (10.0 * hard).round()) == 0
}

test "with a hard minimum under the unit, a crowd has one point at each multiple" {
  model = Spacing { activity: 1e4, min_distance: 1e-3 }
  points = pointpatterns.draw_spaced(field(), model, 1, Effort { sweeps: 60 }, unit: 10.0)
  expect points.count(p => 0.0 < p.x < 100.0 and 0.0 < p.y < 100.0) == 81
  expect close_pairs(points, 10.0) == 0
}

test "a unit far larger than the region doesn't slow a hard minimum down" {
  model = Spacing { activity: 0.15, min_distance: 3.0 }
  expect pointpatterns.draw_spaced(field(), model, 1, Effort { sweeps: 60 }, unit: 1e100).size <= 1
}

fn rounded_chance(seed: Int) -> List<Point> {
  pointpatterns.draw_exactly(field(), 1000, seed).map(point => by_hand(point, 1.0))
}

test "rounded chance is significant about 5 times in 100 with its unit, and mostly without" {
  set_time_limit(120s)
  alarms = List.filled_by(200, seed => {
    report = pointpatterns.test_pattern(field(), rounded_chance(seed), seed, brief, unit: 1.0)
    F64(Int(report.is_significant))
  })

  expect averages(alarms, 0.05)

  options = TestOptions { ..brief, simulations: 99 }
  reports = List.filled_by(
    10,
    seed => pointpatterns.test_pattern(field(), rounded_chance(seed), seed, options),
  )
  expect reports.count(report => report.is_significant) > 5
}

test "rounded chance is significant as often as the level says, in any region and on a map" {
  set_time_limit(120s)
  (region, map) = (regions()[each(1, 2)], map_or_none())
  alarms = List.filled_by(450, seed => {
    options = TestOptions { simulations: 19, level: 0.1, side: Side.all[seed % 3] }
    points = recorded(pointpatterns.draw_independent(region, 1.0, seed, map), region, map, 1.0)
    F64(
      Int(pointpatterns.test_pattern(region, points[..20], seed, options, map, 1.0).is_significant)
    )
  })

  expect averages(alarms, 0.1)
}

test "rounded clusters still stand out" {
  model = Clusters { parent_density: 0.009, mean_offspring: 5.0, spread: :gaussian(2.0) }
  options = TestOptions { ..brief, simulations: 99 }
  for seed in 0..20 {
    points = pointpatterns.draw_clustered(field(), model, seed, unit: 1.0).points()
    report = pointpatterns.test_pattern(field(), points, seed, options, unit: 1.0)
    expect report.is_significant and report.scales[0].departure == :clumped
  }
}

test "a report is the same however nearly the points are at their multiples" {
  (region, map) = (regions()[0], map_or_none())
  points = pointpatterns.draw_exactly_to_unit(region, 300, 1, 0.1, map)
  report = pointpatterns.test_pattern(region, points, 1, brief, map, 0.1)

  // `ripley_k` takes no unit, so it needs a little more to take in a pair at exactly the distance.
  for step in report.steps {
    plain = pointpatterns.ripley_k(region, points, [step.distance + 1e-9], map)
    expect step.observed.is_near(plain[0], 1e-9)
  }

  var rng = random.new(1)
  nudged = points.map(p => at(p.x + 1e-4 * rng.float(), p.y - 1e-4 * rng.float()))
  expect pointpatterns.test_pattern(region, nudged, 1, brief, map, 0.1) == report
  expect pointpatterns.test_pattern(region, points, 2, brief, map, 0.1) != report
}

test "a pattern on the region's only multiple ties with every simulation" {
  points = List.filled(3, at(0.0, 0.0))
  expect pointpatterns.test_pattern(field(), points, 1, unit: 1000.0).p_value == 1.0
}

fn test_among_others(point: Point, unit: F64) -> Report {
  pointpatterns.test_pattern(field(), [at(10.0, 10.0), point, at(40.0, 40.0)], 1, brief, unit: unit)
}

test "an observed point has to be within a thousandth of the unit from its multiples" {
  tenths = [at(0.3, 0.7), at(12.1, 5.0), at(40.0, 40.0)]
  expect pointpatterns.test_pattern(field(), tenths, 1, unit: 0.1) succeeds
  expect test_among_others(at(20.5, 30.0), 1.0) fails :point_off_unit(1)
  expect test_among_others(at(5.001, 4.999), 1.0) succeeds
  expect test_among_others(each(at(5.00101, 5.0), at(5.0, 4.99899)), 1.0) fails :point_off_unit(1)
  expect test_among_others(at(20.009, 30.0), 10.0) succeeds
  expect test_among_others(at(20.0002, 30.0), 0.1) fails :point_off_unit(1)
  expect test_among_others(at(12.345, 30.0), 5e-324) succeeds
}

test "an observed point is left out if it's on the ground but its multiples aren't" {
  points = [at(10.0, 10.0), at(49.9995, 10.0), at(20.0, 20.0)]
  expect pointpatterns.test_pattern(field(), points, 1, brief, halves(1.0, 0.0), 1.0).left_out
    == [1]
  narrow = Region.rectangle(0.0, 0.0, 49.9999, 100.0)
  expect pointpatterns.test_pattern(narrow, points, 1, brief, unit: 1.0).left_out == [1]
}

test "an observed point is refused where no simulated one could be" {
  expect test_among_others(
    at(each(101.0, F64.nan(), F64.infinity()), 30.0),
    1.0,
  ) fails :point_outside(1)

  // These are on a spike with no width, and the rest of the region is nearest to (0, 0).
  spiked = Region.polygon(ring([(1, 1), (4, 1), (10, 10), (4, 1), (4, 4), (1, 4)]))
  expect pointpatterns.test_pattern(
    spiked,
    List.filled(2, at(10.0, 10.0)),
    1,
    unit: 10.0,
  ) fails :unit_too_coarse
}

test "every call refuses a unit that isn't a finite number above 0" {
  (unit, problem) = each(
    (0.0, Problem.not_positive("unit")),
    (-1.0, Problem.not_positive("unit")),
    (F64.infinity(), Problem.not_finite("unit")),
    (F64.nan(), Problem.not_finite("unit")),
  )

  expect pointpatterns.draw_independent(field(), 0.01, 1, unit: unit) fails problem
  expect pointpatterns.draw_exactly_to_unit(field(), 10, 1, unit) fails problem
  expect pointpatterns.draw_clustered(field(), groves, 1, unit: unit) fails problem
  expect pointpatterns.draw_spaced(field(), soft_spacing, 1, unit: unit) fails problem
  expect pointpatterns.test_pattern(
    field(),
    [at(0.0, 0.0), at(1.0, 1.0)],
    1,
    unit: unit,
  ) fails problem
}

test "a point on the line at 6.3, over a side of 8.4, is in the cell to its right, or above" {
  square = Region.rectangle(0.0, 0.0, 8.4, 8.4)
  bare_right = DensityMap.new(square.bounds, [[1.0, 1.0, 1.0, 0.0]])
  expect count_at(pointpatterns.draw_exactly_to_unit(square, 1000, 1, 0.1, bare_right), 6.3) == 0.0

  bare_left = DensityMap.new(square.bounds, [[0.0, 0.0, 0.0, 1.0]])
  (points, unit): (List<Point>, F64?) = ([at(6.3, 1.0), at(7.0, 2.0)], each(0.1, none))
  expect bare_left.weight_at(at(6.3, 1.0)) == 1.0
  expect pointpatterns.test_pattern(square, points, 1, brief, bare_left, unit).left_out == []

  grid = Grid.new(square.bounds, 4, 4)
  expect grid.cell_of(at(6.3, 6.3)) == Cell { column: 3, row: 3 }
  expect grid.cell_of(at(6.2999, 6.2999)) == Cell { column: 2, row: 2 }
}
