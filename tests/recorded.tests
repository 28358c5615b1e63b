// A user's calls for points that are recorded to a unit.

import pointpatterns {
  Cell, Clusters, DensityMap, Grid, Point, Problem, Region, Report, Side, TestOptions,
}
import random
import ./samples {
  at, averages, brief, by_hand, count_at, field, groves, halves, map_or_none, recorded, regions,
  ring, soft_spacing,
}

fn rounded_chance(seed: Int) -> List<Point> {
  pointpatterns.draw_exactly(field(), 1000, seed).map(point => by_hand(point, 1.0))
}

test "rounded chance is significant about 5 times in 100 with its unit, and mostly without" {
  set_time_limit(120s)
  alarms = List.filled_by(200, seed => {
    report = pointpatterns.test_pattern(field(), rounded_chance(seed), seed, brief, unit: 1.0)
    F64(Int(report.is_significant))
  })

  expect averages(alarms, 0.05)

  options = TestOptions { ..brief, simulations: 99 }
  reports = List.filled_by(
    10,
    seed => pointpatterns.test_pattern(field(), rounded_chance(seed), seed, options),
  )
  expect reports.count(report => report.is_significant) > 5
}

test "rounded chance is significant as often as the level says, in any region and on a map" {
  set_time_limit(120s)
  (region, map) = (regions()[each(1, 2)], map_or_none())
  alarms = List.filled_by(450, seed => {
    options = TestOptions { simulations: 19, level: 0.1, side: Side.all[seed % 3] }
    points = recorded(pointpatterns.draw_independent(region, 1.0, seed, map), region, map, 1.0)
    F64(
      Int(pointpatterns.test_pattern(region, points[..20], seed, options, map, 1.0).is_significant)
    )
  })

  expect averages(alarms, 0.1)
}

test "rounded clusters still stand out" {
  model = Clusters { parent_density: 0.009, mean_offspring: 5.0, spread: :gaussian(2.0) }
  options = TestOptions { ..brief, simulations: 99 }
  for seed in 0..20 {
    points = pointpatterns.draw_clustered(field(), model, seed, unit: 1.0).points()
    report = pointpatterns.test_pattern(field(), points, seed, options, unit: 1.0)
    expect report.is_significant and report.scales[0].departure == :clumped
  }
}

test "a report is the same however nearly the points are at their multiples" {
  (region, map) = (regions()[0], map_or_none())
  points = pointpatterns.draw_exactly_to_unit(region, 300, 1, 0.1, map)
  report = pointpatterns.test_pattern(region, points, 1, brief, map, 0.1)

  // `ripley_k` takes no unit, so it needs a little more to take in a pair at exactly the distance.
  for step in report.steps {
    plain = pointpatterns.ripley_k(region, points, [step.distance + 1e-9], map)
    expect step.observed.is_near(plain[0], 1e-9)
  }

  var rng = random.new(1)
  nudged = points.map(p => at(p.x + 1e-4 * rng.float(), p.y - 1e-4 * rng.float()))
  expect pointpatterns.test_pattern(region, nudged, 1, brief, map, 0.1) == report
  expect pointpatterns.test_pattern(region, points, 2, brief, map, 0.1) != report
}

test "a pattern on the region's only multiple ties with every simulation" {
  points = List.filled(3, at(0.0, 0.0))
  expect pointpatterns.test_pattern(field(), points, 1, unit: 1000.0).p_value == 1.0
}

fn test_among_others(point: Point, unit: F64) -> Report {
  pointpatterns.test_pattern(field(), [at(10.0, 10.0), point, at(40.0, 40.0)], 1, brief, unit: unit)
}

test "an observed point has to be within a thousandth of the unit from its multiples" {
  tenths = [at(0.3, 0.7), at(12.1, 5.0), at(40.0, 40.0)]
  expect pointpatterns.test_pattern(field(), tenths, 1, unit: 0.1) succeeds
  expect test_among_others(at(20.5, 30.0), 1.0) fails :point_off_unit(1)
  expect test_among_others(at(5.001, 4.999), 1.0) succeeds
  expect test_among_others(each(at(5.00101, 5.0), at(5.0, 4.99899)), 1.0) fails :point_off_unit(1)
  expect test_among_others(at(20.009, 30.0), 10.0) succeeds
  expect test_among_others(at(20.0002, 30.0), 0.1) fails :point_off_unit(1)
  expect test_among_others(at(12.345, 30.0), 5e-324) succeeds
}

test "an observed point is left out if it's on the ground but its multiples aren't" {
  points = [at(10.0, 10.0), at(49.9995, 10.0), at(20.0, 20.0)]
  expect pointpatterns.test_pattern(field(), points, 1, brief, halves(1.0, 0.0), 1.0).left_out
    == [1]
  narrow = Region.rectangle(0.0, 0.0, 49.9999, 100.0)
  expect pointpatterns.test_pattern(narrow, points, 1, brief, unit: 1.0).left_out == [1]
}

test "an observed point is refused where no simulated one could be" {
  expect test_among_others(
    at(each(101.0, F64.nan(), F64.infinity()), 30.0),
    1.0,
  ) fails :point_outside(1)

  // These are on a spike with no width, and the rest of the region is nearest to (0, 0).
  spiked = Region.polygon(ring([(1, 1), (4, 1), (10, 10), (4, 1), (4, 4), (1, 4)]))
  expect pointpatterns.test_pattern(
    spiked,
    List.filled(2, at(10.0, 10.0)),
    1,
    unit: 10.0,
  ) fails :unit_too_coarse
}

test "every call refuses a unit that isn't a finite number above 0" {
  (unit, problem) = each(
    (0.0, Problem.not_positive("unit")),
    (-1.0, Problem.not_positive("unit")),
    (F64.infinity(), Problem.not_finite("unit")),
    (F64.nan(), Problem.not_finite("unit")),
  )

  expect pointpatterns.draw_independent(field(), 0.01, 1, unit: unit) fails problem
  expect pointpatterns.draw_exactly_to_unit(field(), 10, 1, unit) fails problem
  expect pointpatterns.draw_clustered(field(), groves, 1, unit: unit) fails problem
  expect pointpatterns.draw_spaced(field(), soft_spacing, 1, unit: unit) fails problem
  expect pointpatterns.test_pattern(
    field(),
    [at(0.0, 0.0), at(1.0, 1.0)],
    1,
    unit: unit,
  ) fails problem
}

test "a point on the line at 6.3, over a side of 8.4, is in the cell to its right, or above" {
  square = Region.rectangle(0.0, 0.0, 8.4, 8.4)
  bare_right = DensityMap.new(square.bounds, [[1.0, 1.0, 1.0, 0.0]])
  expect count_at(pointpatterns.draw_exactly_to_unit(square, 1000, 1, 0.1, bare_right), 6.3) == 0.0

  bare_left = DensityMap.new(square.bounds, [[0.0, 0.0, 0.0, 1.0]])
  (points, unit): (List<Point>, F64?) = ([at(6.3, 1.0), at(7.0, 2.0)], each(0.1, none))
  expect bare_left.weight_at(at(6.3, 1.0)) == 1.0
  expect pointpatterns.test_pattern(square, points, 1, brief, bare_left, unit).left_out == []

  grid = Grid.new(square.bounds, 4, 4)
  expect grid.cell_of(at(6.3, 6.3)) == Cell { column: 3, row: 3 }
  expect grid.cell_of(at(6.2999, 6.2999)) == Cell { column: 2, row: 2 }
}
