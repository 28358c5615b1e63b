// Testing a pattern against chance: even, on a map, and with a unit.

import pointpatterns { Clusters, Point, Side, Spacing, TestOptions }
import random
import ./samples {
  at, averages, brief, by_hand, far_reaching, field, groves, halves, hard_spacing, map_by,
  map_or_none, park, patchwork, plot, recorded, regions, ring,
}

test "clusters stand out as clumped" {
  model = Clusters { parent_density: 0.2, mean_offspring: 6.0, spread: :gaussian(0.3) }
  region = regions()[each(0..3)]
  points = pointpatterns.draw_clustered(region, model, 1).points()
  report = pointpatterns.test_pattern(region, points, 2, TestOptions { simulations: 199 })
  expect report.rank == 1 and report.p_value == 0.005 and report.is_significant
  expect report.scales.any(scale => scale.departure == :clumped and scale.from < 0.6 < scale.to)
  expect not pointpatterns.test_pattern(region, points, 2, TestOptions {
    simulations: 199,
    side: :spaced,
  }).is_significant
}

test "a hard minimum stands out as spaced, from below that distance to a little above it" {
  points = pointpatterns.draw_spaced(plot(), Spacing { activity: 3.0, min_distance: 0.6 }, 1)
  report = pointpatterns.test_pattern(plot(), points, 2, TestOptions { simulations: 199 })

  // K is a running total, so the missing pairs can still show further out.
  expect report.scales.all(scale => scale.departure == :spaced)
  scale = report.scales[0]
  expect scale.from < 0.5 and 0.6 <= scale.to < 1.2
}

test "pairs on a lattice are clumped up close, then spaced, then clumped at the lattice's step" {
  points = List.filled_by(
    50,
    i => at(1.0 + 2.0 * F64(i / 10) + 0.05 * F64(i % 2), 1.0 + 2.0 * F64(i / 2 % 5)),
  )
  report = pointpatterns.test_pattern(plot(), points, 1)
  expect report.scales.map(scale => scale.departure) == [:clumped, :spaced, :clumped]
  expect report.scales[0].from <= 0.1 and 2.0 <= report.scales[2].from <= 2.05
}

test "chance is called significant as often as the level says" {
  options = TestOptions { simulations: 19, level: 0.1, side: each(Side.all) }
  alarms = List.filled_by(600, seed => {
    F64(
      Int(
        pointpatterns.test_pattern(
          park(),
          pointpatterns.draw_exactly(park(), 20, seed),
          seed,
          options,
        ).is_significant
      )
    )
  })

  expect averages(alarms, 0.1)
}

test "a pattern whose K ties with every simulation has a p-value of 1" {
  options = TestOptions { distances: [1e-6] }
  expect pointpatterns.test_pattern(plot(), [at(1.0, 1.0), at(2.0, 2.0)], 1, options).p_value == 1.0
}

test "a seed repeats its verdict, and no simulation repeats the pattern of that seed" {
  points = pointpatterns.draw_exactly(plot(), 30, 5)
  options = TestOptions { simulations: 1, level: 0.5 }
  report = pointpatterns.test_pattern(plot(), points, 5, options)
  expect report == pointpatterns.test_pattern(plot(), points, 5, options)
  expect report != pointpatterns.test_pattern(plot(), points, 6, options)
  expect report.steps.any(step => step.low != step.observed or step.high != step.observed)
}

test "a test is the comparison that a user could make by hand" (seed: Int, side: Side) {
  var rng = random.new(seed)
  region = regions()[rng.below(3)]
  points = pointpatterns.draw_exactly(region, rng.between(2, 12), seed)
  given: List<F64>? = if rng.chance(0.5) { [0.5, 1.0, 3.0] } else { none }
  options = TestOptions { simulations: rng.between(3, 9), level: 0.3, side, distances: given }

  distances = given else pointpatterns.default_distances(region, points.size)
  simulated = List.filled_by(options.simulations, i => {
    var stream = random.stream(seed, i + 1)
    pointpatterns.ripley_k(region, points.map(_ => region.random_point(edit stream)), distances)
  })

  expect pointpatterns.test_pattern(region, points, seed, options) == pointpatterns.compare_curves(
    distances,
    pointpatterns.ripley_k(region, points, distances),
    simulated,
    0.3,
    side,
  )
}

test "a test that names no options runs 999 simulations, and looks both ways at a level of 0.05" {
  points = pointpatterns.draw_exactly(plot(), 10, 1)
  options = TestOptions { simulations: 999, level: 0.05, side: :either }
  expect pointpatterns.test_pattern(plot(), points, 1)
    == pointpatterns.test_pattern(plot(), points, 1, options)

  ladder: List<List<F64>> = List.filled_by(99, i => [F64(i)])
  expect pointpatterns.compare_curves([1.0], [2.5], ladder)
    == pointpatterns.compare_curves([1.0], [2.5], ladder, 0.05, :either)
}

test "a test refuses what it can't judge" {
  pair = [at(1.0, 1.0), at(2.0, 1.0)]
  expect pointpatterns.test_pattern(plot(), pair[..each(0, 1)], 1) fails :too_few_points
  expect pointpatterns.test_pattern(plot(), pair + [at(11.0, 1.0)], 1) fails :point_outside(2)
  expect pointpatterns.test_pattern(plot(), pair, 1, TestOptions {
    simulations: each(-1, 0, 18),
  }) fails :too_few_simulations

  expect pointpatterns.test_pattern(plot(), pair, 1, TestOptions {
    distances: [],
  }) fails :no_distances
}

test "more simulations than a list can hold are refused" {
  options = TestOptions { simulations: each(Int.max_value(), 1 << 60, 1 << 48) }
  expect pointpatterns.test_pattern(
    plot(),
    [at(1.0, 1.0), at(2.0, 1.0)],
    1,
    options,
  ) fails :too_many_simulations
}

test "chance on a map is significant about 5 times in 100, and nearly always without the map" {
  set_time_limit(120s)
  map = halves(1.0, 4.0)
  patterns = List.filled_by(200, seed => pointpatterns.draw_exactly_on_map(field(), 300, seed, map))
  alarms = List.filled_by(200, seed => {
    F64(
      Int(
        pointpatterns.test_pattern(field(), patterns[seed], seed, far_reaching, map).is_significant
      )
    )
  })

  expect averages(alarms, 0.05)

  options = TestOptions { ..far_reaching, side: :clumped }
  expect patterns[..20].count(
    p => pointpatterns.test_pattern(field(), p, 1, options).is_significant
  ) >= 19
}

test "chance on a map with gaps is called significant as often as the level says" {
  (region, map) = (park(), patchwork())
  options = TestOptions { simulations: 19, level: 0.1, side: each(Side.all) }
  alarms = List.filled_by(400, seed => {
    points = pointpatterns.draw_exactly_on_map(region, 20, seed, map)
    F64(Int(pointpatterns.test_pattern(region, points, seed, options, map).is_significant))
  })

  expect averages(alarms, 0.1)
}

test "clumps and spacing still stand out against their map" {
  (map, options) = (halves(0.5, 2.0), TestOptions { ..far_reaching, simulations: 99 })
  clumps = pointpatterns.draw_clustered(field(), groves, 1, map).points()
  report = pointpatterns.test_pattern(field(), clumps, 1, options, map)
  expect report.scales[0].departure == :clumped
  expect report.steps.map(step => step.observed)
    == pointpatterns.ripley_k(field(), clumps, [1.0, 2.0, 4.0, 6.0, 8.0], map)
  expect report == pointpatterns.test_pattern(field(), clumps, 1, options, map)
  expect report != pointpatterns.test_pattern(field(), clumps, 2, options, map)

  spaced = pointpatterns.draw_spaced(field(), hard_spacing, 1, map: map)
  expect pointpatterns.test_pattern(field(), spaced, 1, options, map).scales[0].departure == :spaced
}

test "where every pair is in reach, the simulations tie however their points are shared out" {
  weights = [0.3, 0.7, 1.1, 1.3]
  map = map_by(100, (column, row) => if row == 50 {
    weights.get(column - 50) else 0.0
  } else {
    0.0
  })

  points = ring([(50, 50), (50, 50), (50, 50), (50, 50), (51, 50), (52, 50)])
  options = TestOptions { simulations: 99, distances: [10.0], side: each(Side.all) }
  expect pointpatterns.test_pattern(field(), points, 1, options, map).p_value == 1.0
}

fn rounded_chance(seed: Int) -> List<Point> {
  pointpatterns.draw_exactly(field(), 1000, seed).map(point => by_hand(point, 1.0))
}

test "rounded chance is significant about 5 times in 100 with its unit, and mostly without" {
  set_time_limit(120s)
  alarms = List.filled_by(200, seed => {
    report = pointpatterns.test_pattern(field(), rounded_chance(seed), seed, brief, unit: 1.0)
    F64(Int(report.is_significant))
  })

  expect averages(alarms, 0.05)

  options = TestOptions { ..brief, simulations: 99 }
  reports = List.filled_by(
    10,
    seed => pointpatterns.test_pattern(field(), rounded_chance(seed), seed, options),
  )
  expect reports.count(report => report.is_significant) > 5
}

test "rounded chance is significant as often as the level says, in any region and on a map" {
  set_time_limit(120s)
  (region, map) = (regions()[each(1, 2)], map_or_none())
  alarms = List.filled_by(450, seed => {
    options = TestOptions { simulations: 19, level: 0.1, side: Side.all[seed % 3] }
    points = recorded(pointpatterns.draw_independent(region, 1.0, seed, map), region, map, 1.0)
    F64(
      Int(pointpatterns.test_pattern(region, points[..20], seed, options, map, 1.0).is_significant)
    )
  })

  expect averages(alarms, 0.1)
}

test "rounded clusters still stand out" {
  model = Clusters { parent_density: 0.009, mean_offspring: 5.0, spread: :gaussian(2.0) }
  options = TestOptions { ..brief, simulations: 99 }
  for seed in 0..20 {
    points = pointpatterns.draw_clustered(field(), model, seed, unit: 1.0).points()
    report = pointpatterns.test_pattern(field(), points, seed, options, unit: 1.0)
    expect report.is_significant and report.scales[0].departure == :clumped
  }
}

test "a report is the same however nearly the points are at their multiples" {
  (region, map) = (regions()[0], map_or_none())
  points = pointpatterns.draw_exactly_to_unit(region, 300, 1, 0.1, map)
  report = pointpatterns.test_pattern(region, points, 1, brief, map, 0.1)

  // `ripley_k` takes no unit, so it needs a little more to take in a pair at exactly the distance.
  for step in report.steps {
    plain = pointpatterns.ripley_k(region, points, [step.distance + 1e-9], map)
    expect step.observed.is_near(plain[0], 1e-9)
  }

  var rng = random.new(1)
  nudged = points.map(p => at(p.x + 1e-4 * rng.float(), p.y - 1e-4 * rng.float()))
  expect pointpatterns.test_pattern(region, nudged, 1, brief, map, 0.1) == report
  expect pointpatterns.test_pattern(region, points, 2, brief, map, 0.1) != report
}

test "a pattern on the region's only multiple ties with every simulation" {
  points = List.filled(3, at(0.0, 0.0))
  expect pointpatterns.test_pattern(field(), points, 1, unit: 1000.0).p_value == 1.0
}
