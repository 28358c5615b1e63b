// A user's calls on ground where the density varies.

import pointpatterns {
  Bounds, Clusters, DensityMap, Grid, Point, Problem, Region, Side, TestOptions,
}
import random
import ./samples {
  Lattice, any_region, at, averages, brief, field, groves, halves, hard_spacing, left_half, map_by,
  park, patchwork, regions, ring,
}

test "K on a map counts each pair by its weights, in any unit" {
  (points, distances) = (ring([(47, 50), (50, 50), (50, 54)]), [2.0, 3.0, 4.0, 5.0])
  on_map = pointpatterns.ripley_k(field(), points, distances, halves(1.0, 4.0))
  expect on_map.map(k => k.round_to(2)) == [0.0, 4444.44, 5555.56, 10_000.0]
  expect pointpatterns.ripley_k(field(), points, distances, halves(10.0, 40.0)) == on_map
  expect pointpatterns.ripley_k(field(), points, distances).map(k => k.round_to(2))
    == [0.0, 3333.33, 6666.67, 10_000.0]
}

test "an observed point on weight 0 is refused" {
  (points, map) = (ring([(60, 10), (10, 10), (70, 70)]), halves(0.0, 2.0))
  expect pointpatterns.ripley_k(field(), points, [1.0], map) fails :point_on_zero_weight(1)
  expect pointpatterns.test_pattern(field(), points, 1, map: map) fails :point_on_zero_weight(1)
}

// These distances suit a few hundred points in the field.
const far_reaching = TestOptions { ..brief, distances: [1.0, 2.0, 4.0, 6.0, 8.0] }

test "chance on a map is significant about 5 times in 100, and nearly always without the map" {
  set_time_limit(120s)
  map = halves(1.0, 4.0)
  patterns = List.filled_by(200, seed => pointpatterns.draw_exactly_on_map(field(), 300, seed, map))
  alarms = List.filled_by(200, seed => {
    F64(
      Int(
        pointpatterns.test_pattern(field(), patterns[seed], seed, far_reaching, map).is_significant
      )
    )
  })

  expect averages(alarms, 0.05)

  options = TestOptions { ..far_reaching, side: :clumped }
  expect patterns[..20].count(
    p => pointpatterns.test_pattern(field(), p, 1, options).is_significant
  ) >= 19
}

test "chance on a map with gaps is called significant as often as the level says" {
  (region, map) = (park(), patchwork())
  options = TestOptions { simulations: 19, level: 0.1, side: each(Side.all) }
  alarms = List.filled_by(400, seed => {
    points = pointpatterns.draw_exactly_on_map(region, 20, seed, map)
    F64(Int(pointpatterns.test_pattern(region, points, seed, options, map).is_significant))
  })

  expect averages(alarms, 0.1)
}

test "clumps and spacing still stand out against their map" {
  (map, options) = (halves(0.5, 2.0), TestOptions { ..far_reaching, simulations: 99 })
  clumps = pointpatterns.draw_clustered(field(), groves, 1, map).points()
  report = pointpatterns.test_pattern(field(), clumps, 1, options, map)
  expect report.scales[0].departure == :clumped
  expect report.steps.map(step => step.observed)
    == pointpatterns.ripley_k(field(), clumps, [1.0, 2.0, 4.0, 6.0, 8.0], map)
  expect report == pointpatterns.test_pattern(field(), clumps, 1, options, map)
  expect report != pointpatterns.test_pattern(field(), clumps, 2, options, map)

  spaced = pointpatterns.draw_spaced(field(), hard_spacing, 1, map: map)
  expect pointpatterns.test_pattern(field(), spaced, 1, options, map).scales[0].departure == :spaced
}

test "where every pair is in reach, the simulations tie however their points are shared out" {
  weights = [0.3, 0.7, 1.1, 1.3]
  map = map_by(100, (column, row) => if row == 50 {
    weights.get(column - 50) else 0.0
  } else {
    0.0
  })

  points = ring([(50, 50), (50, 50), (50, 50), (50, 50), (51, 50), (52, 50)])
  options = TestOptions { simulations: 99, distances: [10.0], side: each(Side.all) }
  expect pointpatterns.test_pattern(field(), points, 1, options, map).p_value == 1.0
}

// Thins points to a density that rises steadily from 1 at x = 0 to 3 at x = 100.
fn thinned_to_trend(points: [Point], seed: Int) -> List<Point> {
  var rng = random.stream(seed, 1 << 40)
  points.filter(point => 3.0 * rng.float() < 1.0 + point.x / 50.0)
}

test "within cells, a trend is significant about 5 times in 100, and clusters on it nearly always" {
  set_time_limit(120s)
  (grid, options) = (Grid.new(field().bounds, 5, 5), TestOptions { ..far_reaching, side: :clumped })
  alarms = List.filled_by(200, seed => {
    points = thinned_to_trend(pointpatterns.draw_exactly(field(), 600, seed), seed)[..300]
    F64(Int(pointpatterns.test_within_cells(field(), points, grid, seed, options).is_significant))
  })

  expect averages(alarms, 0.05)

  model = Clusters { parent_density: 0.009, mean_offspring: 5.0, spread: :gaussian(2.0) }
  for seed in 0..20 {
    points = thinned_to_trend(pointpatterns.draw_clustered(field(), model, seed).points(), seed)
    expect pointpatterns.test_within_cells(field(), points, grid, seed, options).is_significant
  }
}

test "chance within cells is called significant as often as the level says" {
  (region, map) = (regions()[each(1, 2)], patchwork())
  options = TestOptions { simulations: 19, level: 0.1 }
  alarms = List.filled_by(400, seed => {
    points = pointpatterns.draw_exactly_on_map(region, 20, seed, map)
    F64(
      Int(pointpatterns.test_within_cells(region, points, map.grid, seed, options).is_significant)
    )
  })

  expect averages(alarms, 0.1)
}

test "points whose cell has no area in the region tie with every simulation" {
  (points, grid) = (ring([(50, 10), (50, 12), (50, 40)]), Grid.new(field().bounds, 2, 1))
  report = pointpatterns.test_within_cells(left_half(), points, grid, 1)
  expect report.rank == 1000 and report.p_value == 1.0
}

test "a test within cells repeats with its seed, and refuses what it can't judge" {
  (points, grid) = (pointpatterns.draw_exactly(field(), 50, 1), Grid.new(field().bounds, 2, 2))
  report = pointpatterns.test_within_cells(field(), points, grid, 1, far_reaching)
  expect report == pointpatterns.test_within_cells(field(), points, grid, 1, far_reaching)
  expect report != pointpatterns.test_within_cells(field(), points, grid, 2, far_reaching)

  wider = Region.rectangle(0.0, 0.0, 101.0, 100.0)
  expect pointpatterns.test_within_cells(wider, points, grid, 1) fails :grid_too_small
  expect pointpatterns.test_within_cells(left_half(), points, grid, 1) fails :point_outside(_)
  expect pointpatterns.test_within_cells(field(), points[..1], grid, 1) fails :too_few_points
}

fn check_refused(region: Region, map: DensityMap, problem: Problem) {
  expect pointpatterns.draw_independent(region, 0.01, 1, map) fails problem
  expect pointpatterns.draw_exactly_on_map(region, 0, 1, map) fails problem
  expect pointpatterns.draw_clustered(region, groves, 1, map) fails problem
  expect pointpatterns.draw_spaced(region, hard_spacing, 1, map: map) fails problem

  pair = ring([(50, 10), (50, 12)])
  expect pointpatterns.ripley_k(region, pair, [1.0], map) fails problem
  expect pointpatterns.test_pattern(region, pair, 1, map: map) fails problem
}

test "a map is refused if it gives no area of the region a weight" {
  check_refused(left_half(), halves(0.0, 4.0), :no_weight)
  check_refused(field(), halves(0.0, -0.0), :no_weight)

  // The second of these cells touches the disc at (20, 10).
  weighted = each(0, 1)
  corner = map_by(10, (column, row) => F64(Int(column == weighted and row == 0)))
  check_refused(Region.disc(at(50.0, 50.0), 50.0), corner, :no_weight)

  above_diagonal = map_by(7, (column, row) => F64(Int(row > column)))
  check_refused(Region.polygon(ring([(0, 0), (100, 0), (100, 100)])), above_diagonal, :no_weight)
}

test "a map is refused if it doesn't cover the region, or has a negative weight" {
  check_refused(Region.rectangle(0.0, 0.0, 101.0, 100.0), halves(1.0, 4.0), :grid_too_small)
  expect halves(1.0, -1.0) fails :negative(_)
}

// Here cells often only touch the region, or rounding leaves them a sliver of it.
test "any map is refused, or else can be drawn on and tested against" (seed: Int) {
  var rng = random.new(seed)
  (origin, step) = ([0.0, 100.0, 6e6][rng.below(3)], [1.0, 0.1, 1e-3][rng.below(3)])
  corners = Lattice { origin, step, steps: 10 }.any_corners(6, edit rng)
  middle = at(origin + 5.0 * step, origin + 5.0 * step)
  region = any_region(corners, middle, 5.0 * step, edit rng) else return

  var rows = List.filled(12, List.filled(12, 0.0))
  for _ in 0..6 {
    (column, row) = (rng.below(12), rng.below(12))
    rows[row][column] = F64(10).powi(rng.between(-300, 300))
  }

  (low, high) = (origin - step, origin + 11.0 * step)
  map = DensityMap.new(Bounds { left: low, bottom: low, right: high, top: high }, rows)
  options = TestOptions { simulations: 3, level: 0.5 }
  on_border = corners.filter(corner => region.contains(corner))
  if on_border.size >= 2 {
    expect pointpatterns.test_within_cells(region, on_border, map.grid, seed, options) succeeds
  }

  points = pointpatterns.draw_exactly_on_map(region, 8, seed, map) catch :no_weight {
    expect pointpatterns.draw_exactly(region, 200, seed).all(point => map.weight_at(point) == 0.0)
    return
  }

  expect points.all(point => region.contains(point) and map.weight_at(point) > 0.0)
  expect points[0].distance_to(points[1]) > 1e-6 * step
  expect pointpatterns.test_pattern(region, points, seed, options, map) succeeds
}
