// Testing a pattern within the cells of a grid.

import pointpatterns { Bounds, Clusters, Grid, Point, Region, TestOptions }
import random
import ./samples { at, averages, far_reaching, field, left_half, patchwork, regions, ring }

// Thins points to a density that rises steadily from 1 at x = 0 to 3 at x = 100.
fn thinned_to_trend(points: [Point], seed: Int) -> List<Point> {
  var rng = random.stream(seed, 1 << 40)
  points.filter(point => 3.0 * rng.float() < 1.0 + point.x / 50.0)
}

test "within cells, a trend is significant about 5 times in 100, and clusters on it nearly always" {
  set_time_limit(120s)
  (grid, options) = (Grid.new(field().bounds, 5, 5), TestOptions { ..far_reaching, side: :clumped })
  alarms = List.filled_by(200, seed => {
    points = thinned_to_trend(pointpatterns.draw_exactly(field(), 600, seed), seed)[..300]
    F64(Int(pointpatterns.test_within_cells(field(), points, grid, seed, options).is_significant))
  })

  expect averages(alarms, 0.05)

  model = Clusters { parent_density: 0.009, mean_offspring: 5.0, spread: :gaussian(2.0) }
  for seed in 0..20 {
    points = thinned_to_trend(pointpatterns.draw_clustered(field(), model, seed).points(), seed)
    expect pointpatterns.test_within_cells(field(), points, grid, seed, options).is_significant
  }
}

test "chance within cells is called significant as often as the level says" {
  (region, map) = (regions()[each(1, 2)], patchwork())
  options = TestOptions { simulations: 19, level: 0.1 }
  alarms = List.filled_by(400, seed => {
    points = pointpatterns.draw_exactly_on_map(region, 20, seed, map)
    F64(
      Int(pointpatterns.test_within_cells(region, points, map.grid, seed, options).is_significant)
    )
  })

  expect averages(alarms, 0.1)
}

test "points whose cell has no area in the region tie with every simulation" {
  (points, grid) = (ring([(50, 10), (50, 12), (50, 40)]), Grid.new(field().bounds, 2, 1))
  report = pointpatterns.test_within_cells(left_half(), points, grid, 1)
  expect report.rank == 1000 and report.p_value == 1.0
}

test "points on a side at 6.3 tie with every simulation, where a grid over 8.4 has a line" {
  region = Region.rectangle(0.0, 0.0, 6.3, 8.4)
  grid = Grid.new(Bounds { left: 0.0, bottom: 0.0, right: 8.4, top: 8.4 }, 4, 4)
  points = [at(6.3, 1.0), at(6.3, 2.0), at(6.3, 5.0)]
  report = pointpatterns.test_within_cells(region, points, grid, 7)
  expect report.rank == 1000 and report.p_value == 1.0
}

test "a test within cells repeats with its seed, and refuses what it can't judge" {
  (points, grid) = (pointpatterns.draw_exactly(field(), 50, 1), Grid.new(field().bounds, 2, 2))
  report = pointpatterns.test_within_cells(field(), points, grid, 1, far_reaching)
  expect report == pointpatterns.test_within_cells(field(), points, grid, 1, far_reaching)
  expect report != pointpatterns.test_within_cells(field(), points, grid, 2, far_reaching)

  wider = Region.rectangle(0.0, 0.0, 101.0, 100.0)
  expect pointpatterns.test_within_cells(wider, points, grid, 1) fails :grid_too_small
  expect pointpatterns.test_within_cells(left_half(), points, grid, 1) fails :point_outside(_)
  expect pointpatterns.test_within_cells(field(), points[..1], grid, 1) fails :too_few_points
}
