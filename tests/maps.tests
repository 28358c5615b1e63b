// Which maps the calls accept, and where the lines of a map or a grid are.

import pointpatterns { Bounds, Cell, DensityMap, Grid, Point, Problem, Region, TestOptions }
import random
import ./samples {
  Lattice, any_region, at, brief, count_at, field, groves, halves, hard_spacing, left_half, map_by,
  ring,
}

fn check_refused(region: Region, map: DensityMap, problem: Problem) {
  expect pointpatterns.draw_independent(region, 0.01, 1, map) fails problem
  expect pointpatterns.draw_exactly_on_map(region, 0, 1, map) fails problem
  expect pointpatterns.draw_clustered(region, groves, 1, map) fails problem
  expect pointpatterns.draw_spaced(region, hard_spacing, 1, map: map) fails problem

  pair = ring([(50, 10), (50, 12)])
  expect pointpatterns.ripley_k(region, pair, [1.0], map) fails problem
  expect pointpatterns.test_pattern(region, pair, 1, map: map) fails problem
}

test "a map is refused if it gives no area of the region a weight" {
  check_refused(left_half(), halves(0.0, 4.0), :no_weight)
  check_refused(field(), halves(0.0, -0.0), :no_weight)

  // The second of these cells touches the disc at (20, 10).
  weighted = each(0, 1)
  corner = map_by(10, (column, row) => F64(Int(column == weighted and row == 0)))
  check_refused(Region.disc(at(50.0, 50.0), 50.0), corner, :no_weight)

  above_diagonal = map_by(7, (column, row) => F64(Int(row > column)))
  check_refused(Region.polygon(ring([(0, 0), (100, 0), (100, 100)])), above_diagonal, :no_weight)
}

test "a map is refused if it doesn't cover the region, or has a negative weight" {
  check_refused(Region.rectangle(0.0, 0.0, 101.0, 100.0), halves(1.0, 4.0), :grid_too_small)
  expect halves(1.0, -1.0) fails :negative(_)
}

// Here cells often only touch the region, or rounding leaves them a sliver of it.
test "any map is refused, or else can be drawn on and tested against" (seed: Int) {
  var rng = random.new(seed)
  (origin, step) = ([0.0, 100.0, 6e6][rng.below(3)], [1.0, 0.1, 1e-3][rng.below(3)])
  corners = Lattice { origin, step, steps: 10 }.any_corners(6, edit rng)
  middle = at(origin + 5.0 * step, origin + 5.0 * step)
  region = any_region(corners, middle, 5.0 * step, edit rng) else return

  var rows = List.filled(12, List.filled(12, 0.0))
  for _ in 0..6 {
    (column, row) = (rng.below(12), rng.below(12))
    rows[row][column] = F64(10).powi(rng.between(-300, 300))
  }

  (low, high) = (origin - step, origin + 11.0 * step)
  map = DensityMap.new(Bounds { left: low, bottom: low, right: high, top: high }, rows)
  options = TestOptions { simulations: 3, level: 0.5 }
  on_border = corners.filter(corner => region.contains(corner))
  if on_border.size >= 2 {
    expect pointpatterns.test_within_cells(region, on_border, map.grid, seed, options) succeeds
  }

  points = pointpatterns.draw_exactly_on_map(region, 8, seed, map) catch :no_weight {
    expect pointpatterns.draw_exactly(region, 200, seed).all(point => map.weight_at(point) == 0.0)
    return
  }

  expect points.all(point => region.contains(point) and map.weight_at(point) > 0.0)
  expect points[0].distance_to(points[1]) > 1e-6 * step
  expect pointpatterns.test_pattern(region, points, seed, options, map) succeeds
}

test "a point on the line at 6.3, over a side of 8.4, is in the cell to its right, or above" {
  square = Region.rectangle(0.0, 0.0, 8.4, 8.4)
  bare_right = DensityMap.new(square.bounds, [[1.0, 1.0, 1.0, 0.0]])
  expect count_at(pointpatterns.draw_exactly_to_unit(square, 1000, 1, 0.1, bare_right), 6.3) == 0.0

  bare_left = DensityMap.new(square.bounds, [[0.0, 0.0, 0.0, 1.0]])
  (points, unit): (List<Point>, F64?) = ([at(6.3, 1.0), at(7.0, 2.0)], each(0.1, none))
  expect bare_left.weight_at(at(6.3, 1.0)) == 1.0
  expect pointpatterns.test_pattern(square, points, 1, brief, bare_left, unit).left_out == []

  grid = Grid.new(square.bounds, 4, 4)
  expect grid.cell_of(at(6.3, 6.3)) == Cell { column: 3, row: 3 }
  expect grid.cell_of(at(6.2999, 6.2999)) == Cell { column: 2, row: 2 }
}
