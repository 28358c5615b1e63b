// A user's calls for points that are recorded to a unit.

import pointpatterns { Cell, DensityMap, Grid, Point, Problem, Region }
import ./samples { at, brief, count_at, field, groves, soft_spacing }

test "every call refuses a unit that isn't a finite number above 0" {
  (unit, problem) = each(
    (0.0, Problem.not_positive("unit")),
    (-1.0, Problem.not_positive("unit")),
    (F64.infinity(), Problem.not_finite("unit")),
    (F64.nan(), Problem.not_finite("unit")),
  )

  expect pointpatterns.draw_independent(field(), 0.01, 1, unit: unit) fails problem
  expect pointpatterns.draw_exactly_to_unit(field(), 10, 1, unit) fails problem
  expect pointpatterns.draw_clustered(field(), groves, 1, unit: unit) fails problem
  expect pointpatterns.draw_spaced(field(), soft_spacing, 1, unit: unit) fails problem
  expect pointpatterns.test_pattern(
    field(),
    [at(0.0, 0.0), at(1.0, 1.0)],
    1,
    unit: unit,
  ) fails problem
}

test "a point on the line at 6.3, over a side of 8.4, is in the cell to its right, or above" {
  square = Region.rectangle(0.0, 0.0, 8.4, 8.4)
  bare_right = DensityMap.new(square.bounds, [[1.0, 1.0, 1.0, 0.0]])
  expect count_at(pointpatterns.draw_exactly_to_unit(square, 1000, 1, 0.1, bare_right), 6.3) == 0.0

  bare_left = DensityMap.new(square.bounds, [[0.0, 0.0, 0.0, 1.0]])
  (points, unit): (List<Point>, F64?) = ([at(6.3, 1.0), at(7.0, 2.0)], each(0.1, none))
  expect bare_left.weight_at(at(6.3, 1.0)) == 1.0
  expect pointpatterns.test_pattern(square, points, 1, brief, bare_left, unit).left_out == []

  grid = Grid.new(square.bounds, 4, 4)
  expect grid.cell_of(at(6.3, 6.3)) == Cell { column: 3, row: 3 }
  expect grid.cell_of(at(6.2999, 6.2999)) == Cell { column: 2, row: 2 }
}
