// A user's calls for points that are recorded to a unit.

import pointpatterns { DensityMap, Point, Problem, Region }
import ./samples { at, averages, patchwork, regions }

fn field() -> Region { Region.rectangle(0.0, 0.0, 100.0, 100.0) }

// Rounds as a user would, to a unit that goes into 1 a whole number of times.
fn by_hand(point: Point, unit: F64) -> Point {
  parts = (1.0 / unit).round()
  at((point.x * parts).round() / parts, (point.y * parts).round() / parts)
}

fn are_multiples(points: [Point], unit: F64) -> Bool {
  points.all(point => point == by_hand(point, unit))
}

// Rounds points by hand, and leaves out those that are then off the region or on weight 0.
fn recorded(points: [Point], region: Region, map: DensityMap?, unit: F64) -> List<Point> {
  points
    .map(point => by_hand(point, unit))
    .filter(point => region.contains(point) and (map?.weight_at(point) else 1.0) > 0.0)
}

fn map_or_none() -> DensityMap? {
  if each(false, true) { patchwork() } else { none }
}

test "independent points with a unit keep their density" {
  patterns =
    List.filled_by(300, seed => pointpatterns.draw_independent(field(), 0.01, seed, unit: 0.5))
  expect averages(patterns.map(points => F64(points.size)), 100.0)
  expect patterns.all(points => are_multiples(points, 0.5))
}

test "independent points are left out if rounding takes them off the region or onto weight 0" {
  (region, map, unit) = (regions()[each(0..3)], map_or_none(), each(1.0, 0.1))
  expect pointpatterns.draw_independent(region, 20.0, 1, map, unit)
    == recorded(pointpatterns.draw_independent(region, 20.0, 1, map), region, map, unit)
}

test "a side that's at a multiple of a decimal keeps its points" {
  points = pointpatterns.draw_independent(Region.rectangle(-0.7, 0.0, 0.3, 1.0), 1e3, 1, unit: 0.1)
  expect points.any(point => point.x == -0.7) and points.any(point => point.x == 0.3)
}

test "every call refuses a unit that isn't a finite number above 0" {
  (unit, problem) = each(
    (0.0, Problem.not_positive("unit")),
    (-1.0, Problem.not_positive("unit")),
    (F64.infinity(), Problem.not_finite("unit")),
    (F64.nan(), Problem.not_finite("unit")),
  )

  expect pointpatterns.draw_independent(field(), 0.01, 1, unit: unit) fails problem
}
