// Times each call on a large input.

import math { tau }
import pointpatterns { Clusters, DensityMap, Grid, Point, Region, Spacing }

fn main() {
  field = Region.rectangle(0.0, 0.0, 1000.0, 1000.0)
  time("independent", () => pointpatterns.draw_independent(field, 1.0, 1).size)

  groves = Clusters { parent_density: 0.05, mean_offspring: 20.0, spread: :gaussian(2.0) }
  time("clustered", () => pointpatterns.draw_clustered(field, groves, 1).offspring.size)

  shade = Spacing { activity: 0.3, min_distance: 2.0 }
  time("spaced", () => pointpatterns.draw_spaced(field, shade, 1).size)

  million = pointpatterns.draw_exactly(field, 1_000_000, 1)
  time("K", () => {
    _ = pointpatterns.ripley_k(field, million, pointpatterns.default_distances(field, million.size))
    million.size
  })

  time("test in a square", () => run_test(field, 1000))
  time("test in a square", () => run_test(field, 10_000))
  time("test on an island with 1,000 corners", () => run_test(island(1000), 1000))

  slope = map_of(field, (column, _) => 0.5 + F64(column) / 1000.0)
  time("independent on a map", () => pointpatterns.draw_independent(field, 1.0, 1, slope).size)
  time("spaced on a map", () => pointpatterns.draw_spaced(field, shade, 1, map: slope).size)
  time("test against a map", () => run_test_on(slope, field))

  // This is the slowest kind of map, since every pair is in reach and needs a border correction.
  peaks = map_of(field, (column, row) => if column == row and row % 20 == 0 and row < 60 {
    1e9
  } else {
    1.0
  })

  time("test against a map with its weight in a corner", () => run_test_on(peaks, field))
  time("test within cells", () => {
    _ = pointpatterns.test_within_cells(field, million[..1000], Grid.new(field.bounds, 5, 5), 1)
    1000
  })

  time(
    "fixed count to a unit",
    () => pointpatterns.draw_exactly_to_unit(field, 1_000_000, 1, 0.1).size,
  )
  time("spaced to a unit", () => pointpatterns.draw_spaced(field, shade, 1, unit: 1.0).size)
  time("test against a map, with a unit", () => {
    points = pointpatterns.draw_exactly_to_unit(field, 1000, 1, 1.0, slope)
    _ = pointpatterns.test_pattern(field, points, 1, map: slope, unit: 1.0)
    points.size
  })
}

// Makes a map of a million cells.
fn map_of(region: Region, weight: fn(Int, Int) -> F64) -> DensityMap {
  rows = List.filled_by(1000, row => List.filled_by(1000, column => weight(column, row)))
  DensityMap.new(region.bounds, rows)
}

fn run_test_on(map: DensityMap, region: Region) -> Int {
  points = pointpatterns.draw_exactly_on_map(region, 1000, 1, map)
  _ = pointpatterns.test_pattern(region, points, 1, map: map)
  points.size
}

fn run_test(region: Region, count: Size) -> Int {
  _ = pointpatterns.test_pattern(region, pointpatterns.draw_exactly(region, count, 1), 1)
  count
}

fn island(corners: Size) -> Region {
  Region.polygon(List.filled_by(corners, i => {
    angle = tau * F64(i) / F64(corners)
    radius = 500.0 + 100.0 * (5.0 * angle).sin() + 20.0 * (61.0 * angle).sin()
    Point { x: radius * angle.cos(), y: radius * angle.sin() }
  }))
}

fn time<E>(name: Str, work: fn() -> Int fails E) fails E {
  start = Clock.monotonic()
  count = work()
  Console.print("{name}: {count.with_commas()} points in {Clock.monotonic() - start}")
}
