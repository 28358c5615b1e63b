// Counts spaced points that are drawn to a unit with the default effort. That's too slow for a test
// that isn't optimized.

import parallel
import pointpatterns { DensityMap, Point, Region, Spacing }

fn main() -> u8 {
  results = [
    are_as_many_in_tenths(),
    are_not_striped(),
    fill_small_spots(),
    fill_thin_rows(),
    fall_evenly_in_heavy_spots(),
  ]

  if results.all(is_right => is_right) { 0 } else { 1 }
}

// The same models give these counts at ten times the size, with a unit of 1.
fn are_as_many_in_tenths() -> Bool {
  tight = pooled(square_of(10.0), Spacing { activity: 200.0, min_distance: 0.1 }, 0.1, seeds: 10)
  loose = pooled(square_of(10.0), Spacing { activity: 50.0, min_distance: 0.2 }, 0.1, seeds: 10)
  is_near("minimum 0.1", tight.size / 10, 3590, 60)
    and is_near("minimum 0.2", loose.size / 10, 890, 20)
}

fn are_not_striped() -> Bool {
  points = pooled(square_of(2.0), Spacing { activity: 200.0, min_distance: 0.1 }, 0.1, seeds: 200)
  for column in 1..20 {
    x = F64(column) / 10.0
    if not is_near("x = {x}", points.count(point => point.x == x), 1425, 125) { return false }
  }

  true
}

// Each spot holds a point 10 times in 11.
fn fill_small_spots() -> Bool {
  (field, model) = (square_of(1000.0), Spacing { activity: 10.0, min_distance: 2.0 })
  for (gap, unit, expected, play) in [(50, 10.0, 364, 8), (40, 20.0, 568, 10)] {
    rows = List.filled_by(1000, row => {
      List.filled_by(1000, column => F64(Int(row % gap == 20 and column % gap == 20)))
    })

    points = pooled(field, model, unit, seeds: 10, map: DensityMap.new(field.bounds, rows))
    if not is_near("spots {gap} apart", points.size / 10, expected, play) { return false }
  }

  true
}

fn fill_thin_rows() -> Bool {
  (field, model) = (square_of(1000.0), Spacing { activity: 10.0, min_distance: 1.0 })
  rows = List.filled_by(10_000, row => List.filled(1, F64(Int(row % 1000 == 500))))
  points = pooled(field, model, 10.0, seeds: 10, map: DensityMap.new(field.bounds, rows))
  is_near("thin rows", points.size / 10, 910, 15)
}

// Each of 2,401 spots of 6 by 6 has one point. It's recorded if it fell in the 5 by 5 that's
// nearest to the spot's corner, so the count is low if the thin parts beyond that get more than
// their share.
fn fall_evenly_in_heavy_spots() -> Bool {
  (field, model) = (square_of(980.0), Spacing { activity: 1e6, min_distance: 9.0 })
  rows = List.filled_by(1000, row => {
    List.filled_by(
      1000,
      column => F64(Int([row, column].all(i => 10 <= i < 990 and (i - 10) % 20 < 6))),
    )
  })

  map = DensityMap.new(field.bounds.widened(10.0), rows)
  is_near("heavy spots", pooled(field, model, 10.0, seeds: 15, map: map).size / 15, 1667, 18)
}

fn square_of(side: F64) -> Region { Region.rectangle(0.0, 0.0, side, side) }

// Returns the points of several patterns together.
fn pooled(
  region: Region,
  model: Spacing,
  unit: F64,
  seeds: Size,
  map: DensityMap? = none,
) -> List<Point> {
  parallel
    .filled_by(seeds, seed => pointpatterns.draw_spaced(region, model, seed, map: map, unit: unit))
    .flatten()
}

fn is_near(name: Str, count: Int, expected: Int, play: Int) -> Bool {
  Console.print("{name}: {count} points, where {expected} is right, give or take {play}")
  (count - expected).abs() <= play
}
