// Counts spaced points that are drawn to a unit with the default effort. That's too slow for a test
// that isn't optimized.

import pointpatterns { Point, Region, Spacing }

fn main() -> u8 {
  results = [are_as_many_in_tenths(), are_not_striped()]
  if results.all(is_right => is_right) { 0 } else { 1 }
}

// The same models give these counts at ten times the size, with a unit of 1.
fn are_as_many_in_tenths() -> Bool {
  tight = pooled(square_of(10.0), Spacing { activity: 200.0, min_distance: 0.1 }, 0.1, seeds: 10)
  loose = pooled(square_of(10.0), Spacing { activity: 50.0, min_distance: 0.2 }, 0.1, seeds: 10)
  is_near("minimum 0.1", tight.size / 10, 3590, 60)
    and is_near("minimum 0.2", loose.size / 10, 890, 20)
}

fn are_not_striped() -> Bool {
  points = pooled(square_of(2.0), Spacing { activity: 200.0, min_distance: 0.1 }, 0.1, seeds: 200)
  for column in 1..20 {
    x = F64(column) / 10.0
    if not is_near("x = {x}", points.count(point => point.x == x), 1425, 125) { return false }
  }

  true
}

fn square_of(side: F64) -> Region { Region.rectangle(0.0, 0.0, side, side) }

// Returns the points of several patterns together.
fn pooled(region: Region, model: Spacing, unit: F64, seeds: Size) -> List<Point> {
  List
    .filled_by(seeds, seed => pointpatterns.draw_spaced(region, model, seed, unit: unit))
    .flatten()
}

fn is_near(name: Str, count: Int, expected: Int, play: Int) -> Bool {
  Console.print("{name}: {count} points, where {expected} is right, give or take {play}")
  (count - expected).abs() <= play
}
