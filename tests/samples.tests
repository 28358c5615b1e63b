// Regions, maps, models and helpers that several files of tests share.

import math
import random { Rng }
import ../geometry/point { Point }
import ../geometry/region { Region }
import ../ground/density_map { DensityMap }
import ../models/clusters { Clusters }
import ../models/spacing { Repulsion, Spacing }
import ../pointpatterns { TestOptions }

pub fn at(x: F64, y: F64) -> Point { Point { x, y } }

pub fn ring(corners: [(Int, Int)]) -> List<Point> { corners.map(((x, y)) => at(F64(x), F64(y))) }

pub fn square(low: Int, high: Int) -> List<Point> {
  ring([(low, low), (high, low), (high, high), (low, high)])
}

pub fn horseshoe() -> List<Point> {
  ring([(0, 0), (10, 0), (10, 10), (7, 10), (7, 3), (3, 3), (3, 10), (0, 10)])
}

// A square of side 10 with a notch and a hole, and with slanted edges.
pub fn park() -> Region {
  outline = ring([(0, 0), (10, 0), (10, 7), (6, 5), (7, 10), (0, 10)])
  Region.polygon(outline, [ring([(2, 2), (5, 3), (3, 5)])])
}

pub fn plot() -> Region { Region.rectangle(0.0, 0.0, 10.0, 10.0) }
pub fn pond() -> Region { Region.disc(at(5.0, 5.0), 5.0) }

// One region of each shape. All have the same bounds.
pub fn regions() -> List<Region> { [plot(), pond(), park()] }

// A map with the same bounds as those regions.
pub fn patchwork() -> DensityMap {
  DensityMap.new(plot().bounds, [
    [1.0, 0.0, 3.0],
    [0.5, 2.0, 0.0],
    [0.0, 1.0, 1.0],
    [6.0, 0.2, 2.0],
  ])
}

pub fn map_or_none() -> DensityMap? {
  if each(false, true) { patchwork() } else { none }
}

pub fn field() -> Region { Region.rectangle(0.0, 0.0, 100.0, 100.0) }
pub fn left_half() -> Region { Region.rectangle(0.0, 0.0, 50.0, 100.0) }

// A map of the field, whose weight is `left` up to x = 50, and `right` from there on.
pub fn halves(left: F64, right: F64) -> DensityMap {
  DensityMap.new(field().bounds, [[left, right]])
}

// A map of the field with `size` columns and rows, whose weights come from their column and row.
pub fn map_by(size: Size, weight: fn(Int, Int) -> F64) -> DensityMap {
  rows = List.filled_by(size, row => List.filled_by(size, column => weight(column, row)))
  DensityMap.new(field().bounds, rows)
}

// Each of these models puts a few hundred points in the field.
pub const groves = Clusters { parent_density: 0.003, mean_offspring: 10.0, spread: :gaussian(2.0) }
pub const hard_spacing = Spacing { activity: 0.05, min_distance: 3.0 }

pub const soft_spacing = Spacing {
  activity: 0.05,
  repulsion: Repulsion { range: 5.0, factor: 0.5 },
}

// These keep a test of a pattern quick.
pub const brief = TestOptions { simulations: 19, distances: [0.5, 1.0, 1.5, 2.0, 3.0] }

// These distances suit a few hundred points in the field.
pub const far_reaching = TestOptions { ..brief, distances: [1.0, 2.0, 4.0, 6.0, 8.0] }

// The places that are from 0 to `steps` steps beyond `origin`, along each axis.
pub data Lattice { origin: F64, step: F64, steps: Int }

// Returns from 3 to `most` of its places.
pub fn Lattice.any_corners(self, most: Int, edit rng: Rng) -> List<Point> {
  List.filled_by(rng.between(3, most), _ => {
    at(@origin + @step * F64(rng.below(@steps + 1)), @origin + @step * F64(rng.below(@steps + 1)))
  })
}

// Returns the rectangle between the first two corners, the disc, or the polygon of all the corners.
// Returns none if the one that it picked is flat or tangled.
pub fn any_region(corners: [Point], center: Point, radius: F64, edit rng: Rng) -> Region? {
  (a, b) = (corners[0], corners[1])
  match rng.below(3) {
    0 => Region.rectangle(min(a.x, b.x), min(a.y, b.y), max(a.x, b.x), max(a.y, b.y))
    1 => Region.disc(center, radius)
    else => Region.polygon(corners)
  } catch :no_area | :tangled_polygon {
    return none
  }
}

// Rounds as a user would, to a unit that goes into 1 a whole number of times.
pub fn by_hand(point: Point, unit: F64) -> Point {
  parts = (1.0 / unit).round()
  at((point.x * parts).round() / parts, (point.y * parts).round() / parts)
}

pub fn are_multiples(points: [Point], unit: F64) -> Bool {
  points.all(point => point == by_hand(point, unit))
}

// Rounds points by hand, and leaves out those that are then off the region or on weight 0.
pub fn recorded(points: [Point], region: Region, map: DensityMap?, unit: F64) -> List<Point> {
  points
    .map(point => by_hand(point, unit))
    .filter(point => region.contains(point) and (map?.weight_at(point) else 1.0) > 0.0)
}

pub fn close_pairs(points: [Point], limit: F64) -> Int {
  var pairs = 0
  for i, a in points {
    pairs += points[..i].count(b => (a.x - b.x).hypot(a.y - b.y) < limit)
  }

  pairs
}

pub fn count_at(points: [Point], x: F64) -> F64 { F64(points.count(point => point.x == x)) }

pub fn mean(samples: [F64]) -> F64 { math.sum(samples) / F64(samples.size) }

// Whether the mean of independent samples is within four standard errors of `expected`. The tests
// that use it have fixed seeds, so none of them fails now and then.
pub fn averages(samples: [F64], expected: F64) -> Bool {
  middle = mean(samples)
  variance = mean(samples.map(sample => (sample - middle).powi(2)))
  (middle - expected).abs() <= 4.0 * (variance / F64(samples.size - 1)).sqrt()
}
