// Regions and helpers that several files of tests share.

import math
import ../geometry/point { Point }
import ../geometry/region { Region }
import ../ground/density_map { DensityMap }

pub fn at(x: F64, y: F64) -> Point { Point { x, y } }

pub fn ring(corners: [(Int, Int)]) -> List<Point> { corners.map(((x, y)) => at(F64(x), F64(y))) }

pub fn square(low: Int, high: Int) -> List<Point> {
  ring([(low, low), (high, low), (high, high), (low, high)])
}

// A square of side 10 with a notch and a hole, and with slanted edges.
pub fn park() -> Region {
  outline = ring([(0, 0), (10, 0), (10, 7), (6, 5), (7, 10), (0, 10)])
  Region.polygon(outline, [ring([(2, 2), (5, 3), (3, 5)])])
}

pub fn plot() -> Region { Region.rectangle(0.0, 0.0, 10.0, 10.0) }
pub fn pond() -> Region { Region.disc(at(5.0, 5.0), 5.0) }

// One region of each shape. All have the same bounds.
pub fn regions() -> List<Region> { [plot(), pond(), park()] }

// A map with the same bounds as those regions.
pub fn patchwork() -> DensityMap {
  DensityMap.new(plot().bounds, [
    [1.0, 0.0, 3.0],
    [0.5, 2.0, 0.0],
    [0.0, 1.0, 1.0],
    [6.0, 0.2, 2.0],
  ])
}

pub fn mean(samples: [F64]) -> F64 { math.sum(samples) / F64(samples.size) }

// Whether the mean of independent samples is within four standard errors of `expected`. The tests
// that use it have fixed seeds, so none of them fails now and then.
pub fn averages(samples: [F64], expected: F64) -> Bool {
  middle = mean(samples)
  variance = mean(samples.map(sample => (sample - middle).powi(2)))
  (middle - expected).abs() <= 4.0 * (variance / F64(samples.size - 1)).sqrt()
}
