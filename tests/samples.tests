// Regions and helpers that several files of tests share.

import ../geometry/point { Point }

pub fn at(x: F64, y: F64) -> Point { Point { x, y } }

pub fn ring(corners: [(Int, Int)]) -> List<Point> { corners.map(((x, y)) => at(F64(x), F64(y))) }

pub fn square(low: Int, high: Int) -> List<Point> {
  ring([(low, low), (high, low), (high, high), (low, high)])
}
