// The unit to which coordinates are recorded, such as a metre or a pixel, and rounding to it.

part unit_boxes, unit_checks, unit_distances

import ../problem { Problem, check_positive }
import ./point { Bounds, Point }

// The size is also kept as a fraction, of whole numbers if it has a short one. That makes 3 units
// of 0.1 come out as 0.3, where a plain product would give 0.30000000000000004.
pub type Unit { pub readonly size: F64, numerator: F64, denominator: F64 }
  claim 1.0 <= @denominator <= greatest_exact_power and @numerator / @denominator == @size
  claim @size > 0.0

// Whole numbers below this are held exactly.
const exact_limit = F64(1 << 53)

// This is the last power of ten that's held exactly.
const greatest_exact_power = 1e22

// Returns a size as a fraction. It tries one part of a whole number, and then the decimal digits.
fn fraction_for(size: F64) -> (F64, F64) {
  (digits, exponent) = size.decimal_digits() else panic("a unit is finite")
  for (top, bottom) in [
    (1.0, (1.0 / size).round()),
    (F64(digits), F64.from_decimal(1, -exponent)),
  ] {
    if 1.0 <= bottom <= greatest_exact_power and top / bottom == size { return (top, bottom) }
  }

  (size, 1.0)
}

// Returns a point as it would be recorded: at the nearest multiples of the unit, if there is one.
pub fn rounded(point: Point, unit: Unit?) -> Point {
  claim if unit is some(given) {
    identical(result.x, given.nearest(point.x)) and identical(result.y, given.nearest(point.y))
  } else {
    identical(result, point)
  }

  some(given) = unit else return point
  Point { x: given.nearest(point.x), y: given.nearest(point.y) }
}

pub spec fn is_rounded(point: Point, unit: Unit?) -> Bool {
  any place: Point { identical(point, rounded(place, unit)) }
}

// Returns the nearest whole multiple of the unit.
pub fn Unit.nearest(self, position: F64) -> F64 {
  // It's the nearest multiple to 14 digits, for numbers whose rounding the prover can follow.
  spec exact = (position / @size).round() * @size

  claim if 1e-18 <= @size <= 1e18 and position.abs() <= 1e10 * @size {
    (result - exact).abs() <= 1e-14 * exact.abs() + 1e-40
      and (result - position).abs() <= 0.501 * @size
  }

  claim identical(result, position) or (result - position).abs() <= @size

  // Adding 0 turns -0 into 0.
  multiple = @times((position / @size).round()) + 0.0

  proof half_a_unit(position, @size, multiple)

  // Where the unit is finer than the numbers are, a position is as near to a multiple as any.
  if (multiple - position).abs() <= @size { multiple } else { position }
}

// Returns observed points at the very numbers that simulated ones get. Otherwise, one that's on a
// border or a map's line could be on one side of it for them, and on the other for those.
pub fn all_rounded(points: [Point], unit: Unit?) -> List<Point> {
  claim result.size == points.size
  claim if unit is none { identical(result[..], points) }

  points.map(point => rounded(point, unit))
}

fn Unit.times(self, count: F64) -> F64 {
  spec is_modest = 1e-18 <= @size <= 1e18 and count.abs() <= 1e13

  claim if is_modest {
    (result - count * @size).abs() <= 2e-15 * (count * @size).abs() + 1e-42
  }

  product = count * @numerator
  proof fraction_is_close(@numerator, @denominator, count)
  if product.abs() < exact_limit { product / @denominator } else { count * @size }
}

proof fn fraction_is_close(top: F64, bottom: F64, count: F64) {
  spec size = top / bottom

  claim if 1.0 <= bottom <= 1e22 and 1e-18 <= size <= 1e18 { top.abs() <= 1e41 }
  claim if 1.0 <= bottom <= 1e22 and top.abs() <= 1e41 and count.abs() <= 1e13 {
    (count * top / bottom - count * size).abs() <= 2e-15 * (count * size).abs() + 1e-42
  } by {
    cases top >= 0.0
    cases count >= 0.0
  }
}

proof fn half_a_unit(position: F64, size: F64, multiple: F64) {
  spec is_modest = 1e-18 <= size <= 1e18 and position.abs() <= 1e10 * size
  spec exact = (position / size).round() * size

  claim if is_modest { (position / size).round().abs() <= 1e13 }
  claim if is_modest {
    (exact - position).abs() <= 0.5001 * size and exact.abs() <= 2e10 * size
  }

  claim if is_modest and (multiple - exact).abs() <= 1e-14 * exact.abs() + 1e-40 {
    (multiple - position).abs() <= 0.501 * size
  }
}
