// Checks a caller's input: the unit's size, and that observed points are at its multiples.

part of unit

// Returns the unit that a caller asked for, if any.
pub fn unit_of(size: F64?) -> Unit? fails Problem {
  claim succeeds == is_usable_unit(size)
  claim if succeeds { identical(result?.size, size) }

  given = try size
  check_positive("unit", given)
  (numerator, denominator) = fraction_for(given)
  Unit { size: given, numerator, denominator }
}

pub spec fn is_usable_unit(size: F64?) -> Bool {
  some(given) = size else return true
  given.is_finite() and given > 0.0
}

pub fn check_multiples(points: [Point], unit: Unit?) fails Problem {
  claim succeeds == every point in points { not is_off_unit(point, unit) }

  if points.find_where(point => is_off_unit(point, unit)) is some(index) {
    fail :point_off_unit(index)
  }
}

pub fn is_off_unit(point: Point, unit: Unit?) -> Bool {
  unit is some(given) and (given.is_off(point.x) or given.is_off(point.y))
}

// The second term is for the last digits, which put 5.001 just over a thousandth from 5.
fn Unit.is_off(self, position: F64) -> Bool {
  (position - @nearest(position)).abs() > @size / 1000.0 + 4.0 * F64.epsilon() * position.abs()
}
