// Measures pairs of recorded points.

part of unit

// A length counts as equal to a distance between recorded points if it misses it by no more than
// this share of itself. That takes in 3 * 0.1 for 0.3, or a sum of thousands of steps.
const last_digits = 1e-12

// Returns the distance between the exact multiples of two recorded points. A subtraction's last
// digits depend on where the points lie, and rounding each offset to the unit takes that away.
pub fn Unit.distance(self, a: Point, b: Point) -> F64 {
  Point { x: @nearest(a.x - b.x), y: @nearest(a.y - b.y) }.distance_to(Point { x: 0.0, y: 0.0 })
}

// Whether two recorded points break a minimum distance.
pub fn are_closer(a: Point, b: Point, minimum: F64, unit: Unit?) -> Bool {
  claim if unit is some(given) {
    if result { given.distance(a, b) < minimum }
  } else {
    result == (a.distance_to(b) < minimum)
  }

  // The allowance for last digits never lets in a pair that's short by more.
  claim if unit is some(given)
      and 1e-18 <= minimum <= 1e18
      and given.distance(a, b) <= 0.999999999998 * minimum {
    result
  }

  some(given) = unit else return a.distance_to(b) < minimum
  given.distance(a, b) < minimum * (1.0 - last_digits)
}

// Returns the longest distance between recorded points that counts as within a tested one.
pub fn longest_within(distance: F64, unit: Unit?) -> F64 {
  if unit is none { distance } else { distance * (1.0 + last_digits) }
}

pub proof fn closer_than_any_longer(a: Point, b: Point, shorter: F64, longer: F64, unit: Unit?) {
  claim if shorter <= longer and are_closer(a, b, shorter, unit) { are_closer(a, b, longer, unit) }

  allowance_keeps_order(shorter, longer)
}

proof fn allowance_keeps_order(shorter: F64, longer: F64) {
  claim if shorter <= longer {
    shorter * (1.0 - last_digits) <= longer * (1.0 - last_digits)
  }
}
