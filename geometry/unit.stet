// The unit to which coordinates are recorded, such as a metre or a pixel.

import ../problem { Problem, check_positive }
import ./point { Bounds, Point }

// The size is also kept as a fraction, of whole numbers if it has a short one. That makes 3 units
// of 0.1 come out as 0.3, where a plain product would give 0.30000000000000004.
pub type Unit { pub readonly size: F64, numerator: F64, denominator: F64 }
  claim 1.0 <= @denominator <= greatest_exact_power and @numerator / @denominator == @size
  claim @size > 0.0

// Whole numbers below this are held exactly.
const exact_limit = F64(1 << 53)

// This is the last power of ten that's held exactly.
const greatest_exact_power = 1e22

// A length counts as equal to a distance between recorded points if it misses it by no more than
// this share of itself. That takes in 3 * 0.1 for 0.3, or a sum of thousands of steps.
const last_digits = 1e-12

// Returns the unit that a caller asked for, if any.
pub fn unit_of(size: F64?) -> Unit? fails Problem {
  claim succeeds == is_usable_unit(size)
  claim if succeeds { identical(result?.size, size) }

  given = try size
  check_positive("unit", given)
  (numerator, denominator) = fraction_for(given)
  Unit { size: given, numerator, denominator }
}

pub spec fn is_usable_unit(size: F64?) -> Bool {
  some(given) = size else return true
  given.is_finite() and given > 0.0
}

// Tries one part of a whole number, and then the size's decimal digits.
fn fraction_for(size: F64) -> (F64, F64) {
  (digits, exponent) = size.decimal_digits() else panic("a unit is finite")
  for (top, bottom) in [
    (1.0, (1.0 / size).round()),
    (F64(digits), F64.from_decimal(1, -exponent)),
  ] {
    if 1.0 <= bottom <= greatest_exact_power and top / bottom == size { return (top, bottom) }
  }

  (size, 1.0)
}

// Returns a point as it would be recorded: at the nearest multiples of the unit, if there is one.
pub fn rounded(point: Point, unit: Unit?) -> Point {
  claim if unit is some(given) {
    identical(result.x, given.nearest(point.x)) and identical(result.y, given.nearest(point.y))
  } else {
    identical(result, point)
  }

  some(given) = unit else return point
  Point { x: given.nearest(point.x), y: given.nearest(point.y) }
}

pub spec fn is_rounded(point: Point, unit: Unit?) -> Bool {
  any place: Point { identical(point, rounded(place, unit)) }
}

// Returns the nearest whole multiple of the unit.
pub fn Unit.nearest(self, position: F64) -> F64 {
  // It's the nearest multiple to 14 digits, for numbers whose rounding the prover can follow.
  spec exact = (position / @size).round() * @size

  claim if 1e-18 <= @size <= 1e18 and position.abs() <= 1e10 * @size {
    (result - exact).abs() <= 1e-14 * exact.abs() + 1e-40
      and (result - position).abs() <= 0.501 * @size
  }

  claim identical(result, position) or (result - position).abs() <= @size

  // Adding 0 turns -0 into 0.
  multiple = @times((position / @size).round()) + 0.0

  proof half_a_unit(position, @size, multiple)

  // Where the unit is finer than the numbers are, a position is as near to a multiple as any.
  if (multiple - position).abs() <= @size { multiple } else { position }
}

// Returns the distance between the exact multiples of two recorded points. A subtraction's last
// digits depend on where the points lie, and rounding each offset to the unit takes that away.
pub fn Unit.distance(self, a: Point, b: Point) -> F64 {
  Point { x: @nearest(a.x - b.x), y: @nearest(a.y - b.y) }.distance_to(Point { x: 0.0, y: 0.0 })
}

// Whether two recorded points break a minimum distance.
pub fn are_closer(a: Point, b: Point, minimum: F64, unit: Unit?) -> Bool {
  claim if unit is some(given) {
    if result { given.distance(a, b) < minimum }
  } else {
    result == (a.distance_to(b) < minimum)
  }

  // The allowance for last digits never lets in a pair that's short by more.
  claim if unit is some(given)
      and 1e-18 <= minimum <= 1e18
      and given.distance(a, b) <= 0.999999999998 * minimum {
    result
  }

  some(given) = unit else return a.distance_to(b) < minimum
  given.distance(a, b) < minimum * (1.0 - last_digits)
}

// Returns the longest distance between recorded points that counts as within a tested one.
pub fn longest_within(distance: F64, unit: Unit?) -> F64 {
  if unit is none { distance } else { distance * (1.0 + last_digits) }
}

// Returns observed points at the very numbers that simulated ones get. Otherwise, one that's on a
// border or a map's line could be on one side of it for them, and on the other for those.
pub fn all_rounded(points: [Point], unit: Unit?) -> List<Point> {
  claim result.size == points.size
  claim if unit is none { identical(result[..], points) }

  points.map(point => rounded(point, unit))
}

pub fn check_multiples(points: [Point], unit: Unit?) fails Problem {
  claim succeeds == every point in points { not is_off_unit(point, unit) }

  if points.find_where(point => is_off_unit(point, unit)) is some(index) {
    fail :point_off_unit(index)
  }
}

pub fn is_off_unit(point: Point, unit: Unit?) -> Bool {
  unit is some(given) and (given.is_off(point.x) or given.is_off(point.y))
}

// The second term is for the last digits, which put 5.001 just over a thousandth from 5.
fn Unit.is_off(self, position: F64) -> Bool {
  (position - @nearest(position)).abs() > @size / 1000.0 + 4.0 * F64.epsilon() * position.abs()
}

// Returns the places that are within half a unit of a point, along both axes.
pub fn Unit.square_around(self, point: Point) -> Bounds {
  Bounds { left: point.x, bottom: point.y, right: point.x, top: point.y }.widened(@size / 2.0)
}

// Cuts off any strip along a box's sides whose points would be rounded out of the box. If nothing
// is left, the result's width or height is 0 or less.
pub fn Unit.trim(self, box: Bounds) -> Bounds {
  (left, right) = @trim_span(box.left, box.right)
  (bottom, top) = @trim_span(box.bottom, box.top)
  Bounds { left, bottom, right, top }
}

fn Unit.trim_span(self, low: F64, high: F64) -> (F64, F64) {
  (first, last) = (@nearest(low), @nearest(high))
  (
    if first < low { first + @size / 2.0 } else { low },
    if last > high { last - @size / 2.0 } else { high },
  )
}

// Cuts a box in two, near its middle and halfway between multiples. Returns none if all of its
// points have the same nearest multiples.
pub fn Unit.split(self, box: Bounds) -> (Bounds, Bounds)? {
  (across, up) = (@divide(box.left, box.right), @divide(box.bottom, box.top))
  if across is some(x) and (up is none or box.width() >= box.height()) {
    return (Bounds { ..box, right: x }, Bounds { ..box, left: x })
  }

  y = try up
  (Bounds { ..box, top: y }, Bounds { ..box, bottom: y })
}

fn Unit.divide(self, low: F64, high: F64) -> F64? {
  line = (((low + high) / 2.0 / @size).floor() + 0.5) * @size
  if low < line < high { line } else { none }
}

fn Unit.times(self, count: F64) -> F64 {
  spec is_modest = 1e-18 <= @size <= 1e18 and count.abs() <= 1e13

  claim if is_modest {
    (result - count * @size).abs() <= 2e-15 * (count * @size).abs() + 1e-42
  }

  product = count * @numerator
  proof fraction_is_close(@numerator, @denominator, count)
  if product.abs() < exact_limit { product / @denominator } else { count * @size }
}

pub proof fn closer_than_any_longer(a: Point, b: Point, shorter: F64, longer: F64, unit: Unit?) {
  claim if shorter <= longer and are_closer(a, b, shorter, unit) { are_closer(a, b, longer, unit) }

  allowance_keeps_order(shorter, longer)
}

proof fn allowance_keeps_order(shorter: F64, longer: F64) {
  claim if shorter <= longer {
    shorter * (1.0 - last_digits) <= longer * (1.0 - last_digits)
  }
}

proof fn fraction_is_close(top: F64, bottom: F64, count: F64) {
  spec size = top / bottom

  claim if 1.0 <= bottom <= 1e22 and 1e-18 <= size <= 1e18 { top.abs() <= 1e41 }
  claim if 1.0 <= bottom <= 1e22 and top.abs() <= 1e41 and count.abs() <= 1e13 {
    (count * top / bottom - count * size).abs() <= 2e-15 * (count * size).abs() + 1e-42
  } by {
    cases top >= 0.0
    cases count >= 0.0
  }
}

proof fn half_a_unit(position: F64, size: F64, multiple: F64) {
  spec is_modest = 1e-18 <= size <= 1e18 and position.abs() <= 1e10 * size
  spec exact = (position / size).round() * size

  claim if is_modest { (position / size).round().abs() <= 1e13 }
  claim if is_modest {
    (exact - position).abs() <= 0.5001 * size and exact.abs() <= 2e10 * size
  }

  claim if is_modest and (multiple - exact).abs() <= 1e-14 * exact.abs() + 1e-40 {
    (multiple - position).abs() <= 0.501 * size
  }
}
