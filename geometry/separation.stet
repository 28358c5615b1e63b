// Checks a minimum distance between all the points of a pattern, without the grid that drew it.

import ./point { Point }
import ./unit { Unit, are_closer, closer_than_any_longer }

pub spec fn are_apart(points: [Point], limit: F64, unit: Unit?) -> Bool {
  every i in 0..points.size {
    every j in 0..i { not are_closer(points[i], points[j], limit, unit) }
  }
}

pub type Direction = across | up

pub fn position(point: Point, direction: Direction) -> F64 {
  if direction == :across { point.x } else { point.y }
}

// Returns whether no two points are closer than `limit`. Since they're in order along `direction`,
// each only has to be compared with the few that come just before it.
pub fn check_apart(points: [Point], direction: Direction, limit: F64, unit: Unit?) -> Bool {
  proved require every i in 0..points.size {
    every j in 0..i {
      position(points[j], direction) <= position(points[i], direction)
    }
  }

  claim result == are_apart(points, limit, unit)

  for i, point in points {
    if not is_clear_of(point, points[..i], direction, limit, unit) { return false }
  }

  true
}

fn is_clear_of(
  point: Point,
  earlier: [Point],
  direction: Direction,
  limit: F64,
  unit: Unit?,
) -> Bool {
  proved require every i in 0..earlier.size {
    every j in 0..i {
      position(earlier[j], direction) <= position(earlier[i], direction)
    }
  }

  claim result == every other in earlier { not are_closer(point, other, limit, unit) }

  for i in reverse 0..earlier.size {
    if is_out_of_reach(position(point, direction) - position(earlier[i], direction), limit, unit) {
      prove every j in 0..=i { not are_closer(point, earlier[j], limit, unit) } by {
        further_back_is_clear(point, earlier[i], earlier[j], direction, limit, unit)
      }

      return true
    }

    if are_closer(point, earlier[i], limit, unit) { return false }
  }

  true
}

// Whether a gap along one axis is enough to keep the limit. A unit shortens it by at most itself.
fn is_out_of_reach(gap: F64, limit: F64, unit: Unit?) -> Bool {
  if unit is some(given) { limit - gap < -given.size } else { gap >= limit }
}

// A pattern that keeps a minimum keeps any shorter one too.
pub proof fn shorter_is_kept(points: [Point], shorter: F64, longer: F64, unit: Unit?) {
  claim if shorter <= longer and are_apart(points, longer, unit) {
    are_apart(points, shorter, unit)
  }

  prove every i in 0..points.size {
    every j in 0..i {
      if shorter <= longer and are_closer(points[i], points[j], shorter, unit) {
        are_closer(points[i], points[j], longer, unit)
      }
    }
  } by {
    closer_than_any_longer(points[i], points[j], shorter, longer, unit)
  }
}

// Rounding can't bring a point back within the limit, once one in front of it is out of reach.
proof fn further_back_is_clear(
  point: Point,
  near: Point,
  far: Point,
  direction: Direction,
  limit: F64,
  unit: Unit?,
) {
  require position(far, direction) <= position(near, direction)
  require is_out_of_reach(position(point, direction) - position(near, direction), limit, unit)
  claim not are_closer(point, far, limit, unit)

  (from, to_near, to_far) =
    (position(point, direction), position(near, direction), position(far, direction))
  if unit is some(given) {
    offset = Point { x: given.nearest(point.x - far.x), y: given.nearest(point.y - far.y) }
    rounding_keeps_reach(from, to_near, to_far, position(offset, direction), limit, given.size)
    distance_covers_offsets(offset, Point { x: 0.0, y: 0.0 }, limit)
    prove not (given.distance(point, far) < limit)
  } else {
    subtraction_keeps_order(from, to_near, to_far, limit)
    distance_covers_offsets(point, far, limit)
  }
}

proof fn rounding_keeps_reach(from: F64, near: F64, far: F64, offset: F64, limit: F64, size: F64) {
  require far <= near, limit - (from - near) < -size, size > 0.0
  require identical(offset, from - far) or (offset - (from - far)).abs() <= size
  claim not (offset.abs() < limit)

  prove not (from - far < from - near)
  prove not (limit - (from - far) >= -size)
  prove if offset.abs() < limit { not (offset - (from - far) >= -size) }
}

proof fn subtraction_keeps_order(from: F64, near: F64, far: F64, limit: F64) {
  require far <= near, from - near >= limit
  claim not ((from - far).abs() < limit)
}

proof fn distance_covers_offsets(a: Point, b: Point, limit: F64) {
  claim if a.distance_to(b) < limit { (a.x - b.x).abs() < limit and (a.y - b.y).abs() < limit }
}
