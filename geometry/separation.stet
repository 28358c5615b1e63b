// Checks a minimum distance between all the points of a pattern, without the grid that drew it.

import ./point { Point }

pub spec fn are_apart(points: [Point], limit: F64) -> Bool {
  every i in 0..points.size {
    every j in 0..i { not (points[i].distance_to(points[j]) < limit) }
  }
}

pub type Direction = across | up

pub fn position(point: Point, direction: Direction) -> F64 {
  if direction == :across { point.x } else { point.y }
}

// Returns whether no two points are closer than `limit`. Since they're in order along `direction`,
// each only has to be compared with the few that come just before it.
pub fn check_apart(points: [Point], direction: Direction, limit: F64) -> Bool {
  proved require every i in 0..points.size {
    every j in 0..i {
      position(points[j], direction) <= position(points[i], direction)
    }
  }

  claim result == are_apart(points, limit)

  for i, point in points {
    if not is_clear_of(point, points[..i], direction, limit) { return false }
  }

  true
}

fn is_clear_of(point: Point, earlier: [Point], direction: Direction, limit: F64) -> Bool {
  proved require every i in 0..earlier.size {
    every j in 0..i {
      position(earlier[j], direction) <= position(earlier[i], direction)
    }
  }

  claim result == every other in earlier { not (point.distance_to(other) < limit) }

  for i in reverse 0..earlier.size {
    if position(point, direction) - position(earlier[i], direction) >= limit {
      prove every j in 0..=i { not (point.distance_to(earlier[j]) < limit) } by {
        further_back_is_clear(point, earlier[i], earlier[j], direction, limit)
      }

      return true
    }

    if point.distance_to(earlier[i]) < limit { return false }
  }

  true
}

// Rounding can't bring a point back within the limit, once one in front of it is out of reach.
proof fn further_back_is_clear(
  point: Point,
  near: Point,
  far: Point,
  direction: Direction,
  limit: F64,
) {
  require position(far, direction) <= position(near, direction)
  require position(point, direction) - position(near, direction) >= limit
  claim not (point.distance_to(far) < limit)

  subtraction_keeps_order(
    position(point, direction),
    position(near, direction),
    position(far, direction),
    limit,
  )
  distance_covers_offsets(point, far, limit)
}

proof fn subtraction_keeps_order(from: F64, near: F64, far: F64, limit: F64) {
  require far <= near, from - near >= limit
  claim not ((from - far).abs() < limit)
}

proof fn distance_covers_offsets(a: Point, b: Point, limit: F64) {
  claim if a.distance_to(b) < limit { (a.x - b.x).abs() < limit and (a.y - b.y).abs() < limit }
}
