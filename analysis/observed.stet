// Decides which observed points are measured, which are left out, and which get a call refused.

import ../geometry/point { Point }
import ../ground/ground { Ground }
import ../problem { Problem }

// The points to measure, and the indexes of the rest. Both are in the order that they were given.
pub data Selection { kept: List<Point>, left_out: List<Int> }

type Fate = kept | left_out | outside | on_zero_weight

// A point that's off the ground is only left out if rounding could have put it there.
inline fn fate_of(ground: Ground, point: Point) -> Fate {
  if ground.allows(point) { return :kept }
  if ground.is_near(point) { return :left_out }
  if ground.region.contains(point) { :on_zero_weight } else { :outside }
}

// If the ground has a unit, the points have to be at their multiples.
pub fn select(ground: Ground, points: [Point]) -> Selection fails Problem {
  claim succeeds == can_be_tested(ground, points)
  claim if succeeds {
    identical(result.kept, points.filter(point => ground.allows(point)))
  }

  claim if succeeds {
    result.left_out == range_list(0, points.size).filter(i => not ground.allows(points[i]))
  }

  fates = checked_fates(ground, points)
  var kept = List<Point>(), left_out = List<Int>()
  for i, point in points {
    invariant identical(kept, points[..i].filter(other => ground.allows(other)))
    invariant left_out == range_list(0, i).filter(j => not ground.allows(points[j]))

    if fates[i] == :kept { kept.push(point) } else { left_out.push(i) }
  }

  Selection { kept, left_out }
}

// The same refusals, for ground with no unit. That keeps every point, so there's nothing to return.
pub fn check_points(ground: Ground, points: [Point]) fails Problem {
  require ground.unit is none
  claim succeeds == (points.size >= 2 and every point in points { ground.allows(point) })

  _ = checked_fates(ground, points)
}

fn checked_fates(ground: Ground, points: [Point]) -> List<Fate> fails Problem {
  claim succeeds == can_be_tested(ground, points)
  claim if succeeds {
    result.size == points.size
      and every i, point in points { (result[i] == :kept) == ground.allows(point) }
  }

  fates = points.map(point => fate_of(ground, point))

  // A list that's too short to begin with is refused for that, wherever its point is.
  if points.size >= 2 {
    if fates.find(:outside) is some(index) { fail :point_outside(index) }
    if fates.find(:on_zero_weight) is some(index) { fail :point_on_zero_weight(index) }
  }

  if fates.count(fate => fate == :kept) < 2 { fail :too_few_points }
  fates
}

spec fn can_be_tested(ground: Ground, points: [Point]) -> Bool {
  points.count(point => ground.allows(point)) >= 2
    and every point in points { ground.allows(point) or ground.is_near(point) }
}
