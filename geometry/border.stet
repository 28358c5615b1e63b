// A region's border as it's seen from one point inside. It says how much of a circle around that
// point is in the region, which is what corrects a count of neighbors for those beyond the border.

import math { pi, tau }
import ./point { Point }
import ./polygon { Edge }

pub type Border = round(RoundBorder) | straight(StraightBorder)

// The point is `offset` from the center of a disc.
pub data RoundBorder { offset: F64, radius: F64 }

pub type StraightBorder {
  inside_angle: F64,  // A full turn, unless the point is on the border.
  walls: List<Wall>,  // The edges within reach, nearest first.
}

// An edge, measured from the foot of the perpendicular that the point drops on its line. `offset`
// and `angle` are positive if the point is on the edge's inner side.
type Wall { offset: F64, start: F64, end: F64, nearest: F64, farthest: F64, angle: F64 }

// The result is good for circles whose radius is at most `reach`.
pub fn StraightBorder.new(edges: [Edge], center: Point, reach: F64) -> StraightBorder {
  var walls = List<Wall>()
  for edge in edges {
    if may_be_within(edge, center, reach) { walls.push(Wall.new(edge, center)) }
  }

  // Their angles are added in this order. It mustn't depend on how the edges were listed, or
  // rounding could break the tie between a pattern and its mirror image.
  walls.sort_by(wall => (wall.nearest, wall.farthest, wall.offset, wall.angle))

  // On or very near the border, rounding decides which side of an edge the point is on. Adding up
  // the angles of all the edges makes that choice cancel out in `share_inside`.
  var inside_angle = tau
  if walls.first() is some(wall)
      and wall.nearest <= 1e-9 * (center.x.abs() + center.y.abs() + wall.farthest) {
    inside_angle = math.exact_sum(edges.map(edge => Wall.new(edge, center).angle))
  }

  StraightBorder { inside_angle, walls }
}

// Returns the share of a circle's rim that's in the region. It's exactly 1 for a circle that
// doesn't cross the border, so that equal counts of neighbors tie exactly. K is about 8% slower
// if this isn't inline.
pub inline fn Border.share_inside(self, radius: F64) -> F64 {
  match self {
    :round(border) => border.share_inside(radius)
    :straight(border) => border.share_inside(radius)
  }
}

fn RoundBorder.share_inside(self, radius: F64) -> F64 {
  if radius == 0.0 or @offset + radius <= @radius { return 1.0 }

  // With a unit, the last digits of a distance from the center to the rim may be over the radius.
  if @offset == 0.0 and radius <= @radius * (1.0 + 4.0 * F64.epsilon()) { return 1.0 }

  // This is the law of cosines. It divides first, since a product of tiny lengths rounds to 0.
  cosine = ((@offset - @radius) / radius * (@offset + @radius) + radius) / (2.0 * @offset)
  cosine.clamp(-1.0, 1.0).acos() / pi
}

// A ray to the rim leaves or enters the region at each wall that it meets. So the part of a wall
// that's within the circle takes away the angle that it spans, or gives it back.
inline fn StraightBorder.share_inside(self, radius: F64) -> F64 {
  if radius <= (@walls.first()?.nearest else F64.infinity()) { return 1.0 }
  var angle = @inside_angle
  for wall in @walls {
    if wall.nearest >= radius { break }
    angle -= wall.angle_within(radius)
  }

  angle / tau
}

fn may_be_within(edge: Edge, center: Point, reach: F64) -> Bool {
  (a, b) = (edge.from, edge.to)
  min(a.x, b.x) - center.x <= reach
    and center.x - max(a.x, b.x) <= reach
    and min(a.y, b.y) - center.y <= reach
    and center.y - max(a.y, b.y) <= reach
}

fn Wall.new(edge: Edge, center: Point) -> Wall {
  (ax, ay) = (edge.from.x - center.x, edge.from.y - center.y)
  (bx, by) = (edge.to.x - center.x, edge.to.y - center.y)
  length = edge.from.distance_to(edge.to)
  (along_x, along_y) = ((edge.to.x - edge.from.x) / length, (edge.to.y - edge.from.y) / length)
  (start, end) = (ax * along_x + ay * along_y, bx * along_x + by * along_y)

  // The nearer end gives the offset with less rounding. A tie favors neither end.
  (at_start, at_end) = (ax * along_y - ay * along_x, bx * along_y - by * along_x)
  offset = if start.abs() < end.abs() {
    at_start
  } else if end.abs() < start.abs() {
    at_end
  } else {
    (at_start + at_end) / 2.0
  }

  past_foot = max(0.0, max(start, -end))
  Wall {
    offset,
    start,
    end,
    nearest: (offset * offset + past_foot * past_foot).sqrt(),
    farthest: (offset * offset + max(start * start, end * end)).sqrt(),
    angle: spanned_angle(offset, start, end),
  }
}

fn Wall.angle_within(self, radius: F64) -> F64 {
  if @farthest <= radius { return @angle }
  half_chord = (radius * radius - @offset * @offset).sqrt()
  spanned_angle(@offset, max(@start, -half_chord), min(@end, half_chord))
}

fn spanned_angle(offset: F64, start: F64, end: F64) -> F64 {
  if offset == 0.0 {
    0.0
  } else {
    (offset * (end - start)).atan2(offset * offset + start * end)
  }
}
