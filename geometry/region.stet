// The part of the plane in which points are drawn or were observed.

import math { pi }
import random { Rng }
import ../problem { Problem, check_finite, check_positive }
import ./border { Border, RoundBorder, StraightBorder }
import ./enclosure { place_among, sides_of }
import ./point { Bounds, Point, Slack, check_bounds, check_point, random_in_bounds, random_in_disc }
import ./polygon { Edge, Polygon }
import ./trapezoid { Trapezoid }

type Shape = rectangle | disc(Disc) | polygon(Polygon)
type Disc { center: Point, radius: F64 }

// A region includes its border.
pub type Region { pub readonly bounds: Bounds, pub readonly area: F64, shape: Shape }

pub fn Region.rectangle(left: F64, bottom: F64, right: F64, top: F64) -> Region fails Problem {
  claim if succeeds {
    every point: Point {
      result.contains(point) == (left <= point.x <= right and bottom <= point.y <= top)
    }
  }

  check_finite("left", left)
  check_finite("bottom", bottom)
  check_finite("right", right)
  check_finite("top", top)
  bounds = Bounds { left, bottom, right, top }
  check_bounds(bounds)
  Region { bounds, area: bounds.area(), shape: :rectangle }
}

pub fn Region.disc(center: Point, radius: F64) -> Region fails Problem {
  claim if succeeds {
    every point: Point {
      result.contains(point)
        == (point.distance_to(center) <= radius
          and center.x - radius <= point.x <= center.x + radius
          and center.y - radius <= point.y <= center.y + radius)
    }
  }

  check_point("center", center)
  check_positive("radius", radius)
  middle = Bounds { left: center.x, bottom: center.y, right: center.x, top: center.y }
  bounds = middle.widened(radius)
  check_bounds(bounds)
  Region { bounds, area: pi * radius * radius, shape: :disc(Disc { center, radius }) }
}

// The corners of the outline and of each hole may go around in either direction. Edges may touch,
// but not cross.
pub fn Region.polygon(outline: [Point], holes: [List<Point>] = []) -> Region fails Problem {
  claim if succeeds {
    every point: Point {
      result.contains(point)
        == (result.bounds.contains(point)
          and place_among(sides_of([outline]), point) != :outside
          and place_among(sides_of(holes), point) != :inside)
    }
  }

  // No hole, however it's drawn, adds a point that the outline alone wouldn't have.
  claim if succeeds {
    every point: Point {
      if result.contains(point) { place_among(sides_of([outline]), point) != :outside }
    }
  }

  polygon = Polygon.new(outline, holes)
  Region { bounds: polygon.bounds, area: polygon.area, shape: :polygon(polygon) }
}

pub fn Region.contains(self, point: Point) -> Bool {
  if not @bounds.contains(point) { return false }
  match @shape {
    :rectangle => true
    :disc(disc) => point.distance_to(disc.center) <= disc.radius
    :polygon(polygon) => polygon.contains(point)
  }
}

// Returns a point that's equally likely to be anywhere in the region.
pub fn Region.random_point(self, edit rng: Rng) -> Point {
  claim @contains(result)

  loop {
    point = match @shape {
      :rectangle => random_in_bounds(@bounds, edit rng)
      :disc(disc) => random_in_disc(disc.center, disc.radius, edit rng)
      :polygon(polygon) => polygon.random_point(edit rng)
    }

    // Once in a long while, rounding puts a point just over the border.
    if @contains(point) { return point }
  }
}

// Returns pieces that cover the region's part of a box, or none if that part has no area. They fit
// it up to rounding, unless the region is a disc, which fills at least half of its piece. So a
// random point of a piece is likely to be in the region.
pub fn pieces_in(region: Region, box: Bounds) -> List<Trapezoid> {
  slack = Slack.new(region.bounds)
  shared = region.bounds.overlap(box)
  if shared.width() <= 0.0 or shared.height() <= 0.0 { return [] }
  var pieces: List<Trapezoid> = match region.shape {
    :rectangle => [Trapezoid.of(shared)]
    :disc(disc) => [Trapezoid.of(disc.bounds_within(shared, slack) else return [])]
    :polygon(polygon) => polygon.clip(shared)
  }

  // A box that only touches the region can be left with a sliver, in which no point may be found.
  pieces.retain(piece => not slack.is_sliver(piece.area(), piece.bounds()))
  pieces
}

// Returns the bounds of the disc's part of a box, or none if it does no more than touch the box.
fn Disc.bounds_within(self, box: Bounds, slack: Slack) -> Bounds? {
  Point { x, y } = @center
  gap_across = (x.clamp(box.left, box.right) - x).abs()
  gap_up = (y.clamp(box.bottom, box.top) - y).abs()
  if @radius - gap_across.hypot(gap_up) <= slack.across + slack.up { return none }
  (across, up) = (@half_chord(gap_up), @half_chord(gap_across))
  box.overlap(Bounds { left: x - across, bottom: y - up, right: x + across, top: y + up })
}

fn Disc.half_chord(self, offset: F64) -> F64 {
  (@radius - offset).sqrt() * (@radius + offset).sqrt()
}

// Returns the border as it's seen from a point of the region, as far as `reach`.
pub fn border_near(region: Region, center: Point, reach: F64) -> Border {
  match region.shape {
    :rectangle => :straight(StraightBorder.new(edges_of(region.bounds), center, reach))
    :disc(disc) =>
      :round(RoundBorder { offset: center.distance_to(disc.center), radius: disc.radius })
    :polygon(polygon) => :straight(StraightBorder.new(polygon.edges, center, reach))
  }
}

fn edges_of(bounds: Bounds) -> [Edge; 4] {
  a = Point { x: bounds.left, y: bounds.bottom }
  b = Point { x: bounds.right, y: bounds.bottom }
  c = Point { x: bounds.right, y: bounds.top }
  d = Point { x: bounds.left, y: bounds.top }
  [
    Edge { from: a, to: b },
    Edge { from: b, to: c },
    Edge { from: c, to: d },
    Edge { from: d, to: a },
  ]
}
