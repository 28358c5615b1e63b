// Polygons with holes. Each is cut into trapezoids by a level line through every corner, which
// gives its area, makes it quick to draw a point in it, and shows whether its edges cross.

import random { Rng }
import ../problem { Problem }
import ./enclosure { Enclosure, sides_of, x_at }
import ./point { Bounds, Point, Slack, check_bounds, check_point }
import ./trapezoid { Flank, Trapezoid }

// The inside of the polygon is on an edge's left.
pub data Edge { from: Point, to: Point }

// Going to the right across a strip, `depth_change` is 1 at an edge that leads in, and else -1.
// `play` is how far to the left or right rounding may have moved the edge.
type Crossing { flank: Flank, depth_change: Int, play: F64 }

pub type Polygon {
  pub readonly bounds: Bounds,
  pub readonly area: F64,
  pub readonly edges: List<Edge>,
  pub readonly outline: Enclosure,
  pub readonly holes: Enclosure,
  pieces: List<Trapezoid>,   // These go from the lowest strip to the highest.
  running_areas: List<F64>,  // For each piece, the area of it and all those before it.
}

pub fn Polygon.new(outline: [Point], holes: [List<Point>]) -> Polygon fails Problem {
  claim if succeeds {
    identical(result.outline.segments, sides_of([outline]))
      and identical(result.holes.segments, sides_of(holes))
  }

  var edges = ring_edges(outline, is_hole: false)
  for hole in holes { edges.append(ring_edges(hole, is_hole: true)) }
  bounds = bounds_of(edges)
  check_bounds(bounds)

  slack = Slack.new(bounds)
  pieces = cut_into_trapezoids(edges, slack)
  var area = 0.0, running_areas = List<F64>()
  for piece in pieces {
    area += piece.area()
    running_areas.push(area)
  }

  if slack.is_sliver(area, bounds) { fail :no_area }
  check_rings_alone(outline, holes, slack)
  whole = Enclosure.new([copy outline])
  check_holes_within(whole, holes, slack)
  Polygon {
    bounds,
    area,
    edges,
    outline: whole,
    holes: Enclosure.new(holes),
    pieces,
    running_areas,
  }
}

pub fn Polygon.contains(self, point: Point) -> Bool {
  @outline.locate(point) != :outside and @holes.locate(point) != :inside
}

// Returns a point that's equally likely to be anywhere inside. Rounding may leave it just outside.
pub fn Polygon.random_point(self, edit rng: Rng) -> Point {
  target = @area * rng.float()
  @pieces[@running_areas.partition_point(area => area < target)].random_point(edit rng)
}

// Returns the part of the polygon that's within a box.
pub fn Polygon.clip(self, box: Bounds) -> List<Trapezoid> {
  first = @pieces.partition_point(piece => piece.top <= box.bottom)
  var clipped = List<Trapezoid>()
  for piece in @pieces[first..] {
    if piece.bottom >= box.top { break }
    piece.clip_into(edit clipped, box)
  }

  // A piece may overhang a nearly level edge by its play, and the box may have only that part.
  clipped.retain(piece => @contains(piece.middle()))
  clipped
}

// Returns a ring's edges, counterclockwise for an outline and clockwise for a hole.
fn ring_edges(corners: [Point], is_hole: Bool) -> List<Edge> fails Problem {
  if corners.size < 3 { fail :too_few_corners }
  for corner in corners { check_point("a corner's coordinate", corner) }

  origin = corners[0]
  var edges = List<Edge>(), twice_area = 0.0
  for i, from in corners {
    to = corners[(i + 1) % corners.size]
    if from != to { edges.push(Edge { from, to }) }
    twice_area += (from.x - origin.x) * (to.y - origin.y) - (from.y - origin.y) * (to.x - origin.x)
  }

  if edges.is_empty() { fail :no_area }
  is_clockwise = twice_area < 0.0
  if is_clockwise == is_hole { return edges }
  edges.map(edge => Edge { from: edge.to, to: edge.from })
}

// When the rings are cut together, one that crosses itself can be made up for by another.
fn check_rings_alone(outline: [Point], holes: [List<Point>], slack: Slack) fails Problem {
  if holes.is_empty() { return }
  _ = cut_into_trapezoids(ring_edges(outline, is_hole: false), slack)
  for hole in holes {
    _ = cut_into_trapezoids(ring_edges(hole, is_hole: false), slack)
  }
}

// Cutting doesn't notice a part of a hole that has no width. With a corner beyond the outline, such
// a part would stretch the bounds.
fn check_holes_within(outline: Enclosure, holes: [List<Point>], slack: Slack) fails Problem {
  // A corner that touches the outline may have been rounded to just beyond it.
  Slack { across, up } = slack
  nudges = [(0.0, 0.0), (-across, 0.0), (across, 0.0), (0.0, -up), (0.0, up)]
  for corner in holes.flatten() {
    if nudges.all(
      ((x, y)) => outline.locate(Point { x: corner.x + x, y: corner.y + y }) == :outside
    ) {
      fail :tangled_polygon
    }
  }
}

fn bounds_of(edges: [Edge]) -> Bounds {
  far = F64.infinity()
  var bounds = Bounds { left: far, bottom: far, right: -far, top: -far }
  for edge in edges {
    bounds.left = min(bounds.left, edge.from.x)
    bounds.bottom = min(bounds.bottom, edge.from.y)
    bounds.right = max(bounds.right, edge.from.x)
    bounds.top = max(bounds.top, edge.from.y)
  }

  bounds
}

fn cut_into_trapezoids(edges: [Edge], slack: Slack) -> List<Trapezoid> fails Problem {
  var levels = edges.map(edge => edge.from.y)
  levels.sort_by(y => y)
  levels.dedup()

  // Strip k lies between levels k and k + 1.
  var strips = List.filled(levels.size, List<Crossing>())
  for edge in edges {
    goes_down = edge.to.y < edge.from.y
    (low, high) = if goes_down { (edge.to, edge.from) } else { (edge.from, edge.to) }

    // Moving a nearly level edge up a little moves it a long way across.
    play = slack.across + slack.up * (high.x - low.x).abs() / (high.y - low.y)
    for k in levels.partition_point(y => y < low.y)..levels.partition_point(y => y < high.y) {
      flank = Flank { bottom_x: x_at(low, high, levels[k]), top_x: x_at(low, high, levels[k + 1]) }
      strips[k].push(Crossing { flank, depth_change: if goes_down { 1 } else { -1 }, play })
    }
  }

  var pieces = List<Trapezoid>()
  for k in 0..levels.size - 1 {
    strips[k].sort_by(crossing => crossing.flank.bottom_x + crossing.flank.top_x)
    pieces.append(cut_strip(strips[k], levels[k], levels[k + 1], slack))
  }

  pieces
}

// Returns the parts of a strip that are inside, given its crossings from left to right.
fn cut_strip(crossings: [Crossing], bottom: F64, top: F64, slack: Slack) -> List<Trapezoid>
    fails Problem {
  var pieces = List<Trapezoid>(), depth = 0
  for i in 1..crossings.size {
    depth += crossings[i - 1].depth_change
    (a, b) = (crossings[i - 1].flank, crossings[i].flank)
    gaps = (b.bottom_x - a.bottom_x, b.top_x - a.top_x)

    play = max(crossings[i - 1].play, crossings[i].play)

    // Edges that only touch may be in either order, and leave a sliver of any depth between them.
    is_sliver = top - bottom <= slack.up or (gaps.0.abs() <= play and gaps.1.abs() <= play)
    if not is_sliver and (min(gaps.0, gaps.1) < -play or depth is not (0 | 1)) {
      fail :tangled_polygon
    }

    if depth != 1 { continue }
    pieces.push(Trapezoid {
      bottom,
      top,
      left: Flank { bottom_x: min(a.bottom_x, b.bottom_x), top_x: min(a.top_x, b.top_x) },
      right: Flank { bottom_x: max(a.bottom_x, b.bottom_x), top_x: max(a.top_x, b.top_x) },
    })
  }

  pieces
}
