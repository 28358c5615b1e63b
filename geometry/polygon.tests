import math { tau }
import random
import ../tests/samples { at, horseshoe, ring, square }
import ./region { Region }

test "a polygon may be given in either direction, with or without its first corner repeated" {
  corners = ring([(0, 0), (4, 0), (4, 1), (1, 1), (1, 3), (0, 3)])
  ell = Polygon.new(each(corners, corners.reversed(), corners + [corners[0]]), [])
  expect ell.area == 6.0
  expect ell.bounds == Bounds { left: 0.0, bottom: 0.0, right: 4.0, top: 3.0 }
  expect corners.all(corner => ell.contains(corner))
  expect ell.contains(at(2.5, 1.0)) and ell.contains(at(1.0, 2.3)) and ell.contains(at(0.5, 0.5))
  expect not ell.contains(at(2.0, 2.0)) and not ell.contains(at(0.5, 3.1))
}

test "a hole is outside, and its border is inside" {
  park = Polygon.new(square(0, 10), [each(square(2, 5), square(2, 5).reversed())])
  expect park.area == 91.0
  expect not park.contains(at(3.0, 3.0))
  expect park.contains(at(2.0, 3.0)) and park.contains(at(3.0, 5.0)) and park.contains(at(6.0, 3.0))
}

test "a hole may touch the outline" {
  expect Polygon.new(square(0, 10), [square(0, 5)]).area == 75.0
  expect Polygon.new(ring([(0, 0), (9, 0), (0, 9)]), [square(2, 3), square(3, 4)]).area == 38.5
}

test "tangled polygons are refused" {
  expect Polygon.new(ring([(0, 0), (2, 2), (2, 0), (0, 2)]), []) fails :tangled_polygon
  expect Polygon.new(ring([(0, 0), (2, 2), (0, 2), (2, 0)]), []) fails :tangled_polygon
  expect Polygon.new(square(0, 4) + square(0, 4), []) fails :tangled_polygon
  expect Polygon.new(square(0, 4), [each(square(3, 6), square(5, 6))]) fails :tangled_polygon
  expect Polygon.new(square(0, 9), [square(1, 5), square(2, 6)]) fails :tangled_polygon
}

expect Polygon.new(ring([(0, 0), (1, 1)]), []) fails :too_few_corners
expect Polygon.new(ring([(1, 1), (1, 1), (1, 1)]), []) fails :no_area
expect Polygon.new([at(0.0, 0.0), at(0.1, 0.3), at(0.3, 0.9)], []) fails :no_area
expect Polygon.new(square(0, 1), [square(0, 1)]) fails :no_area
expect Polygon.new(square(0, 1) + [at(F64.nan(), 0.0)], []) fails :not_finite(_)

// Its corners come in pairs whose heights differ only by rounding.
test "a regular polygon has its area and all of its corners" {
  sides = each(3..40)
  step = tau / F64(sides)
  corners = List.filled_by(sides, i => at((step * F64(i)).cos(), (step * F64(i)).sin()))
  polygon = Polygon.new(corners, [])
  expect polygon.area.is_near(F64(sides) * step.sin() / 2.0, 1e-12)
  expect corners.all(corner => polygon.contains(corner))
}

// A point is inside if a ray from it crosses the border an odd number of times.
fn is_inside_by_ray(corners: [Point], point: Point) -> Bool {
  var is_inside = false
  for i, a in corners {
    b = corners[(i + 1) % corners.size]
    if (a.y > point.y) != (b.y > point.y)
        and point.x < a.x + (b.x - a.x) * (point.y - a.y) / (b.y - a.y) {
      is_inside = not is_inside
    }
  }

  is_inside
}

test "a jagged polygon agrees with casting a ray" (seed: Int) {
  var rng = random.new(seed), corners = List<Point>()
  sides = rng.between(3, 30)
  for i in 0..sides {
    (angle, radius) = (tau * F64(i) / F64(sides), 0.1 + rng.float())
    corners.push(at(radius * angle.cos(), radius * angle.sin()))
  }

  polygon = Polygon.new(corners, [])
  for _ in 0..50 {
    point = at(2.4 * rng.float() - 1.2, 2.4 * rng.float() - 1.2)
    expect polygon.contains(point) == is_inside_by_ray(corners, point)
  }
}

// Its corners are from `near` to `far` away. With six or more, it covers a disc of 0.8 `near`.
fn star(center: Point, near: F64, far: F64, edit rng: Rng) -> List<Point> {
  sides = rng.between(6, 12)
  turn = if rng.chance(0.5) { tau } else { -tau }
  List.filled_by(sides, i => {
    (angle, radius) = (turn * F64(i) / F64(sides), near + (far - near) * rng.float())
    at(center.x + radius * angle.cos(), center.y + radius * angle.sin())
  })
}

fn area_of(corners: [Point]) -> F64 {
  var twice_area = 0.0
  for i, a in corners {
    b = corners[(i + 1) % corners.size]
    twice_area += a.x * b.y - a.y * b.x
  }

  twice_area.abs() / 2.0
}

test "a jagged polygon is what's inside its outline and in none of its jagged holes" (seed: Int) {
  var rng = random.new(seed)
  outline = star(at(0.0, 0.0), 3.1, 5.0, edit rng)
  centers = ring([(-1, -1), (1, -1), (1, 1), (-1, 1)])
  holes = centers[..rng.between(1, 4)].map(center => star(center, 0.2, 1.0, edit rng))
  polygon = Polygon.new(outline, holes)
  expect polygon.area.is_near(area_of(outline) - math.sum_of(holes, hole => area_of(hole)), 1e-12)
  for _ in 0..50 {
    reach = if rng.chance(0.5) { 2.0 } else { 5.0 }
    point = at(reach * (2.0 * rng.float() - 1.0), reach * (2.0 * rng.float() - 1.0))
    expect polygon.contains(point)
      == (is_inside_by_ray(outline, point) and not holes.any(hole => is_inside_by_ray(hole, point)))

    drawn = polygon.random_point(edit rng)
    expect is_inside_by_ray(outline, drawn) and not holes.any(hole => is_inside_by_ray(hole, drawn))
  }
}

// For small whole numbers and halves, nothing here is rounded.
fn is_on_ring(corners: [Point], point: Point) -> Bool {
  for i, a in corners {
    b = corners[(i + 1) % corners.size]
    (ax, ay, bx, by) = (a.x - point.x, a.y - point.y, b.x - point.x, b.y - point.y)
    if ax * by == ay * bx and ax * bx + ay * by <= 0.0 { return true }
  }

  false
}

test "with whole coordinates, every lattice point of an edge is border, at any slope" (seed: Int) {
  var rng = random.new(seed)
  (x, y) = (rng.between(-9_000_000, 9_000_000) * rng.below(2), rng.between(-100, 100))
  (run, rise, steps) = (rng.between(-500, 500), rng.between(1, 500), rng.between(2, 200))
  on_edge = ring(List.filled_by(steps + 1, i => (x + i * run, y + i * rise)))
  triangle = [on_edge[0], on_edge[steps], at(F64(x + each(-50, 50)), F64(y))]
  alone = Polygon.new(triangle, [])
  around = Polygon.new(square(-10_000_000, 10_000_000), [triangle])
  for point in on_edge { expect alone.contains(point) and around.contains(point) }
}

// Here rays pass through corners and along edges, and holes touch each other and the outline.
test "a lattice polygon has its whole border, and else just what's in the outline and in no hole" {
  var rng = random.new(1), accepted = 0
  outline = each(square(0, 4), ring([(0, 0), (4, 0), (4, 4), (2, 2), (0, 4)]))
  for _ in 0..2000 {
    holes = List.filled_by(rng.between(1, 2), _ => {
      bottom = rng.below(3)
      List.filled_by(rng.between(3, 4), _ => at(F64(rng.below(5)), F64(bottom + rng.below(3))))
    })

    if holes.any(hole => hole.all(corner => corner == hole[0])) {
      expect Polygon.new(outline, holes) fails :no_area
      continue
    }

    polygon = Polygon.new(outline, holes) catch :tangled_polygon { continue }
    accepted += 1
    for spot in 0..121 {
      point = at(F64(spot % 11 - 1) / 2.0, F64(spot / 11 - 1) / 2.0)
      is_in_outline = is_on_ring(outline, point) or is_inside_by_ray(outline, point)
      is_on_hole = holes.any(hole => is_on_ring(hole, point))
      is_in_hole = holes.any(hole => is_inside_by_ray(hole, point))
      expect polygon.contains(point) == (is_in_outline and (is_on_hole or not is_in_hole))
    }
  }

  expect accepted > 300
}

// Most of these are tangled, and their rings cross at each other's corners, where it's hard to see.
test "whatever rings are accepted, points are drawn in the outline and in no hole" {
  var rng = random.new(1), accepted = 0
  (outline, given): (List<Point>, List<List<Point>>) = each(
    (ring([(0, 0), (4, 0), (4, 4), (2, 2), (0, 4)]), []),
    (square(0, 4), [ring([(0, 4), (4, 4), (4, 3), (0, 3)])]),
    (square(0, 4) + ring([(0, 0), (1, 0), (0, 1)]), []),
  )

  for _ in 0..20_000 {
    corners = rng.between(3, 5)
    holes = given + [List.filled_by(corners, _ => at(F64(rng.below(5)), F64(rng.below(5))))]
    polygon = Polygon.new(outline, holes) catch :tangled_polygon | :no_area { continue }
    accepted += 1
    for _ in 0..40 {
      drawn = polygon.random_point(edit rng)
      expect is_inside_by_ray(outline, drawn)
      expect not holes.any(hole => is_inside_by_ray(hole, drawn))
    }
  }

  // The last outline goes around one corner twice, so no hole can make it right.
  if outline.size > 5 { expect accepted == 0 } else { expect accepted > 1000 }
}

test "an edge that a hole shares with the outline is border, whether it's upright or level" {
  ell = Polygon.new(square(0, 10), [square(0, 5)])
  expect ell.contains(each(at(0.0, 2.0), at(2.0, 0.0)))
}

test "a flat hole, or a hole's spike, can't add points beyond the outline" {
  slanted = ring([(10, 10), (12, 20), (11, 15)])
  level = ring([(10, 2), (12, 2), (11, 2)])
  spiked = ring([(1, 1), (3, 1), (2, 2), (2, 9), (2, 2)])
  expect Polygon.new(square(0, 4), [each(slanted, level, spiked)]) fails :tangled_polygon
  expect Polygon.new(square(0, 30), [slanted, level]).area.is_near(900.0, 1e-12)
}

test "a hole's corner may be rounded to just beyond the outline" {
  triangle = ring([(0, 0), (3, 0), (0, 3)])
  x = 1.0 + F64(each(0..30)) / 30.0
  tip = each(at(x, 3.0 - x + 4e-16), at(x, -1e-16))
  expect Polygon.new(triangle, [[at(0.5, 0.5), tip, at(0.5, 1.0)]]) succeeds
}

// Returns the area, or none if the rings are refused.
fn accepted_area(outline: [Point], holes: [List<Point>]) -> F64? {
  polygon = Polygon.new(outline, holes) catch :tangled_polygon | :no_area { return none }
  polygon.area
}

// On the lattice nothing is rounded, and holes often touch the outline and each other.
test "turning and moving a polygon changes neither whether it's accepted nor its area" (seed: Int) {
  var rng = random.new(seed)
  tilt = [0.0, 1e-15, 1e-12, 1e-9, 1e-3, 1.0][rng.below(6)] * rng.float()
  angle = tau / 4.0 * F64(rng.below(4)) + tilt
  origin = at([0.0, 100.0, 5e5][rng.below(3)], [0.0, 100.0, 6e6][rng.below(3)])
  outline = each(
    square(0, 4),
    ring([(0, 0), (4, 0), (4, 4), (2, 2), (0, 4)]),
    ring([(0, 0), (1, 0), (4, 0)]),
  )

  for _ in 0..50 {
    triangles = List.filled_by(rng.below(3), _ => {
      List.filled_by(3, _ => at(F64(rng.below(5)), F64(rng.below(5))))
    })

    holes = triangles.filter(triangle => area_of(triangle) > 0.0)
    moved =
      accepted_area(turned(outline, angle, origin), holes.map(hole => turned(hole, angle, origin)))

    if accepted_area(outline, holes) is some(area) {
      expect moved is some(moved_area) and moved_area.is_near(area, 1e-7)
    } else {
      expect moved is none
    }
  }
}

fn turned(corners: [Point], angle: F64, origin: Point) -> List<Point> {
  (cos, sin) = (angle.cos(), angle.sin())
  corners.map(p => at(origin.x + (p.x * cos - p.y * sin), origin.y + (p.x * sin + p.y * cos)))
}

test "a hole whose edges cross is refused, even if one of its loops lies in a bay" {
  bow_tie = ring([(3, 5), (7, 5), (2, 0), (8, 0)])
  expect Region.polygon(horseshoe(), [bow_tie]) fails :tangled_polygon
}

test "a hole may touch a gently sloping border, in map coordinates too" {
  (x, y) = each((0.0, 0.0), (500_000.0, 6_000_000.0))
  field = ring([(0, 0), (100, 0), (100, 101), (0, 100)]).map(p => at(x + p.x, y + p.y))
  for i in 1..100 {
    tip = at(x + F64(i), y + 100.0 + F64(i) / 100.0)
    expect Region.polygon(field, [[tip, at(x + 40.0, y + 50.0), at(x + 60.0, y + 50.0)]]) succeeds
  }
}
