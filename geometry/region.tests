import math
import random
import ../tests/samples { at, park, plot, pond, regions, ring, square }

test "a rectangle includes its border and nothing beyond it" {
  plot = Region.rectangle(1.0, 2.0, 4.0, 4.0)
  expect plot.area == 6.0
  expect plot.contains(each(at(1.0, 2.0), at(4.0, 4.0), at(2.0, 3.0)))
  expect not plot.contains(each(at(0.99, 3.0), at(4.01, 3.0), at(2.0, 1.99), at(2.0, 4.01)))
  expect not plot.contains(at(F64.nan(), 3.0))
}

test "a disc includes its border and not the corners of its box" {
  pond = Region.disc(at(1.0, 1.0), 5.0)
  expect pond.area == 25.0 * pi
  expect pond.contains(at(4.0, 5.0)) and pond.contains(at(-4.0, 1.0))
  expect not pond.contains(at(4.0, 5.01))
}

test "a polygon leaves out its holes" {
  park = Region.polygon(square(0, 10), holes: [square(2, 5)])
  expect park.area == 91.0
  expect park.contains(at(1.0, 1.0)) and not park.contains(at(3.0, 3.0))
}

expect Region.rectangle(0.0, 0.0, 0.0, 1.0) fails :no_area
expect Region.rectangle(1.0, 1.0, 0.0, 0.0) fails :no_area
expect Region.rectangle(0.0, 0.0, 1e-200, 1e-200) fails :no_area
expect Region.rectangle(0.0, 0.0, 1e200, 1.0) fails :region_too_large
expect Region.rectangle(0.0, 0.0, 1.0, F64.nan()) fails :not_finite("top")
expect Region.disc(at(0.0, 0.0), 0.0) fails :not_positive("radius")
expect Region.disc(at(F64.infinity(), 0.0), 1.0) fails :not_finite("center")
expect Region.disc(at(1e30, 0.0), 1.0) fails :no_area

fn box_of(left: F64, bottom: F64, right: F64, top: F64) -> Bounds {
  Bounds { left, bottom, right, top }
}

fn holds(piece: Trapezoid, point: Point) -> Bool {
  share = (point.y - piece.bottom) / (piece.top - piece.bottom)
  left = piece.left.bottom_x + share * (piece.left.top_x - piece.left.bottom_x)
  right = piece.right.bottom_x + share * (piece.right.top_x - piece.right.bottom_x)
  0.0 <= share < 1.0 and left <= point.x < right
}

test "a box's pieces hold each point that it shares with the region, once" (seed: Int) {
  var rng = random.new(seed)
  around = plot().bounds.widened(1.0)
  (a, b) = (random_in_bounds(around, edit rng), random_in_bounds(around, edit rng))
  box = box_of(min(a.x, b.x), min(a.y, b.y), max(a.x, b.x), max(a.y, b.y))
  region = regions()[rng.below(3)]
  pieces = pieces_in(region, box)
  for _ in 0..200 {
    point = random_in_bounds(box.widened(0.5), edit rng)
    holders = pieces.count(piece => holds(piece, point))
    is_shared = region.contains(point) and box.contains(point)
    if region.shape is :disc(_) and box.contains(point) and not is_shared { continue }
    expect holders == Int(is_shared)
  }
}

test "a disc fills at least half of its piece, however little of the box it reaches" (seed: Int) {
  var rng = random.new(seed)
  angle = math.tau * rng.float()
  near = 5.0 - F64(10).powi(-rng.below(12))
  corner = at(5.0 + near * angle.cos(), 5.0 + near * angle.sin())
  far = at(corner.x + 9.0 * angle.cos().sign(), corner.y + 9.0 * angle.sin().sign())
  box = box_of(
    min(corner.x, far.x),
    min(corner.y, far.y),
    max(corner.x, far.x),
    max(corner.y, far.y),
  )
  [piece] = pieces_in(pond(), box) else panic("a disc has one piece")
  drawn = List.filled_by(1000, _ => piece.random_point(edit rng))
  expect drawn.count(point => pond().contains(point)) > 400
}

test "a polygon's pieces add up to its area, and each has points that are inside" (seed: Int) {
  check_lattice_polygon(seed)
}

test "a piece that rounding put beside a nearly level edge is only kept if some of it is inside" {
  check_lattice_polygon(each(1095216399367, 4676))
}

// The lines of these boxes pass through corners and along edges, and at a tilt they nearly do.
fn check_lattice_polygon(seed: Int) {
  var rng = random.new(seed)
  tilt = [0.0, 1e-15, 1e-14, 1e-12, 1e-9, 1.0][rng.below(6)] * rng.float()
  (origin, step) = ([0.0, 100.0, 6e6][rng.below(3)], [1.0, 0.1][rng.below(2)])
  lattice = List.filled_by(rng.between(3, 6), _ => at(F64(rng.below(7)), F64(rng.below(7))))
  corners = lattice.map(p => at(origin + step * p.x, origin + step * (p.y + tilt * (p.x - 2.7))))
  region = Region.polygon(corners) catch :tangled_polygon | :no_area { return }
  lines = List.filled_by(15, i => origin + step * F64(i - 4))
  var area = 0.0
  for cell in 0..14 * 14 {
    box = box_of(lines[cell % 14], lines[cell / 14], lines[cell % 14 + 1], lines[cell / 14 + 1])
    for piece in pieces_in(region, box) {
      area += piece.area()

      // An edge may cut off up to three quarters of a tiny piece whose middle is inside.
      drawn = List.filled_by(100, _ => piece.random_point(edit rng))
      least = if piece.area() < 1e-12 * (1.0 + origin) { 15 } else { 75 }
      expect drawn.count(point => region.contains(point) and box.contains(point)) >= least
    }
  }

  expect area.is_near(region.area, 1e-12 * (1.0 + origin))
}

test "a box that only touches the region has no pieces" {
  expect pieces_in(plot(), box_of(10.0, 0.0, 20.0, 10.0)) == []
  expect pieces_in(pond(), each(box_of(0.0, 0.0, 2.0, 1.0), box_of(0.0, 0.0, 1.0, 1.0))) == []
  expect pieces_in(Region.disc(at(0.5, 0.5), 0.5), box_of(0.1, 0.0, 0.2, 0.1)) == []
  expect pieces_in(park(), box_of(8.0, 7.0, 10.0, 10.0)) == []
  expect pieces_in(Region.polygon(square(0, 9), [square(3, 6)]), box_of(3.0, 3.0, 6.0, 6.0)) == []

  wedge = Region.polygon([at(0.0, 0.0), at(3.0, 0.0), at(3.0, 0.7), at(2.1, 2.1)])
  for i in 1..20 {
    x = F64(i) / 10.0
    expect pieces_in(wedge, box_of(x - 0.1, x, x, x + 0.1)) == []
  }
}

test "a box in the middle of a polygon is one piece, however many corners are level with it" {
  coast = ring(List.filled_by(11, i => (9 + i % 2, i))) + ring([(0, 10), (0, 0)])
  box = box_of(2.0, 1.5, 5.0, 8.5)
  expect pieces_in(Region.polygon(coast), box) == [Trapezoid.of(box)]
}
