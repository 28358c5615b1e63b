// Drawing and measuring in odd regions. The tests of regions alone are in geometry/.

import pointpatterns { Point, Region }
import random
import ./samples { at, horseshoe, ring }

fn check_usable(region: Region, seed: Int) {
  points = pointpatterns.draw_exactly(region, 6, seed)
  values =
    pointpatterns.ripley_k(region, points, [0.0, region.bounds.width() + region.bounds.height()])
  expect 0.0 <= values[0] <= values[1] and values[1] >= 0.99 * region.area
}

test "any region that's accepted can be drawn in and measured" (
  a: Point,
  b: Point,
  c: Point,
  seed: Int,
) {
  region = match each(0..3) {
    0 => Region.rectangle(min(a.x, b.x), min(a.y, b.y), max(a.x, b.x), max(a.y, b.y)) catch _ {
      return
    }
    1 => Region.disc(a, b.x.abs()) catch _ { return }
    else => Region.polygon([a, b, c]) catch _ { return }
  }

  check_usable(region, seed)
}

// On so small a lattice, edges often touch, overlap and double back.
test "any lattice polygon that's accepted has the area that its corners give" (seed: Int) {
  var rng = random.new(seed)
  count = rng.between(3, 7)
  corners = List.filled_by(count, _ => at(F64(rng.below(4)), F64(rng.below(4))))
  region = Region.polygon(corners) catch _ { return }
  var twice_area = 0.0
  for i, a in corners {
    b = corners[(i + 1) % count]
    twice_area += a.x * b.y - a.y * b.x
  }

  expect region.area.is_near(twice_area.abs() / 2.0, 1e-12)
  check_usable(region, seed)
}

test "a flat hole that spans a bay doesn't bring the bay into the region" {
  region = Region.polygon(horseshoe(), [ring([(1, 6), (9, 6), (2, 6)])])
  expect pointpatterns.ripley_k(region, [at(2.0, 6.0), at(5.0, 6.0)], [4.0]) fails :point_outside(1)
}
