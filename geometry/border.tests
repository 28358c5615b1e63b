import random
import ../tests/samples { at, park, plot, pond, regions, ring, square }
import ./region { Region, border_near }

fn share(region: Region, center: Point, radius: F64) -> F64 {
  border_near(region, center, radius).share_inside(radius)
}

expect share(plot(), at(5.0, 5.0), 5.0) == 1.0
expect share(plot(), at(0.0, 0.0), 0.0) == 1.0
expect share(plot(), at(0.0, 5.0), 1.0).is_near(0.5, 1e-12)
expect share(plot(), at(10.0, 10.0), 1.0).is_near(0.25, 1e-12)
expect share(plot(), at(1.0, 5.0), 2.0).is_near(2.0 / 3.0, 1e-12)
expect share(pond(), at(5.0, 5.0), 5.0) == 1.0
expect share(pond(), at(5.0, 5.0), 6.0) == 0.0
expect share(pond(), at(0.0, 5.0), 5.0).is_near(1.0 / 3.0, 1e-12)

fn share_by_walking(region: Region, center: Point, radius: F64) -> F64 {
  var inside = 0
  for step in 0..4000 {
    angle = tau * (F64(step) + 0.5) / 4000.0
    point = at(center.x + radius * angle.cos(), center.y + radius * angle.sin())
    inside += Int(region.contains(point))
  }

  F64(inside) / 4000.0
}

test "it agrees with walking around the circle" {
  var rng = random.new(1)
  region = regions()[each(0..3)]
  for _ in 0..200 {
    (center, radius) = (region.random_point(edit rng), 12.0 * rng.float())
    expect share(region, center, radius).is_near(share_by_walking(region, center, radius), 0.002)
  }
}

test "it's right at corners, and on slanted edges where rounding picks the side" {
  corners = [at(10.0, 7.0), at(6.0, 5.0), at(2.0, 2.0), at(6.0, 5.0 - 1e-15)]
  on_edges = List.filled_by(30, i => at(2.0 + F64(i) / 10.0, 2.0 + F64(i) / 30.0))
  radius = each(0.1, 2.5, 7.0)
  for center in corners + on_edges {
    expect share(park(), center, radius).is_near(share_by_walking(park(), center, radius), 0.002)
  }
}

test "it agrees with walking around the circle in an oblong away from the origin" {
  var rng = random.new(2)
  region = Region.rectangle(-20.0, 7.0, -8.0, 11.0)
  for _ in 0..100 {
    (center, radius) = (region.random_point(edit rng), 8.0 * rng.float())
    expect share(region, center, radius).is_near(share_by_walking(region, center, radius), 0.002)
  }
}

// On a lattice, a point is often on the border, or just as near to two edges.
test "a point and its mirror images get the same share, to the last digit" {
  diamond = ring([(5, 3), (7, 5), (5, 7), (3, 5)])
  region = each(plot(), Region.polygon(square(0, 10), [diamond]))
  lattice = List.filled_by(41 * 41, i => at(F64(i % 41) / 4.0, F64(i / 41) / 4.0))
  for center in lattice.filter(point => region.contains(point)) {
    for radius in [0.5, 1.7, 3.0, 4.1] {
      own = share(region, center, radius)
      expect share(region, at(10.0 - center.x, center.y), radius) == own
      expect share(region, at(center.y, center.x), radius) == own
    }
  }
}
