// Drawing independent points, by their density or by their count.

import pointpatterns { DensityMap, Point, Region }
import random
import ./samples {
  Lattice, any_region, are_multiples, at, averages, count_at, field, halves, left_half, map_by,
  map_or_none, recorded, regions,
}

test "independent points have the density that was asked for" {
  region = regions()[each(0..3)]
  counts = List.filled_by(300, seed => F64(pointpatterns.draw_independent(region, 0.5, seed).size))
  expect averages(counts, 0.5 * region.area)
}

test "a fixed count of points falls in proportion to the weight, however the weights are scaled" {
  scale = each(1.0, 5e-324, 4e307)
  points = pointpatterns.draw_exactly_on_map(field(), 100_000, 1, halves(scale, 4.0 * scale))
  expect points.size == 100_000 and (points.count(point => point.x >= 50.0) - 80_000).abs() <= 600
}

test "a map multiplies the density of independent points" {
  map = halves(1.0, 4.0)
  patterns = List.filled_by(300, seed => pointpatterns.draw_independent(field(), 0.01, seed, map))
  expect averages(patterns.map(points => F64(points.size)), 250.0)
  expect averages(patterns.map(points => F64(points.count(point => point.x < 50.0))), 50.0)
  expect pointpatterns.draw_independent(field(), 1.0, 1, halves(1.0, 1e300)) fails :too_many_points
}

test "weights beyond the region make no difference, however great" {
  expect pointpatterns.draw_independent(left_half(), 0.01, 1, halves(2.0, 1e308))
    == pointpatterns.draw_independent(left_half(), 0.01, 1, halves(2.0, 0.0))
}

test "a speck of the region that has all of the weight is drawn in at once" {
  map = map_by(10, (column, row) => F64(Int(column == 1 and row == 0)))
  disc = Region.disc(at(35.0, 30.0), 25.0 + 1e-9)
  triangle = Region.polygon([at(20.0 - 1e-9, 10.0 - 1e-9), at(90.0, 30.0), at(40.0, 90.0)])
  points = pointpatterns.draw_exactly_on_map(each(disc, triangle), 100, 1, map)
  expect points.all(point => point.distance_to(at(20.0, 10.0)) < 1e-8 and point.x < 20.0)
}

test "independent points with a unit keep their density" {
  patterns =
    List.filled_by(300, seed => pointpatterns.draw_independent(field(), 0.01, seed, unit: 0.5))
  expect averages(patterns.map(points => F64(points.size)), 100.0)
  expect patterns.all(points => are_multiples(points, 0.5))
}

test "independent points are left out if rounding takes them off the region or onto weight 0" {
  (region, map, unit) = (regions()[each(0..3)], map_or_none(), each(1.0, 0.1))
  expect pointpatterns.draw_independent(region, 20.0, 1, map, unit)
    == recorded(pointpatterns.draw_independent(region, 20.0, 1, map), region, map, unit)
}

test "a side that's at a multiple of a decimal keeps its points" {
  points = pointpatterns.draw_independent(Region.rectangle(-0.7, 0.0, 0.3, 1.0), 1e3, 1, unit: 0.1)
  expect points.any(point => point.x == -0.7) and points.any(point => point.x == 0.3)
}

test "a fixed count goes to the nearest multiples, so those on the border get half as many" {
  points = pointpatterns.draw_exactly_to_unit(field(), 100_000, 1, 10.0)
  multiples = List.filled_by(11, i => 10.0 * F64(i))
  expect points.size == 100_000
  expect points.all(point => multiples.has(point.x) and multiples.has(point.y))
  expect count_at(points, 50.0).is_near(10_000.0, 500.0)
  expect count_at(points, 0.0).is_near(5000.0, 400.0)
}

test "on a map, a multiple gets the weight of the ground that's nearest to it" {
  points = pointpatterns.draw_exactly_to_unit(field(), 100_000, 1, 10.0, halves(1.0, 4.0))
  for (x, expected) in [(40.0, 4000.0), (50.0, 10_000.0), (60.0, 16_000.0)] {
    expect count_at(points, x).is_near(expected, 600.0)
  }
}

// Whether two samples could come from the same distribution, going by the count at each place.
fn agree(ours: [Point], plain: [Point]) -> Bool {
  var counts = Map<(u64, u64), [Int; 2]>()
  for sample, points in [ours, plain] {
    for p in points {
      counts.get_or_insert((p.x.bits(), p.y.bits()), [0, 0])[sample] += 1
    }
  }

  ours.size == plain.size
    and counts.all((_, n) => F64(n[0] - n[1]).abs() <= 4.0 * F64(n[0] + n[1]).sqrt())
}

test "a fixed count falls as points do that are rounded by hand" {
  (region, map) = (regions()[each(0..3)], map_or_none())
  plain = recorded(pointpatterns.draw_independent(region, 500.0, 1, map), region, map, 1.0)
  expect agree(pointpatterns.draw_exactly_to_unit(region, plain.size, 2, 1.0, map), plain)
}

test "weight that's all rounded onto weight 0 makes no difference, however great" {
  // These cells are at the multiple (50, 50), and just to its left.
  var rows = List.filled_by(50, row => List.filled_by(50, column => F64(1 + (row + column) % 7)))
  (rows[25][25], rows[25][24]) = (0.0, 0.0)
  light = DensityMap.new(field().bounds, rows)
  rows[25][24] = 1e300
  heavy = DensityMap.new(field().bounds, rows)
  expect agree(
    pointpatterns.draw_exactly_to_unit(field(), 50_000, 1, 10.0, heavy),
    pointpatterns.draw_exactly_to_unit(field(), 50_000, 2, 10.0, light),
  )
}

test "a strip that holds only two multiples gives each its share" {
  // It passes (0, 0) where it's a third as thick as at (1000, 1).
  strip =
    Region.polygon([at(-1.0, -0.0011), at(1001.0, 1.0007), at(1001.0, 1.0013), at(-1.0, -0.0009)])
  points = pointpatterns.draw_exactly_to_unit(strip, 10_000, 1, 1.0)
  expect points.all(point => point == at(0.0, 0.0) or point == at(1000.0, 1.0))
  expect averages(points.map(point => point.y), 0.75)
}

test "a fixed count is refused if no point could be recorded, and a free one is 0" {
  (region, map, unit): (Region, DensityMap?, F64) = match each(0..5) {
    0 => (Region.rectangle(1.0, 1.0, 9.0, 9.0), none, 10.0)
    1 => (Region.rectangle(0.0, 0.2, 1e12, 0.8), none, 1.0)
    2 => (Region.disc(at(0.5, 0.5), 0.7), none, 1.0)
    3 => (Region.polygon([at(0.0, 0.5), at(99.0, 99.4), at(99.0, 99.6)]), none, 1.0)
    else => (field(), halves(0.0, 1.0), 1000.0)
  }

  expect pointpatterns.draw_exactly_to_unit(region, 1, 1, unit, map) fails :unit_too_coarse
  expect pointpatterns.draw_independent(region, 100.0 / region.area, 1, map, unit) == []
}

test "a unit of any size gives a fixed count at once, if the region has a multiple" {
  unit = each(5e-324, 1e-300, 1e-15, 1e-9, 7.0, 1e9, F64.max_value())
  points = pointpatterns.draw_exactly_to_unit(regions()[2], 100, 1, unit)
  expect points.size == 100 and points.all(point => regions()[2].contains(point))
}

test "a fixed count is only refused where no free point is recorded" (seed: Int) {
  var rng = random.new(seed)
  (origin, unit) = ([0.0, -7.0, 6e6][rng.below(3)], [1.0, 0.5, 0.2][rng.below(3)])
  corners = Lattice { origin, step: 0.1, steps: 20 }.any_corners(5, edit rng)
  radius = 0.1 * F64(rng.between(1, 9))
  region = any_region(corners, corners[0], radius, edit rng) else return
  weights = [0.0, 1e-200, 1.0]
  rows = List.filled_by(4, _ => List.filled_by(4, _ => weights[rng.below(3)]))
  map: DensityMap? = if rng.chance(0.5) { DensityMap.new(region.bounds, rows) } else { none }
  free = pointpatterns.draw_independent(
    region,
    100.0 / region.area,
    seed,
    map,
    unit,
  ) catch :no_weight {
    return
  }

  points = pointpatterns.draw_exactly_to_unit(region, 8, seed, unit, map) catch :unit_too_coarse {
    expect free == []
    return
  }

  expect points.size == 8 and points == recorded(points, region, map, unit)
}
