import random { Rng }
import ../ground/sampler { SiftedGround }
import ../models/chance
import ../tests/samples { at, averages, plot, pond, regions, square }

fn k_of(region: Region, points: [Point], distances: [F64], map: DensityMap? = none) -> List<F64> {
  curve(Ground { region, map }, points, distances)
}

test "a neighbor counts from its own distance on" {
  points = [at(4.0, 5.0), at(5.0, 5.0), at(5.0, 7.0)]
  expect k_of(plot(), points, [0.5, 1.0, 2.0, 2.5]).map(k => k.round_to(9))
    == [0.0, 33.333333333, 66.666666667, 100.0]
}

test "points in the same place are neighbors at any distance" {
  expect k_of(plot(), [at(0.0, 0.0), at(0.0, 0.0)], [0.0, 1.0]) == [100.0, 100.0]
}

test "a neighbor along the border stands in for those beyond it" {
  // A quarter of the circle around the first point is inside, and half of the second's.
  expect k_of(plot(), [at(0.0, 0.0), at(1.0, 0.0)], [1.0])[0].is_near(100.0 * 6.0 / 2.0, 1e-9)
}

test "points in opposite corners give a finite K" {
  expect k_of(plot(), [at(0.0, 0.0), at(10.0, 10.0)], [1e308]) == [10_000.0]
}

test "neighbors on the rim of the smallest disc give a finite K" {
  speck = Region.disc(at(0.0, 0.0), 1e-154)
  expect k_of(speck, [at(1e-154, 0.0), at(1e-154, 1e-170)], [1e-160])[0].is_finite()
}

fn plain_k(region: Region, points: [Point], limit: F64) -> F64 {
  var total = 0.0
  for i, a in points {
    for j, b in points {
      distance = (a.x - b.x).hypot(a.y - b.y)
      if i != j and distance <= limit {
        total += 1.0 / border_near(region, a, 100.0).share_inside(distance)
      }
    }
  }

  region.area * total / F64(points.size * (points.size - 1))
}

test "it agrees with adding up every pair" (seed: Int) {
  var rng = random.new(seed)
  region = regions()[rng.below(3)]
  count = rng.between(2, 30)
  points = chance.scatter(SiftedGround.without_unit(region), count, edit rng)
  reach = 0.1 + 4.0 * rng.float()
  distances = [reach / 3.0, reach / 2.0, reach]
  for i, k in k_of(region, points, distances) {
    expect k.is_near(plain_k(region, points, distances[i]), 1e-9)
  }
}

test "the order of the points changes no digit" (seed: Int) {
  var rng = random.new(seed)
  region = regions()[rng.below(3)]
  var points = chance.scatter(SiftedGround.without_unit(region), 40, edit rng)
  distances = default_distances(region, points.size)
  before = k_of(region, points, distances)
  rng.shuffle(edit points)
  expect k_of(region, points, distances) == before
}

test "K at one distance doesn't depend on which others were asked for" (seed: Int) {
  var rng = random.new(seed)
  region = regions()[rng.below(3)]
  points = chance.scatter(SiftedGround.without_unit(region), 40, edit rng)
  distances = [0.5, 1.0, 2.0, 4.0]
  expect k_of(region, points, distances) == distances.map(one => k_of(region, points, [one])[0])
}

// On a lattice, a point is often on the border, or just as near to two edges.
test "a pattern ties with its mirror images" (seed: Int) {
  var rng = random.new(seed)
  region = [plot(), pond(), Region.polygon(square(0, 10), [square(4, 6)])][rng.below(3)]
  spots = List.filled_by(40, _ => at(F64(rng.below(41)) / 4.0, F64(rng.below(41)) / 4.0))
  points = spots.filter(point => region.contains(point))
  distances = [0.5, 1.0, 2.0, 4.0]
  original = k_of(region, points, distances)
  expect k_of(region, points.map(point => at(10.0 - point.x, point.y)), distances) == original
  expect k_of(region, points.map(point => at(point.y, point.x)), distances) == original
}

test "for independent points, K averages the area of a circle in a region of any shape" {
  var rng = random.new(1)
  region = regions()[each(0..3)]
  distances = [0.5, 2.0, 4.0]
  curves = List.filled_by(
    1000,
    _ => k_of(region, chance.scatter(SiftedGround.without_unit(region), 20, edit rng), distances),
  )
  for i, distance in distances {
    expect averages(curves.map(values => values[i]), pi * distance * distance)
  }
}

expect default_distances(plot(), 100).size == 50
expect default_distances(plot(), 100)[49] == 2.5
expect default_distances(plot(), 1_000_000)[49].is_near(0.178, 0.001)

test "the default distances go in even steps to a quarter of the region's width" {
  wide = Region.rectangle(0.0, 0.0, 900.0, 200.0)
  tall = Region.rectangle(0.0, 0.0, 200.0, 900.0)
  frame = Region.polygon(square(0, 250), [square(50, 200)])
  expect default_distances(each(wide, tall, frame), 100) == List.filled_by(50, i => F64(i + 1))
}

fn plain_k_on(map: DensityMap, region: Region, points: [Point], limit: F64) -> F64 {
  var within = 0.0, all = 0.0
  for i, a in points {
    for j, b in points {
      if i == j { continue }
      count = 1.0 / (map.weight_at(a) * map.weight_at(b))
      all += count
      distance = (a.x - b.x).hypot(a.y - b.y)
      if distance <= limit {
        within += count / max(0.01, border_near(region, a, 100.0).share_inside(distance))
      }
    }
  }

  region.area * within / all
}

// Its weights may be alike, or up to 100 powers of ten apart.
fn random_map(edit rng: Rng) -> DensityMap {
  powers = [1.0, 10.0, 100.0][rng.below(3)]
  rows = List.filled_by(4, _ => List.filled_by(3, _ => F64(10).pow(powers * (rng.float() - 0.5))))
  DensityMap.new(plot().bounds, rows)
}

test "on a map, it agrees with adding up every pair, however little they count" (seed: Int) {
  var rng = random.new(seed)
  (region, map, count) = (regions()[rng.below(3)], random_map(edit rng), rng.between(2, 30))
  points = chance.scatter(SiftedGround.without_unit(region), count, edit rng)
  reach = 0.1 + 4.0 * rng.float()
  distances = [reach / 3.0, reach / 2.0, reach]
  for i, k in k_of(region, points, distances, map) {
    expect k.is_near(plain_k_on(map, region, points, distances[i]), 1e-11 * k)
  }
}

test "on a map, neither the order of the points nor the other distances change a digit" (
  seed: Int,
) {
  var rng = random.new(seed)
  (region, map) = (regions()[rng.below(3)], random_map(edit rng))
  var points = chance.scatter(SiftedGround.without_unit(region), 40, edit rng)
  distances = [0.0, 0.5, 1.0, 2.0, 4.0]
  before = k_of(region, points, distances, map)
  rng.shuffle(edit points)
  expect k_of(region, points, distances, map) == before
  expect distances.map(one => k_of(region, points, [one], map)[0]) == before
}

test "equal weights give the plain K" (seed: Int) {
  var rng = random.new(seed)
  weight = [0.3, 5e-324, 1e308][rng.below(3)]
  (region, map) = (regions()[rng.below(3)], DensityMap.new(plot().bounds, [[weight, weight]]))
  points =
    chance.scatter(SiftedGround.without_unit(region), 30, edit rng) + [at(0.0, 5.0), at(0.0, 5.0)]
  distances = [0.0, 0.5, 2.0, 20.0]
  expect k_of(region, points, distances, map) == k_of(region, points, distances)
}

test "with every pair in reach and clear of the border, K is just the area on any map" (seed: Int) {
  var rng = random.new(seed)
  (map, count) = (random_map(edit rng), rng.between(2, 30))
  points =
    chance.scatter(SiftedGround.without_unit(Region.rectangle(3.0, 4.5, 4.0, 5.5)), count, edit rng)
  expect k_of(plot(), points, [2.0], map) == [100.0]
}

test "the least weight and the greatest give a finite K together" {
  map = DensityMap.new(plot().bounds, [[5e-324, 1e308]])
  points = [at(4.0, 5.0), at(5.0, 5.0), at(6.0, 5.0)]
  expect k_of(plot(), points, [1.0, 2.0], map) == [50.0, 100.0]
  expect k_of(plot(), points + [at(4.0, 3.0)], [1.0, 2.0], map) == [0.0, 100.0]
}

test "for chance on a map with no weight of 0, K is about the area of a circle" {
  var rng = random.new(1)
  (region, map) = (regions()[each(0..3)], DensityMap.new(plot().bounds, [[1.0, 4.0], [2.0, 0.5]]))
  sifted = SiftedGround.without_unit(region, map)
  values =
    List.filled_by(200, _ => k_of(region, chance.scatter(sifted, 100, edit rng), [1.0], map)[0])
  expect averages(values, pi)
}

test "cells of weight 0 aren't border, so they raise K" {
  var rng = random.new(1)
  (region, map) = (plot(), DensityMap.new(plot().bounds, [[0.0, 1.0]]))
  points = chance.scatter(SiftedGround.without_unit(region, map), 2000, edit rng)
  expect k_of(region, points, [0.1], map)[0].is_near(2.0 * pi * 0.01, 0.005)
}
