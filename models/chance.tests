import math
import ../geometry/region { Region }
import ../tests/samples { at, averages, patchwork, plot, regions, ring }

test "the count has a Poisson distribution's mean and variance" {
  var rng = random.new(1)
  mean = each(0.3, 5.0, 200.0)
  counts = List.filled_by(2000, _ => F64(poisson_count(mean, edit rng)))
  expect averages(counts, mean)
  expect averages(counts.map(count => (count - mean).powi(2)), mean)
}

// The share of a region that lies in a box, measured with a fine lattice.
fn share_in(region: Region, left: F64, bottom: F64, side: F64) -> F64 {
  var inside = 0
  for i in 0..100 {
    for j in 0..100 {
      point = at(left + side * (F64(i) + 0.5) / 100.0, bottom + side * (F64(j) + 0.37) / 100.0)
      inside += Int(region.contains(point))
    }
  }

  F64(inside) / 10_000.0 * side * side / region.area
}

test "each part of a region gets its share of the points" {
  var rng = random.new(2)
  region = regions()[each(0..3)]
  points = scatter(SiftedGround.without_unit(region), 20_000, edit rng)
  expect points.size == 20_000 and points.all(point => region.contains(point))
  for left in [0.0, 2.5, 5.0, 7.5] {
    for bottom in [0.0, 2.5, 5.0, 7.5] {
      hits = points.map(p => F64(Int(left <= p.x < left + 2.5 and bottom <= p.y < bottom + 2.5)))
      expect averages(hits, share_in(region, left, bottom, 2.5))
    }
  }
}

test "a disc's points reach all the way to its rim" {
  var rng = random.new(5)
  center = at(-20.0, 7.0)
  points = scatter(SiftedGround.without_unit(Region.disc(center, 10.0)), 20_000, edit rng)
  expect averages(points.map(point => F64(Int(point.distance_to(center) > 9.95))), 0.009975)
}

test "a sliver that fills a billionth of its box is drawn in at once" {
  var rng = random.new(3)
  sliver = Region.polygon(ring([(0, 0), (1, 0), (1_000_000_000, 1_000_000_000)]))
  points = scatter(SiftedGround.without_unit(sliver), 1000, edit rng)
  expect points.all(point => sliver.contains(point))
  expect averages(points.map(point => point.y), 1e9 / 3.0)
}

test "a density is checked" {
  var rng = random.new(4)
  expect draw(Ground { region: plot() }, 0.0, edit rng) == []
  expect draw(Ground { region: plot() }, -1.0, edit rng) fails :negative("density")
  expect draw(Ground { region: plot() }, F64.nan(), edit rng) fails :not_finite("density")
  expect draw(Ground { region: plot() }, each(1e20, 1e308), edit rng) fails :too_many_points
}

// The weight of a region's part of each of 25 squares, measured with a fine lattice.
fn weights_by_square(region: Region) -> List<F64> {
  map = patchwork()
  var weights = List.filled(25, 0.0)
  for i in 0..300 {
    for j in 0..300 {
      point = at((F64(i) + 0.5) / 30.0, (F64(j) + 0.37) / 30.0)
      if region.contains(point) { weights[square_of(point)] += map.weight_at(point) / 900.0 }
    }
  }

  weights
}

fn square_of(point: Point) -> Int {
  5 * (point.y / 2.0).to_int_clamped(0, 4) + (point.x / 2.0).to_int_clamped(0, 4)
}

test "on a map, each part of a region gets points in proportion to its weight" {
  var rng = random.new(6)
  (region, map) = (regions()[each(0..3)], patchwork())
  ground = Ground { region, map }
  weights = weights_by_square(region)
  total = math.sum(weights)
  (fixed, free) = (
    scatter(SiftedGround.without_unit(region, map), 50_000, edit rng),
    draw(ground, 50_000.0 / total, edit rng),
  )
  points = each(fixed, free)
  expect points.all(point => region.contains(point) and map.weight_at(point) > 0.0)
  expect F64(points.size).is_near(50_000.0, 900.0)
  for square, weight in weights {
    expected = 50_000.0 * weight / total
    expect F64(points.count(p => square_of(p) == square)).is_near(expected, 4.0 * expected.sqrt())
  }
}

test "on a map, the count is still Poisson, though a disc's pieces overhang it" {
  var rng = random.new(7)
  (region, map) = (regions()[1], patchwork())
  ground = Ground { region, map }
  mean = 0.1 * math.sum(weights_by_square(region))
  counts = List.filled_by(3000, _ => F64(draw(ground, 0.1, edit rng).size))
  expect averages(counts, mean) and averages(counts.map(count => (count - mean).powi(2)), mean)
}
