import ../geometry/region { Region }
import ../geometry/unit { unit_of }
import ../tests/samples { at, averages, close_pairs, mean, patchwork, plot, regions }
import ./chance

fn sample(
  region: Region,
  model: Spacing,
  seed: Int,
  effort: Effort = Effort {},
  map: DensityMap? = none,
  unit: F64? = none,
) -> List<Point> {
  var rng = random.new(seed)
  draw(Ground { region, map, unit: unit_of(unit) }, model, effort, edit rng)
}

test "points are inside and apart, however crowded" (seed: Int, shape: u8, size: u8, power: u8) {
  region = regions()[Int(shape) % 3]
  min_distance = 1.0 + F64(size) / 20.0
  model = Spacing {
    activity: F64(10).powi(Int(power) % 8 - 1),
    min_distance,
    repulsion: if seed % 2 == 0 { Repulsion { range: 2.0, factor: 0.5 } } else { none },
  }

  points = sample(region, model, seed, Effort { sweeps: 3, margin: 1.0 })
  expect points.all(point => region.contains(point))
  expect close_pairs(points, min_distance) == 0
}

test "a factor of 0 is a hard minimum too" {
  model = Spacing { activity: 5.0, repulsion: Repulsion { range: 1.0, factor: 0.0 } }
  points = sample(plot(), model, 1)
  expect points.size > 30 and close_pairs(points, 1.0) == 0
}

test "the longer of two hard minimums holds, and no more, in a wide region or a tall one" {
  region = each(Region.rectangle(0.0, 0.0, 20.0, 5.0), Region.rectangle(0.0, 0.0, 5.0, 20.0))
  (min_distance, range) = each((0.5, 1.0), (1.0, 0.5))
  model = Spacing { activity: 5.0, min_distance, repulsion: Repulsion { range, factor: 0.0 } }
  points = sample(region, model, 1)
  expect close_pairs(points, 1.0) == 0 and close_pairs(points, 1.05) > 0
}

test "with no repulsion, the count is Poisson" {
  counts = List.filled_by(300, seed => F64(sample(plot(), Spacing { activity: 0.1 }, seed).size))
  expect averages(counts, 10.0) and averages(counts.map(count => (count - 10.0).powi(2)), 10.0)
}

// The model's definition, with nothing beyond the border: draw independent points, and keep the
// whole pattern with a chance of `factor` for each close pair.
fn sample_by_rejection(region: Region, model: Spacing, seed: Int) -> List<Point> {
  repulsion = model.repulsion else panic("the model has a repulsion")
  var rng = random.stream(seed, 1)
  loop {
    points = chance.draw(Ground { region }, model.activity, edit rng)
    if close_pairs(points, model.min_distance) > 0 { continue }
    if rng.float() < repulsion.factor.powi(close_pairs(points, repulsion.range)) { return points }
  }
}

test "it agrees with the model's definition on points and close pairs" {
  repulsion = Repulsion { range: 2.0, factor: 0.5 }
  model = Spacing { activity: 0.12, min_distance: each(0.0, 0.8), repulsion }
  var extra_points = List<F64>(), extra_pairs = List<F64>()
  for seed in 0..1000 {
    ours = sample(plot(), model, seed, Effort { sweeps: 40, margin: 0.0 })
    plain = sample_by_rejection(plot(), model, seed)
    extra_points.push(F64(ours.size - plain.size))
    extra_pairs.push(F64(close_pairs(ours, 2.0) - close_pairs(plain, 2.0)))
  }

  expect averages(extra_points, 0.0) and averages(extra_pairs, 0.0)
}

test "with a unit, it agrees with the patterns of the definition that stay apart when rounded" {
  set_time_limit(120s)
  model = Spacing {
    activity: 0.12,
    min_distance: 0.8,
    repulsion: Repulsion { range: 2.0, factor: 0.5 },
  }

  size = each(0.5, 2.5)
  var extra_points = List<F64>(), extra_pairs = List<F64>()
  for seed in 0..2000 {
    plain = sample_by_rejection(plot(), model, seed).map(point => rounded(point, unit_of(size)))
    if close_pairs(plain, 0.8) > 0 { continue }
    ours = sample(plot(), model, seed, Effort { sweeps: 40, margin: 0.0 }, unit: size)
    extra_points.push(F64(ours.size - plain.size))
    extra_pairs.push(F64(close_pairs(ours, 2.6) - close_pairs(plain, 2.6)))
  }

  expect averages(extra_points, 0.0) and averages(extra_pairs, 0.0)
}

test "it agrees with the model's definition in an oblong away from the origin" {
  region = Region.rectangle(-20.0, 7.0, -8.0, 12.0)
  model = Spacing { activity: 0.2, repulsion: Repulsion { range: 2.0, factor: 0.5 } }
  upper_left = Bounds { left: -20.0, bottom: 10.0, right: -15.0, top: 12.0 }
  var extra_points = List<F64>(), extra_in_part = List<F64>()
  for seed in 0..500 {
    ours = sample(region, model, seed, Effort { sweeps: 40, margin: 0.0 })
    plain = sample_by_rejection(region, model, seed)
    extra_points.push(F64(ours.size - plain.size))
    extra_in_part.push(
      F64(ours.count(p => upper_left.contains(p)) - plain.count(p => upper_left.contains(p)))
    )
  }

  expect averages(extra_points, 0.0) and averages(extra_in_part, 0.0)
}

// Scaled particle theory gives the activity at which hard discs cover a given share of the plane.
test "hard discs reach the density that physics predicts" {
  cover = each(0.2, 0.4)
  density = cover / (pi / 4.0)
  activity = density / (1.0 - cover) * (cover * (3.0 - 2.0 * cover) / (1.0 - cover).powi(2)).exp()
  field = Region.rectangle(0.0, 0.0, 40.0, 40.0)
  model = Spacing { activity, min_distance: 1.0 }
  densities = List.filled_by(4, seed => F64(sample(field, model, seed).size) / field.area)
  expect mean(densities).is_near(density, 0.03 * density)
}

// For each of several patterns, how much denser the strip along the border is than the rest.
fn border_excesses(margin: F64) -> List<F64> {
  middle = Bounds { left: 0.3, bottom: 0.3, right: 9.7, top: 9.7 }
  model = Spacing { activity: 2.0, min_distance: 1.0 }
  List.filled_by(100, seed => {
    points = sample(plot(), model, seed, Effort { sweeps: 40, margin })
    inner = points.count(point => middle.contains(point))
    F64(points.size - inner) / (100.0 - middle.area()) - F64(inner) / middle.area()
  })
}

test "the margin keeps points from crowding along the border" {
  expect averages(border_excesses(Effort {}.margin), 0.0)
  expect mean(border_excesses(0.0)) > 0.1
}

test "a model is checked" {
  expect sample(plot(), Spacing { activity: 0.0, min_distance: 1.0 }, 1) == []
  expect sample(plot(), Spacing { activity: -1.0 }, 1) fails :negative("activity")
  expect sample(plot(), Spacing { activity: 1e300 }, 1) fails :too_many_points
  expect sample(plot(), Spacing { activity: 1.0, min_distance: F64.nan() }, 1) fails :not_finite(_)
  expect sample(plot(), Spacing { activity: 1.0, min_distance: 1e300 }, 1) fails :region_too_large
  expect sample(plot(), Spacing { activity: 1.0 }, 1, Effort { sweeps: 0 }) fails :not_positive(_)
  expect sample(plot(), Spacing { activity: 1.0 }, 1, Effort { margin: -1.0 }) fails :negative(_)

  attraction = Repulsion { range: 1.0, factor: 1.1 }
  expect sample(plot(), Spacing { activity: 1.0, repulsion: attraction }, 1) fails :factor_above_one
}

test "on a map, points are inside, apart and on some weight" (seed: Int, shape: u8, power: u8) {
  (region, map) = (regions()[Int(shape) % 3], patchwork())
  model = Spacing { activity: F64(10).powi(Int(power) % 8 - 1), min_distance: 1.0 }
  points = sample(region, model, seed, Effort { sweeps: 3, margin: 1.0 }, map)
  expect points.all(point => region.contains(point) and map.weight_at(point) > 0.0)
  expect close_pairs(points, 1.0) == 0
}

// The model's definition on the patchwork, whose greatest weight is 6.
fn sample_on_patchwork(model: Spacing, seed: Int) -> List<Point> {
  repulsion = model.repulsion else panic("the model has a repulsion")
  (region, map) = (plot(), patchwork())
  var rng = random.stream(seed, 1)
  loop {
    even = chance.draw(Ground { region }, 6.0 * model.activity, edit rng)
    points = even.filter(point => 6.0 * rng.float() < map.weight_at(point))
    if close_pairs(points, model.min_distance) > 0 { continue }
    if rng.float() < repulsion.factor.powi(close_pairs(points, repulsion.range)) { return points }
  }
}

test "on a map, it agrees with the model's definition on close pairs and on each weight's points" {
  repulsion = Repulsion { range: 2.0, factor: 0.5 }
  model = Spacing { activity: 0.06, min_distance: 0.6, repulsion }
  map = patchwork()
  ours = List.filled_by(1500, seed => {
    sample(plot(), model, seed, Effort { sweeps: 40, margin: 0.0 }, map)
  })

  plain = List.filled_by(1500, seed => sample_on_patchwork(model, seed))
  pairs = List.filled_by(1500, i => F64(close_pairs(ours[i], 2.0) - close_pairs(plain[i], 2.0)))
  expect averages(pairs, 0.0)
  for weight in [0.2, 0.5, 1.0, 2.0, 3.0, 6.0] {
    extra = List.filled_by(1500, i => {
      ours[i].count(p => map.weight_at(p) == weight)
        - plain[i].count(p => map.weight_at(p) == weight)
    })

    expect averages(extra.map(count => F64(count)), 0.0)
  }
}

test "beyond the map, the chain's activity follows the nearest cell" {
  map = DensityMap.new(plot().bounds, [[1.0, 0.0], [0.0, 3.0]])
  var rng = random.new(1)
  box = plot().bounds.widened(5.0)
  points = run_chain(box, Rules.new(Spacing { activity: 4.0 }), 40, map, edit rng)
  (low, high) =
    (points.count(p => p.x < 5.0 and p.y < 5.0), points.count(p => p.x >= 5.0 and p.y >= 5.0))
  expect low + high == points.size and (low - 400).abs() < 80 and (high - 1200).abs() < 140
}

// Two specks of 0.1 by 0.1, which are 2.8 apart. Each has room for one point.
fn specks(first: F64, second: F64, elsewhere: F64) -> DensityMap {
  var rows = List.filled(100, List.filled(100, elsewhere))
  rows[40][40] = first
  rows[60][60] = second
  DensityMap.new(plot().bounds, rows)
}

test "specks of great weight are found, and don't starve each other or the ground around them" {
  model = Spacing { activity: 0.2, min_distance: 0.5 }
  effort = Effort { sweeps: 40, margin: 1.0 }
  (rich, plain) = (specks(1e15, 1e9, 1.0), specks(1.0, 1.0, 1.0))
  (first, second) = (at(4.05, 4.05), at(6.05, 6.05))
  extra = List.filled_by(60, seed => {
    points = sample(plot(), model, seed, effort, rich)
    expect points.count(point => rich.weight_at(point) > 1.0) == 2
    counts = [points, sample(plot(), model, seed, effort, plain)].map(pattern => {
      pattern.count(p => 0.6 < min(p.distance_to(first), p.distance_to(second)) < 2.0)
    })

    F64(counts[0] - counts[1])
  })

  expect averages(extra, 0.0)
}

// With n points in it, a speck is 1000^n / n! * factor^(n (n - 1) / 2) times as likely as when
// bare.
test "a speck fills up as far as a weak repulsion lets it" {
  model = Spacing { activity: 1.0, repulsion: Repulsion { range: 2.0, factor: 0.99 } }
  var odds = 1.0, total = 1.0, weighted = 0.0
  for n in 1..400 {
    odds *= 1000.0 / F64(n) * F64(0.99).powi(n - 1)
    total += odds
    weighted += F64(n) * odds
  }

  map = specks(1e5, 0.0, 0.0)
  counts =
    List.filled_by(10, seed => F64(sample(plot(), model, seed, Effort { sweeps: 30 }, map).size))
  expect averages(counts, weighted / total)
}

// Makes a map of 240 by 240 cells of side 1, with a spot around a multiple of 40 in each 40 by 40.
// Their sides and weights are picked from those given. Returns each one's area times its weight
// too.
fn spotted(sides: [Int], weights: [F64], edit rng: Rng) -> (DensityMap, List<F64>) {
  var rows = List.filled(240, List.filled(240, 0.0)), masses = List<F64>()
  for i in 0..36 {
    (x, y, weight) = (40 * (i % 6), 40 * (i / 6), weights[rng.below(weights.size)])
    (width, height) = (sides[rng.below(sides.size)], sides[rng.below(sides.size)])
    for cell in 0..width * height {
      rows[20 + y - height / 2 + cell / width][20 + x - width / 2 + cell % width] = weight
    }

    masses.push(weight * F64(width * height))
  }

  (DensityMap.new(Bounds { left: -20.0, bottom: -20.0, right: 220.0, top: 220.0 }, rows), masses)
}

// Each spot has room for one point, and no other is near it. So its odds are its mass to 1.
test "with a unit, the default sweeps fill each spot as its odds say, whatever spots are around it" {
  set_time_limit(120s)
  region = Region.rectangle(-20.0, -20.0, 220.0, 220.0)
  (unit, min_distance, sides): (F64, F64, List<Int>) = each(
    (40.0, 1e-6, [1, 1, 2, 40]),
    (40.0, 3.0, [1, 2]),
    (10.0, 1e-6, [1, 1, 8]),
    (10.0, 15.0, [1, 1, 8]),
    (2.5, 15.0, [1, 2]),
  )

  weights: List<F64> = each([0.2], [2.0, 3.0], [1e4], [0.5, 10.0, 1e6])
  var rng = random.new(1), shortfall = 0.0, variance = 0.0
  for seed in 0..5 {
    (map, masses) = spotted(sides, weights, edit rng)
    model = Spacing { activity: 1.0, min_distance }
    points = sample(region, model, seed, Effort { margin: 0.0 }, map, unit)
    shortfall += math.sum_of(masses, mass => mass / (1.0 + mass)) - F64(points.size)
    variance += math.sum_of(masses, mass => mass / (1.0 + mass).powi(2))
  }

  // The 1 is for a single empty spot, where nearly all are sure to be full.
  expect shortfall.abs() <= 4.0 * variance.sqrt() + 1.0
}

test "on a map, a unit caps a count that would be too large for an Int without it" {
  model = Spacing { activity: 1e30, min_distance: 1e-15 }
  map = DensityMap.new(plot().bounds, [[1.0, 4.0]])
  expect sample(plot(), model, 1, Effort { margin: 0.0 }, map, 5.0).size == 9
}

test "a fine unit leaves a thin row as many points as it has with none" {
  set_time_limit(120s)
  rows = List.filled_by(10_000, row => List.filled(1, F64(Int(row % 2000 == 1000))))
  map = DensityMap.new(plot().bounds, rows)

  // The minimum is just under a whole number of units, so rounding seldom brings a pair within it.
  (model, effort) = (Spacing { activity: 3e3, min_distance: 0.999 }, Effort { margin: 0.0 })
  extra = List.filled_by(20, seed => {
    F64(
      sample(plot(), model, seed, effort, map, 0.05).size
        - sample(plot(), model, seed + 20, effort, map).size
    )
  })

  expect averages(extra, 0.0)
}

test "with a fine unit, a field doesn't starve the specks that are beyond its minimum" {
  set_time_limit(120s)
  region = Region.rectangle(0.0, 0.0, 27.0, 120.0)
  rows = List.filled_by(1200, row => {
    List.filled_by(270, column => F64(Int(column < 40 or (column == 200 and row % 120 == 40))))
  })

  // Each of the 10 specks has a mass of 10.
  map = DensityMap.new(region.bounds, rows)
  model = Spacing { activity: 1000.0, min_distance: 8.0 }
  counts = List.filled_by(10, seed => {
    F64(
      sample(region, model, seed, Effort { margin: 0.0 }, map, 2.0).count(point => point.x == 20.0)
    )
  })

  expect mean(counts).is_near(100.0 / 11.0, 1.0)
}
