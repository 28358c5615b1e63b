import ./tests/samples { at, averages, park, plot, regions, ring, square }

test "a seed repeats its pattern, and another seed doesn't" {
  expect draw_independent(park(), 1.0, 7) == draw_independent(park(), 1.0, 7)
  expect draw_independent(park(), 1.0, 7) != draw_independent(park(), 1.0, 8)
  expect draw_exactly(park(), 9, 7) == draw_exactly(park(), 9, 7)
  expect draw_exactly(park(), 9, 7) != draw_exactly(park(), 9, 8)

  groves = Clusters { parent_density: 0.1, mean_offspring: 5.0, spread: :gaussian(1.0) }
  expect draw_clustered(park(), groves, 7) == draw_clustered(park(), groves, 7)
  expect draw_clustered(park(), groves, 7) != draw_clustered(park(), groves, 8)

  orchard = Spacing { activity: 1.0, min_distance: 1.0 }
  expect draw_spaced(park(), orchard, 7) == draw_spaced(park(), orchard, 7)
  expect draw_spaced(park(), orchard, 7) != draw_spaced(park(), orchard, 8)
}

test "K refuses points and distances that it can't measure" {
  pair = [at(1.0, 1.0), at(2.0, 1.0)]
  expect ripley_k(park(), pair[..1], [1.0]) fails :too_few_points
  expect ripley_k(park(), pair + [at(3.0, 3.0)], [1.0]) fails :point_outside(2)
  expect ripley_k(park(), [at(F64.nan(), 1.0)] + pair, [1.0]) fails :point_outside(0)
  expect ripley_k(park(), pair, []) fails :no_distances
  expect ripley_k(park(), pair, [1.0, each(1.0, 0.5)]) fails :distances_out_of_order
  expect ripley_k(park(), pair, [-1.0]) fails :negative(_)
  expect ripley_k(park(), pair, [1.0, F64.nan()]) fails :not_finite(_)
}

test "clusters stand out as clumped" {
  model = Clusters { parent_density: 0.2, mean_offspring: 6.0, spread: :gaussian(0.3) }
  region = regions()[each(0..3)]
  points = draw_clustered(region, model, 1).points()
  report = test_pattern(region, points, 2, TestOptions { simulations: 199 })
  expect report.rank == 1 and report.p_value == 0.005 and report.is_significant
  expect report.scales.any(scale => scale.departure == :clumped and scale.from < 0.6 < scale.to)
  expect not test_pattern(region, points, 2, TestOptions {
    simulations: 199,
    side: :spaced,
  }).is_significant
}

test "a hard minimum stands out as spaced, from below that distance to a little above it" {
  points = draw_spaced(plot(), Spacing { activity: 3.0, min_distance: 0.6 }, 1)
  report = test_pattern(plot(), points, 2, TestOptions { simulations: 199 })

  // K is a running total, so the missing pairs can still show further out.
  expect report.scales.all(scale => scale.departure == :spaced)
  scale = report.scales[0]
  expect scale.from < 0.5 and 0.6 <= scale.to < 1.2
}

test "pairs on a lattice are clumped up close, then spaced, then clumped at the lattice's step" {
  points = List.filled_by(
    50,
    i => at(1.0 + 2.0 * F64(i / 10) + 0.05 * F64(i % 2), 1.0 + 2.0 * F64(i / 2 % 5)),
  )
  report = test_pattern(plot(), points, 1)
  expect report.scales.map(scale => scale.departure) == [:clumped, :spaced, :clumped]
  expect report.scales[0].from <= 0.1 and 2.0 <= report.scales[2].from <= 2.05
}

test "chance is called significant as often as the level says" {
  options = TestOptions { simulations: 19, level: 0.1, side: each(Side.all) }
  alarms = List.filled_by(600, seed => {
    F64(Int(test_pattern(park(), draw_exactly(park(), 20, seed), seed, options).is_significant))
  })

  expect averages(alarms, 0.1)
}

test "a pattern whose K ties with every simulation has a p-value of 1" {
  options = TestOptions { distances: [1e-6] }
  expect test_pattern(plot(), [at(1.0, 1.0), at(2.0, 2.0)], 1, options).p_value == 1.0
}

test "a seed repeats its verdict, and no simulation repeats the pattern of that seed" {
  points = draw_exactly(plot(), 30, 5)
  options = TestOptions { simulations: 1, level: 0.5 }
  report = test_pattern(plot(), points, 5, options)
  expect report == test_pattern(plot(), points, 5, options)
  expect report != test_pattern(plot(), points, 6, options)
  expect report.steps.any(step => step.low != step.observed or step.high != step.observed)
}

test "a test is the comparison that a user could make by hand" (seed: Int, side: Side) {
  var rng = random.new(seed)
  region = regions()[rng.below(3)]
  points = draw_exactly(region, rng.between(2, 12), seed)
  given: List<F64>? = if rng.chance(0.5) { [0.5, 1.0, 3.0] } else { none }
  options = TestOptions { simulations: rng.between(3, 9), level: 0.3, side, distances: given }

  distances = given else default_distances(region, points.size)
  simulated = List.filled_by(options.simulations, i => {
    var stream = random.stream(seed, i + 1)
    ripley_k(region, points.map(_ => region.random_point(edit stream)), distances)
  })

  expect test_pattern(region, points, seed, options)
    == compare_curves(distances, ripley_k(region, points, distances), simulated, 0.3, side)
}

test "a test that names no options runs 999 simulations, and looks both ways at a level of 0.05" {
  points = draw_exactly(plot(), 10, 1)
  options = TestOptions { simulations: 999, level: 0.05, side: :either }
  expect test_pattern(plot(), points, 1) == test_pattern(plot(), points, 1, options)

  ladder: List<List<F64>> = List.filled_by(99, i => [F64(i)])
  expect compare_curves([1.0], [2.5], ladder) == compare_curves([1.0], [2.5], ladder, 0.05, :either)
}

test "a test refuses what it can't judge" {
  pair = [at(1.0, 1.0), at(2.0, 1.0)]
  expect test_pattern(plot(), pair[..each(0, 1)], 1) fails :too_few_points
  expect test_pattern(plot(), pair + [at(11.0, 1.0)], 1) fails :point_outside(2)
  expect test_pattern(plot(), pair, 1, TestOptions {
    simulations: each(-1, 0, 18),
  }) fails :too_few_simulations

  expect test_pattern(plot(), pair, 1, TestOptions { distances: [] }) fails :no_distances
}

// Powers of two change no digits, so the answers have to be just the same.
test "the unit of length makes no difference" {
  unit = F64(2).powi(each(-400, -20, 30, 400))
  corners = [at(0.0, 0.0), at(9.0, 1.0), at(4.0, 4.0), at(2.0, 8.0)]
  region = Region.polygon(corners)
  scaled_region = Region.polygon(corners.map(p => at(p.x * unit, p.y * unit)))
  points = draw_spaced(region, Spacing { activity: 4.0, min_distance: 0.5 }, 1)
  scaled =
    draw_spaced(scaled_region, Spacing { activity: 4.0 / unit / unit, min_distance: 0.5 * unit }, 1)
  expect scaled == points.map(p => at(p.x * unit, p.y * unit))

  options = TestOptions { simulations: 39 }
  departures = test_pattern(region, points, 1, options).steps.map(step => step.departure)
  expect test_pattern(scaled_region, scaled, 1, options).steps.map(step => step.departure)
    == departures
}

test "map coordinates far from the origin give the same K" {
  corners = [at(0.0, 0.0), at(9.0, 1.0), at(4.0, 4.0), at(2.0, 8.0)]
  points = draw_exactly(Region.polygon(corners), 50, 1) + corners
  far_region = Region.polygon(corners.map(p => at(p.x + 5e5, p.y + 6e6)))
  near = ripley_k(Region.polygon(corners), points, [2.0])[0]
  expect ripley_k(far_region, points.map(p => at(p.x + 5e5, p.y + 6e6)), [2.0])[0]
    .is_near(near, 1e-6)
}

fn check_usable(region: Region, seed: Int) {
  points = draw_exactly(region, 6, seed)
  values = ripley_k(region, points, [0.0, region.bounds.width() + region.bounds.height()])
  expect 0.0 <= values[0] <= values[1] and values[1] >= 0.99 * region.area
}

test "any region that's accepted can be drawn in and measured" (
  a: Point,
  b: Point,
  c: Point,
  seed: Int,
) {
  region = match each(0..3) {
    0 => Region.rectangle(min(a.x, b.x), min(a.y, b.y), max(a.x, b.x), max(a.y, b.y)) catch _ {
      return
    }
    1 => Region.disc(a, b.x.abs()) catch _ { return }
    else => Region.polygon([a, b, c]) catch _ { return }
  }

  check_usable(region, seed)
}

// On so small a lattice, edges often touch, overlap and double back.
test "any lattice polygon that's accepted has the area that its corners give" (seed: Int) {
  var rng = random.new(seed)
  count = rng.between(3, 7)
  corners = List.filled_by(count, _ => at(F64(rng.below(4)), F64(rng.below(4))))
  region = Region.polygon(corners) catch _ { return }
  var twice_area = 0.0
  for i, a in corners {
    b = corners[(i + 1) % count]
    twice_area += a.x * b.y - a.y * b.x
  }

  expect region.area.is_near(twice_area.abs() / 2.0, 1e-12)
  check_usable(region, seed)
}

test "the same points in reverse order tie with themselves" {
  field = Region.rectangle(0.0, 0.0, 100.0, 100.0)
  points = draw_exactly(field, 100, 1)
  distances = List.filled_by(50, step => 0.5 * F64(step + 1))
  forward = ripley_k(field, points, distances)
  backward = ripley_k(field, points.reversed(), distances)
  report = compare_curves(distances, forward, List.filled(99, backward))
  expect report.rank == 100 and report.p_value == 1.0
  expect forward == backward
}

// A slit is the usual way to give a polygon a hole with a single outline.
test "a slit of no width breaks no tie" {
  (outline, hole) = (square(0, 10), ring([(7, 6), (7, 7), (8, 7), (8, 6)]))
  whole = Region.polygon(outline, [hole])
  slit = Region.polygon(outline + [outline[0]] + hole + [hole[0]])
  for seed in 0..1000 {
    pair = draw_exactly(Region.disc(at(3.5, 3.0), 1.0), 2, seed)
    expect ripley_k(slit, pair, [2.0]) == ripley_k(whole, pair, [2.0])
  }
}

test "trees that stand exactly on a slanted border can be measured" {
  wedge = Region.polygon(ring([(0, 0), (100, 0), (100, 100)]))
  expect ripley_k(wedge, [at(7.0, 7.0), at(55.0, 55.0)], [10.0]) == [0.0]
}

fn horseshoe() -> List<Point> {
  ring([(0, 0), (10, 0), (10, 10), (7, 10), (7, 3), (3, 3), (3, 10), (0, 10)])
}

test "a hole whose edges cross is refused, even if one of its loops lies in a bay" {
  bow_tie = ring([(3, 5), (7, 5), (2, 0), (8, 0)])
  expect Region.polygon(horseshoe(), [bow_tie]) fails :tangled_polygon
}

test "a flat hole that spans a bay doesn't bring the bay into the region" {
  region = Region.polygon(horseshoe(), [ring([(1, 6), (9, 6), (2, 6)])])
  expect ripley_k(region, [at(2.0, 6.0), at(5.0, 6.0)], [4.0]) fails :point_outside(1)
}

test "a hole may touch a gently sloping border, in map coordinates too" {
  (x, y) = each((0.0, 0.0), (500_000.0, 6_000_000.0))
  field = ring([(0, 0), (100, 0), (100, 101), (0, 100)]).map(p => at(x + p.x, y + p.y))
  for i in 1..100 {
    tip = at(x + F64(i), y + 100.0 + F64(i) / 100.0)
    expect Region.polygon(field, [[tip, at(x + 40.0, y + 50.0), at(x + 60.0, y + 50.0)]]) succeeds
  }
}

test "more simulations than a list can hold are refused" {
  options = TestOptions { simulations: each(Int.max_value(), 1 << 60, 1 << 48) }
  expect test_pattern(plot(), [at(1.0, 1.0), at(2.0, 1.0)], 1, options) fails :too_many_simulations
}

// One draw more or less from the generator would change these.
test "with no map, each seed keeps the answer that it has always had" {
  independent = draw_independent(park(), 0.5, 7)
  expect independent.size == 37 and independent[36] == at(0.10086373757406261, 2.7714695453350173)
  expect draw_exactly(park(), 9, 7)[8] == at(2.9631498831762695, 9.875190690605113)

  groves = Clusters { parent_density: 0.1, mean_offspring: 5.0, spread: :gaussian(1.0) }
  clustered = draw_clustered(park(), groves, 7).points()
  expect clustered.size == 50 and clustered[49] == at(2.4641675934656653, 3.5977053459616424)

  repulsion = Repulsion { range: 1.0, factor: 0.5 }
  spaced = draw_spaced(park(), Spacing { activity: 1.0, min_distance: 0.5, repulsion }, 7)
  expect spaced.size == 39 and spaced[38] == at(9.99616959279327, 5.158660018604718)

  report = test_pattern(park(), independent, 7, TestOptions { simulations: 99 })
  expect report.rank == 15 and report.steps[49].observed == 14.26192340547941
  expect report.steps[49].low == 13.033953791762277 and report.steps[49].high == 21.124235925547485
}
