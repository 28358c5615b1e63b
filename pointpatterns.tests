import ./tests/samples { at, park, ring }

test "a seed repeats its pattern, and another seed doesn't" {
  expect draw_independent(park(), 1.0, 7) == draw_independent(park(), 1.0, 7)
  expect draw_independent(park(), 1.0, 7) != draw_independent(park(), 1.0, 8)
  expect draw_exactly(park(), 9, 7) == draw_exactly(park(), 9, 7)
  expect draw_exactly(park(), 9, 7) != draw_exactly(park(), 9, 8)

  groves = Clusters { parent_density: 0.1, mean_offspring: 5.0, spread: :gaussian(1.0) }
  expect draw_clustered(park(), groves, 7) == draw_clustered(park(), groves, 7)
  expect draw_clustered(park(), groves, 7) != draw_clustered(park(), groves, 8)

  orchard = Spacing { activity: 1.0, min_distance: 1.0 }
  expect draw_spaced(park(), orchard, 7) == draw_spaced(park(), orchard, 7)
  expect draw_spaced(park(), orchard, 7) != draw_spaced(park(), orchard, 8)
}

// Powers of two change no digits, so the answers have to be just the same.
test "the unit of length makes no difference" {
  unit = F64(2).powi(each(-400, -20, 30, 400))
  corners = [at(0.0, 0.0), at(9.0, 1.0), at(4.0, 4.0), at(2.0, 8.0)]
  region = Region.polygon(corners)
  scaled_region = Region.polygon(corners.map(p => at(p.x * unit, p.y * unit)))
  points = draw_spaced(region, Spacing { activity: 4.0, min_distance: 0.5 }, 1)
  scaled =
    draw_spaced(scaled_region, Spacing { activity: 4.0 / unit / unit, min_distance: 0.5 * unit }, 1)
  expect scaled == points.map(p => at(p.x * unit, p.y * unit))

  options = TestOptions { simulations: 39 }
  departures = test_pattern(region, points, 1, options).steps.map(step => step.departure)
  expect test_pattern(scaled_region, scaled, 1, options).steps.map(step => step.departure)
    == departures
}

fn check_usable(region: Region, seed: Int) {
  points = draw_exactly(region, 6, seed)
  values = ripley_k(region, points, [0.0, region.bounds.width() + region.bounds.height()])
  expect 0.0 <= values[0] <= values[1] and values[1] >= 0.99 * region.area
}

test "any region that's accepted can be drawn in and measured" (
  a: Point,
  b: Point,
  c: Point,
  seed: Int,
) {
  region = match each(0..3) {
    0 => Region.rectangle(min(a.x, b.x), min(a.y, b.y), max(a.x, b.x), max(a.y, b.y)) catch _ {
      return
    }
    1 => Region.disc(a, b.x.abs()) catch _ { return }
    else => Region.polygon([a, b, c]) catch _ { return }
  }

  check_usable(region, seed)
}

// On so small a lattice, edges often touch, overlap and double back.
test "any lattice polygon that's accepted has the area that its corners give" (seed: Int) {
  var rng = random.new(seed)
  count = rng.between(3, 7)
  corners = List.filled_by(count, _ => at(F64(rng.below(4)), F64(rng.below(4))))
  region = Region.polygon(corners) catch _ { return }
  var twice_area = 0.0
  for i, a in corners {
    b = corners[(i + 1) % count]
    twice_area += a.x * b.y - a.y * b.x
  }

  expect region.area.is_near(twice_area.abs() / 2.0, 1e-12)
  check_usable(region, seed)
}

fn horseshoe() -> List<Point> {
  ring([(0, 0), (10, 0), (10, 10), (7, 10), (7, 3), (3, 3), (3, 10), (0, 10)])
}

test "a hole whose edges cross is refused, even if one of its loops lies in a bay" {
  bow_tie = ring([(3, 5), (7, 5), (2, 0), (8, 0)])
  expect Region.polygon(horseshoe(), [bow_tie]) fails :tangled_polygon
}

test "a flat hole that spans a bay doesn't bring the bay into the region" {
  region = Region.polygon(horseshoe(), [ring([(1, 6), (9, 6), (2, 6)])])
  expect ripley_k(region, [at(2.0, 6.0), at(5.0, 6.0)], [4.0]) fails :point_outside(1)
}

test "a hole may touch a gently sloping border, in map coordinates too" {
  (x, y) = each((0.0, 0.0), (500_000.0, 6_000_000.0))
  field = ring([(0, 0), (100, 0), (100, 101), (0, 100)]).map(p => at(x + p.x, y + p.y))
  for i in 1..100 {
    tip = at(x + F64(i), y + 100.0 + F64(i) / 100.0)
    expect Region.polygon(field, [[tip, at(x + 40.0, y + 50.0), at(x + 60.0, y + 50.0)]]) succeeds
  }
}

// One draw more or less from the generator would change these.
test "with no map, each seed keeps the answer that it has always had" {
  independent = draw_independent(park(), 0.5, 7)
  expect independent.size == 37 and independent[36] == at(0.10086373757406261, 2.7714695453350173)
  expect draw_exactly(park(), 9, 7)[8] == at(2.9631498831762695, 9.875190690605113)

  groves = Clusters { parent_density: 0.1, mean_offspring: 5.0, spread: :gaussian(1.0) }
  clustered = draw_clustered(park(), groves, 7).points()
  expect clustered.size == 50 and clustered[49] == at(2.4641675934656653, 3.5977053459616424)

  repulsion = Repulsion { range: 1.0, factor: 0.5 }
  spaced = draw_spaced(park(), Spacing { activity: 1.0, min_distance: 0.5, repulsion }, 7)
  expect spaced.size == 39 and spaced[38] == at(9.99616959279327, 5.158660018604718)

  report = test_pattern(park(), independent, 7, TestOptions { simulations: 99 })
  expect report.rank == 15 and report.steps[49].observed == 14.26192340547941
  expect report.steps[49].low == 13.033953791762277 and report.steps[49].high == 21.124235925547485
}
