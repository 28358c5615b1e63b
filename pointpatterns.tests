// What holds across the calls: seeds, the scale of lengths, and units that are bad or too coarse.

import math
import ./tests/samples { at, field, groves, halves, hard_spacing, map_by, park, soft_spacing }

test "a seed repeats its pattern, and another seed doesn't" {
  expect draw_independent(park(), 1.0, 7) == draw_independent(park(), 1.0, 7)
  expect draw_independent(park(), 1.0, 7) != draw_independent(park(), 1.0, 8)
  expect draw_exactly(park(), 9, 7) == draw_exactly(park(), 9, 7)
  expect draw_exactly(park(), 9, 7) != draw_exactly(park(), 9, 8)

  thickets = Clusters { parent_density: 0.1, mean_offspring: 5.0, spread: :gaussian(1.0) }
  expect draw_clustered(park(), thickets, 7) == draw_clustered(park(), thickets, 7)
  expect draw_clustered(park(), thickets, 7) != draw_clustered(park(), thickets, 8)

  orchard = Spacing { activity: 1.0, min_distance: 1.0 }
  expect draw_spaced(park(), orchard, 7) == draw_spaced(park(), orchard, 7)
  expect draw_spaced(park(), orchard, 7) != draw_spaced(park(), orchard, 8)
}

// Powers of two change no digits, so the answers have to be just the same.
test "scaling every length makes no difference" {
  scale = F64(2).powi(each(-400, -20, 30, 400))
  corners = [at(0.0, 0.0), at(9.0, 1.0), at(4.0, 4.0), at(2.0, 8.0)]
  region = Region.polygon(corners)
  scaled_region = Region.polygon(corners.map(p => at(p.x * scale, p.y * scale)))
  points = draw_spaced(region, Spacing { activity: 4.0, min_distance: 0.5 }, 1)
  scaled = draw_spaced(
    scaled_region,
    Spacing { activity: 4.0 / scale / scale, min_distance: 0.5 * scale },
    1,
  )
  expect scaled == points.map(p => at(p.x * scale, p.y * scale))

  options = TestOptions { simulations: 39 }
  departures = test_pattern(region, points, 1, options).steps.map(step => step.departure)
  expect test_pattern(scaled_region, scaled, 1, options).steps.map(step => step.departure)
    == departures
}

// One draw more or less from the generator would change these.
test "with no map, each seed keeps the answer that it has always had" {
  independent = draw_independent(park(), 0.5, 7)
  expect independent.size == 37 and independent[36] == at(0.10086373757406261, 2.7714695453350173)
  expect draw_exactly(park(), 9, 7)[8] == at(2.9631498831762695, 9.875190690605113)

  thickets = Clusters { parent_density: 0.1, mean_offspring: 5.0, spread: :gaussian(1.0) }
  clustered = draw_clustered(park(), thickets, 7).points()
  expect clustered.size == 50 and clustered[49] == at(2.4641675934656653, 3.5977053459616424)

  repulsion = Repulsion { range: 1.0, factor: 0.5 }
  spaced = draw_spaced(park(), Spacing { activity: 1.0, min_distance: 0.5, repulsion }, 7)
  expect spaced.size == 39 and spaced[38] == at(9.99616959279327, 5.158660018604718)

  report = test_pattern(park(), independent, 7, TestOptions { simulations: 99 })
  expect report.rank == 15 and report.steps[49].observed == 14.26192340547941
  expect report.steps[49].low == 13.033953791762277 and report.steps[49].high == 21.124235925547485
}

// Returns how many points there are, and the sums of their x and of their y.
fn totals(points: [Point]) -> (Int, F64, F64) {
  (points.size, math.sum_of(points, point => point.x), math.sum_of(points, point => point.y))
}

test "with a map and a unit, each seed keeps the answer that it has always had" {
  map = halves(1.0, 4.0)
  expect totals(draw_independent(field(), 0.01, 7, map, 1.0)) == (249, 16_861.0, 13_683.0)
  expect totals(draw_clustered(field(), groves, 7, map, 1.0).points()) == (657, 40_923.0, 29_103.0)
  expect totals(draw_spaced(field(), hard_spacing, 7, map: map, unit: 1.0))
    == (300, 16_553.0, 15_178.0)

  points = draw_exactly_to_unit(field(), 200, 7, 1.0, map)
  expect totals(points) == (200, 12_743.0, 10_715.0)
  expect test_pattern(field(), points, 7, TestOptions { simulations: 99 }, map, 1.0).rank == 63
}

test "on a map of small spots, a seed keeps the spaced points that it has always had" {
  spots = map_by(100, (column, row) => F64(Int([column, row].all(i => i > 0 and i % 10 == 0))))
  model = Spacing { activity: 10.0, min_distance: 2.0 }
  expect draw_spaced(field(), model, 7, map: spots).size == 71
  expect totals(draw_spaced(field(), model, 7, map: spots, unit: 10.0)) == (76, 3770.0, 3840.0)
}

test "a region that holds no multiple is refused a fixed count, even 0, and gets no other points" {
  region = Region.rectangle(1.0, 1.0, 9.0, 9.0)
  expect draw_exactly_to_unit(region, each(0, 1), 7, 10.0) fails :unit_too_coarse
  expect draw_spaced(region, Spacing { activity: 1.0, min_distance: 1.0 }, 7, unit: 10.0) == []

  thickets = Clusters { parent_density: 0.1, mean_offspring: 5.0, spread: :gaussian(1.0) }
  expect draw_clustered(region, thickets, 7, unit: 10.0) == Families { offspring: [], parents: [] }
}

test "every call refuses a unit that isn't a finite number above 0" {
  (unit, problem) = each(
    (0.0, Problem.not_positive("unit")),
    (-1.0, Problem.not_positive("unit")),
    (F64.infinity(), Problem.not_finite("unit")),
    (F64.nan(), Problem.not_finite("unit")),
  )

  expect draw_independent(field(), 0.01, 1, unit: unit) fails problem
  expect draw_exactly_to_unit(field(), 10, 1, unit) fails problem
  expect draw_clustered(field(), groves, 1, unit: unit) fails problem
  expect draw_spaced(field(), soft_spacing, 1, unit: unit) fails problem
  expect test_pattern(field(), [at(0.0, 0.0), at(1.0, 1.0)], 1, unit: unit) fails problem
}
