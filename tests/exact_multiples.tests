// The distance between two recorded points is that between their exact multiples.

import pointpatterns { DensityMap, Effort, Point, Region, Report, Repulsion, Spacing, TestOptions }
import random { Rng }
import ./samples { at, field, halves }

fn square_of(side: F64) -> Region { Region.rectangle(0.0, 0.0, side, side) }

// Returns the least square of a distance between two points, in whole tenths.
fn least_square_in_tenths(points: [Point]) -> F64 {
  var least = F64.infinity()
  for i, a in points {
    for b in points[..i] {
      (across, up) = ((10.0 * (a.x - b.x)).round(), (10.0 * (a.y - b.y)).round())
      least = min(least, across * across + up * up)
    }
  }

  least
}

const crowd = Spacing { activity: 200.0, min_distance: 0.1 }

test "with a unit and a minimum of 0.1, points stand side by side at 0.2 and 0.3, and never coincide" {
  points = pointpatterns.draw_spaced(square_of(2.0), crowd, 0, unit: 0.1)
  expect points.any(point => point.x == 0.2 and points.has(Point { x: 0.3, y: point.y }))
  expect least_square_in_tenths(points) == 1.0
}

test "with a minimum just over the unit, no two points are side by side" {
  model = Spacing { ..crowd, min_distance: 0.1001 }
  expect least_square_in_tenths(pointpatterns.draw_spaced(square_of(2.0), model, 0, unit: 0.1))
    == 2.0
}

fn k_in_tenths(region: Region, a: Point, b: Point, distance: F64) -> F64 {
  options = TestOptions { simulations: 19, distances: [distance] }
  pointpatterns.test_pattern(region, [a, b], 1, options, unit: 0.1).steps[0].observed
}

test "with a unit of 0.1, a neighbor at exactly the distance counts, and no further one does" {
  plot = square_of(100.0)
  expect k_in_tenths(plot, at(10.0, 50.0), at(10.3, 50.0), 0.29) == 0.0
  expect k_in_tenths(plot, at(10.0, 50.0), at(10.3, 50.0), 0.3) == 10_000.0
  expect k_in_tenths(plot, at(10.1, 50.3), at(10.4, 50.7), 0.5) == 10_000.0
  expect k_in_tenths(plot, at(10.0, 50.0), at(10.3, 50.1), 0.3) == 0.0

  far = Region.rectangle(500_000.0, 4_649_776.0, 500_100.0, 4_649_876.0)
  expect k_in_tenths(far, at(500_010.0, 4_649_800.1), at(500_010.0, 4_649_800.4), 0.3) == 10_000.0
}

test "on a map too, a neighbor at exactly the distance counts" {
  points = [at(49.7, 50.0), at(50.0, 50.0), at(50.0, 50.4)]
  options = TestOptions { distances: [0.2, 0.3, 0.4, 0.5] }
  report = pointpatterns.test_pattern(field(), points, 7, options, halves(1.0, 4.0), 0.1)
  expect report.steps.map(step => step.observed.round_to(2)) == [0.0, 4444.44, 5555.56, 10_000.0]
}

test "a tested distance that misses a pair's by under 1e-12 of itself is equal to it" {
  (plot, a, b) = (square_of(100.0), at(10.0, 50.0), at(10.3, 50.0))
  expect k_in_tenths(plot, a, b, each(0.7 - 0.4, 0.3 * (1.0 - 0.9e-12))) == 10_000.0
  expect k_in_tenths(plot, a, b, 0.3 * (1.0 - 1.1e-12)) == 0.0
}

// In a computer's numbers, the root of 4.5² + 10.8² is just over 11.7.
test "a neighbor on a disc's rim counts once for a point at its center" {
  (center, on_rim) = (at(0.0, 5.4), at(4.5, 16.2))
  disc = Region.disc(center, 11.7)

  // A third of the circle around the other point is inside.
  expect k_in_tenths(disc, center, on_rim, 11.7).is_near(disc.area * (1.0 + 3.0) / 2.0, 1e-6)
}

// A way to lay whole numbers on the ground: each is a count of units, from `start` units.
type Survey { unit: F64, start: F64 }

// With these, a computer's subtraction and its distances are exact.
const whole_numbers = Survey { unit: 1.0, start: 0.0 }

fn any_survey(furthest: Int, edit rng: Rng) -> Survey {
  units = [0.1, 0.01, 0.7, 0.3048, 1.0 / 3.0, 1e-5, 12.3]
  Survey { unit: units[rng.below(units.size)], start: F64(rng.between(-furthest, furthest)) }
}

fn Survey.place(self, count: F64) -> F64 { (@start + count) * @unit }

fn Survey.count(self, position: F64) -> F64 { (position / @unit).round() - @start }

fn Survey.square(self, low: F64, high: F64) -> Region {
  Region.rectangle(@place(low), @place(low), @place(high), @place(high))
}

// Returns spaced points as counts of units, for a hard minimum of so many units.
fn Survey.spaced(self, side: F64, hard: F64, is_range: Bool, seed: Int) -> List<Point> {
  (activity, distance) = (2.0 / (@unit * @unit), hard * @unit)
  model = if is_range {
    Spacing { activity, repulsion: Repulsion { range: distance, factor: 0.0 } }
  } else {
    Spacing { activity, min_distance: distance }
  }

  pointpatterns.draw_spaced(
    @square(0.25, side),
    model,
    seed,
    Effort { sweeps: 5, margin: 0.0 },
    unit: @unit,
  )
    .map(point => at(@count(point.x), @count(point.y)))
    .sorted_by(point => (point.x, point.y))
}

test "a spaced pattern is the same in any unit and at any place as in whole numbers" (seed: Int) {
  var rng = random.new(seed)
  survey = any_survey(1000, edit rng)
  (side, is_range) = (12.0 + rng.float(), rng.chance(0.5))
  hard = F64(rng.between(1, 3)).hypot(F64(rng.below(3)))
  expect survey.spaced(side, hard, is_range, seed)
    == whole_numbers.spaced(side, hard, is_range, seed)
}

// Tests points that are given as counts of units, at every distance up to 5 that a pair can have.
fn Survey.tested(self, counts: [Point], has_map: Bool, seed: Int) -> Report {
  region = @square(-0.25, 12.25)
  map: DensityMap? = if has_map { DensityMap.new(region.bounds, [[1.0, 3.0, 2.0]]) } else { none }
  distances = List.filled_by(26, square => F64(square).sqrt() * @unit)
  points = counts.map(count => at(@place(count.x), @place(count.y)))
  pointpatterns.test_pattern(
    region,
    points,
    seed,
    TestOptions { simulations: 19, distances },
    map,
    @unit,
  )
}

// The envelope comes from the simulations, so it shows how their pairs were measured.
test "a test's curves are the same in any unit and at any place as in whole numbers" (seed: Int) {
  var rng = random.new(seed)
  (survey, has_map) = (any_survey(1000, edit rng), rng.chance(0.5))
  counts = List.filled_by(12, _ => at(F64(rng.below(13)), F64(rng.below(13))))
  exact = whole_numbers.tested(counts, has_map, seed)
  for i, step in survey.tested(counts, has_map, seed).steps {
    expect (step.observed / survey.unit.powi(2)).is_near(exact.steps[i].observed, 1e-6)
    expect (step.low / survey.unit.powi(2)).is_near(exact.steps[i].low, 1e-6)
    expect (step.high / survey.unit.powi(2)).is_near(exact.steps[i].high, 1e-6)
  }
}
