// Which observed points a test keeps, which it leaves out, and which it refuses.

import pointpatterns { DensityMap, Departure, Point, Region, Report, TestOptions }
import random
import ./samples {
  Lattice, any_region, at, averages, brief, by_hand, field, halves, recorded, ring, square,
}

test "an observed point on weight 0 is refused" {
  (points, map) = (ring([(60, 10), (10, 10), (70, 70)]), halves(0.0, 2.0))
  expect pointpatterns.ripley_k(field(), points, [1.0], map) fails :point_on_zero_weight(1)
  expect pointpatterns.test_pattern(field(), points, 1, map: map) fails :point_on_zero_weight(1)
}

fn test_among_others(point: Point, unit: F64) -> Report {
  pointpatterns.test_pattern(field(), [at(10.0, 10.0), point, at(40.0, 40.0)], 1, brief, unit: unit)
}

test "an observed point has to be within a thousandth of the unit from its multiples" {
  tenths = [at(0.3, 0.7), at(12.1, 5.0), at(40.0, 40.0)]
  expect pointpatterns.test_pattern(field(), tenths, 1, unit: 0.1) succeeds
  expect test_among_others(at(20.5, 30.0), 1.0) fails :point_off_unit(1)
  expect test_among_others(at(5.001, 4.999), 1.0) succeeds
  expect test_among_others(each(at(5.00101, 5.0), at(5.0, 4.99899)), 1.0) fails :point_off_unit(1)
  expect test_among_others(at(20.009, 30.0), 10.0) succeeds
  expect test_among_others(at(20.0002, 30.0), 0.1) fails :point_off_unit(1)
  expect test_among_others(at(12.345, 30.0), 5e-324) succeeds
}

test "an observed point is left out if it's on the ground but its multiples aren't" {
  points = [at(10.0, 10.0), at(49.9995, 10.0), at(20.0, 20.0)]
  expect pointpatterns.test_pattern(field(), points, 1, brief, halves(1.0, 0.0), 1.0).left_out
    == [1]
  narrow = Region.rectangle(0.0, 0.0, 49.9999, 100.0)
  expect pointpatterns.test_pattern(narrow, points, 1, brief, unit: 1.0).left_out == [1]
}

test "an observed point is refused where no simulated one could be" {
  expect test_among_others(
    at(each(101.0, F64.nan(), F64.infinity()), 30.0),
    1.0,
  ) fails :point_outside(1)

  // These are on a spike with no width, and the rest of the region is nearest to (0, 0).
  spiked = Region.polygon(ring([(1, 1), (4, 1), (10, 10), (4, 1), (4, 4), (1, 4)]))
  expect pointpatterns.test_pattern(
    spiked,
    List.filled(2, at(10.0, 10.0)),
    1,
    unit: 10.0,
  ) fails :unit_too_coarse
}

fn round_plot() -> Region { Region.disc(at(0.0, 0.0), 12.62) }
fn trees() -> List<Point> { ring([(0, 0), (13, 0), (3, 4), (9, 9), (-5, 2)]) }

fn test_trees(points: [Point]) -> Report {
  pointpatterns.test_pattern(round_plot(), points, 1, unit: 1.0)
}

test "trees that were rounded out of a round plot are listed, and the rest are tested" {
  plain = test_trees(ring([(0, 0), (3, 4), (-5, 2)]))
  expect plain.left_out == [] and test_trees(trees()) == Report { ..plain, left_out: [1, 3] }
}

test "the first example in README.md gives what it shows" {
  report = test_trees(ring([
    (-6, 4),
    (-5, 5),
    (-7, 5),
    (-6, 6),
    (-5, 3),
    (13, 0),
    (3, -7),
    (4, -6),
    (2, -6),
    (4, -8),
    (3, -5),
    (5, 7),
    (6, 8),
    (6, 6),
    (-8, -5),
    (0, 1),
  ]))
  expect report.p_value == 0.001 and report.left_out == [5]
  expect report.scales.map(scale => (scale.departure, scale.from.round_to(1), scale.to.round_to(1)))
    == [(Departure.clumped, 1.5, 4.1)]
}

test "a point that rounding can't explain is refused by its own index" {
  expect test_trees(trees() + [at(10.0, 9.0)]) fails :point_outside(5)
  expect test_trees(ring([(13, 0), (10, 9)])) fails :point_outside(1)
  expect test_trees(
    trees() + [at(each(F64.nan(), F64.infinity(), 1e300), 0.0)]
  ) fails :point_outside(5)
  expect pointpatterns.test_pattern(round_plot(), trees(), 1) fails :point_outside(1)
}

test "points that were rounded into a hole are listed, even twice, and one further in is refused" {
  hole = [at(39.7, 39.7), at(60.3, 39.7), at(60.3, 60.3), at(39.7, 60.3)]
  region = Region.polygon(square(0, 100), [hole])
  points = ring([(40, 50), (10, 10), (40, 50), (20, 20), (60, 60)])
  plain = pointpatterns.test_pattern(region, ring([(10, 10), (20, 20)]), 7, unit: 1.0)
  expect pointpatterns.test_pattern(region, points, 7, unit: 1.0)
    == Report { ..plain, left_out: [0, 2, 4] }

  with_stray = points + [at(41.0, 50.0)]
  expect pointpatterns.test_pattern(region, with_stray, 7, unit: 1.0) fails :point_outside(5)
}

// Returns the words in which a test beside weight 0 is refused, if it is.
fn refusal_of(points: [Point], level: F64 = 0.05) -> Text? {
  _ = pointpatterns.test_pattern(
    field(),
    points,
    7,
    TestOptions { level },
    bare_right(),
    1.0,
  ) catch e {
    return "{e}"
  }

  none
}

test "a refusal is for the level first, then the multiples, the region and the weight" {
  points = [at(10.0, 10.0), at(70.0, 10.0), at(120.0, 10.0), at(20.5, 10.0)]
  expect refusal_of(points, level: 0.0) == "the level has to be between 0 and 1"
  expect refusal_of(points)
    == "the point at index 3 has a coordinate that isn't a multiple of the unit"
  expect refusal_of(points[..3]) == "the point at index 2 isn't in the region"
  expect refusal_of(points[..2]) == "the point at index 1 is where the map's weight is 0"
}

test "a list of one point is too short, even if that point would be refused" {
  expect test_trees(ring([(10, 9)])) fails :too_few_points
  expect pointpatterns.ripley_k(round_plot(), ring([(10, 9)]), [1.0]) fails :too_few_points
}

test "two points have to remain" {
  expect test_trees(ring([(each(0, -13), 0), (13, 0)])) fails :too_few_points
}

test "the default distances are those for the points that remain" {
  (plot, options) =
    (Region.rectangle(0.0, 0.0, 99.6, 100.0), TestOptions { simulations: 1, level: 0.5 })
  points = List.filled(6000, at(100.0, 50.0)) + ring([(1, 1), (2, 2)])
  report = pointpatterns.test_pattern(plot, points, 1, options, unit: 1.0)
  expect report.steps.map(step => step.distance) == pointpatterns.default_distances(plot, 2)
}

test "a border that's just half a unit away has no area within reach, in any unit" {
  (unit, tenths) = each((1.0, 10), (0.1, 1))
  for k in 1..60 {
    side = F64.from_decimal((10 * k + 5) * tenths, -2)
    points: List<Point> = [at(0.0, 0.0), at(0.0, 0.0), at(F64(k + 1) * unit, 0.0)]
    expect pointpatterns.test_pattern(
      Region.rectangle(0.0, 0.0, side, 1.0),
      points,
      1,
      brief,
      unit: unit,
    ) fails :point_outside(2)
  }
}

fn bare_right() -> DensityMap { halves(1.0, 0.0) }

fn test_beside_bare(points: [Point], seed: Int) -> Report {
  pointpatterns.test_pattern(field(), points, seed, brief, bare_right(), 1.0)
}

test "a point on weight 0 is left out if there's weight within half a unit, and else refused" {
  points = ring([(10, 10), (50, 20), (30, 30)])
  expect test_beside_bare(points, 1).left_out == [1]
  expect test_beside_bare(points + [at(51.0, 20.0)], 1) fails :point_on_zero_weight(3)
}

test "a point that's only near the region where that has no weight is refused" {
  narrow = Region.rectangle(0.0, 0.0, 100.0, 99.8)
  points = ring([(10, 10), (20, 20), (30, 100), (70, 100)])
  expect pointpatterns.test_pattern(
    narrow,
    points,
    1,
    brief,
    bare_right(),
    1.0,
  ) fails :point_outside(3)
}

test "rounded chance beside weight 0 is never refused, and is significant about 5 times in 100" {
  set_time_limit(120s)
  alarms = List.filled_by(300, seed => {
    fallen = pointpatterns.draw_exactly_on_map(field(), 200, seed, bare_right())
    report = test_beside_bare(fallen.map(point => by_hand(point, 1.0)), seed)
    F64(Int(report.is_significant))
  })

  expect averages(alarms, 0.05)
}

test "no multiple on a slanted edge is refused" {
  triangle = Region.polygon(ring([(0, 0), (10, 0), (0, 10)]))
  on_edge = List.filled_by(101, i => at(F64(i) / 10.0, F64(100 - i) / 10.0))
  expect pointpatterns.test_pattern(triangle, on_edge, 1, brief, unit: 0.1) succeeds
}

// The corners are at tenths, so a border often passes through multiples, or halfway between them.
test "chance points that are rounded by hand are never refused for where that put them" (
  seed: Int,
) {
  var rng = random.new(seed)
  origin = [0.0, -7.0, 6e6][rng.below(3)]
  corners = Lattice { origin, step: 0.1, steps: 40 }.any_corners(5, edit rng)
  radius = 0.1 * F64(rng.between(1, 20))
  region = any_region(corners, corners[0], radius, edit rng) else return
  map = DensityMap.new(
    region.bounds,
    List.filled_by(4, _ => List.filled_by(4, _ => F64(rng.below(3)))),
  )
  fallen = pointpatterns.draw_exactly_on_map(region, 30, seed, map) catch :no_weight { return }
  (unit, given): (F64, DensityMap?) =
    ([1.0, 0.5, 0.2, 0.1][rng.below(4)], if rng.chance(0.5) { map } else { none })
  points = fallen.map(point => by_hand(point, unit))
  remaining = recorded(fallen, region, given, unit)
  if remaining.size < 2 {
    expect pointpatterns.test_pattern(
      region, points, seed, brief, given, unit,
    ) fails :too_few_points
    return
  }

  report = pointpatterns.test_pattern(region, points, seed, brief, given, unit)
  plain = pointpatterns.test_pattern(region, remaining, seed, brief, given, unit)
  expect report == Report { ..plain, left_out: report.left_out }
  expect report.left_out.map(i => points[i]) == points.filter(point => not remaining.has(point))
}
