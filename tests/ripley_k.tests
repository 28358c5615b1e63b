// Measuring Ripley's K. analysis/ripley.tests compares it with slow sums.

import pointpatterns { Region }
import ./samples { at, field, halves, park, ring, square }

test "K refuses points and distances that it can't measure" {
  pair = [at(1.0, 1.0), at(2.0, 1.0)]
  expect pointpatterns.ripley_k(park(), pair[..1], [1.0]) fails :too_few_points
  expect pointpatterns.ripley_k(park(), pair + [at(3.0, 3.0)], [1.0]) fails :point_outside(2)
  expect pointpatterns.ripley_k(park(), [at(F64.nan(), 1.0)] + pair, [1.0]) fails :point_outside(0)
  expect pointpatterns.ripley_k(park(), pair, []) fails :no_distances
  expect pointpatterns.ripley_k(park(), pair, [1.0, each(1.0, 0.5)]) fails :distances_out_of_order
  expect pointpatterns.ripley_k(park(), pair, [-1.0]) fails :negative(_)
  expect pointpatterns.ripley_k(park(), pair, [1.0, F64.nan()]) fails :not_finite(_)
}

test "map coordinates far from the origin give the same K" {
  corners = [at(0.0, 0.0), at(9.0, 1.0), at(4.0, 4.0), at(2.0, 8.0)]
  points = pointpatterns.draw_exactly(Region.polygon(corners), 50, 1) + corners
  far_region = Region.polygon(corners.map(p => at(p.x + 5e5, p.y + 6e6)))
  near = pointpatterns.ripley_k(Region.polygon(corners), points, [2.0])[0]
  expect pointpatterns.ripley_k(far_region, points.map(p => at(p.x + 5e5, p.y + 6e6)), [2.0])[0]
    .is_near(near, 1e-6)
}

test "the same points in reverse order tie with themselves" {
  field = Region.rectangle(0.0, 0.0, 100.0, 100.0)
  points = pointpatterns.draw_exactly(field, 100, 1)
  distances = List.filled_by(50, step => 0.5 * F64(step + 1))
  forward = pointpatterns.ripley_k(field, points, distances)
  backward = pointpatterns.ripley_k(field, points.reversed(), distances)
  report = pointpatterns.compare_curves(distances, forward, List.filled(99, backward))
  expect report.rank == 100 and report.p_value == 1.0
  expect forward == backward
}

// A slit is the usual way to give a polygon a hole with a single outline.
test "a slit of no width breaks no tie" {
  (outline, hole) = (square(0, 10), ring([(7, 6), (7, 7), (8, 7), (8, 6)]))
  whole = Region.polygon(outline, [hole])
  slit = Region.polygon(outline + [outline[0]] + hole + [hole[0]])
  for seed in 0..1000 {
    pair = pointpatterns.draw_exactly(Region.disc(at(3.5, 3.0), 1.0), 2, seed)
    expect pointpatterns.ripley_k(slit, pair, [2.0]) == pointpatterns.ripley_k(whole, pair, [2.0])
  }
}

test "trees that stand exactly on a slanted border can be measured" {
  wedge = Region.polygon(ring([(0, 0), (100, 0), (100, 100)]))
  expect pointpatterns.ripley_k(wedge, [at(7.0, 7.0), at(55.0, 55.0)], [10.0]) == [0.0]
}

test "K on a map counts each pair by its weights, however they're scaled" {
  (points, distances) = (ring([(47, 50), (50, 50), (50, 54)]), [2.0, 3.0, 4.0, 5.0])
  on_map = pointpatterns.ripley_k(field(), points, distances, halves(1.0, 4.0))
  expect on_map.map(k => k.round_to(2)) == [0.0, 4444.44, 5555.56, 10_000.0]
  expect pointpatterns.ripley_k(field(), points, distances, halves(10.0, 40.0)) == on_map
  expect pointpatterns.ripley_k(field(), points, distances).map(k => k.round_to(2))
    == [0.0, 3333.33, 6666.67, 10_000.0]
}
