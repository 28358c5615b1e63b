// Drawing points that repel each other.

import pointpatterns { DensityMap, Effort, Repulsion, Spacing }
import random
import ./samples {
  are_multiples, at, averages, by_hand, close_pairs, field, halves, hard_spacing, map_or_none, mean,
  patchwork, recorded, regions, soft_spacing,
}

test "spaced points keep off weight 0, and keep apart across a change of weight" {
  seed = each(0..3)
  one_sided = pointpatterns.draw_spaced(field(), hard_spacing, seed, map: halves(0.0, 2.0))
  expect one_sided.size > 100 and one_sided.all(point => point.x >= 50.0)

  points = pointpatterns.draw_spaced(field(), hard_spacing, seed, map: halves(1.0, 10.0))
  expect 0 < points.count(point => point.x < 50.0) < points.count(point => point.x >= 50.0)
  expect points.all(a => points.count(b => a.distance_to(b) < 3.0) == 1)
}

test "a weight of 2 everywhere is the same as twice the activity" {
  (map, effort) = (halves(2.0, 2.0), Effort { sweeps: 60 })
  extra = List.filled_by(30, seed => {
    doubled =
      pointpatterns.draw_spaced(field(), Spacing { ..hard_spacing, activity: 0.1 }, seed, effort)
    F64(pointpatterns.draw_spaced(field(), hard_spacing, seed, effort, map).size - doubled.size)
  })

  expect averages(extra, 0.0)
}

test "spaced points with a unit are as many as with none" {
  set_time_limit(120s)
  patterns =
    List.filled_by(40, seed => pointpatterns.draw_spaced(field(), soft_spacing, seed, unit: 0.1))
  expect mean(patterns.map(points => F64(points.size))).is_near(206.0, 4.0)
  expect patterns.all(points => are_multiples(points, 0.1))
}

test "with no hard minimum, spaced points repel from where they fall, and may coincide" {
  (region, map, effort) = (regions()[each(0..3)], map_or_none(), Effort { sweeps: 20 })
  model = Spacing { activity: 3.0, repulsion: Repulsion { range: 0.7, factor: 0.5 } }
  points = pointpatterns.draw_spaced(region, model, 1, effort, map, 1.0)
  plain = recorded(pointpatterns.draw_spaced(region, model, 1, effort, map), region, map, 1.0)
  expect points.sorted_by(p => (p.x, p.y)) == plain.sorted_by(p => (p.x, p.y))
  expect close_pairs(points, 0.5) > 0
}

test "a hard minimum holds between rounded points, however crowded" (seed: Int) {
  var rng = random.new(seed)
  (region, unit) = (regions()[rng.below(3)], [1.0, 0.5, 0.1][rng.below(3)])
  map: DensityMap? = if rng.chance(0.5) { patchwork() } else { none }
  (activity, hard) = (F64(10).powi(rng.between(0, 4)), 0.1 * F64(rng.between(4, 30)))
  model = if rng.chance(0.5) {
    Spacing { activity, min_distance: hard }
  } else {
    Spacing { activity, repulsion: Repulsion { range: hard, factor: 0.0 } }
  }

  points =
    pointpatterns.draw_spaced(region, model, seed, Effort { sweeps: 1, margin: 0.2 }, map, unit)
  expect points == recorded(points, region, map, unit)

  // In whole tenths, a pair at exactly the minimum is measured exactly.
  tenths = points.map(point => by_hand(at(10.0 * point.x, 10.0 * point.y), 1.0))
  expect close_pairs(tenths, (10.0 * hard).round()) == 0
}

test "with a hard minimum under the unit, a crowd has one point at each multiple" {
  model = Spacing { activity: 1e4, min_distance: 1e-3 }
  points = pointpatterns.draw_spaced(field(), model, 1, Effort { sweeps: 60 }, unit: 10.0)
  expect points.count(p => 0.0 < p.x < 100.0 and 0.0 < p.y < 100.0) == 81
  expect close_pairs(points, 10.0) == 0
}

test "a unit far larger than the region doesn't slow a hard minimum down" {
  model = Spacing { activity: 0.15, min_distance: 3.0 }
  expect pointpatterns.draw_spaced(field(), model, 1, Effort { sweeps: 60 }, unit: 1e100).size <= 1
}
