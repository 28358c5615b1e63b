// Drawing offspring around hidden parents.

import math { pi }
import pointpatterns { Clusters, Point, Problem }
import ./samples {
  are_multiples, averages, by_hand, close_pairs, field, groves, halves, map_or_none, plot, recorded,
  regions,
}

test "a Thomas process has the K that theory gives it" {
  model = Clusters { parent_density: 0.2, mean_offspring: 5.0, spread: :gaussian(0.5) }
  distance = each(0.5, 2.0)

  // K divides by the square of a count that's random here. This puts the true density, 1, there.
  estimates = List.filled_by(400, seed => {
    points = pointpatterns.draw_clustered(plot(), model, seed).points()
    pointpatterns.ripley_k(plot(), points, [distance])[0] * F64(points.size * (points.size - 1))
      / 10_000.0
  })

  expect averages(estimates, pi * distance * distance + (1.0 - (-distance * distance).exp()) / 0.2)
}

test "offspring follow the weight where they land, and their parents may stand on weight 0" {
  map = halves(0.0, 2.0)
  draws = List.filled_by(500, seed => pointpatterns.draw_clustered(field(), groves, seed, map))
  expect draws.any(families => families.parents.any(parent => parent.x < 50.0))

  patterns = draws.map(families => families.points())
  expect patterns.all(points => points.all(point => point.x >= 50.0))
  expect averages(patterns.map(points => F64(points.size)), 300.0)
  for from in [50.0, 70.0, 95.0] {
    expect averages(patterns.map(points => F64(points.count(p => from <= p.x < from + 5.0))), 30.0)
  }
}

test "a weight that calls for too large a family is refused, however few parents there are" {
  rare = Clusters { ..groves, parent_density: 1e-30 }
  expect pointpatterns.draw_clustered(field(), rare, 1, halves(1.0, 1e20)) fails :too_many_points
}

test "offspring are rounded, and their parents aren't" {
  draws =
    List.filled_by(300, seed => pointpatterns.draw_clustered(field(), groves, seed, unit: 0.5))
  expect averages(draws.map(families => F64(families.offspring.size)), 300.0)
  for families in draws {
    expect are_multiples(families.points(), 0.5)
    expect families.parents.all(parent => parent != by_hand(parent, 0.5))
  }
}

test "rounded offspring are inside and name their parents, and no parent is left childless" (
  seed: Int,
) {
  (region, map) = (regions()[each(0..3)], map_or_none())
  model = Clusters { parent_density: 0.3, mean_offspring: 2.0, spread: :disc(0.5) }
  families = pointpatterns.draw_clustered(region, model, seed, map, 1.0)
  expect families.points() == recorded(families.points(), region, map, 1.0)
  expect Set.of(families.offspring.map(child => child.parent)).size == families.parents.size
  for child in families.offspring {
    // Some place that's nearest to the point is within the spread's radius of the parent.
    parent = families.parents[child.parent]
    gaps = [child.point.x - parent.x, child.point.y - parent.y].map(d => max(d.abs() - 0.5, 0.0))
    expect gaps[0].hypot(gaps[1]) <= 0.5 + 1e-12
  }
}

test "clusters have as many points and close pairs as those that are rounded by hand" {
  (region, map) = (regions()[2], map_or_none())
  model = Clusters { parent_density: 0.1, mean_offspring: 5.0, spread: :gaussian(1.0) }
  check_alike(
    seed => pointpatterns.draw_clustered(region, model, seed, map, 1.0).points(),
    seed => recorded(
      pointpatterns.draw_clustered(region, model, seed, map).points(),
      region,
      map,
      1.0,
    ),
  )
}

// Compares two ways to draw a pattern from a seed.
fn check_alike(
  ours: fn(Int) -> List<Point> fails Problem,
  plain: fn(Int) -> List<Point> fails Problem,
) {
  pairs = List.filled_by(1000, i => (ours(2 * i), plain(2 * i + 1)))
  expect averages(pairs.map(((a, b)) => F64(a.size - b.size)), 0.0)
  expect averages(pairs.map(((a, b)) => F64(close_pairs(a, 2.1) - close_pairs(b, 2.1))), 0.0)
}
