import math { pi }
import ./tests/samples { at, averages, park, plot, regions }

test "independent points have the density that was asked for" {
  region = regions()[each(0..3)]
  counts = List.filled_by(300, seed => F64(draw_independent(region, 0.5, seed).size))
  expect averages(counts, 0.5 * region.area)
}

test "a seed repeats its pattern, and another seed doesn't" {
  expect draw_independent(park(), 1.0, 7) == draw_independent(park(), 1.0, 7)
  expect draw_independent(park(), 1.0, 7) != draw_independent(park(), 1.0, 8)
  expect draw_exactly(park(), 9, 7) == draw_exactly(park(), 9, 7)
  expect draw_exactly(park(), 9, 7) != draw_exactly(park(), 9, 8)

  groves = Clusters { parent_density: 0.1, mean_offspring: 5.0, spread: :gaussian(1.0) }
  expect draw_clustered(park(), groves, 7) == draw_clustered(park(), groves, 7)
  expect draw_clustered(park(), groves, 7) != draw_clustered(park(), groves, 8)

  orchard = Spacing { activity: 1.0, min_distance: 1.0 }
  expect draw_spaced(park(), orchard, 7) == draw_spaced(park(), orchard, 7)
  expect draw_spaced(park(), orchard, 7) != draw_spaced(park(), orchard, 8)
}

test "K refuses points and distances that it can't measure" {
  pair = [at(1.0, 1.0), at(2.0, 1.0)]
  expect ripley_k(park(), pair[..1], [1.0]) fails :too_few_points
  expect ripley_k(park(), pair + [at(3.0, 3.0)], [1.0]) fails :point_outside(2)
  expect ripley_k(park(), [at(F64.nan(), 1.0)] + pair, [1.0]) fails :point_outside(0)
  expect ripley_k(park(), pair, []) fails :no_distances
  expect ripley_k(park(), pair, [1.0, each(1.0, 0.5)]) fails :distances_out_of_order
  expect ripley_k(park(), pair, [-1.0]) fails :negative(_)
  expect ripley_k(park(), pair, [1.0, F64.nan()]) fails :not_finite(_)
}

test "a Thomas process has the K that theory gives it" {
  model = Clusters { parent_density: 0.2, mean_offspring: 5.0, spread: :gaussian(0.5) }
  distance = each(0.5, 2.0)

  // K divides by the square of a count that's random here. This puts the true density, 1, there.
  estimates = List.filled_by(400, seed => {
    points = draw_clustered(plot(), model, seed).points()
    ripley_k(plot(), points, [distance])[0] * F64(points.size * (points.size - 1)) / 10_000.0
  })

  expect averages(estimates, pi * distance * distance + (1.0 - (-distance * distance).exp()) / 0.2)
}
