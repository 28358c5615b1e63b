import ./tests/samples { averages, park, regions }

test "independent points have the density that was asked for" {
  region = regions()[each(0..3)]
  counts = List.filled_by(300, seed => F64(draw_independent(region, 0.5, seed).size))
  expect averages(counts, 0.5 * region.area)
}

test "a seed repeats its pattern, and another seed doesn't" {
  expect draw_independent(park(), 1.0, 7) == draw_independent(park(), 1.0, 7)
  expect draw_independent(park(), 1.0, 7) != draw_independent(park(), 1.0, 8)
  expect draw_exactly(park(), 9, 7) == draw_exactly(park(), 9, 7)
  expect draw_exactly(park(), 9, 7) != draw_exactly(park(), 9, 8)

  groves = Clusters { parent_density: 0.1, mean_offspring: 5.0, spread: :gaussian(1.0) }
  expect draw_clustered(park(), groves, 7) == draw_clustered(park(), groves, 7)
  expect draw_clustered(park(), groves, 7) != draw_clustered(park(), groves, 8)

  orchard = Spacing { activity: 1.0, min_distance: 1.0 }
  expect draw_spaced(park(), orchard, 7) == draw_spaced(park(), orchard, 7)
  expect draw_spaced(park(), orchard, 7) != draw_spaced(park(), orchard, 8)
}
