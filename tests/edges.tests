// A pattern has to look the same at the border as in the middle. These tests make a user's calls,
// and compare a small region with a window of the same size in the middle of a large one.

import pointpatterns {
  Bounds, Clusters, DensityMap, Effort, Point, Problem, Region, Repulsion, Spacing, Spread,
}
import ./samples { averages, park, plot, pond }

fn window() -> Region { Region.rectangle(0.0, 0.0, 2.0, 2.0) }
fn surroundings() -> Region { Region.rectangle(-5.0, -5.0, 7.0, 7.0) }

// Counts the window's points: all of them, those in a strip along each side, and their close pairs.
fn census(pattern: [Point]) -> List<Int> {
  region = window()
  points = pattern.filter(point => region.contains(point))
  strips: List<Int> = [
    points.count(point => point.x < 0.3),
    points.count(point => point.y < 0.3),
    points.count(point => point.x > 1.7),
    points.count(point => point.y > 1.7),
  ]

  close_pairs = points.sum(a => points.count(b => a != b and a.distance_to(b) < 1.2))
  strips + [strips.sum(), points.size, close_pairs]
}

// `draw_in` gives the pattern for a region and a seed.
fn check_border(draw_in: fn(Region, Int) -> List<Point> fails Problem) {
  alone = List.filled_by(1000, i => census(draw_in(window(), 2 * i)))
  surrounded = List.filled_by(1000, i => census(draw_in(surroundings(), 2 * i + 1)))
  for column in 0..alone[0].size {
    expect alone.any(counts => counts[column] > 0)
    expect averages(List.filled_by(1000, i => F64(alone[i][column] - surrounded[i][column])), 0.0)
  }
}

// These are crowded enough that a margin of 0 gives 50% too many points, and 0.5 gives 15% too few.
test "with the default margin, a spaced pattern doesn't notice the border" {
  set_time_limit(120s)
  hard = Spacing { activity: 10.0, min_distance: 1.0 }
  soft = Spacing { activity: 10.0, repulsion: Repulsion { range: 1.0, factor: 0.1 } }
  model = each(hard, soft)
  effort = Effort { sweeps: 20 }
  check_border((region, seed) => pointpatterns.draw_spaced(region, model, seed, effort))
}

// The window's sides are halfway between multiples, so it has just the points that fell in it.
test "with a unit, a spaced pattern doesn't notice the border" {
  set_time_limit(120s)
  (model, effort) = (Spacing { activity: 10.0, min_distance: 0.7 }, Effort { sweeps: 4 })
  check_border((region, seed) => {
    Bounds { left, bottom, right, top } = region.bounds
    moved = Region.rectangle(left + 0.25, bottom + 0.25, right + 0.25, top + 0.25)
    pointpatterns.draw_spaced(moved, model, seed, effort, unit: 0.5)
      .map(point => Point { x: point.x - 0.25, y: point.y - 0.25 })
  })
}

test "a clustered pattern doesn't notice the border" {
  spread: Spread = each(:gaussian(0.8), :disc(1.5))
  model = Clusters { parent_density: 0.2, mean_offspring: 5.0, spread }
  check_border((region, seed) => pointpatterns.draw_clustered(region, model, seed).points())
}

// The map ends at the region's border, and its cells are cut differently in the two regions.
fn level_map(region: Region) -> DensityMap {
  DensityMap.new(region.bounds, List.filled(2, List.filled(3, 2.5)))
}

test "on a map whose weights are all equal, a spaced pattern doesn't notice the border" {
  set_time_limit(120s)
  (model, effort) = (Spacing { activity: 4.0, min_distance: 1.0 }, Effort { sweeps: 8 })
  check_border((region, seed) => {
    pointpatterns.draw_spaced(region, model, seed, effort, level_map(region))
  })
}

test "on a map whose weights are all equal, a clustered pattern doesn't notice the border" {
  model = Clusters { parent_density: 0.2, mean_offspring: 2.0, spread: :gaussian(0.8) }
  check_border((region, seed) => {
    pointpatterns.draw_clustered(region, model, seed, level_map(region)).points()
  })
}

test "spaced points in a hole or a notch push on those in the region" {
  region = each(park(), pond())
  model = Spacing { activity: 3.0, min_distance: 1.0 }
  expect pointpatterns.draw_spaced(region, model, 1)
    == pointpatterns.draw_spaced(plot(), model, 1).filter(point => region.contains(point))
}

test "a call that names no effort gets 300 sweeps and a margin of 5" {
  model = Spacing { activity: 3.0, min_distance: 1.0 }
  expect pointpatterns.draw_spaced(plot(), model, 1)
    == pointpatterns.draw_spaced(plot(), model, 1, Effort { sweeps: 300, margin: 5.0 })
}
