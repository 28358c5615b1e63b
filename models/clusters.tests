import math
import ../geometry/region { Region }
import ../ground/density_map { DensityMap }
import ../tests/samples { at, averages, mean, park, patchwork, plot, regions }

fn sample(region: Region, model: Clusters, seed: Int, map: DensityMap? = none) -> Families {
  var rng = random.new(seed)
  draw(Ground { region, map }, model, edit rng)
}

fn model_of(spread: Spread) -> Clusters {
  Clusters { parent_density: 0.1, mean_offspring: 6.0, spread }
}

test "each point is inside the region and within reach of the parent that it names" (seed: Int) {
  region = regions()[each(0..3)]
  families = sample(region, model_of(:disc(1.5)), seed)
  for child in families.offspring {
    expect region.contains(child.point)
    expect child.point.distance_to(families.parents[child.parent]) <= 1.5 + 1e-12
  }

  expect Set.of(families.offspring.map(child => child.parent)).size == families.parents.size
}

// With so wide a spread families mingle, and many points have their parent beyond the border.
test "points lie around the parents that they name as the spread says, even across the border" {
  (spread, mean_square) = each((Spread.gaussian(3.0), 18.0), (Spread.disc(5.0), 12.5))
  excesses = List.filled_by(1000, seed => {
    families = sample(park(), model_of(spread), seed)
    math.sum_of(families.offspring, child => {
      child.point.distance_to(families.parents[child.parent]).powi(2) - mean_square
    })
  })

  expect averages(excesses, 0.0)
}

test "a Gaussian spread has its standard deviation" {
  families = sample(Region.rectangle(0.0, 0.0, 100.0, 100.0), model_of(:gaussian(0.2)), 1)
  across = families.offspring.map(child => child.point.x - families.parents[child.parent].x)
  up = families.offspring.map(child => child.point.y - families.parents[child.parent].y)
  offsets = each(across, up)
  expect averages(offsets, 0.0) and averages(offsets.map(offset => offset * offset), 0.04)
}

test "the border is as dense as the middle, however far offspring spread" {
  model = model_of(each(:disc(3.0), :gaussian(2.0), :gaussian(1e6)))
  patterns = List.filled_by(1000, seed => sample(plot(), model, seed).points())
  expect averages(patterns.map(points => F64(points.size)), 60.0)
  expect averages(patterns.map(points => F64(points.count(p => p.x < 1.0 and p.y < 1.0))), 0.6)
}

// The textbook way: parents in a much larger box, each with all of its offspring.
fn plain_sample(region: Region, model: Clusters, seed: Int) -> Families {
  var rng = random.stream(seed, 1), families = Families { offspring: [], parents: [] }
  surroundings = Region.rectangle(-8.0, -8.0, 18.0, 18.0)
  for parent in chance.draw(Ground { region: surroundings }, model.parent_density, edit rng) {
    before = families.offspring.size
    for _ in 0..chance.poisson_count(model.mean_offspring, edit rng) {
      point = match model.spread {
        :gaussian(sigma) => at(parent.x + sigma * rng.normal(), parent.y + sigma * rng.normal())
        :disc(radius) => Region.disc(parent, radius).random_point(edit rng)
      }

      if region.contains(point) {
        families.offspring.push(Offspring { point, parent: families.parents.size })
      }
    }

    if families.offspring.size > before { families.parents.push(parent) }
  }

  families
}

fn summary(region: Region, families: Families) -> List<F64> {
  points = families.points()
  [
    F64(points.size),
    F64(families.parents.size),
    F64(families.parents.count(parent => not region.contains(parent))),
    F64(points.sum(a => points.count(b => a.distance_to(b) < 1.0))),
  ]
}

test "it agrees with the textbook way on points, parents, outside parents and close pairs" {
  (region, model) = (park(), model_of(each(:disc(2.0), :gaussian(1.0))))
  ours = List.filled_by(1000, seed => summary(region, sample(region, model, seed)))
  plain = List.filled_by(1000, seed => summary(region, plain_sample(region, model, seed)))
  expect mean(ours.map(row => row[2])) > 1.0
  for column in 0..4 {
    expect averages(List.filled_by(1000, i => ours[i][column] - plain[i][column]), 0.0)
  }
}

// The textbook way on a map: six times the offspring, of which each survives by its weight over 6.
fn plain_sample_on(map: DensityMap, region: Region, model: Clusters, seed: Int) -> Families {
  all = plain_sample(region, Clusters { ..model, mean_offspring: 6.0 * model.mean_offspring }, seed)
  var rng = random.stream(seed, 2), families = Families { offspring: [], parents: [] }
  for child in all.offspring {
    if 6.0 * rng.float() >= map.weight_at(child.point) { continue }
    parent = all.parents[child.parent]
    if families.parents.last() != parent { families.parents.push(parent) }
    families.offspring.push(Offspring { point: child.point, parent: families.parents.size - 1 })
  }

  families
}

test "on a map, it agrees with the textbook way too" {
  (region, spread) = each((park(), Spread.disc(2.0)), (regions()[1], Spread.gaussian(1.0)))
  (map, model) = (patchwork(), Clusters { parent_density: 0.1, mean_offspring: 2.0, spread })
  ours = List.filled_by(1000, seed => summary(region, sample(region, model, seed, map)))
  plain = List.filled_by(1000, seed => summary(region, plain_sample_on(map, region, model, seed)))
  for column in 0..4 {
    expect averages(List.filled_by(1000, i => ours[i][column] - plain[i][column]), 0.0)
  }
}

test "on a map, each point is on some weight and within reach of its parent" (seed: Int) {
  (region, map) = (regions()[each(0..3)], patchwork())
  families = sample(region, model_of(:disc(1.5)), seed, map)
  for child in families.offspring {
    expect region.contains(child.point) and map.weight_at(child.point) > 0.0
    expect child.point.distance_to(families.parents[child.parent]) <= 1.5 + 1e-12
  }
}

test "a model is checked" {
  model = model_of(:disc(1.0))
  expect sample(plot(), Clusters { ..model, mean_offspring: 0.0 }, 1).parents == []
  expect sample(plot(), Clusters { ..model, mean_offspring: -1.0 }, 1) fails :negative(_)
  expect sample(plot(), Clusters { ..model, parent_density: -1.0 }, 1) fails :negative(_)
  expect sample(plot(), Clusters { ..model, parent_density: 1e300 }, 1) fails :too_many_points
  expect sample(plot(), model_of(:disc(0.0)), 1) fails :not_positive("spread")
  expect sample(plot(), model_of(:gaussian(F64.nan())), 1) fails :not_finite("spread")
  expect sample(plot(), model_of(:gaussian(1e300)), 1) fails :region_too_large
}
