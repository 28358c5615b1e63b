// Draws point patterns that cluster or repel within a region, and tests whether an observed pattern
// is more clumped or more spaced than chance would make it.

pub module

import random
import ./analysis/observed { Selection, check_points, select }
import ./analysis/ranking
import ./analysis/ripley
import ./analysis/simulation { chance_curves, curves_within_cells }
import ./analysis/verdict
import ./geometry/point
import ./geometry/region
import ./geometry/unit {
  all_rounded, are_closer, check_multiples, is_off_unit, is_rounded, is_usable_unit, unit_of,
}
import ./ground/density_map
import ./ground/grid as cells
import ./ground/ground { Ground, check_map, has_weight, is_usable_map }
import ./ground/sampler { SiftedGround, sift }
import ./models/chance
import ./models/clusters
import ./models/spacing
import ./problem

pub type Point = point.Point
pub type Bounds = point.Bounds
pub type Region = region.Region
pub type Grid = cells.Grid
pub type Cell = cells.Cell
pub type DensityMap = density_map.DensityMap
pub type Clusters = clusters.Clusters
pub type Spread = clusters.Spread
pub type Families = clusters.Families
pub type Offspring = clusters.Offspring
pub type Spacing = spacing.Spacing
pub type Repulsion = spacing.Repulsion
pub type Effort = spacing.Effort
pub type Side = ranking.Side
pub type Report = verdict.Report
pub type Scale = verdict.Scale
pub type Step = verdict.Step
pub type Departure = verdict.Departure
pub type Problem = problem.Problem

// Each call that takes a seed `uses nothing`, so it can't read a clock or fresh random numbers.
//
// With a `unit`, each point comes back at its nearest whole multiples of that unit. It's left out
// if those are outside the region, or on weight 0.

// Draws points that take no notice of each other (a Poisson process). `density` is their mean
// number per unit of area, and a map multiplies it.
pub fn draw_independent(
  region: Region,
  density: F64,
  seed: Int,
  map: DensityMap? = none,
  unit: F64? = none,
) -> List<Point> fails Problem uses nothing {
  claim if succeeds {
    every point in result { region.contains(point) and has_weight(map, point) }
  }

  claim if succeeds {
    every point in result { is_rounded(point, unit_of(unit)) }
  }

  check_map(region, map)
  var rng = random.new(seed)
  chance.draw(Ground { region, map, unit: unit_of(unit) }, density, edit rng)
}

// Draws exactly `count` points that take no notice of each other.
pub fn draw_exactly(region: Region, count: Size, seed: Int) -> List<Point> uses nothing {
  claim result.size == count and every point in result { region.contains(point) }

  var rng = random.new(seed)
  chance.scatter(SiftedGround.without_unit(region), count, edit rng)
}

// Draws exactly `count` points that fall in proportion to a map's weight. It's a call of its own
// because a map may be refused, and `draw_exactly` never fails.
pub fn draw_exactly_on_map(region: Region, count: Size, seed: Int, map: DensityMap) -> List<Point>
    fails Problem uses nothing {
  claim if succeeds {
    result.size == count
      and every point in result { region.contains(point) and map.weight_at(point) > 0.0 }
  }

  check_map(region, map)
  var rng = random.new(seed)
  chance.scatter(SiftedGround.without_unit(region, map), count, edit rng)
}

// Draws exactly `count` points that are recorded to a unit, with or without a map. A point that's
// left out is drawn again. It's a call of its own because a unit may be refused.
pub fn draw_exactly_to_unit(
  region: Region,
  count: Size,
  seed: Int,
  unit: F64,
  map: DensityMap? = none,
) -> List<Point> fails Problem uses nothing {
  claim if succeeds {
    result.size == count
      and every point in result { region.contains(point) and has_weight(map, point) }
  }

  claim if succeeds {
    every point in result { is_rounded(point, unit_of(unit)) }
  }

  check_map(region, map)
  sifted = sift(Ground { region, map, unit: unit_of(unit) }) else fail :unit_too_coarse
  var rng = random.new(seed)
  chance.scatter(sifted, count, edit rng)
}

// Draws offspring gathered around hidden parents. Parents beyond the border, however far, send
// their share of offspring into the region. A map multiplies the density of offspring where they
// land, and leaves the parents even. A unit doesn't round the parents.
pub fn draw_clustered(
  region: Region,
  model: Clusters,
  seed: Int,
  map: DensityMap? = none,
  unit: F64? = none,
) -> Families fails Problem uses nothing {
  claim if succeeds {
    every point in result.points() { region.contains(point) and has_weight(map, point) }
  }

  claim if succeeds {
    every point in result.points() { is_rounded(point, unit_of(unit)) }
  }

  // Each point names the parent that it came from, and each parent is named.
  claim if succeeds {
    every child in result.offspring {
      result.parents.get(child.parent) is some(parent)
        and clusters.is_scattered_from(child.point, parent, model.spread, unit_of(unit))
    }
  }

  claim if succeeds { clusters.has_no_childless_parent(result) }

  check_map(region, map)
  var rng = random.new(seed)
  clusters.draw(Ground { region, map, unit: unit_of(unit) }, model, edit rng)
}

// Draws points that discourage close neighbors. Points beyond the border push on those inside it.
// A map multiplies the activity, beyond the border too. With a unit, a hard minimum distance holds
// both before rounding and between the exact multiples.
// The result isn't in a random order, so shuffle it before you take a part of it.
pub fn draw_spaced(
  region: Region,
  model: Spacing,
  seed: Int,
  effort: Effort = Effort {},
  map: DensityMap? = none,
  unit: F64? = none,
) -> List<Point> fails Problem uses nothing {
  claim if succeeds {
    every point in result { region.contains(point) and has_weight(map, point) }
  }

  claim if succeeds {
    every i in 0..result.size {
      every j in 0..i {
        not are_closer(result[i], result[j], model.min_distance, unit_of(unit))
      }
    }
  }

  claim if succeeds {
    every point in result { is_rounded(point, unit_of(unit)) }
  }

  // A factor of 0 makes the repulsion's range a hard minimum too.
  claim if succeeds and model.repulsion is some(repulsion) and repulsion.factor == 0.0 {
    every i in 0..result.size {
      every j in 0..i {
        not are_closer(result[i], result[j], repulsion.range, unit_of(unit))
      }
    }
  }

  // The chain gets all of its sweeps, in a box that has the whole margin on each of its four sides.
  spec margin = effort.margin * spacing.reach_of(model, unit)

  claim if succeeds { spacing.run_chain returned _ }
  claim before spacing.run_chain(box, _, sweeps, _, _) {
    sweeps == effort.sweeps
      and identical(box.left, region.bounds.left - margin)
      and identical(box.bottom, region.bounds.bottom - margin)
      and identical(box.right, region.bounds.right + margin)
      and identical(box.top, region.bounds.top + margin)
  }

  check_map(region, map)
  var rng = random.new(seed)
  spacing.draw(Ground { region, map, unit: unit_of(unit) }, model, effort, edit rng)
}

// Returns Ripley's K at each distance, corrected for the neighbors that are beyond the border. For
// independent points it's about pi * distance^2. Clumping raises it, and spacing lowers it.
// On a map, each pair counts 1 over the product of its two weights.
pub fn ripley_k(
  region: Region,
  points: [Point],
  distances: [F64],
  map: DensityMap? = none,
) -> List<F64> fails Problem {
  check_map(region, map)
  ground = Ground { region, map }
  check_points(ground, points)
  ripley.check_distances(distances)
  ripley.curve(ground, points, distances)
}

// Returns 50 distances that suit a pattern of `count` points.
pub fn default_distances(region: Region, count: Size) -> List<F64> {
  ripley.default_distances(region, count)
}

pub data TestOptions {
  simulations: Int = 999,
  level: F64 = 0.05,  // How often a pattern that is mere chance may be called significant.
  side: Side = :either,
  // Choose these before you look. `default_distances` is the default.
  distances: List<F64>? = none,
}

// Tests a pattern against chance, which is as many points scattered independently over the region.
// With a map they fall in proportion to its weight, and every curve is K on that map. With a unit
// they're recorded to it, and each observed point is taken to be at its nearest multiples. One
// that rounding put outside the region or on weight 0 is left out, and listed in the report.
pub fn test_pattern(
  region: Region,
  points: [Point],
  seed: Int,
  options: TestOptions = TestOptions {},
  map: DensityMap? = none,
  unit: F64? = none,
) -> Report fails Problem uses nothing {
  spec multiples = all_rounded(points, unit_of(unit))
  spec tested = multiples.filter(point => is_testable(region, map, point))
  spec tested_at = options.distances else default_distances(region, tested.size)
  spec given = Ground { region, map, unit: unit_of(unit) }

  // The verdict comes from the rank of the pattern's K among those of all the simulations.
  claim if succeeds {
    sift(given) is some(sifted)
      and verdict.is_ranked(
        result,
        ripley.curve(given, tested, tested_at),
        chance_curves(sifted, tested.size, tested_at, seed, options.simulations),
        options.level,
        options.side,
      )
  }

  // Every simulation whose K equals the pattern's counts against significance.
  claim if succeeds
      and sift(given) is some(sifted)
      and ripley.curve(given, tested, tested_at) returns own {
    result.rank
      >= 1 + chance_curves(sifted, tested.size, tested_at, seed, options.simulations)
        .count(curve => identical(curve, own))
  }

  claim if succeeds { result.simulations == options.simulations }
  claim if succeeds {
    verdict.is_explained(result, tested_at, ripley.curve(given, tested, tested_at))
  }

  // The report lists just the points that weren't tested, and there are none without a unit.
  claim if succeeds {
    result.left_out
      == range_list(0, points.size).filter(i => not is_testable(region, map, multiples[i]))
  }

  claim if succeeds and unit is none { result.left_out.is_empty() }

  // Bad input gets no verdict, and good input gets one unless a value of K isn't finite.
  spec is_good = verdict.is_usable_level(options.level, options.simulations)
    and is_usable_unit(unit)
    and ripley.are_usable_distances(tested_at)
    and tested.size >= 2
    and is_usable_map(region, map)
    and (every point in points { not is_off_unit(point, unit_of(unit)) })
    and (every point in multiples { is_testable(region, map, point) or given.is_near(point) })
    and (unit is none or sift(given) is not none)

  claim if is_good { succeeds or fails :not_finite(_) } else { fails }

  verdict.check_level(options.level, options.simulations)
  ground = Ground { region, map, unit: unit_of(unit) }
  check_multiples(points, ground.unit)
  check_map(region, map)
  Selection { kept, left_out } = select(ground, all_rounded(points, ground.unit))

  distances = options.distances else default_distances(region, kept.size)
  ripley.check_distances(distances)
  observed = ripley.curve(ground, kept, distances)
  sifted = sift(ground) else fail :unit_too_coarse
  simulated = chance_curves(sifted, kept.size, distances, seed, options.simulations)
  report = compare_curves(distances, observed, simulated, options.level, options.side)
  Report { ..report, left_out }
}

// This says which points a test has to measure, apart from the code that picks them.
spec fn is_testable(region: Region, map: DensityMap?, point: Point) -> Bool {
  region.contains(point) and has_weight(map, point)
}

// Tests a pattern on uneven ground for which there's no map. Each simulation has as many points in
// each cell as the pattern, scattered evenly there. So clumps larger than a cell count as ground.
pub fn test_within_cells(
  region: Region,
  points: [Point],
  grid: Grid,
  seed: Int,
  options: TestOptions = TestOptions {},
) -> Report fails Problem uses nothing {
  spec tested_at = options.distances else default_distances(region, points.size)

  claim if succeeds {
    verdict.is_ranked(
      result,
      ripley.curve(Ground { region }, points, tested_at),
      curves_within_cells(region, grid, points, tested_at, seed, options.simulations),
      options.level,
      options.side,
    )
  }

  claim if succeeds and ripley.curve(Ground { region }, points, tested_at) returns own {
    result.rank
      >= 1 + curves_within_cells(region, grid, points, tested_at, seed, options.simulations)
        .count(curve => identical(curve, own))
  }

  claim if succeeds {
    result.simulations == options.simulations and result.left_out.is_empty()
  }

  claim if succeeds {
    verdict.is_explained(result, tested_at, ripley.curve(Ground { region }, points, tested_at))
  }

  spec is_good = verdict.is_usable_level(options.level, options.simulations)
    and ripley.are_usable_distances(tested_at)
    and points.size >= 2
    and cells.covers(grid, region.bounds)
    and every point in points { region.contains(point) }

  claim if is_good { succeeds or fails :not_finite(_) } else { fails }

  verdict.check_level(options.level, options.simulations)
  cells.check_cover(grid, region.bounds)
  distances = options.distances else default_distances(region, points.size)
  observed = ripley_k(region, points, distances)
  simulated = curves_within_cells(region, grid, points, distances, seed, options.simulations)
  compare_curves(distances, observed, simulated, options.level, options.side)
}

// Ranks an observed curve among simulated ones, such as the K of patterns from a model of your own.
// Each curve has a value for each distance, and a high value counts as clumped.
pub fn compare_curves(
  distances: [F64],
  observed: [F64],
  simulated: [List<F64>],
  level: F64 = 0.05,
  side: Side = :either,
) -> Report fails Problem {
  claim if succeeds { verdict.is_ranked(result, observed, simulated, level, side) }
  claim if succeeds { verdict.is_explained(result, distances, observed) }
  claim if succeeds { result.left_out.is_empty() }
  claim succeeds == verdict.can_judge(distances, observed, simulated, level)

  // A pattern never ranks ahead of a simulation that came out just the same.
  claim if succeeds {
    result.rank >= 1 + simulated.count(curve => identical(curve[..], observed))
  }

  verdict.judge(distances, observed, simulated, level, side)
}
