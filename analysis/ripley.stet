// Ripley's K: the mean number of neighbors within a distance, divided by the density of points.

import math { ExactSum, pi }
import ../geometry/neighbors { NeighborGrid }
import ../geometry/point { Point, Slack }
import ../geometry/region { Region, border_near }
import ../geometry/unit { Unit, longest_within }
import ../ground/density_map { DensityMap }
import ../ground/ground { Ground }
import ../problem { Problem, check_not_negative }

// A neighbor stands in for at most 100. Otherwise one pair in opposite corners would make K
// infinite.
const least_share = 0.01

// Border corrections are added up as whole numbers of these parts. A sum of floats would depend on
// the order of the points, and its last digit could then break a tie in favor of significance. A
// part is also coarse enough that a whole correction stays whole, despite the rounding in its
// angles.
const parts_per_neighbor = F64(1 << 40)

// This keeps a mass's square from overflowing. Only one point can reach it, and the pairs without
// that point then count for so little that K is off by under 1e-120 of the region's area.
const greatest_mass = 1e150

const default_steps = 50

// Returns K at each distance. The ground has to allow the points, and the distances have to pass
// `check_distances`.
//
// This uses Ripley's isotropic correction: if only half of the circle through a neighbor is in the
// region, that neighbor stands in for two.
pub fn curve(ground: Ground, points: [Point], distances: [F64]) -> List<F64> {
  require points.size >= 2, distances.size >= 1
  claim result.size == distances.size

  Ground { region, map, unit } = ground
  ruler = Ruler.new(region, distances, unit)
  var grid = NeighborGrid.new(region.bounds, F64(points.size), ruler.reach / 2.0)
  for point in points { grid.cells[grid.cell_of(point)].push(point) }
  if map is some(given) { return curve_on_map(region, given, grid, ruler) }

  // Each pair is added at the first distance that takes it in.
  var added = List.filled(distances.size, i128(0))
  for cell in grid.cells {
    for center in cell {
      border = border_near(region, center, ruler.reach)
      ruler.each_neighbor(grid, center, (distance, step, _, _) => {
        added[step] += correction_of(border.share_inside(distance))
      })

      added[0] -= correction_of(1.0)  // The point found itself too.
    }
  }

  pairs = F64(points.size) * F64(points.size - 1)
  var values = List<F64>(), total = i128(0)
  for parts in added {
    total += parts
    values.push(F64(total) / parts_per_neighbor / pairs * region.area)
  }

  values
}

// Measures pairs. `limits` has the longest distance that counts at each step, and no pair that
// counts is further apart than `reach`, even by `distance_to`.
type Ruler { limits: List<F64>, reach: F64, unit: Unit? }

fn Ruler.new(region: Region, distances: [F64], unit: Unit?) -> Ruler {
  claim result.limits.size == distances.size

  limits = distances.map(distance => longest_within(distance, unit))
  slack = Slack.new(region.bounds)
  play = if unit is none { 0.0 } else { slack.across + slack.up }
  Ruler { reach: limits[limits.size - 1] + play, limits, unit }
}

// Calls `visit` with each neighbor's distance, the first step that takes it in, and its cell and
// its index there.
inline fn Ruler.each_neighbor(
  self,
  grid: NeighborGrid,
  center: Point,
  visit: fn(F64, Int, Int, Int),
) {
  // K with no unit is 5% slower if the two share a loop.
  some(unit) = @unit else {
    grid.each_neighbor(center, @reach, (distance, cell, index) => {
      visit(distance, @step_of(distance), cell, index)
    })

    return
  }

  grid.each_neighbor(center, @reach, (_, cell, index) => {
    distance = unit.distance(center, grid.cells[cell][index])
    step = @step_of(distance)
    if step < @limits.size { visit(distance, step, cell, index) }
  })
}

fn Ruler.step_of(self, distance: F64) -> Size { @limits.partition_point(limit => limit < distance) }

// Each pair counts the product of its two points' masses. All of the sums are exact, so the order
// of the points changes no digit, and patterns with every pair in reach and clear of the border
// tie. Whole parts wouldn't do here, since one pair may count far less than 2^-40 of another.
fn curve_on_map(region: Region, map: DensityMap, grid: NeighborGrid, ruler: Ruler) -> List<F64> {
  claim result.size == ruler.limits.size

  masses = masses_of(grid, map)
  var added = List.filled(ruler.limits.size, ExactSum.new())
  for own_cell, centers in grid.cells {
    for own_index, center in centers {
      mass = masses[own_cell][own_index]
      border = border_near(region, center, ruler.reach)
      ruler.each_neighbor(grid, center, (distance, step, cell, index) => {
        if cell == own_cell and index == own_index { return }
        correction = F64(correction_of(border.share_inside(distance))) / parts_per_neighbor
        added[step].add_product(correction * mass, masses[cell][index])
      })
    }
  }

  pairs = sum_over_pairs(masses.flatten())
  var values = List<F64>(), total = ExactSum.new()
  for sum in added {
    total.merge(sum)
    values.push(total.value() / pairs * region.area)
  }

  values
}

// Returns 1 over each point's weight, laid out like the grid's cells. Their scale cancels out of K,
// and is chosen to make the second greatest 1, so that the pairs that matter can't underflow.
fn masses_of(grid: NeighborGrid, map: DensityMap) -> List<List<F64>> {
  weights = grid.cells.map(cell => cell.map(point => map.weight_at(point)))
  second_least = weights.flatten().sorted_by(weight => weight)[1]
  weights.map(cell => cell.map(weight => min(second_least / weight, greatest_mass)))
}

// Adds up the product of each ordered pair. That's the square of the sum, less each one's own
// square.
fn sum_over_pairs(masses: [F64]) -> F64 {
  var rest = ExactSum.new(), total = ExactSum.new()
  for mass in masses {
    rest.add(mass)
    total.add_product(-mass, mass)
  }

  // The sum may have more digits than one number holds, so it's taken apart into several.
  var terms = List<F64>()
  while rest.value() != 0.0 {
    term = rest.value()
    terms.push(term)
    rest.add(-term)
  }

  for a in terms {
    for b in terms { total.add_product(a, b) }
  }

  total.value()
}

// Returns how many neighbors one stands in for, in parts, given the share of its circle that's
// inside.
fn correction_of(share: F64) -> Int {
  parts = parts_per_neighbor / max(share, least_share)
  (parts + 0.5).to_int() else panic("a neighbor stands in for at most 100")
}

// Returns even steps up to a quarter of the region's width, or less if a point would have over
// 1,000 neighbors by then. They mustn't depend on where the points are, or the test wouldn't be
// exact.
pub fn default_distances(region: Region, count: Size) -> List<F64> {
  width = min(region.area.sqrt(), min(region.bounds.width(), region.bounds.height()))
  reach = min(width / 4.0, (region.area / F64(count)).sqrt() * (1000.0 / pi).sqrt())
  List.filled_by(default_steps, step => reach * F64(step + 1) / F64(default_steps))
}

pub spec fn are_usable_distances(distances: [F64]) -> Bool {
  distances.size >= 1 and every i, distance in distances {
    distance.is_finite() and distance >= 0.0 and (i == 0 or distances[i - 1] < distance)
  }
}

pub fn check_distances(distances: [F64]) fails Problem {
  claim succeeds == are_usable_distances(distances)

  if distances.is_empty() { fail :no_distances }
  for i, distance in distances {
    check_not_negative("a distance", distance)
    if i > 0 and distance <= distances[i - 1] { fail :distances_out_of_order }
  }
}
