// Points that discourage close neighbors (a Strauss process, with an optional hard core).

import math { pi }
import random { Rng }
import ../geometry/neighbors { NeighborGrid }
import ../geometry/point { Bounds, Point, check_bounds, random_in_bounds }
import ../geometry/region { Region }
import ../geometry/separation { Direction, are_apart, check_apart, position }
import ../problem { Problem, check_count, check_not_negative, check_positive }

// Each pair that's closer than `range` makes a pattern `factor` times as likely, from 0 to 1.
pub data Repulsion { range: F64, factor: F64 }

pub data Spacing {
  activity: F64,  // The density that the points would have if they didn't repel each other.
  min_distance: F64 = 0.0,  // No two points are closer than this.
  repulsion: Repulsion? = none,
}

// How hard to work at a spaced pattern. Tightly packed ones need more of both.
pub data Effort {
  sweeps: Int = 300,  // Each sweep tries about one change for every point.
  // How far to simulate beyond the region's bounds, in units of a point's reach.
  margin: F64 = 5.0,
}

pub fn draw(region: Region, model: Spacing, effort: Effort, edit rng: Rng) -> List<Point>
    fails Problem {
  claim if succeeds { are_apart(result, hard_distance(model)) }
  claim if succeeds {
    every point in result { region.contains(point) }
  }

  check_model(model, effort)
  rules = Rules.new(model)
  box = region.bounds.widened(effort.margin * rules.reach)
  var points = run_chain(box, rules, effort.sweeps, edit rng)
  points.retain(point => region.contains(point))

  // The check is quickest along the region's longer side.
  direction: Direction = if region.bounds.width() >= region.bounds.height() { :across } else { :up }
  points.sort_with((a, b) => position(a, direction) < position(b, direction))
  if not check_apart(points, direction, hard_distance(model)) {
    panic("the chain let two points come closer than the minimum distance")
  }

  points
}

// Returns the distance within which no pair may lie. A factor of 0 forbids its whole range.
fn hard_distance(model: Spacing) -> F64 {
  match model.repulsion {
    some(repulsion) if repulsion.factor == 0.0 => max(model.min_distance, repulsion.range)
    else => model.min_distance
  }
}

// Runs a Metropolis-Hastings chain in a box, and returns all of the box's points.
// It works on one cell at a time, which keeps a large pattern's reads in the cache.
fn run_chain(bounds: Bounds, rules: Rules, sweeps: Int, edit rng: Rng) -> List<Point>
    fails Problem {
  check_bounds(bounds)
  expected = rules.rough_density() * bounds.area()
  check_count(expected)

  var grid = NeighborGrid.new(bounds, expected, rules.reach)
  tries = 1 + (expected / F64(grid.cells.size)).to_int_clamped(0)
  for _ in 0..sweeps {
    for cell in 0..grid.cells.size {
      for _ in 0..tries { try_change(edit grid, cell, rules, edit rng) }
    }
  }

  grid.cells.flatten()
}

// A model in the form that the chain uses. Points that are `reach` or more apart don't interact.
type Rules { activity: F64, min_distance: F64, reach: F64, factor: F64 }

fn Rules.new(model: Spacing) -> Rules {
  repulsion = model.repulsion else Repulsion { range: 0.0, factor: 1.0 }
  Rules {
    activity: model.activity,
    min_distance: model.min_distance,
    reach: max(model.min_distance, repulsion.range),
    factor: repulsion.factor,
  }
}

// Returns how likely a new point is here, next to how likely it would be with no neighbors.
fn Rules.welcome(self, grid: NeighborGrid, point: Point) -> F64 {
  var welcome = 1.0
  grid.each_distance(point, @reach, distance => {
    if distance < @min_distance { welcome = 0.0 } else if distance < @reach { welcome *= @factor }
  })

  welcome
}

// Estimates the pattern's density, which only sets the size of the cells and of a sweep. The
// density is about activity * exp(-density * shadow), where shadow is the area that a point denies
// to others, and this is Winitzki's approximate solution.
fn Rules.rough_density(self) -> F64 {
  core = pi * @min_distance * @min_distance
  shadow = core + (1.0 - @factor) * (pi * @reach * @reach - core)
  if @activity * shadow < 1e-9 { return @activity }
  log = (@activity * shadow).log1p()
  log * (1.0 - log.log1p() / (2.0 + log)) / shadow
}

type Change = add | remove | move

// Proposes a change within one cell, and accepts it with the chance that keeps the model's
// distribution. That only holds if adding and removing are proposed equally often.
fn try_change(edit grid: NeighborGrid, cell: Int, rules: Rules, edit rng: Rng) {
  count = grid.cells[cell].size
  count_if_unhindered = rules.activity * grid.cell_area()
  change = Change.all[rng.below(3)]
  if change is :add {
    added = try_place(grid, cell, edit rng) else return
    if rng.float() * F64(count + 1) < count_if_unhindered * rules.welcome(grid, added) {
      grid.cells[cell].push(added)
    }

    return
  }

  if count == 0 { return }

  // The point is taken out first, so that it isn't its own neighbor.
  var point = grid.cells[cell].swap_remove(rng.below(count))
  threshold = rng.float() * rules.welcome(grid, point)
  if change is :remove {
    if threshold * count_if_unhindered < F64(count) { return }
  } else if try_place(grid, cell, edit rng) is some(moved) {
    if threshold < rules.welcome(grid, moved) { point = moved }
  }

  grid.cells[cell].push(point)
}

// Returns a random place in a cell, or none if rounding put it in the next one.
fn try_place(grid: NeighborGrid, cell: Int, edit rng: Rng) -> Point? {
  point = random_in_bounds(grid.cell_bounds(cell), edit rng)
  if grid.cell_of(point) == cell { point } else { none }
}

fn check_model(model: Spacing, effort: Effort) fails Problem {
  check_not_negative("activity", model.activity)
  check_not_negative("min_distance", model.min_distance)
  if model.repulsion is some(repulsion) {
    check_not_negative("range", repulsion.range)
    check_not_negative("factor", repulsion.factor)

    // Points that attract each other this way would pile up without end.
    if repulsion.factor > 1.0 { fail :factor_above_one }
  }

  check_positive("sweeps", F64(effort.sweeps))
  check_not_negative("margin", effort.margin)
}
