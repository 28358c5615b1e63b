// Points that discourage close neighbors (a Strauss process, with an optional hard core).

part patches, workload

import math { pi }
import random { Rng }
import ../geometry/neighbors { NeighborGrid }
import ../geometry/point { Bounds, Point, check_bounds, random_in_bounds }
import ../geometry/separation { Direction, are_apart, check_apart, position, shorter_is_kept }
import ../geometry/trapezoid { Trapezoid }
import ../geometry/unit { Unit, are_closer, is_rounded, rounded }
import ../ground/density_map { DensityMap, Block, blocks_in }
import ../ground/ground { Ground, has_weight }
import ../ground/mosaic { Mosaic, Tile }
import ../problem { Problem, check_count, check_not_negative, check_positive }

// Each pair that's closer than `range` makes a pattern `factor` times as likely, from 0 to 1.
pub data Repulsion { range: F64, factor: F64 }

pub data Spacing {
  activity: F64,  // The density that the points would have if they didn't repel each other.
  min_distance: F64 = 0.0,  // No two points are closer than this.
  repulsion: Repulsion? = none,
}

// How hard to work at a spaced pattern. Tightly packed ones need more of both.
pub data Effort {
  sweeps: Int = 300,  // Each sweep tries about one change for every point.
  // How far to simulate beyond the region's bounds, in units of a point's reach.
  margin: F64 = 5.0,
}

pub fn draw(ground: Ground, model: Spacing, effort: Effort, edit rng: Rng) -> List<Point>
    fails Problem {
  claim if succeeds { are_apart(result, model.min_distance, ground.unit) }
  claim if succeeds and model.repulsion is some(repulsion) and repulsion.factor == 0.0 {
    are_apart(result, repulsion.range, ground.unit)
  }

  claim if succeeds {
    every point in result { ground.allows(point) }
  }

  claim if succeeds {
    every point in result { is_rounded(point, ground.unit) }
  }

  check_model(model, effort)
  Ground { region, map, unit } = ground
  rules = Rules.new(model, unit)
  box = region.bounds.widened(effort.margin * rules.reach)
  var points = run_chain(box, rules, effort.sweeps, map, edit rng)
  points.retain(point => region.contains(point))
  points = points.filter_map(place => ground.record(place))

  // The check is quickest along the region's longer side.
  direction: Direction = if region.bounds.width() >= region.bounds.height() { :across } else { :up }
  points.sort_with((a, b) => position(a, direction) < position(b, direction))
  if not check_apart(points, direction, hard_distance(model), unit) {
    panic("the chain let two points come closer than the minimum distance")
  }

  if not points.all(point => has_weight(map, point)) { panic("the chain put a point on weight 0") }

  // Keeping the hard distance keeps the minimum.
  proof shorter_is_kept(points, model.min_distance, hard_distance(model), unit)

  // It keeps the range too, if the factor is 0.
  proof shorter_is_kept(points, model.repulsion?.range else 0.0, hard_distance(model), unit)
  points
}

// The longer of a model's two distances. With a unit, a hard minimum reaches 3 units further.
pub spec fn reach_of(model: Spacing, unit: F64?) -> F64 {
  range = max(model.min_distance, model.repulsion?.range else 0.0)
  hard = hard_distance(model)
  if unit is some(size) and hard > 0.0 { max(range, hard + 3.0 * size) } else { range }
}

// Returns the distance within which no pair may lie. A factor of 0 forbids its whole range.
fn hard_distance(model: Spacing) -> F64 {
  match model.repulsion {
    some(repulsion) if repulsion.factor == 0.0 => max(model.min_distance, repulsion.range)
    else => model.min_distance
  }
}

// Runs a Metropolis-Hastings chain in a box, and returns all of the box's points.
// It works on one cell at a time, which keeps a large pattern's reads in the cache.
fn run_chain(
  bounds: Bounds,
  rules: Rules,
  sweeps: Int,
  map: read DensityMap?,
  edit rng: Rng,
) -> List<Point> fails Problem {
  check_bounds(bounds)
  if map is some(given) { return run_chain_on(given, bounds, rules, sweeps, edit rng) }
  var (grid, tries) = even_cells(bounds, rules)
  for _ in 0..sweeps {
    for cell in 0..grid.cells.size {
      site = Site { cell, others: 0, count_if_unhindered: rules.activity * grid.cell_area() }
      box = grid.cell_bounds(cell)
      for _ in 0..tries {
        try_change(edit grid, site, rules, edit rng, (edit own) => random_in_bounds(box, edit own))
      }
    }
  }

  grid.cells.flatten()
}

// A model in the form that the chain uses. Points that are `reach` or more apart don't interact.
type Rules {
  activity: F64,
  min_distance: F64,
  factor: F64,
  unrounded_reach: F64,  // The longer of `min_distance` and the repulsion's range.
  rounded_core: RoundedCore?,
  reach: F64,
}

// A hard minimum distance has to hold between points once they're rounded, too. The chain sees to
// that, since leaving out the pairs that break it afterward would lose more points.
type RoundedCore { unit: Unit, distance: F64 }

// Rounding moves each of two points by at most a unit along each axis, so under 3 units in all.
fn RoundedCore.reach(self) -> F64 { @distance + 3.0 * @unit.size }

fn RoundedCore.forbids(self, grid: NeighborGrid, place: Point) -> Bool {
  point = rounded(place, @unit)
  var is_forbidden = false
  grid.each_neighbor(place, @reach(), (_, cell, index) => {
    if are_closer(point, rounded(grid.cells[cell][index], @unit), @distance, @unit) {
      is_forbidden = true
    }
  })

  is_forbidden
}

fn Rules.new(model: Spacing, unit: Unit? = none) -> Rules {
  repulsion = model.repulsion else Repulsion { range: 0.0, factor: 1.0 }
  unrounded_reach = max(model.min_distance, repulsion.range)
  rounded_core: RoundedCore? = match unit {
    some(given) if hard_distance(model) > 0.0 => RoundedCore {
      unit: given,
      distance: hard_distance(model),
    }
    else => none
  }

  Rules {
    activity: model.activity,
    min_distance: model.min_distance,
    factor: repulsion.factor,
    unrounded_reach,
    rounded_core,
    reach: if rounded_core is some(core) {
      max(unrounded_reach, core.reach())
    } else {
      unrounded_reach
    },
  }
}

// Returns how likely a new point is here, next to how likely it would be with no neighbors.
fn Rules.welcome(self, grid: NeighborGrid, point: Point) -> F64 {
  var welcome = 1.0
  grid.each_distance(point, @unrounded_reach, distance => {
    if distance < @min_distance {
      welcome = 0.0
    } else if distance < @unrounded_reach {
      welcome *= @factor
    }
  })

  welcome
}

// This isn't part of `welcome`, so that only changes that would be accepted pay for it.
inline fn Rules.stays_apart(self, grid: NeighborGrid, place: Point) -> Bool {
  not (@rounded_core is some(core) and core.forbids(grid, place))
}

type Change = add | remove | move

// One of the chain's cells, or a patch of one. The cell's first `others` points aren't in it.
type Site { cell: Int, others: Size, count_if_unhindered: F64 }

// Proposes a change within one site, and accepts it with the chance that keeps the model's
// distribution. That only holds if adding and removing are proposed equally often, and if
// `propose` gives places in proportion to the activity there.
fn try_change(
  edit grid: NeighborGrid,
  site: Site,
  rules: Rules,
  edit rng: Rng,
  propose: fn(edit Rng) -> Point?,
) {
  Site { cell, others, count_if_unhindered } = site
  count = grid.cells[cell].size - others
  change = Change.all[rng.below(3)]
  if change is :add {
    added = in_cell(grid, cell, propose(edit rng)) else return
    if rng.float() * F64(count + 1) < count_if_unhindered * rules.welcome(grid, added)
        and rules.stays_apart(grid, added) {
      grid.cells[cell].push(added)
    }

    return
  }

  if count == 0 { return }

  // The point is taken out first, so that it isn't its own neighbor.
  var point = grid.cells[cell].swap_remove(others + rng.below(count))
  threshold = rng.float() * rules.welcome(grid, point)
  if change is :remove {
    if threshold * count_if_unhindered < F64(count) { return }
  } else if in_cell(grid, cell, propose(edit rng)) is some(moved) {
    if threshold < rules.welcome(grid, moved) and rules.stays_apart(grid, moved) { point = moved }
  }

  grid.cells[cell].push(point)
}

// Returns a proposed place, or none if rounding put it in the next cell.
fn in_cell(grid: NeighborGrid, cell: Int, proposed: Point?) -> Point? {
  point = try proposed
  if grid.cell_of(point) == cell { point } else { none }
}

fn check_model(model: Spacing, effort: Effort) fails Problem {
  check_not_negative("activity", model.activity)
  check_not_negative("min_distance", model.min_distance)
  if model.repulsion is some(repulsion) {
    check_not_negative("range", repulsion.range)
    check_not_negative("factor", repulsion.factor)

    // Points that attract each other this way would pile up without end.
    if repulsion.factor > 1.0 { fail :factor_above_one }
  }

  check_positive("sweeps", F64(effort.sweeps))
  check_not_negative("margin", effort.margin)
}
