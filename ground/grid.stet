// An upright rectangle, cut into equal columns and equal rows.

import math
import ../geometry/point { Bounds, Point }
import ../problem { Problem, check_finite }

// Columns are counted from the left, and rows from the bottom.
pub data Cell { column: Size, row: Size }

pub type Grid { pub readonly bounds: Bounds, across: Axis, up: Axis }

// The lines between the parts of one axis, in order. The first and last parts go on without end.
type Axis { lines: List<F64> }

pub fn Grid.new(bounds: Bounds, columns: Int, rows: Int) -> Grid fails Problem {
  across = Axis.new(bounds.left, bounds.right, columns)
  up = Axis.new(bounds.bottom, bounds.top, rows)
  Grid { bounds, across, up }
}

// A point on a line between cells belongs to the cell to its right, or above. On or beyond the
// grid's sides, the nearest cell holds.
pub fn Grid.cell_of(self, point: Point) -> Cell {
  Cell { column: @across.part_of(point.x), row: @up.part_of(point.y) }
}

// Returns the part of a box for which a cell holds. The cell has to reach the box.
pub fn part_in_cell(box: Bounds, grid: Grid, cell: Cell) -> Bounds {
  (left, right) = grid.across.narrow(cell.column, box.left, box.right)
  (bottom, top) = grid.up.narrow(cell.row, box.bottom, box.top)
  Bounds { left, bottom, right, top }
}

pub spec fn covers(grid: Grid, box: Bounds) -> Bool {
  grid.bounds.left <= box.left
    and grid.bounds.bottom <= box.bottom
    and grid.bounds.right >= box.right
    and grid.bounds.top >= box.top
}

pub fn check_cover(grid: Grid, box: Bounds) fails Problem {
  claim succeeds == covers(grid, box)

  Bounds { left, bottom, right, top } = grid.bounds
  if not (left <= box.left and bottom <= box.bottom and box.right <= right and box.top <= top) {
    fail :grid_too_small
  }
}

fn Axis.new(low: F64, high: F64, count: Int) -> Axis fails Problem {
  check_finite("a side of the grid", low)
  check_finite("a side of the grid", high)
  if count < 1 or high <= low { fail :no_cells }
  if count >= 1 << 48 or not (max(low.abs(), high.abs()) * F64(count)).is_finite() {
    fail :grid_too_large
  }

  Axis { lines: List.filled_by(count - 1, i => line_at(low, high, i + 1, count)) }
}

// Returns the number that's nearest to the line's true place. With plain arithmetic, a point at 0.3
// could fall to the left of the line at 0.3.
fn line_at(low: F64, high: F64, line: Int, count: Int) -> F64 {
  (before, after, all) = (F64(line), F64(count - line), F64(count))
  rough = math.exact_dot([low, high], [after, before]) / all
  rough + math.exact_dot([low, high, rough], [after, before, -all]) / all
}

fn Axis.part_of(self, position: F64) -> Size { @lines.partition_point(line => line <= position) }

fn Axis.narrow(self, part: Size, low: F64, high: F64) -> (F64, F64) {
  (
    if part > 0 { max(low, @lines[part - 1]) } else { low },
    if part < @lines.size { min(high, @lines[part]) } else { high },
  )
}
