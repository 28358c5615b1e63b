// An upright rectangle, cut into equal columns and equal rows.

import big { Integer }
import ../geometry/point { Bounds, Point }
import ../problem { Problem, check_finite }

// Columns are counted from the left, and rows from the bottom.
pub data Cell { column: Size, row: Size }

pub type Grid { pub readonly bounds: Bounds, across: Axis, up: Axis }

// The lines between the parts of one axis, in order. The first and last parts go on without end.
type Axis { lines: List<F64> }

pub fn Grid.new(bounds: Bounds, columns: Int, rows: Int) -> Grid fails Problem {
  across = Axis.new(bounds.left, bounds.right, columns)
  up = Axis.new(bounds.bottom, bounds.top, rows)
  Grid { bounds, across, up }
}

// A point on a line between cells belongs to the cell to its right, or above. On or beyond the
// grid's sides, the nearest cell holds.
pub fn Grid.cell_of(self, point: Point) -> Cell {
  Cell { column: @across.part_of(point.x), row: @up.part_of(point.y) }
}

// Returns the part of a box for which a cell holds. The cell has to reach the box.
pub fn part_in_cell(box: Bounds, grid: Grid, cell: Cell) -> Bounds {
  (left, right) = grid.across.narrow(cell.column, box.left, box.right)
  (bottom, top) = grid.up.narrow(cell.row, box.bottom, box.top)
  Bounds { left, bottom, right, top }
}

pub spec fn covers(grid: Grid, box: Bounds) -> Bool {
  grid.bounds.left <= box.left
    and grid.bounds.bottom <= box.bottom
    and grid.bounds.right >= box.right
    and grid.bounds.top >= box.top
}

pub fn check_cover(grid: Grid, box: Bounds) fails Problem {
  claim succeeds == covers(grid, box)

  Bounds { left, bottom, right, top } = grid.bounds
  if not (left <= box.left and bottom <= box.bottom and box.right <= right and box.top <= top) {
    fail :grid_too_small
  }
}

fn Axis.new(low: F64, high: F64, count: Int) -> Axis fails Problem {
  check_finite("a side of the grid", low)
  check_finite("a side of the grid", high)
  if count < 1 or high <= low { fail :no_cells }
  if count >= 1 << 48 or not (max(low.abs(), high.abs()) * F64(count)).is_finite() {
    fail :grid_too_large
  }

  Axis { lines: lines_between(low, high, count) }
}

// Returns the numbers that are nearest to the lines' true places. The sides are taken as they're
// written, since a computer's 8.4 is a little more than that, and would put a line beyond 6.3.
fn lines_between(low: F64, high: F64, count: Int) -> List<F64> {
  places = max(decimal_places(low), decimal_places(high))
  (first, last) = (without_point(low, places), without_point(high, places))

  (start, step) = (first.mul_int(count), last.sub(first))
  divisor = power_of_ten(places).mul_int(count)
  List.filled_by(count - 1, i => {
    line = start.add(step.mul_int(i + 1)).divide_to_float(divisor)
    line else panic("a line is between the sides")
  })
}

fn decimal_places(side: F64) -> Size { max(0, -as_written(side).1) }

// Returns a side's digits, up to that many places after the point.
fn without_point(side: F64, places: Size) -> Integer {
  (digits, exponent) = as_written(side)
  power_of_ten(places + exponent).mul_int(digits)
}

fn as_written(side: F64) -> (Int, Int) { side.decimal_digits() else panic("a side is finite") }

fn power_of_ten(exponent: Size) -> Integer { Integer.from_int(10).pow(exponent) }

fn Axis.part_of(self, position: F64) -> Size { @lines.partition_point(line => line <= position) }

fn Axis.narrow(self, part: Size, low: F64, high: F64) -> (F64, F64) {
  (
    if part > 0 { max(low, @lines[part - 1]) } else { low },
    if part < @lines.size { min(high, @lines[part]) } else { high },
  )
}
