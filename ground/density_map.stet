// A grid with a weight for each cell, which multiplies the density there.

import ../geometry/point { Bounds, Point }
import ../problem { Problem, check_not_negative }
import ./grid { Cell, Grid, part_in_cell }

pub type DensityMap { pub readonly grid: Grid, weights: List<List<F64>> }

// The bottom row comes first, and each row goes from left to right.
pub fn DensityMap.new(bounds: Bounds, rows: [List<F64>]) -> DensityMap fails Problem {
  // Each place has the weight that was given for its cell, and that's a number from 0 up.
  claim if succeeds {
    every point: Point {
      cell = result.grid.cell_of(point)
      weight = rows[cell.row][cell.column]
      identical(result.weight_at(point), weight) and weight.is_finite() and weight >= 0.0
    }
  }

  columns = rows.first()?.size else 0
  if rows.find_where(row => row.size != columns) is some(row) { fail :ragged_row(row) }
  grid = Grid.new(bounds, columns, rows.size)
  for row, weights in rows {
    if weights.find_where(weight => not (weight.is_finite() and weight >= 0.0)) is some(column) {
      check_not_negative("the weight at rows[{row}][{column}]", weights[column])
    }
  }

  DensityMap { grid, weights: copy rows }
}

pub fn DensityMap.weight_at(self, point: Point) -> F64 {
  cell = @grid.cell_of(point)
  @weights[cell.row][cell.column]
}

// The part of a box that's in one of a map's cells, with that cell's weight.
pub data Block { bounds: Bounds, weight: F64 }

// Cuts a box along the map's lines, and returns the parts that have both an area and a weight.
pub fn blocks_in(map: DensityMap, box: Bounds) -> List<Block> {
  first = map.grid.cell_of(Point { x: box.left, y: box.bottom })
  last = map.grid.cell_of(Point { x: box.right, y: box.top })
  var blocks = List<Block>()
  for row in first.row..=last.row {
    for column in first.column..=last.column {
      weight = map.weights[row][column]
      bounds = part_in_cell(box, map.grid, Cell { column, row })
      if weight > 0.0 and bounds.area() > 0.0 { blocks.push(Block { bounds, weight }) }
    }
  }

  blocks
}
