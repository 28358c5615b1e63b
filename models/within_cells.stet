// Patterns that have as many points in each cell of a grid as an observed one.

import random { Rng }
import ../geometry/point { Point }
import ../geometry/region { Region }
import ../ground/grid { Cell, Grid, part_in_cell }
import ../ground/ground { Ground }
import ../ground/mosaic { Mosaic }

// Each cell's part of a region, or none if that has no area. Only the cells that hold a point are
// here, so a fine grid costs little.
pub type CellParts { mosaics: Map<Cell, Mosaic?> }

pub fn CellParts.new(region: Region, grid: Grid, points: [Point]) -> CellParts {
  var mosaics = Map<Cell, Mosaic?>()
  for point in points {
    cell = grid.cell_of(point)
    if mosaics.has(cell) { continue }
    tiles = Ground { region }.tiles_in(part_in_cell(region.bounds, grid, cell))
    mosaics[cell] = if tiles.is_empty() { none } else { Mosaic.new(tiles) }
  }

  CellParts { mosaics }
}

// Moves each point to anywhere in its cell's part of the region. If that has no area, it stays.
// `parts` has to come from the same region, grid and points.
pub fn rescatter(
  region: Region,
  grid: Grid,
  points: [Point],
  parts: CellParts,
  edit rng: Rng,
) -> List<Point> {
  claim result.size == points.size
  claim every i, point in points {
    grid.cell_of(result[i]) == grid.cell_of(point)
      and if region.contains(point) { region.contains(result[i]) }
  }

  var moved = List<Point>()
  for point in points {
    cell = grid.cell_of(point)
    part = parts.mosaics.get(cell) else panic("each point's cell has been cut out")
    moved.push(match part {
      some(mosaic) => random_in_cell(region, grid, cell, mosaic, edit rng)
      none => point
    })
  }

  moved
}

fn random_in_cell(region: Region, grid: Grid, cell: Cell, part: Mosaic, edit rng: Rng) -> Point {
  claim region.contains(result) and grid.cell_of(result) == cell

  loop {
    point = part.random_point(edit rng)
    if region.contains(point) and grid.cell_of(point) == cell { return point }
  }
}
