import random
import ../tests/samples { at }

const oblong = Bounds { left: -20.0, bottom: 7.0, right: -8.0, top: 17.0 }

test "a point on a line between cells belongs to the cell to its right, or above" {
  grid = Grid.new(oblong, 3, 2)
  expect grid.cell_of(at(-16.0, 12.0)) == Cell { column: 1, row: 1 }
  expect grid.cell_of(at(-16.000001, 11.999999)) == Cell { column: 0, row: 0 }
  expect grid.cell_of(at(-12.0, 8.0)) == Cell { column: 2, row: 0 }
}

test "on or beyond the grid's sides, the nearest cell holds" {
  grid = Grid.new(oblong, 3, 2)
  expect grid.cell_of(each(at(-20.0, 7.0), at(-1e300, -1e300))) == Cell { column: 0, row: 0 }
  expect grid.cell_of(each(at(-8.0, 17.0), at(1e300, 1e300))) == Cell { column: 2, row: 1 }
  expect grid.cell_of(at(-14.0, 99.0)) == Cell { column: 1, row: 1 }
}

// One division of whole numbers gives the nearest number, which is what a user's 0.3 is.
test "each line is at the nearest number to its true place" (start: i16, length: u8, parts: u8) {
  (low, high, count) = (Int(start), Int(start) + Int(length) + 1, Int(parts) + 1)
  grid = Grid.new(Bounds { left: F64(low), bottom: 0.0, right: F64(high), top: 1.0 }, count, 1)
  for line in 1..count {
    x = F64(low * count + line * (high - low)) / F64(count)
    expect grid.cell_of(at(x, 0.5)).column == line
    expect grid.cell_of(at(x.nextafter(-1e9), 0.5)).column == line - 1
  }
}

test "each line is where the sides, as they're written, put it" (seed: Int) {
  var rng = random.new(seed)
  exponent = [-300, -30, -7, -2, -1, 0, 3, 280][rng.below(8)]
  (count, step) = (rng.between(2, 40), rng.between(1, Int(10).pow(rng.between(1, 12))))

  // The first kind of start puts a line at 0.
  start = [-step * rng.below(count), rng.between(-999, 999), rng.below(1 << 46)][rng.below(3)]
  lines = List.filled_by(count + 1, i => F64.from_decimal(start + i * step, exponent))
  (low, high) = (lines[0], lines[count])
  grid = Grid.new(Bounds { left: low, bottom: low, right: high, top: high }, count, count)
  for i in 1..count {
    (on, before) = (lines[i], lines[i].nextafter(low))
    expect grid.cell_of(at(on, before)) == Cell { column: i, row: i - 1 }
    expect grid.cell_of(at(before, on)) == Cell { column: i - 1, row: i }
  }
}

test "the middle line is at just half of the width, whatever digits that has" {
  scale = each(1.0, 1e-290, 1e305)
  for tenths in 1..200 {
    right = F64(tenths) / 10.0 * scale
    grid = Grid.new(Bounds { left: 0.0, bottom: 0.0, right, top: 1.0 }, 14, 1)
    expect grid.across.lines[6] == right / 2.0
  }
}

test "the outer cells take the parts of a box that are beyond the grid" {
  grid = Grid.new(oblong, 3, 2)
  box = Bounds { left: -30.0, bottom: 9.0, right: -13.0, top: 40.0 }
  expect part_in_cell(box, grid, Cell { column: 0, row: 1 })
    == Bounds { left: -30.0, bottom: 12.0, right: -16.0, top: 40.0 }
  expect part_in_cell(box, grid, Cell { column: 1, row: 0 })
    == Bounds { left: -16.0, bottom: 9.0, right: -13.0, top: 12.0 }
}

test "a grid has to cover a box on all four sides" {
  grid = Grid.new(oblong, 3, 2)
  expect check_cover(grid, each(oblong, oblong.widened(-1.0))) succeeds
  box = each(
    Bounds { ..oblong, left: -20.1 },
    Bounds { ..oblong, bottom: 6.9 },
    Bounds { ..oblong, right: -7.9 },
    Bounds { ..oblong, top: 17.1 },
  )

  expect check_cover(grid, box) fails :grid_too_small
}

test "a grid is checked" {
  expect Grid.new(oblong, each(0, -1), 1) fails :no_cells
  expect Grid.new(oblong, 1, 0) fails :no_cells
  expect Grid.new(Bounds { ..oblong, top: each(7.0, 6.0) }, 1, 1) fails :no_cells
  expect Grid.new(Bounds { ..oblong, left: F64.nan() }, 1, 1) fails :not_finite(_)
  expect Grid.new(Bounds { ..oblong, top: F64.infinity() }, 1, 1) fails :not_finite(_)
  expect Grid.new(Bounds { ..oblong, right: 1e308 }, 5, 1) fails :grid_too_large
  expect Grid.new(oblong, 1, Int.max_value()) fails :grid_too_large
}
