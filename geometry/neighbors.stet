// Points sorted into the cells of a box, so that a point's neighbors are quick to find.

import ./point { Bounds, Point }

// The cells go row by row. A point has to be put in the one that `cell_of` gives.
pub type NeighborGrid { pub cells: List<List<Point>>, across: Stretch, up: Stretch }

// A stretch of one axis, cut into `count` equal parts.
type Stretch { start: F64, step: F64, count: Int } where count >= 1

// Makes about `cell_count` empty cells, or fewer if they'd be narrower than `shortest_side`.
pub fn NeighborGrid.new(bounds: Bounds, cell_count: F64, shortest_side: F64) -> NeighborGrid {
  most = cell_count.to_int_clamped(1)
  side = max(shortest_side, (bounds.area() / F64(most)).sqrt())
  across = Stretch.new(bounds.left, bounds.width(), side, most)
  up = Stretch.new(bounds.bottom, bounds.height(), side, most)
  NeighborGrid { cells: List.filled(across.count * up.count, List<Point>()), across, up }
}

pub fn NeighborGrid.cell_of(self, point: Point) -> Int {
  @up.part_of(point.y) * @across.count + @across.part_of(point.x)
}

pub fn NeighborGrid.cell_area(self) -> F64 { @across.step * @up.step }

pub fn NeighborGrid.cell_bounds(self, cell: Int) -> Bounds {
  left = @across.start + F64(cell % @across.count) * @across.step
  bottom = @up.start + F64(cell / @across.count) * @up.step
  Bounds { left, bottom, right: left + @across.step, top: bottom + @up.step }
}

// Calls `visit` with the distance to each point that's no more than `reach` from `center`.
pub inline fn NeighborGrid.each_distance(self, center: Point, reach: F64, visit: fn(F64)) {
  @each_neighbor(center, reach, (distance, _, _) => visit(distance))
}

// The same, with each point's cell and its index there.
pub inline fn NeighborGrid.each_neighbor(
  self,
  center: Point,
  reach: F64,
  visit: fn(F64, Int, Int),
) {
  // A distance can round down to `reach`, so the search goes a little further.
  padded = reach * (1.0 + 4.0 * F64.epsilon())
  (first, last) = (@across.part_of(center.x - padded), @across.part_of(center.x + padded))
  for row in @up.part_of(center.y - padded)..=@up.part_of(center.y + padded) {
    for column in first..=last {
      cell = row * @across.count + column
      for index, point in @cells[cell] {
        distance = center.distance_to(point)
        if distance <= reach { visit(distance, cell, index) }
      }
    }
  }
}

fn Stretch.new(start: F64, length: F64, shortest_step: F64, most: Int) -> Stretch {
  count = (length / shortest_step).to_int_clamped(1, most)
  Stretch { start, step: length / F64(count), count }
}

// The parts at the two ends also take whatever is beyond them.
fn Stretch.part_of(self, position: F64) -> Int {
  ((position - @start) / @step).to_int_clamped(0, @count - 1)
}
