import ../tests/samples { at }

// Tenths put many points on the cells' borders, and many pairs at just about the reach.
test "it finds the same distances as trying every point" (spots: List<(u8, u8)>, tenths: u8) {
  points = spots.map(((x, y)) => at(F64(x) / 10.0, F64(y) / 10.0))
  reach = F64(tenths) / 10.0
  var grid = NeighborGrid.new(Bounds { left: 0.0, bottom: 0.0, right: 25.5, top: 25.5 }, 225.0, 0.0)
  for point in points { grid.cells[grid.cell_of(point)].push(point) }

  for center in points {
    var found = List<F64>()
    grid.each_distance(center, reach, distance => found.push(distance))
    expected = points.map(point => center.distance_to(point)).filter(distance => distance <= reach)
    expect found.sorted_by(distance => distance) == expected.sorted_by(distance => distance)
  }
}

test "a long, thin box gets no more cells than were asked for" {
  grid = NeighborGrid.new(Bounds { left: 0.0, bottom: 0.0, right: 1e-9, top: 1e9 }, 100.0, 0.0)
  expect grid.cells.size == 100
}

test "oblong cells cover a box away from the origin, and each holds its own middle" {
  grid = NeighborGrid.new(Bounds { left: -20.0, bottom: 7.0, right: -8.0, top: 17.0 }, 100.0, 4.0)
  expect grid.cells.size == 6 and grid.cell_area() == 20.0
  (column, row) = (each(0..3), each(0..2))
  (left, bottom) = (-20.0 + 4.0 * F64(column), 7.0 + 5.0 * F64(row))
  cell = grid.cell_of(at(left + 2.0, bottom + 2.5))
  expect cell == 3 * row + column
  expect grid.cell_bounds(cell) == Bounds { left, bottom, right: left + 4.0, top: bottom + 5.0 }
}

test "a neighbor whose distance rounds down to the reach is found in the cell beyond" {
  var grid = NeighborGrid.new(Bounds { left: 0.0, bottom: 0.0, right: 8.0, top: 8.0 }, 64.0, 0.0)
  neighbor = at(1.0 - 1e-16, 0.0)
  grid.cells[grid.cell_of(neighbor)].push(neighbor)
  var found = List<F64>()
  grid.each_distance(at(7.0, 0.0), 6.0, distance => found.push(distance))
  expect found == [6.0]
}
