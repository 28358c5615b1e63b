import ../tests/samples { at }

// Tenths put many points on the cells' borders, and many pairs at just about the reach.
test "it finds the same distances as trying every point" (spots: List<(u8, u8)>, tenths: u8) {
  points = spots.map(((x, y)) => at(F64(x) / 10.0, F64(y) / 10.0))
  reach = F64(tenths) / 10.0
  var grid = Grid.new(Bounds { left: 0.0, bottom: 0.0, right: 25.5, top: 25.5 }, 225.0, 0.0)
  for point in points { grid.cells[grid.cell_of(point)].push(point) }

  for center in points {
    var found = List<F64>()
    grid.each_distance(center, reach, distance => found.push(distance))
    expected = points.map(point => center.distance_to(point)).filter(distance => distance <= reach)
    expect found.sorted_by(distance => distance) == expected.sorted_by(distance => distance)
  }
}

test "a long, thin box gets no more cells than were asked for" {
  grid = Grid.new(Bounds { left: 0.0, bottom: 0.0, right: 1e-9, top: 1e9 }, 100.0, 0.0)
  expect grid.cells.size == 100
}
