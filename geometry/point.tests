expect Point { x: 1.0, y: 2.0 }.distance_to(Point { x: 4.0, y: -2.0 }) == 5.0
expect Point { x: 0.0, y: 0.0 }.distance_to(Point { x: 1e-200, y: 0.0 }) == 1e-200

test "a distance is the same in both directions" (a: Point, b: Point) {
  there = a.distance_to(b)
  expect there == b.distance_to(a) or there.is_nan()
}
