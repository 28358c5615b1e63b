import ../tests/samples { at }

test "a pair at exactly the limit passes, and a closer one fails even with a point between them" {
  points = [at(0.0, 0.0), at(1.0, 50.0), at(3.0, 4.0), at(20.0, 0.0)]
  expect check_apart(points, :across, 5.0)
  expect not check_apart(points, :across, 5.001)
  expect not check_apart(points.map(point => at(point.y, point.x)), :up, 5.001)
}
