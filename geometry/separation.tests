import ../tests/samples { at }
import ./unit { unit_of }

test "a pair at exactly the limit passes, and a closer one fails even with a point between them" {
  points = [at(0.0, 0.0), at(1.0, 50.0), at(3.0, 4.0), at(20.0, 0.0)]
  expect check_apart(points, :across, 5.0, none)
  expect not check_apart(points, :across, 5.001, none)
  expect not check_apart(points.map(point => at(point.y, point.x)), :up, 5.001, none)
}

test "with a unit, a pair is as far apart as its multiples, whatever a subtraction says" {
  expect check_apart([at(0.2, 0.0), at(0.3, 0.0)], :across, 0.1, unit_of(0.1))

  // This subtraction gives 0.3000000007.
  far = [at(0.0, 4649800.1), at(0.0, 4649800.4)]
  expect not check_apart(far, :up, 0.3000000001, unit_of(0.1))
}
