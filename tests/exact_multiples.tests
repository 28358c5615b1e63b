// The distance between two recorded points is that between their exact multiples.

import pointpatterns { Point, Region, Spacing }

fn square_of(side: F64) -> Region { Region.rectangle(0.0, 0.0, side, side) }

// Returns the least square of a distance between two points, in whole tenths.
fn least_square_in_tenths(points: [Point]) -> F64 {
  var least = F64.infinity()
  for i, a in points {
    for b in points[..i] {
      (across, up) = ((10.0 * (a.x - b.x)).round(), (10.0 * (a.y - b.y)).round())
      least = min(least, across * across + up * up)
    }
  }

  least
}

const crowd = Spacing { activity: 200.0, min_distance: 0.1 }

test "with a unit and a minimum of 0.1, points stand side by side at 0.2 and 0.3, and never coincide" {
  points = pointpatterns.draw_spaced(square_of(2.0), crowd, 0, unit: 0.1)
  expect points.any(point => point.x == 0.2 and points.has(Point { x: 0.3, y: point.y }))
  expect least_square_in_tenths(points) == 1.0
}

test "with a minimum just over the unit, no two points are side by side" {
  model = Spacing { ..crowd, min_distance: 0.1001 }
  expect least_square_in_tenths(pointpatterns.draw_spaced(square_of(2.0), model, 0, unit: 0.1))
    == 2.0
}
