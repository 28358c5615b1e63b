import ../tests/samples { at, square }

test "a rectangle includes its border and nothing beyond it" {
  plot = Region.rectangle(1.0, 2.0, 4.0, 4.0)
  expect plot.area == 6.0
  expect plot.contains(each(at(1.0, 2.0), at(4.0, 4.0), at(2.0, 3.0)))
  expect not plot.contains(each(at(0.99, 3.0), at(4.01, 3.0), at(2.0, 1.99), at(2.0, 4.01)))
  expect not plot.contains(at(F64.nan(), 3.0))
}

test "a disc includes its border and not the corners of its box" {
  pond = Region.disc(at(1.0, 1.0), 5.0)
  expect pond.area == 25.0 * pi
  expect pond.contains(at(4.0, 5.0)) and pond.contains(at(-4.0, 1.0))
  expect not pond.contains(at(4.0, 5.01))
}

test "a polygon leaves out its holes" {
  park = Region.polygon(square(0, 10), holes: [square(2, 5)])
  expect park.area == 91.0
  expect park.contains(at(1.0, 1.0)) and not park.contains(at(3.0, 3.0))
}

expect Region.rectangle(0.0, 0.0, 0.0, 1.0) fails :no_area
expect Region.rectangle(1.0, 1.0, 0.0, 0.0) fails :no_area
expect Region.rectangle(0.0, 0.0, 1e-200, 1e-200) fails :no_area
expect Region.rectangle(0.0, 0.0, 1e200, 1.0) fails :region_too_large
expect Region.rectangle(0.0, 0.0, 1.0, F64.nan()) fails :not_finite("top")
expect Region.disc(at(0.0, 0.0), 0.0) fails :not_positive("radius")
expect Region.disc(at(F64.infinity(), 0.0), 1.0) fails :not_finite("center")
expect Region.disc(at(1e30, 0.0), 1.0) fails :no_area
