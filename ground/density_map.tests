import ../tests/samples { at, plot }

test "the bottom row comes first" {
  map = DensityMap.new(plot().bounds, [[1.0, 2.0, 3.0], [4.0, 5.0, 6.0]])
  spots = [at(1.0, 1.0), at(9.0, 1.0), at(1.0, 9.0), at(5.0, 5.0), at(99.0, -99.0)]
  expect spots.map(spot => map.weight_at(spot)) == [1.0, 3.0, 4.0, 5.0, 3.0]
}

test "a box is cut into the blocks that have an area and a weight" {
  map = DensityMap.new(plot().bounds, [[1.0, 0.0], [3.0, 4.0]])
  expect blocks_in(map, Bounds { left: -2.0, bottom: 1.0, right: 7.0, top: 5.0 })
    == [Block { bounds: Bounds { left: -2.0, bottom: 1.0, right: 5.0, top: 5.0 }, weight: 1.0 }]
  expect blocks_in(map, plot().bounds).map(block => block.weight) == [1.0, 3.0, 4.0]
}

test "a map is checked" {
  bounds = plot().bounds
  expect DensityMap.new(bounds, []) fails :no_cells
  expect DensityMap.new(bounds, [[], []]) fails :no_cells
  expect DensityMap.new(bounds, [[1.0], [1.0], [1.0, 2.0]]) fails :ragged_row(2)
  expect DensityMap.new(bounds, [[], [1.0]]) fails :ragged_row(1)
  expect DensityMap.new(bounds, [[1.0, -1.0]]) fails :negative("the weight at rows[0][1]")
  expect DensityMap.new(bounds, [[1.0], [each(F64.nan(), F64.infinity())]]) fails :not_finite(
    "the weight at rows[1][0]"
  )
}
