import random
import ../ground/sampler { SiftedGround }
import ../tests/samples { at, averages, plot, regions, ring }
import ./chance

fn sample(region: Region, grid: Grid, points: [Point], seed: Int) -> List<Point> {
  var rng = random.stream(seed, 1)
  rescatter(region, grid, points, CellParts.new(region, grid, points), edit rng)
}

test "each point moves, and stays in the region and in its cell" (seed: Int) {
  var rng = random.new(seed)
  region = regions()[rng.below(3)]
  grid = Grid.new(plot().bounds.widened(rng.float()), rng.between(1, 9), rng.between(1, 9))
  points = chance.scatter(SiftedGround.without_unit(region), 30, edit rng)
  for i, point in sample(region, grid, points, seed) {
    expect point != points[i] and region.contains(point)
    expect grid.cell_of(point) == grid.cell_of(points[i])
  }
}

test "points are scattered evenly over their cell's part of the region" {
  var rng = random.new(1)
  (region, grid) = (regions()[each(0..3)], Grid.new(plot().bounds, 2, 3))
  spot = each(at(1.5, 1.5), at(6.0, 9.0), at(9.0, 5.0))
  ours = sample(region, grid, List.filled(4000, spot), 1)
  plain = List.filled_by(4000, _ => {
    loop {
      point = region.random_point(edit rng)
      if grid.cell_of(point) == grid.cell_of(spot) { return point }
    }
  })

  expect averages(List.filled_by(4000, i => ours[i].x - plain[i].x), 0.0)
  expect averages(List.filled_by(4000, i => ours[i].y - plain[i].y), 0.0)
  expect averages(
    List.filled_by(4000, i => ours[i].distance_to(spot) - plain[i].distance_to(spot)),
    0.0,
  )
}

test "a point stays where it is if its cell only touches the region" {
  spiked = ring([(0, 0), (4, 0), (4, 2), (9, 2), (4, 2), (4, 4), (0, 4)])
  (region, spot) = each(
    (Region.rectangle(0.0, 0.0, 5.0, 5.0), at(2.0, 5.0)),
    (regions()[1], at(8.0, 9.0)),
    (Region.polygon(ring([(0, 0), (10, 0), (0, 10)])), at(3.0, 7.0)),
    (Region.polygon(spiked), at(6.5, 2.0)),
  )

  moved = sample(region, Grid.new(plot().bounds, 10, 10), [spot, at(2.5, 2.5)], 1)
  expect moved[0] == spot and moved[1] != at(2.5, 2.5)
}

test "a grid of ten billion cells is no trouble" {
  moved = sample(plot(), Grid.new(plot().bounds, 100_000, 100_000), [at(1.0, 2.0)], 1)
  expect 0.0 < moved[0].distance_to(at(1.0, 2.0)) < 1.5e-4
}
