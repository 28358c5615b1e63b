// The chain for spaced points on a map.
//
// Even proposals would seldom find a small spot with a great weight. Proposals that followed the
// weight would all go to such a spot, even once it's full, and leave the ground around it bare. So
// each of the chain's cells is cut into patches of like weight, and each patch gets its own tries.

part of spacing

type Patch { cell: Int, band: Int, mosaic: Mosaic, count_if_unhindered: F64, tries: Int }

fn run_chain_on(
  map: DensityMap,
  bounds: Bounds,
  rules: Rules,
  sweeps: Int,
  edit rng: Rng,
) -> List<Point> fails Problem {
  expected = math.sum_of(plots_in(map, bounds), plot => {
    rules.rough_count(plot.weight, plot.bounds.area())
  })

  check_count(expected)
  var grid = NeighborGrid.new(bounds, expected, rules.reach), patches = List<Patch>()
  for cell in 0..grid.cells.size { patches.append(patches_of(map, grid, cell, rules)) }

  for _ in 0..sweeps {
    for patch in patches {
      others = patch.put_others_first(edit grid.cells[patch.cell], map)
      site = Site { cell: patch.cell, others, count_if_unhindered: patch.count_if_unhindered }
      for _ in 0..patch.tries {
        try_change(edit grid, site, rules, edit rng, (edit own) => patch.propose(map, edit own))
      }
    }
  }

  grid.cells.flatten()
}

fn patches_of(map: DensityMap, grid: NeighborGrid, cell: Int, rules: Rules) -> List<Patch> {
  var bands = Map<Int, List<Tile>>()
  for plot in plots_in(map, grid.cell_bounds(cell)) {
    tile = Tile { shape: Trapezoid.of(plot.bounds), weight: plot.weight }
    bands.get_or_insert(band_of(plot.weight), []).push(tile)
  }

  var patches = List<Patch>()
  for band, tiles in take bands {
    mosaic = Mosaic.new(tiles)
    count_if_unhindered = rules.activity * mosaic.peak * mosaic.area
    tries = 1 + rules.rough_count(mosaic.peak, mosaic.area).to_int_clamped(0)
    patches.push(Patch { cell, band, mosaic, count_if_unhindered, tries })
  }

  patches
}

// The weights in a band are within a factor of 4.
fn band_of(weight: F64) -> Int { weight.frexp().1.floor_div(2) }

// Whether a point of the patch's cell is in the patch.
fn Patch.holds(self, point: Point, map: DensityMap) -> Bool {
  weight = map.weight_at(point)
  weight > 0.0 and band_of(weight) == @band
}

// Returns a place in proportion to the weight, or none if rounding put it beyond the patch.
fn Patch.propose(self, map: DensityMap, edit rng: Rng) -> Point? {
  point = @mosaic.random_point(edit rng)
  if @holds(point, map) { point } else { none }
}

// Moves the cell's points that aren't in the patch to the front, and returns how many they are.
fn Patch.put_others_first(self, edit points: [Point], map: DensityMap) -> Size {
  var others = 0
  for i in 0..points.size {
    if @holds(points[i], map) { continue }
    points.swap(others, i)
    others += 1
  }

  others
}

fn Rules.rough_count(self, weight: F64, area: F64) -> F64 {
  Rules { ..self, activity: @activity * weight }.rough_density(room: area) * area
}
