// The chain for spaced points on a map.
//
// Even proposals would seldom find a small spot with a great weight. Proposals that followed the
// weight would all go to such a spot, even once it's full, and leave the ground around it bare. So
// each of the chain's cells is cut into patches of like weight, and each patch gets its own tries.
// Patches may overlap, since each one's changes keep the model's distribution.

part of spacing

// A patch has the cell's ground in its band, or just what's `within` a box.
type Patch {
  cell: Int,
  band: Int,
  within: Bounds?,
  mosaic: Mosaic,
  count_if_unhindered: F64,
  tries: Int,
}

fn run_chain_on(
  map: DensityMap,
  bounds: Bounds,
  rules: Rules,
  sweeps: Int,
  edit rng: Rng,
) -> List<Point> fails Problem {
  var grid = cells_on(map, bounds, rules), patches = List<Patch>()
  for cell in 0..grid.cells.size { patches.append(patches_of(map, grid, cell, rules)) }

  for sweep in 0..sweeps {
    for patch in patches {
      if sweep < patch.first_sweep(sweeps) { continue }
      others = patch.put_others_first(edit grid.cells[patch.cell], map)
      site = Site { cell: patch.cell, others, count_if_unhindered: patch.count_if_unhindered }
      for _ in 0..patch.tries {
        try_change(edit grid, site, rules, edit rng, (edit own) => patch.propose(map, edit own))
      }
    }
  }

  grid.cells.flatten()
}

fn patches_of(map: DensityMap, grid: NeighborGrid, cell: Int, rules: Rules) -> List<Patch> {
  box = grid.cell_bounds(cell)
  var patches = List<Patch>()
  for _, blocks in blocks_by_band(map, box) {
    whole = mosaic_of(blocks)
    plan = plan_for(whole, box, blocks, map, rules)
    for part in plan.starved {
      mosaic = mosaic_of(part.blocks)
      patches.push(Patch.new(cell, mosaic, rules.tries_on(mosaic), rules, within: part.box))
    }

    patches.push(Patch.new(cell, whole, plan.tries, rules))
  }

  patches
}

fn blocks_by_band(map: DensityMap, box: Bounds) -> Map<Int, List<Block>> {
  var bands = Map<Int, List<Block>>()
  for block in blocks_in(map, box) { bands.get_or_insert(band_of(block.weight), []).push(block) }
  bands
}

// There has to be at least one block.
fn mosaic_of(blocks: [Block]) -> Mosaic {
  Mosaic.new(blocks.map(block => Tile { shape: Trapezoid.of(block.bounds), weight: block.weight }))
}

// All of the mosaic has to be in one band.
fn Patch.new(
  cell: Int,
  take mosaic: Mosaic,
  tries: Int,
  rules: Rules,
  within: Bounds? = none,
) -> Patch {
  Patch {
    cell,
    band: band_of(mosaic.peak),
    within,
    count_if_unhindered: rules.activity * mosaic.peak * mosaic.area,
    tries,
    mosaic,
  }
}

// The weights in a band are within a factor of 4.
fn band_of(weight: F64) -> Int { weight.frexp().1.floor_div(2) }

// Whether a point of the patch's cell is in the patch.
fn Patch.holds(self, point: Point, map: DensityMap) -> Bool {
  if @within is some(box) and not box.contains(point) { return false }
  weight = map.weight_at(point)
  weight > 0.0 and band_of(weight) == @band
}

// Returns a place in proportion to the weight, or none if rounding put it beyond the patch.
fn Patch.propose(self, map: DensityMap, edit rng: Rng) -> Point? {
  point = @mosaic.random_point(edit rng)
  if @holds(point, map) { point } else { none }
}

// Moves the cell's points that aren't in the patch to the front, and returns how many they are.
fn Patch.put_others_first(self, edit points: [Point], map: DensityMap) -> Size {
  var others = 0
  for i in 0..points.size {
    if @holds(points[i], map) { continue }
    points.swap(others, i)
    others += 1
  }

  others
}
