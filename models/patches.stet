// The chain for spaced points on a map.
//
// Even proposals would seldom find a small spot with a great weight. Proposals that followed the
// weight would all go to such a spot, even once it's full, and leave the ground around it bare. So
// each of the chain's cells is cut into patches of like weight, and each patch gets its own tries.
//
// With a rounded core, a patch gets about one try for each square unit, however great the activity.
// A speck or a thin row has more multiples than that, so the parts that would go short become
// patches too. Patches may overlap, since each one's changes keep the model's distribution.

part of spacing

// A patch has the cell's ground in its band, or just what's `within` a box.
type Patch {
  cell: Int,
  band: Int,
  within: Bounds?,
  mosaic: Mosaic,
  count_if_unhindered: F64,
  tries: Int,
}

// A multiple that gets this many tries in a sweep is offered 25 points in a default run.
const fewest_tries = 0.25

fn run_chain_on(
  map: DensityMap,
  bounds: Bounds,
  rules: Rules,
  sweeps: Int,
  edit rng: Rng,
) -> List<Point> fails Problem {
  expected = math.sum_of(blocks_in(map, bounds), block => {
    min(rules.rough_count(block.weight, block.bounds.area()), rules.greatest_count(block.bounds))
  })

  check_count(expected)

  // A unit under the range mustn't widen the cells, or a speck could share one with a field.
  is_coarse = rules.rounded_core is some(core) and core.unit.size >= rules.range
  shortest_side = if is_coarse { rules.reach } else { rules.range }
  var grid = NeighborGrid.new(bounds, expected, shortest_side), patches = List<Patch>()
  for cell in 0..grid.cells.size { patches.append(patches_of(map, grid, cell, rules)) }

  for sweep in 0..sweeps {
    for patch in patches {
      // At a great activity, the first place to get a point holds on to it and shuts others out. So
      // parts wait until the whole patches, which follow the weight, have had their turn.
      if patch.within is not none and sweep < sweeps / 2 { continue }
      others = patch.put_others_first(edit grid.cells[patch.cell], map)
      site = Site { cell: patch.cell, others, count_if_unhindered: patch.count_if_unhindered }
      for _ in 0..patch.tries {
        try_change(edit grid, site, rules, edit rng, (edit own) => patch.propose(map, edit own))
      }
    }
  }

  grid.cells.flatten()
}

fn patches_of(map: DensityMap, grid: NeighborGrid, cell: Int, rules: Rules) -> List<Patch> {
  box = grid.cell_bounds(cell)
  var bands = Map<Int, List<Block>>()
  for block in blocks_in(map, box) { bands.get_or_insert(band_of(block.weight), []).push(block) }

  var patches = List<Patch>()
  for _, blocks in bands {
    var patch = Patch.new(cell, blocks, rules)
    plain_count = rules.rough_count(patch.mosaic.peak, patch.mosaic.area)
    if rules.rounded_core is some(core) and plain_count >= F64(patch.tries) {
      parts = patch.starved_parts(box, blocks, map, core.unit)

      // A fine unit can cut a row into very many parts. The tries for no unit are enough there.
      if F64(parts.size) > 4.0 * plain_count {
        patch.tries = 1 + plain_count.to_int_clamped(0)
      } else {
        for part in parts { patches.push(Patch.new(cell, part.blocks, rules, part.box)) }
      }
    }

    patches.push(patch)
  }

  patches
}

// There has to be at least one block, and all have to be in one band.
fn Patch.new(cell: Int, blocks: [Block], rules: Rules, within: Bounds? = none) -> Patch {
  mosaic = Mosaic.new(blocks.map(block => Tile {
    shape: Trapezoid.of(block.bounds),
    weight: block.weight,
  }))

  count = min(rules.rough_count(mosaic.peak, mosaic.area), rules.greatest_density() * mosaic.area)
  Patch {
    cell,
    band: band_of(mosaic.peak),
    within,
    count_if_unhindered: rules.activity * mosaic.peak * mosaic.area,
    tries: 1 + count.to_int_clamped(0),
    mosaic,
  }
}

// Cuts a box into parts that each have one pair of nearest multiples, and returns those that hold
// some of the blocks and get too few of the patch's tries.
fn Patch.starved_parts(
  self,
  box: Bounds,
  blocks: [Block],
  map: DensityMap,
  unit: Unit,
) -> List<Part> {
  var starved = List<Part>(), waiting: List<Part> = [Part.new(box, blocks)]
  while waiting.pop() is some(part) {
    if part.blocks.is_empty() { continue }
    if unit.split(part.box) is some((first, second)) {
      waiting.extend([Part.new(first, part.blocks), Part.new(second, part.blocks)])
    } else if @tries_near(Trapezoid.of(part.box).middle(), map, unit) < fewest_tries {
      starved.push(part)
    }
  }

  starved
}

// Returns how many tries in a sweep go to a place's nearest multiples. They may get their point
// from another cell or another band, so that ground counts too.
fn Patch.tries_near(self, place: Point, map: DensityMap, unit: Unit) -> F64 {
  area = math.sum_of(blocks_in(map, unit.square_around(rounded(place, unit))), block => {
    min(block.weight / @mosaic.peak, 1.0) * block.bounds.area()
  })

  F64(@tries) * area / @mosaic.area
}

// A box, and what it holds of some blocks.
type Part { box: Bounds, blocks: List<Block> }

fn Part.new(box: Bounds, blocks: [Block]) -> Part {
  clipped = blocks.map(block => Block { ..block, bounds: block.bounds.overlap(box) })
  Part {
    box,
    blocks: clipped.filter(block => block.bounds.width() > 0.0 and block.bounds.area() > 0.0),
  }
}

// The weights in a band are within a factor of 4.
fn band_of(weight: F64) -> Int { weight.frexp().1.floor_div(2) }

// Whether a point of the patch's cell is in the patch.
fn Patch.holds(self, point: Point, map: DensityMap) -> Bool {
  if @within is some(box) and not box.contains(point) { return false }
  weight = map.weight_at(point)
  weight > 0.0 and band_of(weight) == @band
}

// Returns a place in proportion to the weight, or none if rounding put it beyond the patch.
fn Patch.propose(self, map: DensityMap, edit rng: Rng) -> Point? {
  point = @mosaic.random_point(edit rng)
  if @holds(point, map) { point } else { none }
}

// Moves the cell's points that aren't in the patch to the front, and returns how many they are.
fn Patch.put_others_first(self, edit points: [Point], map: DensityMap) -> Size {
  var others = 0
  for i in 0..points.size {
    if @holds(points[i], map) { continue }
    points.swap(others, i)
    others += 1
  }

  others
}

fn Rules.rough_count(self, weight: F64, area: F64) -> F64 {
  Rules { ..self, activity: @activity * weight }.rough_density(room: area) * area
}

// Returns about the most points that a box can have. It may reach a multiple beyond each side.
fn Rules.greatest_count(self, box: Bounds) -> F64 {
  some(core) = @rounded_core else return F64.infinity()
  (box.width() / core.unit.size + 1.0) * (box.height() / core.unit.size + 1.0)
}
