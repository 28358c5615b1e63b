// How the chain sizes its work: how large its cells are, and how many tries each site gets. None of
// this changes the distribution that the chain tends to, but all of it changes what a seed draws.
//
// A sweep has about one try for each point that's expected. With a rounded core, that's capped at
// about one for each square unit, however great the activity. A speck or a thin row of a map has
// more multiples than that, so the parts that would go short become patches too.

part of spacing

// A multiple that gets this many tries in a sweep is offered 25 points in a default run.
const fewest_tries = 0.25

// A fine unit can cut a row into very many starved parts. If there are more than this for each
// point that it would have with no unit, the tries for no unit are enough, and cost less.
const most_parts_per_point = 4.0

// Returns the tries in one sweep of a site that's expected to have this many points.
fn tries_for(count: F64) -> Int { 1 + count.to_int_clamped(0) }

// Estimates the pattern's density, which only sets the size of the cells and of a sweep. The
// density is about activity * exp(-density * shadow), where shadow is the area that a point denies
// to others, and this is Winitzki's approximate solution. A point can't deny more than the `room`
// that there is.
fn Rules.rough_density(self, room: F64 = F64.infinity()) -> F64 {
  core = min(pi * @min_distance * @min_distance, room)
  shadow = core + (1.0 - @factor) * (min(pi * @unrounded_reach * @unrounded_reach, room) - core)
  if @activity * shadow < 1e-9 { return @activity }
  log = (@activity * shadow).log1p()
  log * (1.0 - log.log1p() / (2.0 + log)) / shadow
}

fn Rules.rough_count(self, weight: F64, area: F64) -> F64 {
  Rules { ..self, activity: @activity * weight }.rough_density(room: area) * area
}

// Ground whose multiples are to be counted. An `area` is taken to fill its multiples' squares. A
// `box` may reach a multiple beyond each side, so even a speck has one.
type Extent = area(F64) | box(Bounds)

// With a rounded core, there's at most one point for each pair of multiples.
fn Rules.greatest_count(self, extent: Extent) -> F64 {
  some(core) = @rounded_core else return F64.infinity()
  size = core.unit.size
  match extent {
    :area(area) => size.powi(-2) * area
    :box(box) => (box.width() / size + 1.0) * (box.height() / size + 1.0)
  }
}

// Returns the chain's empty cells for even ground, and the tries that each gets in a sweep.
fn even_cells(bounds: Bounds, rules: Rules) -> (NeighborGrid, Int) fails Problem {
  area = bounds.area()
  expected = min(rules.rough_density() * area, rules.greatest_count(:area(area)))
  check_count(expected)

  grid = NeighborGrid.new(bounds, expected, rules.reach)
  tries = tries_for(expected / F64(grid.cells.size))
  (grid, tries)
}

// Returns the chain's empty cells for a map. There, it's each patch that gets tries.
fn cells_on(map: DensityMap, bounds: Bounds, rules: Rules) -> NeighborGrid fails Problem {
  expected = math.sum_of(blocks_in(map, bounds), block => {
    count = rules.rough_count(block.weight, block.bounds.area())
    min(count, rules.greatest_count(:box(block.bounds)))
  })

  check_count(expected)
  NeighborGrid.new(bounds, expected, rules.shortest_side_on_map())
}

// A unit that's shorter than the unrounded reach mustn't widen the cells, or a speck could share
// one with a field.
fn Rules.shortest_side_on_map(self) -> F64 {
  is_coarse = @rounded_core is some(core) and core.unit.size >= @unrounded_reach
  if is_coarse { @reach } else { @unrounded_reach }
}

fn Rules.tries_on(self, mosaic: Mosaic) -> Int {
  tries_for(min(@rough_count(mosaic.peak, mosaic.area), @greatest_count(:area(mosaic.area))))
}

// The work for one band of one cell: the tries for the whole, and the parts that need their own.
type Plan { tries: Int, starved: List<Part> = [] }

// `whole` is the mosaic of the band's blocks, which are all within the box.
fn plan_for(whole: Mosaic, box: Bounds, blocks: [Block], map: DensityMap, rules: Rules) -> Plan {
  tries = rules.tries_on(whole)
  some(core) = rules.rounded_core else return Plan { tries }
  uncapped_count = rules.rough_count(whole.peak, whole.area)
  is_capped = uncapped_count >= F64(tries)
  if not is_capped { return Plan { tries } }

  starved = parts_where(Part.new(box, blocks), core.unit, place => {
    F64(tries) * area_near(place, whole.peak, map, core.unit) / whole.area < fewest_tries
  })

  if F64(starved.size) > most_parts_per_point * uncapped_count {
    Plan { tries: tries_for(uncapped_count) }
  } else {
    Plan { tries, starved }
  }
}

// At a great activity, the first place to get a point holds on to it and shuts others out. So the
// starved parts wait until the whole patches, which follow the weight, have had their turn.
fn Patch.first_sweep(self, sweeps: Int) -> Int {
  if @within is none { 0 } else { sweeps / 2 }
}

// Returns the area that's rounded to a place's nearest multiples, counting ground that's lighter
// than the peak for less. They may get their point from another cell or band, so those count too.
fn area_near(place: Point, peak: F64, map: DensityMap, unit: Unit) -> F64 {
  math.sum_of(blocks_in(map, unit.square_around(rounded(place, unit))), block => {
    min(block.weight / peak, 1.0) * block.bounds.area()
  })
}

// A box, and what it holds of some blocks.
type Part { box: Bounds, blocks: List<Block> }

fn Part.new(box: Bounds, blocks: [Block]) -> Part {
  clipped = blocks.map(block => Block { ..block, bounds: block.bounds.overlap(box) })
  Part {
    box,
    blocks: clipped.filter(block => block.bounds.width() > 0.0 and block.bounds.area() > 0.0),
  }
}

// Cuts a part into those that each have one pair of nearest multiples, and returns the ones that
// hold some of its blocks and whose middle passes the test.
fn parts_where(take whole: Part, unit: Unit, is_wanted: fn(Point) -> Bool) -> List<Part> {
  var wanted = List<Part>(), waiting: List<Part> = [whole]
  while waiting.pop() is some(part) {
    if part.blocks.is_empty() { continue }
    if unit.split(part.box) is some((first, second)) {
      waiting.extend([Part.new(first, part.blocks), Part.new(second, part.blocks)])
    } else if is_wanted(Trapezoid.of(part.box).middle()) {
      wanted.push(part)
    }
  }

  wanted
}
