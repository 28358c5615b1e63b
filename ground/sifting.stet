// Ground for a fixed count of points, each of which is drawn again until it can be recorded.
//
// Rounding may take nearly all of the weight out of the region, or onto weight 0, or even all of
// it. So a box in which tries seldom succeed is halved, and halved again, and a part that has only
// one pair of nearest multiples is dropped if those can't be recorded. No part that holds a
// recordable point is dropped, so this changes how many tries a point takes, and not where points
// fall.

part of sampler

// Where a box has one pair of nearest multiples, and those can be recorded, at least half of all
// tries succeed. The chance that fewer than two of these do is under 1e-17.
const trial_size = 64

// Ground on which some tries are known to succeed, so that drawing a point comes to an end.
pub type SiftedGround { sampler: Sampler }

// Returns none if no point of the ground can be recorded. The region and the map have to pass
// `check_map`.
pub fn sift(ground: Ground) -> SiftedGround? {
  claim if ground.unit is none { result is not none }
  claim if result is some(sifted) { identical(sifted.ground(), ground) }

  some(unit) = ground.unit else return SiftedGround { sampler: Sampler.new(ground) }
  var rng = random.new(0), kept = List<Tile>()
  var boxes: List<Bounds> = [unit.trim(ground.region.bounds)]
  while boxes.pop() is some(box) {
    tiles = ground.tiles_in(box)
    if tiles.is_empty() { continue }
    if Sampler { ground, mosaic: Mosaic.new(tiles) }.passes_trial(edit rng) {
      kept.append(tiles)
    } else if unit.split(box) is some((first, second)) {
      boxes.extend([first, second])
    }
  }

  if kept.is_empty() { return none }
  SiftedGround { sampler: Sampler { ground, mosaic: Mosaic.new(kept) } }
}

// With no unit there's nothing to sift out. The arguments have to pass `check_map`.
pub fn SiftedGround.without_unit(region: Region, map: read DensityMap? = none) -> SiftedGround {
  SiftedGround { sampler: Sampler.new(Ground { region, map }) }
}

pub fn SiftedGround.ground(self) -> Ground { @sampler.ground }

// Tries until a point is recorded.
pub fn SiftedGround.random_point(self, edit rng: Rng) -> Point {
  claim @ground().allows(result) and is_rounded(result, @ground().unit)

  loop {
    if @sampler.try_recorded(edit rng) is some(point) { return point }
  }
}

// One success could be luck, where points take thousands of tries each.
fn Sampler.passes_trial(self, edit rng: Rng) -> Bool {
  var successes = 0
  for _ in 0..trial_size {
    if @try_recorded(edit rng) is not none { successes += 1 }
    if successes == 2 { return true }
  }

  false
}
