// Ground for a fixed count of points, each of which is drawn again until it can be recorded.
//
// Rounding may take nearly all of the weight out of the region, or onto weight 0, or even all of
// it. So a box in which tries seldom succeed is halved, and halved again, and a part that has only
// one pair of nearest multiples is dropped if those can't be recorded. No part that holds a
// recordable point is dropped, so this changes how many tries a point takes, and not where points
// fall.

part of ground

// Where a box has one pair of nearest multiples, and those can be recorded, at least half of all
// tries succeed. The chance that fewer than two of these do is under 1e-17.
const trial_size = 64

// Returns none if no point of the ground can be recorded. The arguments have to pass `check_map`.
pub fn Ground.sifted(region: Region, map: DensityMap?, unit: Unit?) -> Ground? {
  claim if unit is none { result is not none }
  claim if result is some(ground) {
    identical(ground.region, region) and identical(ground.map, map) and identical(ground.unit, unit)
  }

  some(given) = unit else return Ground.new(region, map)
  var rng = random.new(0), kept = List<Tile>()
  var boxes: List<Bounds> = [given.trim(region.bounds)]
  while boxes.pop() is some(box) {
    tiles = tiles_in(region, map, box)
    if tiles.is_empty() { continue }
    if Ground { region, map, unit, mosaic: Mosaic.new(tiles) }.passes_trial(edit rng) {
      kept.append(tiles)
    } else if given.split(box) is some((first, second)) {
      boxes.extend([first, second])
    }
  }

  if kept.is_empty() { none } else { Ground { region, map, unit, mosaic: Mosaic.new(kept) } }
}

// One success could be luck, where points take thousands of tries each.
fn Ground.passes_trial(self, edit rng: Rng) -> Bool {
  var successes = 0
  for _ in 0..trial_size {
    if @try_recorded(edit rng) is not none { successes += 1 }
    if successes == 2 { return true }
  }

  false
}
