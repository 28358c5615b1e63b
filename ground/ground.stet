// A region with a weight at each place, which is 1 everywhere unless there's a map, and with any
// unit to which its points are recorded.

import ../geometry/point { Bounds, Point }
import ../geometry/region { Region, pieces_in }
import ../geometry/unit { Unit, is_rounded, rounded }
import ../problem { Problem }
import ./density_map { DensityMap, blocks_in }
import ./grid { check_cover, covers }
import ./mosaic { Tile }

// This only borrows, so it costs nothing to make. A `Sampler` draws on it.
pub data Ground { region: read Region, map: read DensityMap? = none, unit: Unit? = none }

pub fn Ground.allows(self, point: Point) -> Bool {
  @region.contains(point) and has_weight(@map, point)
}

// Returns a point that fell on the ground as it's recorded, or none if rounding takes it out of the
// region or onto weight 0. Moving it to other multiples would heap points up along the border.
// Draws with no unit are slower unless this is inline, and returns at once.
pub inline fn Ground.record(self, place: Point) -> Point? {
  claim if @allows(place) { (result is not none) == @allows(rounded(place, @unit)) }
  claim if result is some(point) {
    identical(point, rounded(place, @unit)) and is_rounded(point, @unit)
  }

  if @unit is none { return place }
  point = rounded(place, @unit)
  if @allows(point) { point } else { none }
}

// Whether some area of the region, with weight above 0, is within half a unit of a recorded point
// along both axes. If so, a point that fell on the ground could have been rounded to there.
pub fn Ground.is_near(self, point: Point) -> Bool {
  claim if @unit is none { not result }

  some(unit) = @unit else return false
  point.x.is_finite()
    and point.y.is_finite()
    and not @tiles_in(unit.square_around(point)).is_empty()
}

// Returns tiles that cover the region's part of a box, wherever that has weight.
pub fn Ground.tiles_in(self, box: Bounds) -> List<Tile> {
  some(map) = @map else return pieces_in(@region, box).map(shape => Tile { shape, weight: 1.0 })
  var tiles = List<Tile>()
  for block in blocks_in(map, box) {
    for shape in pieces_in(@region, block.bounds) {
      tiles.push(Tile { shape, weight: block.weight })
    }
  }

  tiles
}

// `read` keeps a map that's only borrowed from being copied for each point.
pub fn has_weight(map: read DensityMap?, point: Point) -> Bool {
  claim if map is some(given) and given.weight_at(point) == 0.0 { not result }

  if map is some(given) { given.weight_at(point) > 0.0 } else { true }
}

pub spec fn is_usable_map(region: Region, map: DensityMap?) -> Bool {
  some(given) = map else return true
  covers(given.grid, region.bounds) and weighs_some_area(given, region)
}

pub fn check_map(region: Region, map: DensityMap?) fails Problem {
  claim succeeds == is_usable_map(region, map)

  some(given) = map else return
  check_cover(given.grid, region.bounds)
  if not weighs_some_area(given, region) { fail :no_weight }
}

fn weighs_some_area(map: DensityMap, region: Region) -> Bool {
  blocks_in(map, region.bounds).any(block => not pieces_in(region, block.bounds).is_empty())
}
