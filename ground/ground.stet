// A region with a weight at each place, which is 1 everywhere unless there's a map, and with any
// unit to which its points are recorded.

part sifting

import random { Rng }
import ../geometry/point { Bounds, Point }
import ../geometry/region { Region, pieces_in }
import ../geometry/unit { Unit, is_rounded, rounded }
import ../problem { Problem }
import ./density_map { DensityMap, blocks_in }
import ./grid { check_cover, covers }
import ./mosaic { Mosaic, Tile }

pub type Ground {
  pub readonly region: read Region,
  pub readonly map: read DensityMap?,
  pub readonly unit: Unit?,
  // There's one if there's a map, or if the ground is sifted for a unit. It may overhang the
  // region.
  mosaic: Mosaic?,
}
  claim if @unit is none or @map is not none { (@mosaic is none) == (@map is none) }

// The arguments have to pass `check_map`.
pub fn Ground.new(region: Region, map: DensityMap? = none, unit: Unit? = none) -> Ground {
  some(given) = map else return Ground { region, map: none, unit, mosaic: none }
  Ground { region, map: given, unit, mosaic: Mosaic.new(tiles_in(region, map, region.bounds)) }
}

// Returns tiles that cover the region's part of a box, wherever that has weight.
fn tiles_in(region: Region, map: DensityMap?, box: Bounds) -> List<Tile> {
  some(given) = map else return pieces_in(region, box).map(shape => Tile { shape, weight: 1.0 })
  var tiles = List<Tile>()
  for block in blocks_in(given, box) {
    for shape in pieces_in(region, block.bounds) {
      tiles.push(Tile { shape, weight: block.weight })
    }
  }

  tiles
}

pub spec fn is_usable_map(region: Region, map: DensityMap?) -> Bool {
  some(given) = map else return true
  covers(given.grid, region.bounds) and weighs_some_area(given, region)
}

pub fn check_map(region: Region, map: DensityMap?) fails Problem {
  claim succeeds == is_usable_map(region, map)

  some(given) = map else return
  check_cover(given.grid, region.bounds)
  if not weighs_some_area(given, region) { fail :no_weight }
}

fn weighs_some_area(map: DensityMap, region: Region) -> Bool {
  blocks_in(map, region.bounds).any(block => not pieces_in(region, block.bounds).is_empty())
}

// `read` keeps a map that's only borrowed from being copied for each point.
pub fn has_weight(map: read DensityMap?, point: Point) -> Bool {
  claim if map is some(given) and given.weight_at(point) == 0.0 { not result }

  if map is some(given) { given.weight_at(point) > 0.0 } else { true }
}

pub fn is_on_ground(region: Region, map: read DensityMap?, point: Point) -> Bool {
  region.contains(point) and has_weight(map, point)
}

pub fn Ground.allows(self, point: Point) -> Bool { is_on_ground(@region, @map, point) }

// Returns a point that fell on the ground as it's recorded, or none if rounding takes it out of the
// region or onto weight 0. Moving it to other multiples would heap points up along the border.
pub fn record_in(region: Region, map: read DensityMap?, unit: Unit?, place: Point) -> Point? {
  claim if result is some(point) {
    identical(point, rounded(place, unit)) and is_rounded(point, unit)
  }

  if unit is none { return place }
  point = rounded(place, unit)
  if is_on_ground(region, map, point) { point } else { none }
}

// Whether some area of the region, with weight above 0, is within half a unit of a recorded point
// along both axes. If so, a point that fell on the ground could have been rounded to there.
pub fn is_near_ground(region: Region, map: DensityMap?, unit: Unit?, point: Point) -> Bool {
  claim if unit is none { not result }

  some(given) = unit else return false
  point.x.is_finite()
    and point.y.is_finite()
    and not tiles_in(region, map, given.square_around(point)).is_empty()
}

// Draws with no unit are slower unless this is inline, and returns at once.
pub inline fn Ground.record(self, place: Point) -> Point? {
  claim if @allows(place) { (result is not none) == @allows(rounded(place, @unit)) }

  if @unit is none { place } else { record_in(@region, @map, @unit, place) }
}

// Returns the greatest weight in the region.
pub fn Ground.peak(self) -> F64 { @mosaic?.peak else 1.0 }

// Thins points that come at the peak's density down to the density where they are.
pub fn Ground.keeps(self, point: Point, edit rng: Rng) -> Bool {
  claim if result { @allows(point) }

  if not @region.contains(point) { return false }
  some(map) = @map else return true
  weight = map.weight_at(point)
  weight > 0.0 and rng.float() < weight / @peak()
}

// Returns how often to call `try_point`, on average, for this density at the peak.
pub fn Ground.tries_for(self, peak_density: F64) -> F64 {
  peak_density * (@mosaic?.area else @region.area)
}

// Returns a place that falls in proportion to the weight, or none if it fell on an overhang.
pub fn Ground.try_point(self, edit rng: Rng) -> Point? {
  claim if result is some(point) { @allows(point) }

  some(mosaic) = @mosaic else return @region.random_point(edit rng)
  point = mosaic.random_point(edit rng)
  if @allows(point) { point } else { none }
}

// The same, but returns the point as it's recorded.
pub inline fn Ground.try_recorded(self, edit rng: Rng) -> Point? {
  claim if result is some(point) { @allows(point) and is_rounded(point, @unit) }

  if @unit is none { @try_point(edit rng) } else { @record(try @try_point(edit rng)) }
}

// Tries until a point is recorded. With a unit, that may never happen unless the ground is sifted.
pub fn Ground.random_point(self, edit rng: Rng) -> Point {
  claim @allows(result) and is_rounded(result, @unit)

  loop {
    if @try_recorded(edit rng) is some(point) { return point }
  }
}
