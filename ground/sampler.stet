// Draws places on the ground, in proportion to its weight. A try may give no point, and with a unit
// every try may. So only a `SiftedGround` keeps trying until it has one.

part sifting

import random { Rng }
import ../geometry/point { Bounds, Point }
import ../geometry/region { Region }
import ../geometry/unit { is_rounded }
import ./density_map { DensityMap }
import ./ground { Ground }
import ./mosaic { Mosaic, Tile }

pub type Sampler {
  pub readonly ground: Ground,
  // There's one if there's a map, or if the ground is sifted for a unit. It may overhang the
  // region.
  mosaic: Mosaic?,
}
  claim if @ground.unit is none or @ground.map is not none {
    (@mosaic is none) == (@ground.map is none)
  }

// The region and the map have to pass `check_map`.
pub fn Sampler.new(ground: Ground) -> Sampler {
  if ground.map is none { return Sampler { ground, mosaic: none } }
  Sampler { ground, mosaic: Mosaic.new(ground.tiles_in(ground.region.bounds)) }
}

// Returns the greatest weight in the region.
pub fn Sampler.peak(self) -> F64 { @mosaic?.peak else 1.0 }

// Thins points that come at the peak's density down to the density where they are.
pub fn Sampler.keeps(self, point: Point, edit rng: Rng) -> Bool {
  claim if result { @ground.allows(point) }

  if not @ground.region.contains(point) { return false }
  some(map) = @ground.map else return true
  weight = map.weight_at(point)
  weight > 0.0 and rng.float() < weight / @peak()
}

// Returns how often to call `try_point`, on average, for this density at the peak.
pub fn Sampler.tries_for(self, peak_density: F64) -> F64 {
  peak_density * (@mosaic?.area else @ground.region.area)
}

// Returns a place that falls in proportion to the weight, or none if it fell on an overhang.
// Independent points are about 2% slower if this isn't inline.
pub inline fn Sampler.try_point(self, edit rng: Rng) -> Point? {
  claim if result is some(point) { @ground.allows(point) }

  some(mosaic) = @mosaic else return @ground.region.random_point(edit rng)
  point = mosaic.random_point(edit rng)
  if @ground.allows(point) { point } else { none }
}

// The same, but returns the point as it's recorded.
pub inline fn Sampler.try_recorded(self, edit rng: Rng) -> Point? {
  claim if result is some(point) { @ground.allows(point) and is_rounded(point, @ground.unit) }

  if @ground.unit is none { @try_point(edit rng) } else { @ground.record(try @try_point(edit rng)) }
}
