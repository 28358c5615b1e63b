// Pieces of the plane with weights, from which a point is drawn in a time that doesn't depend on
// how uneven the weights are.

import random { Rng }
import ../geometry/point { Point }
import ../geometry/trapezoid { Trapezoid }

// Its area and its weight are both more than 0.
pub data Tile { shape: Trapezoid, weight: F64 }

// Weights are taken as shares of the greatest, so that their sum can't overflow.
pub type Mosaic {
  pub readonly peak: F64,  // The greatest weight.
  pub readonly area: F64,  // The area that would hold as many points, if it were all at the peak.
  tiles: List<Tile>,
  running_areas: List<F64>,  // For each tile, that area for it and all those before it.
}

pub fn Mosaic.new(take tiles: List<Tile>) -> Mosaic {
  peak = tiles.max_by(tile => tile.weight)?.weight else panic("a mosaic has at least one tile")
  var area = 0.0, running_areas = List<F64>()
  for tile in tiles {
    area += tile.weight / peak * tile.shape.area()
    running_areas.push(area)
  }

  Mosaic { peak, area, tiles, running_areas }
}

// Returns a point that falls in proportion to the weight. Rounding may leave it just outside.
pub fn Mosaic.random_point(self, edit rng: Rng) -> Point {
  target = @area * rng.float()
  @tiles[@running_areas.partition_point(area => area < target)].shape.random_point(edit rng)
}
