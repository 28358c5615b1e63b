// The patterns of mere chance against which an observed one is tested.

import parallel
import random
import ../geometry/point { Point }
import ../geometry/region { Region }
import ../ground/density_map { DensityMap }
import ../ground/ground { Ground }
import ../models/chance
import ./ripley

// Returns the K of each simulation, measured just as the observed pattern's is.
pub fn chance_curves(
  region: Region,
  count: Size,
  distances: [F64],
  seed: Int,
  simulations: Size,
  map: DensityMap?,
) -> List<List<F64>> {
  claim result.size == simulations and every curve in result { curve.size == distances.size }
  claim every i, curve in result {
    identical(
      curve,
      ripley.curve(region, chance_pattern(Ground.new(region, map), count, seed, i), distances, map),
    )
  }

  ground = Ground.new(region, map)
  parallel.filled_by(simulations, i => {
    ripley.curve(region, chance_pattern(ground, count, seed, i), distances, map)
  })
}

fn chance_pattern(ground: Ground, count: Size, seed: Int, simulation: Size) -> List<Point> {
  claim result.size == count and every point in result { ground.allows(point) }

  // Stream 0 is left out, since a pattern that was drawn with this seed came from it.
  var rng = random.stream(seed, simulation + 1)
  chance.scatter(ground, count, edit rng)
}
