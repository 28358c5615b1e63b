// The patterns of mere chance against which an observed one is tested.

import parallel
import random { Rng }
import ../geometry/point { Point }
import ../geometry/region { Region }
import ../geometry/unit { is_rounded }
import ../ground/grid { Grid }
import ../ground/ground { Ground }
import ../ground/sampler { SiftedGround }
import ../models/chance
import ../models/within_cells { CellParts, rescatter }
import ./ripley

// Returns the K of each simulation, measured just as the observed pattern's is.
pub fn chance_curves(
  sifted: SiftedGround,
  count: Size,
  distances: [F64],
  seed: Int,
  simulations: Size,
) -> List<List<F64>> {
  claim result.size == simulations and every curve in result { curve.size == distances.size }
  claim every i, curve in result {
    identical(
      curve,
      ripley.curve(sifted.ground(), chance_pattern(sifted, count, seed, i), distances),
    )
  }

  parallel.filled_by(simulations, i => {
    ripley.curve(sifted.ground(), chance_pattern(sifted, count, seed, i), distances)
  })
}

fn chance_pattern(sifted: SiftedGround, count: Size, seed: Int, simulation: Size) -> List<Point> {
  claim result.size == count and every point in result { sifted.ground().allows(point) }
  claim every point in result { is_rounded(point, sifted.ground().unit) }

  var rng = generator_for(seed, simulation)
  chance.scatter(sifted, count, edit rng)
}

// The same, for simulations that have as many points in each cell as the observed pattern.
pub fn curves_within_cells(
  region: Region,
  grid: Grid,
  points: [Point],
  distances: [F64],
  seed: Int,
  simulations: Size,
) -> List<List<F64>> {
  claim result.size == simulations and every curve in result { curve.size == distances.size }
  claim every i, curve in result {
    identical(
      curve,
      ripley.curve(
        Ground { region },
        pattern_within_cells(region, grid, points, CellParts.new(region, grid, points), seed, i),
        distances,
      ),
    )
  }

  parts = CellParts.new(region, grid, points)
  parallel.filled_by(simulations, i => {
    ripley.curve(
      Ground { region },
      pattern_within_cells(region, grid, points, parts, seed, i),
      distances,
    )
  })
}

fn pattern_within_cells(
  region: Region,
  grid: Grid,
  points: [Point],
  parts: CellParts,
  seed: Int,
  simulation: Size,
) -> List<Point> {
  claim result.size == points.size
  claim every i, point in points {
    grid.cell_of(result[i]) == grid.cell_of(point)
      and if region.contains(point) { region.contains(result[i]) }
  }

  var rng = generator_for(seed, simulation)
  rescatter(region, grid, points, parts, edit rng)
}

// Stream 0 is left out, since a pattern that was drawn with this seed came from it.
fn generator_for(seed: Int, simulation: Size) -> Rng { random.stream(seed, simulation + 1) }
