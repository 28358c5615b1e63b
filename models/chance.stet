// Points that take no notice of each other.

import random { Rng }
import ../geometry/point { Point }
import ../geometry/unit { is_rounded }
import ../ground/ground { Ground }
import ../ground/sampler { Sampler, SiftedGround }
import ../problem { Problem, check_count, check_not_negative }

// Returns exactly `count` points, each of which falls in proportion to the weight.
pub fn scatter(sifted: SiftedGround, count: Size, edit rng: Rng) -> List<Point> {
  claim result.size == count and every point in result { sifted.ground().allows(point) }
  claim every point in result { is_rounded(point, sifted.ground().unit) }

  var points = List<Point>()
  for _ in 0..count { points.push(sifted.random_point(edit rng)) }
  points
}

// Draws a Poisson process, in which the number of points is left to chance too.
pub fn draw(ground: Ground, density: F64, edit rng: Rng) -> List<Point> fails Problem {
  check_not_negative("density", density)
  sampler = Sampler.new(ground)
  var points = List<Point>()
  for _ in 0..poisson_count(sampler.tries_for(density * sampler.peak()), edit rng) {
    if sampler.try_recorded(edit rng) is some(point) { points.push(point) }
  }

  points
}

// Returns a number from the Poisson distribution, by counting the events that happen before time
// `mean`. That's no slower than making as many points, which is what its callers go on to do.
pub fn poisson_count(mean: F64, edit rng: Rng) -> Size fails Problem {
  check_count(mean)
  var count = 0, time = wait(edit rng)
  while time < mean {
    count += 1
    time += wait(edit rng)
  }

  count
}

// Returns the time until the next event, if events happen at random and once per unit of time.
pub fn wait(edit rng: Rng) -> F64 { -(1.0 - rng.float()).ln() }
