// Times each call on a large input.

import math { tau }
import pointpatterns { Clusters, Point, Region, Spacing }

fn main() {
  field = Region.rectangle(0.0, 0.0, 1000.0, 1000.0)
  time("independent", () => pointpatterns.draw_independent(field, 1.0, 1).size)

  groves = Clusters { parent_density: 0.05, mean_offspring: 20.0, spread: :gaussian(2.0) }
  time("clustered", () => pointpatterns.draw_clustered(field, groves, 1).offspring.size)

  shade = Spacing { activity: 0.3, min_distance: 2.0 }
  time("spaced", () => pointpatterns.draw_spaced(field, shade, 1).size)

  million = pointpatterns.draw_exactly(field, 1_000_000, 1)
  time("K", () => {
    _ = pointpatterns.ripley_k(field, million, pointpatterns.default_distances(field, million.size))
    million.size
  })

  time("test in a square", () => run_test(field, 1000))
  time("test in a square", () => run_test(field, 10_000))
  time("test on an island with 1,000 corners", () => run_test(island(1000), 1000))
}

fn run_test(region: Region, count: Size) -> Int {
  _ = pointpatterns.test_pattern(region, pointpatterns.draw_exactly(region, count, 1), 1)
  count
}

fn island(corners: Size) -> Region {
  Region.polygon(List.filled_by(corners, i => {
    angle = tau * F64(i) / F64(corners)
    radius = 500.0 + 100.0 * (5.0 * angle).sin() + 20.0 * (61.0 * angle).sin()
    Point { x: radius * angle.cos(), y: radius * angle.sin() }
  }))
}

fn time<E>(name: Str, work: fn() -> Int fails E) fails E {
  start = Clock.monotonic()
  count = work()
  Console.print("{name}: {count.with_commas()} points in {Clock.monotonic() - start}")
}
