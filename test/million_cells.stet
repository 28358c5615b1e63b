// Tests 1,000 points against a map of a million cells that has nearly all of its weight in three.
// That has to take no more than about a minute, and every pair of points is within reach.

import pointpatterns { DensityMap, Region }

fn main() -> u8 {
  plot = Region.rectangle(0.0, 0.0, 100.0, 100.0)
  var rows = List.filled(1000, List.filled(1000, 1.0))
  rows[500][500] = 1e9
  rows[510][520] = 2e9
  rows[560][450] = 3e9
  map = DensityMap.new(plot.bounds, rows)
  points = pointpatterns.draw_exactly_on_map(plot, 1000, 1, map)

  start = Clock.monotonic()
  report = pointpatterns.test_pattern(plot, points, 1, map: map)
  elapsed = Clock.monotonic() - start
  Console.print("p = {report.p_value}, in {elapsed}")
  if report.simulations == 999 and not report.is_significant and elapsed < 90s { 0 } else { 1 }
}
