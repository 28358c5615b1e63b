// Draws three woods on the same plot, shows a map of each, and tests it against chance.

import pointpatterns { Clusters, Point, Region, Report, Spacing }

const columns = 72
const rows = 18

fn main() {
  plot = Region.rectangle(0.0, 0.0, 100.0, 50.0)

  show("Scattered by the wind", plot, pointpatterns.draw_independent(plot, 0.03, seed: 2))

  groves = Clusters { parent_density: 0.003, mean_offspring: 10.0, spread: :gaussian(2.0) }
  show(
    "Seedlings around their parents",
    plot,
    pointpatterns.draw_clustered(plot, groves, seed: 2).points(),
  )

  shade = Spacing { activity: 0.15, min_distance: 4.0 }
  show("Old trees, at least 4 m apart", plot, pointpatterns.draw_spaced(plot, shade, seed: 2))
}

fn show(title: Str, plot: Region, trees: [Point]) {
  Console.print("{title}: {trees.size.with_noun("tree", "trees")}")
  Console.print(map_of(plot, trees))
  Console.print(describe(pointpatterns.test_pattern(plot, trees, seed: 2)))
}

// Draws "." for one tree, "o" for two and "O" for more.
fn map_of(plot: Region, trees: [Point]) -> Text {
  bounds = plot.bounds
  var counts = List.filled(rows, List.filled(columns, 0))
  for tree in trees {
    column = ((tree.x - bounds.left) / bounds.width() * F64(columns)).to_int_clamped(0, columns - 1)
    row = ((bounds.top - tree.y) / bounds.height() * F64(rows)).to_int_clamped(0, rows - 1)
    counts[row][column] += 1
  }

  fence = "+{"-".repeat(columns)}+"
  lines = counts.map(row => "|{row.map(count => symbol(count)).join("")}|")
  "{fence}\n{lines.join("\n")}\n{fence}"
}

table symbol(count: Int) -> Str {
  0    => " "
  1    => "."
  2    => "o"
  else => "O"
}

fn describe(report: Report) -> Text {
  var text = "Rank {report.rank} of {report.simulations + 1}, so p = {report.p_value}.\n"
  if not report.is_significant { text.add("It could be chance.\n") }
  for scale in report.scales {
    text.add("It's {scale.departure} from {scale.from.to_fixed(2)} to {scale.to.to_fixed(2)} m.\n")
  }

  text
}
