// Ranks curves by how extreme they are over all of their distances together. This is the extreme
// rank length order of Myllymäki et al., "Global envelope tests for spatial processes" (2017).

// What counts as extreme: a high curve, a low curve, or either.
pub type Side = clumped | spaced | either

// How many curves are as high as one curve at one distance, and how many as low. Both count that
// curve and all that tie with it, so a value that many share is never extreme.
pub data Standing { as_high: Int, as_low: Int }

// Returns the rank at one distance, where 1 is the most extreme.
pub fn Standing.rank(self, side: Side) -> Int {
  match side {
    :clumped => @as_high
    :spaced => @as_low
    :either => min(@as_high, @as_low)
  }
}

// Returns the standing of each curve at one distance.
pub fn standings(curves: [List<F64>], step: Size) -> List<Standing> {
  var values = curves.map(curve => curve[step])
  values.sort_with((a, b) => a < b)
  curves.map(curve => standing_among(values, curve[step]))
}

fn standing_among(sorted: [F64], value: F64) -> Standing {
  Standing {
    as_high: sorted.size - sorted.partition_point(other => other < value),
    as_low: sorted.partition_point(other => other <= value),
  }
}

// Returns each curve's overall rank, which is how many curves are at least as extreme as it is,
// itself included. The curves need `steps` values each, and no NaN.
pub fn overall_ranks(curves: [List<F64>], steps: Size, side: Side) -> List<Int> {
  profiles = profiles_of(curves, steps, side)
  in_order = profiles.sorted()
  profiles.map(profile => in_order.partition_point(other => other <= profile))
}

// A curve's profile is its ranks at all distances, most extreme first. Profiles are compared like
// words in a dictionary, so the second rank only matters between curves whose first is the same.
fn profiles_of(curves: [List<F64>], steps: Size, side: Side) -> List<List<Int>> {
  by_step = List.filled_by(steps, step => standings(curves, step))
  List.filled_by(curves.size, i => by_step.map(column => column[i].rank(side)).sorted())
}
