// Ranks curves by how extreme they are over all of their distances together. This is the extreme
// rank length order of Myllymäki et al., "Global envelope tests for spatial processes" (2017).

part fairness

// What counts as extreme: a high curve, a low curve, or either.
pub type Side = clumped | spaced | either

// How many curves are as high as one curve at one distance, and how many as low. Both count that
// curve and all that tie with it, so a value that many share is never extreme.
pub data Standing { as_high: Int, as_low: Int }

// Returns the rank at one distance, where 1 is the most extreme.
pub fn Standing.rank(self, side: Side) -> Int {
  match side {
    :clumped => @as_high
    :spaced => @as_low
    :either => min(@as_high, @as_low)
  }
}

// Returns the standing of each curve at one distance.
pub fn standings(curves: [List<F64>], step: Size) -> List<Standing> {
  proved require every curve in curves { step < curve.size and curve[step].is_finite() }
  claim result.size == curves.size
  claim every i, curve in curves {
    result[i].as_high == count_as_high(curves, step, curve[step])
      and result[i].as_low == count_as_low(curves, step, curve[step])
  }

  var values = curves.map(curve => curve[step])
  values.sort_with((a, b) => a < b)
  prove every curve in curves {
    values.count(other => other >= curve[step]) == count_as_high(curves, step, curve[step])
      and values.count(other => other <= curve[step]) == count_as_low(curves, step, curve[step])
  } by {
    column_has_same_counts(curves, step, values, curve[step])
  }

  curves.map(curve => standing_among(values, curve[step]))
}

fn standing_among(sorted: [F64], value: F64) -> Standing {
  proved require value.is_finite(), every other in sorted { other.is_finite() }
  proved require every i in 0..sorted.size {
    every j in 0..i { sorted[j] <= sorted[i] }
  }

  claim result.as_high == sorted.count(other => other >= value)
  claim result.as_low == sorted.count(other => other <= value)

  Standing {
    as_high: sorted.size - sorted.partition_point(other => other < value),
    as_low: sorted.partition_point(other => other <= value),
  }
}

// Returns each curve's overall rank, which is how many curves are at least as extreme as it is,
// itself included. The curves need `steps` values each, and no NaN.
pub fn overall_ranks(curves: [List<F64>], steps: Size, side: Side) -> List<Int> {
  proved require is_table(curves, steps)
  claim result.size == curves.size
  claim every i, curve in curves { result[i] == count_as_extreme(curves, curve, side) }

  profiles = profiles_of(curves, steps, side)
  in_order = profiles.sorted()
  var ranks = List<Int>()
  for i, own in profiles {
    // Each rank so far is the one that the definition gives.
    invariant every j in 0..i { ranks[j] == count_as_extreme(curves, curves[j], side) }

    rank = count_up_to(in_order, own)

    // Sorting the profiles changes no count.
    prove rank == profiles.count(other => other <= profiles[i])
    prove rank == count_as_extreme(curves, curves[i], side) by {
      // Counting profiles is counting curves, since each curve has its own.
      profiles_give_rank(curves, profiles, i, side)
    }

    ranks.push(rank)
  }

  ranks
}

fn count_up_to(in_order: [List<Int>], own: [Int]) -> Int {
  proved require every i in 0..in_order.size {
    every j in 0..i { in_order[j] <= in_order[i] }
  }

  claim result == in_order.count(other => other <= own)

  in_order.partition_point(other => other <= own)
}

// A curve's profile is its ranks at all distances, most extreme first. Profiles are compared like
// words in a dictionary, so the second rank only matters between curves whose first is the same.
fn profiles_of(curves: [List<F64>], steps: Size, side: Side) -> List<List<Int>> {
  proved require is_table(curves, steps)
  claim result.size == curves.size
  claim every i, curve in curves { result[i] == profile(curves, curve, side) }

  by_step = List.filled_by(steps, step => standings(curves, step))
  var profiles = List<List<Int>>()
  for i, curve in curves {
    invariant profiles.size == i
    invariant every j in 0..i { profiles[j] == profile(curves, curves[j], side) }

    ranks = by_step.map(column => column[i].rank(side))
    prove every step in 0..steps { ranks[step] == rank_at(curves, step, curve[step], side) }
    profiles.push(ranks.sorted())
  }

  profiles
}

// The claims are written in terms of these definitions, which count and never search.

pub spec fn is_table(curves: [List<F64>], steps: Int) -> Bool {
  every curve in curves {
    curve.size == steps and every value in curve { value.is_finite() }
  }
}

// How many of the curves are at least as extreme as `curve`. One that ties with it counts.
pub spec fn count_as_extreme(curves: [List<F64>], curve: [F64], side: Side) -> Int {
  curves.count(other => profile(curves, other, side) <= profile(curves, curve, side))
}

spec fn profile(curves: [List<F64>], curve: [F64], side: Side) -> [Int] {
  claim result.size <= curve.size

  // No program's list is this long. A proof's can be, and then `sorted` wouldn't apply.
  if curves.size > 1 << 48 or curve.size > 1 << 48 { return [] }
  range_list(0, curve.size).map(step => rank_at(curves, step, curve[step], side)).sorted()
}

spec fn rank_at(curves: [List<F64>], step: Int, value: F64, side: Side) -> Int {
  claim 0 <= result <= curves.size

  (as_high, as_low) = (count_as_high(curves, step, value), count_as_low(curves, step, value))
  if side == :clumped { as_high } else if side == :spaced { as_low } else { min(as_high, as_low) }
}

spec fn count_as_high(curves: [List<F64>], step: Int, value: F64) -> Int {
  curves.count(other => 0 <= step < other.size and other[step] >= value)
}

spec fn count_as_low(curves: [List<F64>], step: Int, value: F64) -> Int {
  curves.count(other => 0 <= step < other.size and other[step] <= value)
}

proof fn column_has_same_counts(curves: [List<F64>], step: Size, column: [F64], value: F64) {
  require every curve in curves { step < curve.size }
  require is_permutation(column, curves.map(curve => curve[step]))
  claim column.count(other => other >= value) == count_as_high(curves, step, value)
  claim column.count(other => other <= value) == count_as_low(curves, step, value)
}

proof fn profiles_give_rank(curves: [List<F64>], profiles: [List<Int>], at: Size, side: Side) {
  require at < curves.size, profiles.size == curves.size
  require every i, curve in curves { profiles[i] == profile(curves, curve, side) }
  claim profiles.count(other => other <= profiles[at]) == count_as_extreme(curves, curves[at], side)
}
