const three: List<List<F64>> = [[1.0], [3.0], [2.0]]

expect overall_ranks(three, 1, :clumped) == [3, 1, 2]
expect overall_ranks(three, 1, :spaced) == [1, 3, 2]
expect overall_ranks(three, 1, :either) == [2, 2, 3]

test "curves that tie all take the worst of their places" {
  expect overall_ranks([[5.0], [5.0], [1.0]], 1, :clumped) == [2, 2, 3]
  expect overall_ranks([[0.0], [-0.0], [0.0]], 1, each(Side.all)) == [3, 3, 3]
}

test "a curve that's the highest for longer is the more extreme" {
  curves: List<List<F64>> = [[9.0, 9.0, 0.0], [5.0, 5.0, 9.0], [0.0, 0.0, 5.0]]
  expect overall_ranks(curves, 3, :clumped) == [1, 2, 3]
}

// With only four values to choose from, there are many ties.
fn curves_of(rows: [(u8, u8, u8)]) -> List<List<F64>> {
  rows.map(((a, b, c)) => [F64(a % 4), F64(b % 4), F64(c % 4)])
}

// How many distances have each rank, from rank 1 on. The paper defines its order by these.
fn rank_lengths(curves: [List<F64>], curve: [F64], side: Side) -> List<Int> {
  var lengths = List.filled(curves.size, 0)
  for step, value in curve {
    high = curves.count(other => other[step] >= value)
    low = curves.count(other => other[step] <= value)
    rank = if side == :clumped { high } else if side == :spaced { low } else { min(high, low) }
    lengths[rank - 1] += 1
  }

  lengths
}

test "it agrees with the paper's definition" (rows: List<(u8, u8, u8)>, side: Side) {
  curves = curves_of(rows)
  lengths = curves.map(curve => rank_lengths(curves, curve, side))
  expect overall_ranks(curves, 3, side) == lengths.map(own => lengths.count(other => other >= own))
}

// This is what makes the test exact: if any curve is as likely as another to be the observed one,
// the chance of a rank of k or better is at most k in n.
test "at most k curves have a rank of k or better" (rows: List<(u8, u8, u8)>, side: Side) {
  ranks = overall_ranks(curves_of(rows), 3, side)
  for k in 0..=ranks.size { expect ranks.count(rank => rank <= k) <= k }
}

test "a rank doesn't depend on the order of the curves" (rows: List<(u8, u8, u8)>, side: Side) {
  curves = curves_of(rows)
  expect overall_ranks(curves.reversed(), 3, side) == overall_ranks(curves, 3, side).reversed()
}
