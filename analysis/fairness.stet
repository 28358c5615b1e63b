// Why a rank is fair: it doesn't matter which curve is the observed one, and few curves rank well.

part of ranking

// At most `limit` curves have a rank of `limit` or better.
pub proof fn few_rank_well(curves: [List<F64>], side: Side, limit: Int) {
  require limit >= 0
  claim curves.count(curve => count_as_extreme(curves, curve, side) <= limit) <= limit

  leaders = curves.filter(curve => count_as_extreme(curves, curve, side) <= limit)
  if leaders.size > 0 {
    // The last of the leaders counts all of them in its own rank.
    last = leaders[least_extreme(curves, leaders, side)]
    prove every curve in curves {
      if count_as_extreme(curves, curve, side) <= limit {
        profile(curves, curve, side) <= profile(curves, last, side)
      }
    }
  }
}

spec fn least_extreme(curves: [List<F64>], among: [List<F64>], side: Side) -> Int {
  claim if among.size > 0 { 0 <= result < among.size }
  claim every curve in among {
    profile(curves, curve, side) <= profile(curves, among[result], side)
  }

  if among.size <= 1 { return 0 }
  last = among.size - 1
  rival = least_extreme(curves, among[..last], side)
  if profile(curves, among[last], side) <= profile(curves, among[rival], side) {
    rival
  } else {
    last
  }
}

pub proof fn rank_ignores_order(a: [List<F64>], b: [List<F64>], curve: [F64], side: Side) {
  require is_permutation(a, b)
  claim count_as_extreme(a, curve, side) == count_as_extreme(b, curve, side)

  profile_ignores_order(a, b, curve, side)
}

proof fn profile_ignores_order(a: [List<F64>], b: [List<F64>], curve: [F64], side: Side) {
  require is_permutation(a, b)
  claim profile(a, curve, side) == profile(b, curve, side)
}
