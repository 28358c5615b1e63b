// Compares an observed curve with simulated ones, and says whether and where it stands out.

import ../problem { Problem, check_finite }
import ./ranking { Side, Standing, count_as_extreme, is_table, overall_ranks, standings }
import ./ripley { are_usable_distances, check_distances }

pub type Departure = clumped | spaced

// What was found at one distance. `low` and `high` enclose every curve that isn't significant, and
// are infinite on a side that wasn't tested.
pub data Step { distance: F64, observed: F64, low: F64, high: F64, departure: Departure? }

// A run of tested distances, from the first to the last, at which the pattern stands out one way.
pub data Scale { departure: Departure, from: F64, to: F64 }

pub data Report {
  rank: Int,  // 1, plus the number of simulations that are at least as extreme as the pattern.
  simulations: Int,
  p_value: F64,          // rank / (simulations + 1)
  is_significant: Bool,  // Whether the p-value is at most the level.
  scales: List<Scale>,   // There are some exactly when it's significant.
  steps: List<Step>,
  // The indexes of the observed points that a unit put outside the region or on weight 0, in order.
  left_out: List<Int> = [],
}

// The report has the observed curve's exact rank, and the p-value and verdict that follow from it.
pub spec fn is_ranked(
  report: Report,
  observed: [F64],
  simulated: [List<F64>],
  level: F64,
  side: Side,
) -> Bool {
  report.rank == count_as_extreme([observed] + simulated, observed, side)
    and report.simulations == simulated.size
    and report.p_value == F64(report.rank) / F64(simulated.size + 1)
    and report.is_significant == (report.p_value <= level)
}

// The report shows the curve that was ranked, and names scales exactly when it's significant.
pub spec fn is_explained(report: Report, distances: [F64], observed: [F64]) -> Bool {
  report.is_significant == (report.scales.size > 0)
    and report.steps.size == distances.size
    and report.steps.size == observed.size
    and every i, step in report.steps {
      identical(step.distance, distances[i]) and identical(step.observed, observed[i])
    }
}

// Whether the best rank would be significant, the worst wouldn't, and a list can hold the curves.
pub spec fn is_usable_level(level: F64, simulations: Int) -> Bool {
  0.0 < level < 1.0 and 1 <= simulations < 1 << 48 and 1.0 / F64(simulations + 1) <= level
}

pub spec fn can_judge(
  distances: [F64],
  observed: [F64],
  simulated: [List<F64>],
  level: F64,
) -> Bool {
  is_usable_level(level, simulated.size)
    and are_usable_distances(distances)
    and is_table([observed] + simulated, distances.size)
}

pub fn judge(
  distances: [F64],
  observed: [F64],
  simulated: [List<F64>],
  level: F64,
  side: Side,
) -> Report fails Problem {
  claim if succeeds { is_ranked(result, observed, simulated, level, side) }
  claim if succeeds { is_explained(result, distances, observed) }
  claim if succeeds { result.left_out.is_empty() }
  claim succeeds == can_judge(distances, observed, simulated, level)
  claim if is_usable_level(level, simulated.size)
      and are_usable_distances(distances)
      and observed.size == distances.size
      and every curve in simulated { curve.size == distances.size } {
    succeeds or fails :not_finite(_)
  }

  check_level(level, simulated.size)
  check_distances(distances)
  var curves: List<List<F64>> = [copy observed]
  curves.extend(simulated)
  check_curves(curves, distances.size)

  ranks = overall_ranks(curves, distances.size, side)
  rank = ranks[0]
  is_significant = p_value(rank, simulated.size) <= level
  is_ordinary = ranks.map(each => p_value(each, simulated.size) > level)
  var steps = List.filled_by(distances.size, step => {
    (low, high) = envelope(curves, is_ordinary, step, side)
    Step { distance: distances[step], observed: observed[step], low, high, departure: none }
  })

  if is_significant { mark_departures(edit steps, curves, side) }
  Report {
    rank,
    simulations: simulated.size,
    p_value: p_value(rank, simulated.size),
    is_significant,
    scales: scales_of(steps),
    steps,
  }
}

fn p_value(rank: Int, simulations: Int) -> F64 { F64(rank) / F64(simulations + 1) }

// With too few simulations no pattern could be significant, and "chance" would be a false comfort.
pub fn check_level(level: F64, simulations: Int) fails Problem {
  // Any number can be checked, and one that passes leaves room in a list for all the curves.
  claim never panics
  claim if succeeds { 1 <= simulations < 1 << 48 }

  if not (0.0 < level < 1.0) { fail :level_out_of_range }
  if simulations >= 1 << 48 { fail :too_many_simulations }
  if simulations < 1 or p_value(1, simulations) > level { fail :too_few_simulations }
}

fn check_curves(curves: [List<F64>], steps: Size) fails Problem {
  claim succeeds == is_table(curves, steps)
  claim if every curve in curves { curve.size == steps } { succeeds or fails :not_finite(_) }

  for curve in curves {
    if curve.size != steps { fail :wrong_curve_size }
    for value in curve { check_finite("a curve's value", value) }
  }
}

fn envelope(curves: [List<F64>], is_ordinary: [Bool], step: Size, side: Side) -> (F64, F64) {
  far = F64.infinity()
  var low = far, high = -far
  for i, curve in curves {
    if is_ordinary[i] {
      (low, high) = (min(low, curve[step]), max(high, curve[step]))
    }
  }

  (if side == :clumped { -far } else { low }, if side == :spaced { far } else { high })
}

// A significant curve stands out where it leaves the envelope. Where values tie, it may only touch
// the envelope, so it also stands out wherever it reaches its own most extreme rank.
fn mark_departures(edit steps: [Step], curves: [List<F64>], side: Side) {
  proved require is_table(curves, steps.size)
  claim any step in steps { step.departure is not none }
  claim every i, step in steps {
    identical(step.distance, (old steps)[i].distance)
      and identical(step.observed, (old steps)[i].observed)
  }

  own = List.filled_by(steps.size, step => standings(curves, step)[0])
  best = own.map(standing => standing.rank(side)).min() else panic("there's at least one distance")
  for i, edit step in steps {
    invariant every j in 0..i {
      if own[j].rank(side) == best { steps[j].departure is not none }
    }

    if step.observed > step.high {
      step.departure = :clumped
    } else if step.observed < step.low {
      step.departure = :spaced
    } else if own[i].rank(side) == best {
      step.departure = direction(own[i], side)
    }
  }
}

fn direction(standing: Standing, side: Side) -> Departure {
  match side {
    :clumped => :clumped
    :spaced => :spaced
    :either => if standing.as_high < standing.as_low { :clumped } else { :spaced }
  }
}

fn scales_of(steps: [Step]) -> List<Scale> {
  claim (result.size > 0) == any step in steps { step.departure is not none }

  var scales = List<Scale>()
  runs = steps.chunks_by(step => step.departure)
  for at, run in runs {
    invariant (scales.size > 0) == any done in runs[..at] {
      any step in done { step.departure is not none }
    }

    prove every step in run { step.departure == run[0].departure }
    (first, last) = (run[0], run[run.size - 1])
    if first.departure is some(departure) {
      scales.push(Scale { departure, from: first.distance, to: last.distance })
    }
  }

  scales
}
