// A law about several calls of the test together.

import ./analysis/ranking { Side, count_as_extreme, few_rank_well, rank_ignores_order }
import ./analysis/verdict { Report, is_ranked }

// Take any curves, and let each in turn be the observed one, with the rest as its simulations.
// `is_ranked` is what `test_pattern` and `compare_curves` claim of each report.
spec fn take_turns(reports: [Report], curves: [List<F64>], level: F64, side: Side) -> Bool {
  reports.size == curves.size and every i in 0..curves.size {
    is_ranked(reports[i], curves[i], curves.without(i), level, side)
  }
}

// The share of those turns that end in an alarm is at most the level. A pattern of mere chance is
// as likely to be one of the curves as another, so that's its chance of a false alarm.
pub proof fn false_alarms_stay_within_the_level(
  reports: [Report],
  curves: [List<F64>],
  level: F64,
  side: Side,
) {
  require take_turns(reports, curves, level, side), level > 0.0, 1 <= curves.size <= 1 << 48
  claim F64(reports.count(report => report.is_significant)) / F64(curves.size) <= level

  // There are no more alarms than the worst rank that raised one, whose p-value is within the
  // level.
  alarms = reports.count(report => report.is_significant)
  worst = worst_significant_rank(reports)
  few_reports_rank_well(reports, curves, level, side, worst)
  prove alarms <= reports.count(report => report.rank <= worst)
  prove worst <= curves.size
  prove F64(worst) / F64(curves.size) <= level
}

spec fn worst_significant_rank(reports: [Report]) -> Int {
  claim result >= 0
  claim every report in reports {
    if report.is_significant { report.rank <= result }
  }

  claim result == 0 or any report in reports { report.is_significant and report.rank == result }

  last = reports.last() else return 0
  max(
    worst_significant_rank(reports[..reports.size - 1]),
    if last.is_significant { last.rank } else { 0 },
  )
}

proof fn few_reports_rank_well(
  reports: [Report],
  curves: [List<F64>],
  level: F64,
  side: Side,
  limit: Int,
) {
  require take_turns(reports, curves, level, side), limit >= 0
  claim reports.count(report => report.rank <= limit) <= limit

  prove every i in 0..curves.size {
    reports[i].rank == count_as_extreme(curves, curves[i], side)
  } by {
    rank_ignores_order([curves[i]] + curves.without(i), curves, curves[i], side)
  }

  few_rank_well(curves, side, limit)
}
