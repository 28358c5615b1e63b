import random

const distances: List<F64> = [1.0, 2.0, 3.0, 4.0, 5.0]

// Level curves at the heights from 1 to 19.
fn ladder() -> List<List<F64>> { List.filled_by(19, i => List.filled(5, F64(i + 1))) }

test "a curve that leaves the envelope is significant, and its scales say where and which way" {
  report = judge(distances, [0.0, 0.0, 10.0, 20.0, 10.0], ladder(), 0.2, :either)
  expect report.rank == 3 and report.simulations == 19 and report.p_value == 0.15
  expect report.is_significant
  expect report.scales == [
    Scale { departure: :spaced, from: 1.0, to: 2.0 },
    Scale { departure: :clumped, from: 4.0, to: 4.0 },
  ]

  // The curves at 19, 1 and 18 are the other three of the four most extreme.
  expect report.steps[2]
    == Step { distance: 3.0, observed: 10.0, low: 2.0, high: 17.0, departure: none }
}

test "a p-value that equals the level is significant" {
  report = judge(distances, List.filled(5, 20.0), ladder(), 0.05, :clumped)
  expect report.rank == 1 and report.p_value == 0.05 and report.is_significant
  expect report.scales == [Scale { departure: :clumped, from: 1.0, to: 5.0 }]
}

test "one simulation that ties takes the significance away" {
  report = judge(distances, List.filled(5, 19.0), ladder(), 0.05, :clumped)
  expect report.rank == 2 and not report.is_significant and report.scales == []
}

test "a one-sided test ignores the other side" {
  report = judge(distances, List.filled(5, 20.0), ladder(), 0.05, :spaced)
  expect report.p_value == 1.0 and report.steps[0].high == F64.infinity()
}

test "being the highest at one distance isn't enough, if every curve is the highest somewhere" {
  peaks = List.filled_by(5, peak => List.filled_by(5, step => F64(Int(step == peak))))
  expect judge(distances, peaks[0], peaks[1..], 0.5, :clumped).p_value == 1.0
}

test "a curve that only touches the envelope still has scales" {
  simulated: List<List<F64>> = [[1.0, 0.0], [0.0, 1.0], [0.0, 0.0]]
  report = judge([1.0, 2.0], [1.0, 1.0], simulated, 0.25, :clumped)
  expect report.steps.all(step => step.high == 1.0)
  expect report.scales == [Scale { departure: :clumped, from: 1.0, to: 2.0 }]
}

test "a curve that only touches the envelope is labeled by the side that it touches" {
  simulated: List<List<F64>> = [[1.0, 0.0], [0.0, 1.0], [0.0, 0.0], [0.0, 0.0]]
  above = judge([1.0, 2.0], [1.0, 1.0], simulated, 0.2, each(:clumped, :either))
  expect above.steps.all(step => step.high == 1.0)
  expect above.scales == [Scale { departure: :clumped, from: 1.0, to: 2.0 }]

  flipped = simulated.map(curve => curve.map(value => -value))
  below = judge([1.0, 2.0], [-1.0, -1.0], flipped, 0.2, each(:spaced, :either))
  expect below.steps.all(step => step.low == -1.0)
  expect below.scales == [Scale { departure: :spaced, from: 1.0, to: 2.0 }]
}

test "the envelope spans the curves that wouldn't be significant if they were observed" (
  seed: Int,
  side: Side,
) {
  var rng = random.new(seed)
  curves = List.filled_by(10, _ => List.filled_by(5, _ => F64(rng.below(12))))
  level = F64(rng.between(1, 9)) / 10.0
  var ordinary = List<List<F64>>()
  for i, curve in curves {
    others = curves[..i] + curves[i + 1..]
    if not judge(distances, curve, others, level, side).is_significant { ordinary.push(curve) }
  }

  expect F64(10 - ordinary.size) / 10.0 <= level
  for i, step in judge(distances, curves[0], curves[1..], level, side).steps {
    values = ordinary.map(curve => curve[i])
    if side == :clumped {
      expect step.low == -F64.infinity()
    } else {
      expect step.low == values.min()
    }

    if side == :spaced {
      expect step.high == F64.infinity()
    } else {
      expect step.high == values.max()
    }
  }
}

test "the scales and the envelope agree with the verdict" (seed: Int, side: Side) {
  check_random_curves(seed, side)
}

test "a curve above the envelope is clumped, even at a level that puts both below the median" {
  check_random_curves(262146, :either)
}

fn check_random_curves(seed: Int, side: Side) {
  var rng = random.new(seed)
  choices = rng.between(2, 40)
  curves = List.filled_by(10, _ => List.filled_by(5, _ => F64(rng.below(choices))))
  report = judge(distances, curves[0], curves[1..], F64(rng.between(1, 9)) / 10.0, side)
  expect report.is_significant == not report.scales.is_empty()
  for step in report.steps {
    if step.observed > step.high { expect step.departure == :clumped }
    if step.observed < step.low { expect step.departure == :spaced }
    if step.departure == :clumped { expect step.observed >= step.high }
    if step.departure == :spaced { expect step.observed <= step.low }
  }
}

test "what can't be judged is refused" {
  flat = List.filled(5, 1.0)
  expect judge(distances, flat, ladder(), 0.049, :either) fails :too_few_simulations
  expect judge(distances, flat, [], 0.5, :either) fails :too_few_simulations
  expect judge(
    distances,
    flat,
    ladder(),
    each(0.0, 1.0, F64.nan()),
    :either,
  ) fails :level_out_of_range
  expect judge(distances, flat[..4], ladder(), 0.05, :either) fails :wrong_curve_size
  expect judge(distances, flat, ladder() + [[1.0]], 0.05, :either) fails :wrong_curve_size
  expect judge(distances, List.filled(5, F64.nan()), ladder(), 0.05, :either) fails :not_finite(_)
}
