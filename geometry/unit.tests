import random
import ../tests/samples { at }

fn sized(size: F64) -> Unit { unit_of(size) else panic("a size was given") }

test "a point goes to the nearest multiples, counted from 0" {
  expect rounded(at(14.9, 15.1), sized(10.0)) == at(10.0, 20.0)
  expect rounded(at(-14.9, -15.1), sized(10.0)) == at(-10.0, -20.0)
  expect rounded(at(3.7, 3.8), sized(2.5)) == at(2.5, 5.0)
  expect rounded(at(14.9, 15.1), none) == at(14.9, 15.1)
  expect sized(1.0).nearest(-0.2).bits() == 0  // It isn't -0.
}

test "a multiple of a decimal is the number that a user would write" (count: i32, digits: u16) {
  if digits == 0 { return }
  exponent = each(-9, -4, -1, 0, 3)
  unit = sized(F64.from_decimal(digits, exponent))
  multiple = F64.from_decimal(Int(count) * Int(digits), exponent)
  expect unit.nearest(multiple + each(-0.49, 0.0, 0.49) * unit.size) == multiple
}

test "the multiples of a 49th, or of any such part, land on whole numbers" {
  whole = each(1.0, 100.0)
  for parts in 1..1000 { expect sized(1.0 / F64(parts)).nearest(whole) == whole }
}

test "a unit of any size gives a multiple, as nearly as numbers allow" (seed: Int) {
  var rng = random.new(seed)
  size = (1.0 + rng.float()).ldexp(rng.between(-1074, 900))
  position = size * rng.normal().ldexp(rng.between(-3, 70))
  nearest = sized(size).nearest(position)
  play = 2.0 * F64.epsilon() * position.abs()
  expect not sized(size).is_off(nearest)
  expect 2.0 * (nearest - position).abs() <= size + 2.0 * play

  // The remainder is exact.
  rest = nearest.abs() % size
  expect min(rest, size - rest) <= 2.0 * play
}

test "the finest unit moves nothing, and the coarsest moves everything to 0" {
  expect rounded(at(12.3, -1e150), sized(each(5e-324, 1e-300))) == at(12.3, -1e150)
  expect rounded(at(12.3, -1e150), sized(F64.max_value())) == at(0.0, 0.0)
}

test "a unit is checked" {
  expect unit_of(none) is none
  expect unit_of(each(0.0, -0.0, -1.0)) fails :not_positive("unit")
  expect unit_of(each(F64.infinity(), -F64.infinity(), F64.nan())) fails :not_finite("unit")
}

test "a distance depends only on how many units apart two points are" (
  start: (i32, i32),
  across: i16,
  up: i16,
) {
  unit = sized(each(0.1, 0.3048, 1.0 / 3.0, 3.0 * 0.1, 1e-9, 250.0))
  (x, y) = (F64(start.0), F64(start.1))
  a = rounded(at(x * unit.size, y * unit.size), unit)
  b = rounded(at((x + F64(across)) * unit.size, (y + F64(up)) * unit.size), unit)
  offset = rounded(at(F64(across) * unit.size, F64(up) * unit.size), unit)
  expect unit.distance(a, b) == unit.distance(at(0.0, 0.0), offset)

  exact = F64(across).hypot(F64(up)) * unit.size
  expect unit.distance(a, b).is_near(exact, 1e-15 * exact)
}

test "a minimum that misses a distance by under 1e-12 of itself is equal to it" {
  (a, b) = (at(10.3, 50.0), at(10.6, 50.0))
  expect not are_closer(a, b, each(0.3, 3.0 * 0.1, 0.3 * (1.0 + 0.9e-12)), sized(0.1))
  expect are_closer(a, b, 0.3 * (1.0 + 1.1e-12), sized(0.1))
  expect are_closer(a, a, 5e-324, sized(0.1))
}
