import random
import spectrum { Length, Rule, Scale, hand_over_factor }
import ./plain

test "a gain is the constant over what the rule divides by" {
  expect Scale { constant: 6.0 }.gain(4) == 6.0
  expect Scale { constant: 6.0, rule: :over_sqrt_n }.gain(4) == 3.0
  expect Scale { constant: 6.0, rule: :over_n }.gain(4) == 1.5
}

test "a few factors are as worked out by hand" {
  expect hand_over_factor<F64>(Scale { constant: 2.0 }, 4, Scale { rule: :over_n }, 4) == 0.125
  expect hand_over_factor<F64>(Scale { constant: 2.0 }, 4, Scale {}, 8) == 1.0
  expect hand_over_factor<F32>(Scale { rule: :over_sqrt_n }, 9, Scale {}, 6) == 2.0
  expect hand_over_factor<F64>(Scale {}, 4, Scale { constant: 0.5 }, 1) == 0.125
}

test "the factor is the formula's, rounded once to the float type" (
  from_rule: Rule,
  to_rule: Rule,
  length: Length,
  new_length: Length,
  seed: Int,
) {
  var rng = random.new(seed)
  from = Scale { constant: 1.1.powi(rng.between(-200, 200)), rule: from_rule }
  to = Scale { constant: 1.3.powi(rng.between(1, 20)), rule: to_rule }
  expected = plain.factor(from, length, to, new_length)
  expect hand_over_factor<F64>(from, length, to, new_length) == expected
  expect hand_over_factor<F32>(from, length, to, new_length) == F32(expected)
}

test "equal scales give exactly 1, at equal lengths or over n" {
  constant = each(1.0, 0.3, 5e-324, F64.max_value())
  length = each([1, 3, 49, 441, 1001, 1 << 47])
  for rule in Rule.all {
    expect hand_over_factor<F64>(Scale { constant, rule }, length, Scale { constant, rule }, length)
      == 1.0
  }

  over_n = Scale { constant, rule: :over_n }
  for new_length in 1..100 {
    expect hand_over_factor<F64>(over_n, length, over_n, new_length) == 1.0
  }
}

test "a constant has to be positive and finite, even if both sides have the same one" {
  constant = each(0.0, -0.0, -1.0, F64.infinity(), -F64.infinity(), F64.nan())
  bad = Scale { constant, rule: each(Rule.all) }
  (from, to) = each((bad, Scale {}), (Scale {}, bad), (bad, bad))
  expect hand_over_factor<F32>(from, 4, to, 4) fails :bad_scale
  expect hand_over_factor<F64>(from, 4, to, 4) fails :bad_scale
}

fn factor_for<T: Float + Ordered>(given: F64, wanted: F64) -> T {
  hand_over_factor<T>(Scale { constant: given }, 4, Scale { constant: wanted }, 4)
}

test "the rounded factor has to be a normal float" {
  expect factor_for<F32>(1e-30, 1e30) fails :bad_scale
  expect factor_for<F64>(1e-30, 1e30) == 1e30 / 1e-30
  expect factor_for<F32>(1e30, 1e-30) fails :bad_scale
  expect factor_for<F64>(0.5, F64.max_value()) fails :bad_scale
  expect factor_for<F64>(1.0, F64.max_value()) == F64.max_value()
  expect factor_for<F64>(1.0, F64.smallest_normal()) == F64.smallest_normal()
  expect factor_for<F64>(1.0, F64.smallest_normal().nextafter(0.0)) fails :bad_scale

  // These are just out of an F32's range, until they're rounded.
  (least, most) = (F32.smallest_normal(), F32.max_value())
  expect factor_for<F32>(1.0, F64(least) * (1.0 - 1e-9)) == least
  expect factor_for<F32>(1.0, F64(most) * (1.0 + 1e-9)) == most
  expect factor_for<F32>(1.0, F64(least) * (1.0 - 1e-7)) fails :bad_scale
  expect factor_for<F32>(1.0, F64(most) * (1.0 + 1e-7)) fails :bad_scale
}

test "a gain or a ratio of gains that's out of range doesn't spoil a factor that isn't" {
  tiny = Scale { constant: 5e-324, rule: :over_n }
  expect hand_over_factor<F32>(tiny, 8, Scale { constant: 1.5e-323 }, 8) == 24.0

  (small, large) = (Scale { constant: 1.0.ldexp(-30) }, Scale { constant: 1.0.ldexp(1000) })
  expect hand_over_factor<F64>(small, 1024, large, 1) == 1.0.ldexp(1020)
}
