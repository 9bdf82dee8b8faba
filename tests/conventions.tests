import random
import spectrum { Convention, ConventionIdentity, Layout, Rule, Scale, identify_convention }
import ./plain
import ./samples { full, halfcomplex, output_of, over_n, scaled, unscaled }

fn identified<T: Float + Ordered>(
  routine: Convention,
  first_length: Int,
  second_length: Int,
  tolerance: F64 = 1e-3,
) -> ConventionIdentity {
  first = output_of<T>(routine.layout, first_length, plain.gain(routine.scale, first_length))
  second = output_of<T>(routine.layout, second_length, plain.gain(routine.scale, second_length))
  identify_convention(first, first_length, second, second_length, tolerance)
}

fn conventions_in(identity: ConventionIdentity) -> List<Convention> {
  match identity {
    :one(found) => [found]
    :several(all) => all
    :unknown => []
  }
}

test "an ordinary routine's constant is exactly what it should be, despite F32's rounding" {
  scale = Scale { constant: each(1.0, 2.0, 0.5), rule: each(Rule.all) }
  routine = Convention { layout: each(Layout.all()), scale }
  expect identified<F32>(routine, 15, each(16, 256)) == :one(routine)
}

test "a constant near a power of two is given as that power, until the tolerance is smaller" {
  (constant, power) = each((32_767.0, 32_768.0), (1023.0, 1024.0))
  routine = scaled(full, constant)
  expect identified<F32>(routine, 15, 16) == :one(scaled(full, power))
  expect identified<F32>(routine, 15, 16, 1e-5) is :one(found)
    and found.layout == full
    and found.scale.rule is :plain
    and (found.scale.constant / constant - 1.0).abs() <= 1e-6
}

test "a constant that isn't a power of two is read from the first output's DC" {
  expect identified<F32>(scaled(halfcomplex, 0.3), 15, 16) is :one(found)
    and found.layout == halfcomplex
    and found.scale.rule is :plain
    and (found.scale.constant - 0.3).abs() < 0.3e-6

  rule = each(Rule.all)
  first = output_of<F64>(full, 16, plain.gain(Scale { constant: 3.0, rule }, 16))
  second = output_of<F64>(full, 15, plain.gain(Scale { constant: 3.001, rule }, 15))
  expect identify_convention(first, 16, second, 15)
    == :one(Convention { layout: full, scale: Scale { constant: 3.0, rule } })
}

test "another constant is found if DC's doesn't fit the second output" {
  (first, second) = (output_of<F64>(full, 15, 3.0), output_of<F64>(full, 16, 3.0045))
  expect identify_convention(first, 15, second, 16) is :one(found)
    and found.scale.rule is :plain
    and 3.0014 < found.scale.constant < 3.0031
}

test "outputs that each fit are unknown, if no one convention gives both" {
  first = output_of<F32>(halfcomplex, 15, 1.0)
  expect identify_convention(first, 15, output_of<F32>(halfcomplex, 16, 3.0), 16) == :unknown

  other = Layout { ..halfcomplex, sign: :positive }
  expect identify_convention(first, 15, output_of<F32>(other, 16, 1.0), 16) == :unknown
}

test "lengths that are close or equal can't tell the rules apart" {
  all = conventions_in(identified<F64>(unscaled(full), 1000, each(1000, 1001)))
  expect all.map(found => (found.layout, found.scale.rule)) == Rule.all.map(rule => (full, rule))
  expect all[0].scale.constant == 1.0
}

fn over_n_minus_1(length: Int) -> List<F64> { output_of<F64>(full, length, 1.0 / F64(length - 1)) }

test "a routine that divides by n - 1 passes for over n at close lengths, but not at far ones" {
  expect identify_convention(over_n_minus_1(15), 15, over_n_minus_1(256), 256) == :unknown
  expect identify_convention(over_n_minus_1(31), 31, over_n_minus_1(32), 32) is :one(found)
    and found.layout == full
    and found.scale.rule is :over_n
    and 1.03 < found.scale.constant < 1.035
}

test "each layout and rule is listed once" {
  // At length 1 every compact or tucked layout is just DC.
  all = conventions_in(identify_convention([7.0], 1, [7.0], 1))
  expect all.size == 12 * 3
  expect all.all(found => all.count(other => other == found) == 1 and found.scale.constant == 1.0)
}

test "of the powers of two that fit, the nearest to 1 is given" {
  // At this tolerance a constant fits from two thirds of the routine's, up to twice it.
  (constant, nearest) =
    each((1.1, 1.0), (0.7, 1.0), (1.6, 2.0), (5.0, 4.0), (0.3, 0.5), (0.15, 0.25))
  all = conventions_in(identified<F64>(scaled(full, constant), 15, 16, 0.5))
  expect all.has(scaled(full, nearest))
}

test "every power of two is found" {
  constant = 1.0.ldexp(each(-1074..=1020))
  output = [7.0 * constant]
  all = conventions_in(identify_convention(output, 1, output, 1))
  expect all.size == 36 and all.all(found => found.scale.constant == constant)
}

test "a constant may be so small that the search meets gains of zero" {
  routine = Convention { layout: full, scale: Scale { constant: 1.0.ldexp(-1071), rule: :over_n } }
  (first, second) = (output_of<F64>(full, 4, 1e-323), output_of<F64>(full, 8, 5e-324))
  expect conventions_in(identify_convention(first, 4, second, 8, 0.1)).has(routine)
}

// Whether each float is within the tolerance of the plain version's, give or take its rounding.
fn fits(output: [F64], routine: Convention, length: Int, tolerance: F64) -> Bool {
  gain = plain.gain(routine.scale, length)
  for slot, exact in output_of<F64>(routine.layout, length, 1.0) {
    if not ((output[slot] / gain - exact).abs() <= 7.0 * tolerance + 1e-13) { return false }
  }

  true
}

test "a routine within the tolerance is never missed, and all that's listed fits" (
  layout: Layout,
  rule: Rule,
  seed: Int,
) {
  var rng = random.new(seed)
  tolerance = 2.0.powi(-rng.between(1, 30))
  scale = Scale { constant: 1.5.powi(rng.between(-1000, 1000)), rule }
  lengths = [rng.between(1, 40), rng.between(1, 40)]
  outputs = lengths.map(length => output_of<F64>(layout, length, 1.0).map(x => {
    plain.gain(scale, length) * (x + 0.999 * 7.0 * tolerance * F64(rng.between(-1, 1)))
  }))

  identity = identify_convention(outputs[0], lengths[0], outputs[1], lengths[1], tolerance)
  all = conventions_in(identity)
  expect (identity is :one(_)) == (all.size == 1)
  expect all.count(found => found.layout == layout and found.scale.rule == rule) == 1
  for found in all {
    for i in 0..2 { expect fits(outputs[i], found, lengths[i], tolerance) }
  }
}

test "a silent or negated output is unknown at 0.5, and a larger tolerance is refused" {
  (first_gain, second_gain) = each((0.0, 0.0), (-1.0, -1.0), (1.0, 0.0), (-1.0, 1.0))
  (first, second) = (output_of<F64>(full, 12, first_gain), output_of<F64>(full, 13, second_gain))
  expect identify_convention(first, 12, second, 13, 0.5) == :unknown
  for tolerance in [0.51, -0.1, F64.nan()] {
    expect identify_convention(first, 12, second, 13, tolerance) fails :bad_tolerance
  }
}

test "a wrong size or a float that isn't finite is unknown" {
  good = output_of<F64>(full, 12, 1.0)
  expect identify_convention(good, 12, good, 1 << 47) == :unknown
  expect identify_convention(List<F64>(), 12, good, 12) == :unknown

  var bad = copy good
  bad[each(0..24)] = each(F64.nan(), F64.infinity())
  expect identify_convention(bad, 12, good, 12) == :unknown
  expect identify_convention(good, 12, bad, 12) == :unknown
}

fn expect_exact_convention<T: Float + Ordered>() {
  short: List<T> = [7, 0, 3, 0]
  long: List<T> = [7, 0, 5, -2, 3, 0, 5, 2]
  expect identify_convention(long, 4, short, 2, 0.0) == :one(scaled(full, 1.0))
  expect identify_convention(long.map(x => x / 4), 4, short.map(x => x / 2), 2, 0.0)
    == :one(over_n(full))
}

test "exact outputs give their convention at a relative tolerance of 0" {
  expect_exact_convention<F32>()
  expect_exact_convention<F64>()
}

fn expect_exact_is_known<T: Float + Ordered>(layout: Layout, lengths: [Int; 2]) {
  outputs = lengths.map(length => samples.exact_output<T>(layout, length))
  for tolerance in samples.relative_tolerances {
    identity = identify_convention(outputs[0], lengths[0], outputs[1], lengths[1], tolerance)
    expect conventions_in(identity).has(scaled(layout, 1.0))
  }
}

test "exact outputs are never unknown, in any layout and at any tolerance" {
  (layout, lengths) = (each(Layout.all()), [each(1, 2, 4), each(1, 2, 4)])
  expect_exact_is_known<F32>(layout, lengths)
  expect_exact_is_known<F64>(layout, lengths)
}
