import random
import spectrum { Bins, Identity, Layout, Match, Sign, identify, test_signal }
import ./plain
import ./samples { full, output_of }

fn layouts_of(identity: Identity) -> List<Layout> {
  match identity {
    :one(found) => [found.layout]
    :several(all) => all.map(found => found.layout)
    :unknown => []
  }
}

fn expect_test_signals<T: Float + Ordered>() {
  expect test_signal<T>(1) == [7]
  expect test_signal<T>(2) == [5, 2]
  expect test_signal<T>(4) == [5, 2, 0, 0]
  expect test_signal<T>(5) == [4, 2, 1, 0, 0]
  expect test_signal<T>(10) == [4, 2, 0, 0, 1, 0, 0, 0, 0, 0]
}

test "the test signal is three impulses, which add up where they coincide" {
  expect_test_signals<F32>()
  expect_test_signals<F64>()
}

test "a layout is only confused with those that store every real signal the same way" {
  length = each(1..=40)
  transformed = plain.transform(test_signal<F64>(length))
  stored = Layout.all().map(layout => (layout, plain.store(samples.mirrored<F64>(length), layout)))
  for (layout, values) in stored {
    twins = stored.filter(other => other.1 == values).map(other => other.0)
    identity = identify(plain.store(transformed, layout), length)
    expect layouts_of(identity) == twins
    expect (identity is :one(_)) == (twins.size == 1)
  }
}

test "an odd and an even length together leave one layout, from 5 up" {
  (layout, odd, even) = (each(Layout.all()), each(5, 7, 9, 15), each(6, 8, 10, 16))
  for_odd = layouts_of(identify(output_of<F64>(layout, odd), odd))
  for_even = layouts_of(identify(output_of<F64>(layout, even), even))
  expect for_even.filter(other => for_odd.has(other)) == [layout]
}

test "a routine in F32 is identified, with its gain" {
  layout = Layout { bins: :half_tucked, sign: :positive }
  gain = each(2.0, 1.0 / 64.0, 1e-20, 1e20)
  identity = identify(output_of<F32>(layout, 64, gain), 64)
  expect identity is :one(found)
    and found.layout == layout
    and (found.gain / gain - 1.0).abs() < 1e-6
}

test "one wrong float makes the output unknown" {
  var output = output_of<F64>(full, 12)
  output[each(0..24)] += each(0.1, F64.nan(), F64.infinity())
  expect identify(output, 12) == :unknown
}

test "the tolerance is a fraction of the largest float" {
  var output = output_of<F64>(full, 12, 100.0)
  output[5] += 0.01 * output[0]
  expect identify(output, 12, 0.011) == :one(Match { layout: full, gain: 100.0 })

  // A lower gain makes up for some of that error, down to a tolerance of 0.00898.
  expect identify(output, 12, 0.009) is :one(found)
    and found.layout == full
    and 99.1 < found.gain < 99.2
  expect identify(output, 12, 0.0089) == :unknown
  expect identify(output, 12, each(-1.0, F64.nan())) fails :bad_tolerance
}

test "an error in DC is allowed as much as any other" {
  var output = output_of<F64>(full, 64)
  error = 0.0006 * output[0]
  output[0] += error
  output[10] -= error
  expect layouts_of(identify(output, 64)) == [full]
}

test "an error in DC doesn't make a routine pass for one with another layout" {
  // The exact output is about 7, 3.81, 2.49, 2.69 and 0.22, so each float may be 0.14 off.
  output = [6.9, 3.81, 2.62, 2.57, 0.22]
  expect layouts_of(identify(output, 5, 0.02)) == [
    Layout { bins: :half_compact, sign: :positive },  // This is the routine's.
    Layout { bins: :half_compact, parts: :split, sign: :positive },
    Layout { bins: :half_tucked, parts: :split_reversed, sign: :positive },
  ]
}

test "a routine whose floats are all within the tolerance is never missed" (
  layout: Layout,
  size: u8,
  seed: Int,
) {
  var rng = random.new(seed)
  length = Int(size) + 1
  (tolerance, gain) = (2.0.powi(-rng.between(1, 30)), 1.5.powi(rng.between(-1000, 1000)))
  exact = output_of<F64>(layout, length)
  error = 0.999 * tolerance * (exact.max() else panic("a spectrum isn't empty"))
  output = exact.map(x => gain * (x + error * F64(rng.between(-1, 1))))
  expect layouts_of(identify(output, length, tolerance)).has(layout)
}

test "silence, a negative gain and a wrong size are unknown" {
  expect identify(List.filled(24, 0.0), 12) == :unknown
  expect identify(output_of<F64>(full, 12).map(x => -x), 12) == :unknown
  expect identify(output_of<F64>(full, 12), 1 << 47) == :unknown
  expect identify(List<F64>(), 1) == :unknown
}

test "a silent or negated output is unknown at the largest tolerance" {
  (layout, length) = (each(Layout.all()), each(1..=20))
  expect identify(List.filled(layout.size(length), 0.0), length, 0.5) == :unknown
  expect identify(output_of<F64>(layout, length).map(x => -x), length, 0.5) == :unknown
}

test "a relative tolerance above 0.5 is refused" {
  tolerance = each(0.5.nextafter(1.0), 0.51, 1.0, F64.infinity())
  gain = each(0.0, -1.0, 1.0)
  expect identify(output_of<F64>(full, 12, gain), 12, tolerance) fails :bad_tolerance
}

fn expect_exact_fits<T: Float + Ordered>() {
  exact: List<T> = [7, 0, 5, -2, 3, 0, 5, 2]
  expect identify(exact, 4, 0.0) == :one(Match { layout: full, gain: 1.0 })
  expect identify(exact.map(x => 2 * x), 4, 0.0) == :one(Match { layout: full, gain: 2.0 })
}

test "an exact output fits at a relative tolerance of 0" {
  expect_exact_fits<F32>()
  expect_exact_fits<F64>()
}

test "an exact output that six layouts share gives them all at a relative tolerance of 0" {
  six = [Bins.full, :centered_nyquist_last, :half].flat_map(bins => {
    Sign.all.map(sign => Layout { bins, sign })
  })

  expect layouts_of(identify<F32>([7, 0, 3, 0], 2, 0.0)) == six
  expect layouts_of(identify<F64>([7, 0, 3, 0], 2, 0.0)) == six
}

fn expect_no_error_is_allowed<T: Float + Ordered>() {
  nearly: List<T> = [7, 0, 5, -2, 3, T(1e-20), 5, 2]
  expect identify(nearly, 4, 0.0) == :unknown
  expect identify(nearly, 4, 1e-15) == :one(Match { layout: full, gain: 1.0 })
}

test "a relative tolerance of 0 allows no error" {
  expect_no_error_is_allowed<F32>()
  expect_no_error_is_allowed<F64>()
}

fn expect_exact_is_known<T: Float + Ordered>(layout: Layout, length: Int) {
  exact = samples.exact_output<T>(layout, length)
  for tolerance in samples.relative_tolerances {
    expect layouts_of(identify(exact, length, tolerance)).has(layout)
  }

  // With no error allowed, just the layouts that give the same numbers fit.
  twins = Layout.all()
    .filter(other => samples.exact_output<T>(other, length) == exact)
    .map(other => Match { layout: other, gain: 1.0 })
  expected: Identity = if twins is [only] { :one(only) } else { :several(twins) }
  expect identify(exact, length, 0.0) == expected
}

test "an exact output is never unknown, in any layout and at any tolerance" {
  (layout, length) = (each(Layout.all()), each(1, 2, 4))
  expect_exact_is_known<F32>(layout, length)
  expect_exact_is_known<F64>(layout, length)
}

test "the least error in any float of an exact output is too much at a relative tolerance of 0" {
  (layout, length) = (each(Layout.all()), each(1, 2, 4))
  exact = samples.exact_output<F64>(layout, length)
  for slot, value in exact {
    if length == 1 and value != 0.0 { continue }  // DC alone would only have another gain.
    for toward in [-10.0, 10.0] {
      var nearly = copy exact
      nearly[slot] = value.nextafter(toward)
      expect identify(nearly, length, 0.0) == :unknown
    }
  }
}

test "at any length, the package's own rounding is within a relative tolerance of 1e-15" {
  length = each(1..=256)
  expect layouts_of(identify(output_of<F64>(full, length), length, 1e-15)).has(full)
}
