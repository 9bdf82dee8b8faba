import spectrum { Layout, Sizes, check_mirrored }
import ./plain
import ./refusals { refused_bins }
import ./samples { full }

test "a real signal's spectrum is mirrored in every layout" {
  whole = samples.mirrored<F32>(each(samples.lengths))
  for layout in Layout.all() {
    expect check_mirrored(plain.store(whole, layout), layout, whole.reals.size) succeeds
  }
}

test "any one float that's off by more than the tolerance is found" {
  length = each(samples.lengths)
  layout = each(Layout.all())
  var values = plain.store(samples.mirrored<F64>(length), layout)
  for slot, label in plain.labels(layout, length) {
    frequency = min(label.bin, length - label.bin)
    is_end = frequency == 0 or 2 * frequency == length
    matters = if is_end { label.part is :imaginary } else { not layout.is_half() }
    for error in [0.25, -0.25] {
      values[slot] += error
      expect check_mirrored(values, layout, length, 0.25) succeeds
      if matters {
        expect check_mirrored(values, layout, length, 0.2499) fails :not_mirrored(bin)
          and bin == frequency
      } else {
        expect check_mirrored(values, layout, length) succeeds
      }

      values[slot] -= error
    }
  }
}

// Spoils each float of a silent spectrum in turn, where an error isn't rounded.
fn refuses_just_past_the_tolerance<T: Float + Ordered>(from: Layout, length: Int) {
  to = Layout { bins: :half_tucked }
  var values = List.filled(from.size(length), T(0))
  for slot, label in plain.labels(from, length) {
    frequency = min(label.bin, length - label.bin)
    is_end = frequency == 0 or 2 * frequency == length
    matters = if is_end { label.part is :imaginary } else { not from.is_half() }
    expected: Size? = if matters { frequency } else { none }

    // Each error is the next float after its tolerance, or is a NaN.
    for (tolerance, error) in [
      (T(0), samples.smallest<T>()),
      (T(1), -1 - T.epsilon()),
      (T.max_value(), T.infinity()),
      (T.infinity(), T.nan()),
    ] {
      values[slot] = tolerance
      expect refused_bins(values, from, to, length, tolerance) == [none; 3]
      values[slot] = error
      expect refused_bins(values, from, to, length, tolerance) == [expected; 3]
    }

    values[slot] = 0
  }
}

test "every call refuses a float that's just past the tolerance, or a NaN, in any slot" {
  (from, length) = (each(Layout.all()), each(1, 2, 3, 6, 7, 38, 39))
  refuses_just_past_the_tolerance<F32>(from, length)
  refuses_just_past_the_tolerance<F64>(from, length)
}

test "a NaN mirrors nothing, but an infinity mirrors itself" {
  length = each(7, 77)
  layout = each(samples.whole_layouts())
  var whole = samples.mirrored<F64>(length)
  whole.imaginaries[2] = F64.infinity()
  expect check_mirrored(plain.store(whole, layout), layout, length, 1e300) fails :not_mirrored(2)

  whole.imaginaries[length - 2] = -F64.infinity()
  expect check_mirrored(plain.store(whole, layout), layout, length) succeeds

  whole.reals[each(2, length - 2)] = F64.nan()
  expect check_mirrored(
    plain.store(whole, layout),
    layout,
    length,
    F64.infinity(),
  ) fails :not_mirrored(2)
}

test "a difference is rounded before it's compared with the tolerance" {
  expect check_mirrored([0.0, 0.0, 1.0, 0.0, -F64.epsilon() / 2.0, 0.0], full, 3, 1.0) succeeds
  expect check_mirrored(
    [0.0, 0.0, 1.0, 0.0, -F64.epsilon(), 0.0],
    full,
    3,
    1.0,
  ) fails :not_mirrored(1)
}

test "the lowest bin at fault is the one reported" {
  var whole = samples.mirrored<F64>(76)
  for bin in [38, 30, 76 - 9] { whole.imaginaries[bin] += 1.0 }
  expect check_mirrored(plain.store(whole, full), full, 76) fails :not_mirrored(9)
}

test "a wrong size or tolerance is refused" {
  expect check_mirrored([1.0, 0.0], full, 2) fails :wrong_input_size(Sizes {
    expected: 4,
    actual: 2,
  })

  expect check_mirrored([1.0, 0.0], full, 1, each(-1e-9, F64.nan())) fails :bad_tolerance
}
