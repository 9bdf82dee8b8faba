import random
import spectrum { Layout, Sizes, convert, convert_into }
import ./plain
import ./samples { bits, full, half, tucked }

// Whether `to` has a slot for each number that `from` stores, whatever the length.
fn only_rearranges(from: Layout, to: Layout) -> Bool { from.size(8) <= to.size(8) }

fn agrees_with_plain<T: Float + Ordered>(from: Layout, length: Int) {
  mirrored = plain.store(samples.mirrored<T>(length), from)
  distinct = samples.distinct<T>(from, length)
  for to in Layout.all() {
    input = if only_rearranges(from, to) { distinct } else { mirrored }
    var output = samples.unwritten<T>(to, length)
    convert_into(input, from, edit output, to, length)
    expect bits(output) == bits(plain.convert(input, from, to, length))
  }
}

test "a few spectra convert as worked out by hand" {
  // This is the spectrum of the signal 1, 2, 3, 4.
  packed = [10.0, -2.0, -2.0, 2.0]
  expect convert(packed, tucked, full, 4) == [10.0, 0.0, -2.0, 2.0, -2.0, 0.0, -2.0, -2.0]
  expect convert(packed, tucked, half, 4) == [10.0, 0.0, -2.0, 2.0, -2.0, 0.0]
  expect convert(packed, tucked, Layout { bins: :half_tucked, sign: :positive }, 4)
    == [10.0, -2.0, -2.0, -2.0]
  expect convert([6.0, 0.0, 1.0, 2.0], half, Layout { bins: :centered, parts: :split }, 3)
    == [1.0, 6.0, 1.0, -2.0, 0.0, 2.0]
}

test "changing the sign is right for a complex signal too" {
  // The signal is 0, i, 0, 0. Bin k is i times (-i)^k with a negative exponent, and i times i^k
  // with a positive one.
  negative = [0.0, 1.0, 1.0, 0.0, 0.0, -1.0, -1.0, 0.0]
  positive = [0.0, 1.0, -1.0, 0.0, 0.0, -1.0, 1.0, 0.0]
  expect convert(negative, full, Layout { bins: :full, sign: :positive }, 4) == positive
}

fn expect_one_side_is_kept<T: Float + Ordered>() {
  uneven: List<T> = [1, 0, 2, 3, 2.25, -3.25]
  expect convert(uneven, full, tucked, 3, 0.25) == [1, 3, 2]
  expect convert(uneven, full, Layout { ..tucked, sign: :positive }, 3, 0.25) == [1, -3.25, 2.25]
}

test "a fold keeps one side, and the wanted sign decides which" {
  expect_one_side_is_kept<F32>()
  expect_one_side_is_kept<F64>()
}

test "every pair of layouts agrees with the plain version, in F32" {
  agrees_with_plain<F32>(each(Layout.all()), each(samples.lengths))
}

test "every pair of layouts agrees with the plain version, in F64" {
  agrees_with_plain<F64>(each(Layout.all()), each(samples.lengths))
}

fn awkward_floats_agree_with_plain<T: Float + Ordered>(from: Layout, length: Int) {
  var rng = random.new(length)
  mirrored = samples.awkward_mirrored<T>(edit rng, from, length)
  lopsided = samples.awkward<T>(edit rng, from.size(length))
  for to in Layout.all() {
    input = if only_rearranges(from, to) { lopsided } else { mirrored }
    expected = bits(plain.convert(input, from, to, length))
    var output = samples.unwritten<T>(to, length)
    convert_into(input, from, edit output, to, length)
    expect bits(output) == expected
    expect bits(convert(input, from, to, length)) == expected
  }
}

test "zeros, infinities and subnormals convert as in the plain version" {
  (from, length) = (each(Layout.all()), each(1, 2, 3, 6, 7, 76, 77))
  awkward_floats_agree_with_plain<F32>(from, length)
  awkward_floats_agree_with_plain<F64>(from, length)
}

test "pairs that are taken apart in several blocks agree with the plain version" {
  from = Layout { bins: each(:full, :half) }
  to = Layout {
    bins: :centered,
    parts: each(:split, :split_reversed),
    sign: each(:negative, :positive),
  }

  length = each(2050, 2052, 2091, 4101)
  input = samples.distinct<F32>(from, length)
  expected = bits(plain.convert(input, from, to, length))
  expect bits(convert(input, from, to, length)) == expected

  // Only this call uses the blocks.
  var output = samples.unwritten<F32>(to, length)
  convert_into(input, from, edit output, to, length)
  expect bits(output) == expected
}

test "any floats convert as in the plain version" (
  from: Layout,
  to: Layout,
  size: u8,
  floats: List<F64>,
) {
  length = Int(size) + 1
  finite = floats.filter(x => x.is_finite()) + [1.0]
  input = List.filled_by(from.size(length), i => finite[i % finite.size])
  expect bits(convert(input, from, to, length, F64.infinity()))
    == bits(plain.convert(input, from, to, length))
}

test "rearranging and going back restores every bit" {
  from = each(Layout.all())
  length = each(1, 2, 7, 36, 37)
  awkward = [-0.0, 0.0, F64.nan(), F64.infinity(), -F64.max_value(), 5e-324, 0.1]
  input = List.filled_by(from.size(length), i => awkward[i % awkward.size])
  for to in Layout.all().filter(to => only_rearranges(from, to) and only_rearranges(to, from)) {
    expect bits(convert(convert(input, from, to, length), to, from, length)) == bits(input)
  }
}

test "unfolding and folding again restores every bit, with no tolerance" {
  from = each(samples.half_layouts())
  length = each(1, 2, 7, 36, 37)
  awkward = [-0.0, 0.0, F64.infinity(), -F64.max_value(), 5e-324, 0.1, -7.0]
  var input = List.filled_by(from.size(length), i => awkward[i % awkward.size])
  for slot, label in plain.labels(from, length) {
    if label.part is :imaginary and (2 * label.bin) % length == 0 { input[slot] = -0.0 }
  }

  for to in Layout.all().filter(to => only_rearranges(from, to)) {
    expect bits(convert(convert(input, from, to, length), to, from, length)) == bits(input)
  }
}

// This doesn't ask what "mirrored" means, but only what the caller would lose.
test "a fold goes ahead exactly when no float would change by more than the tolerance" {
  from = each(Layout.all().filter(layout => layout.sign is :negative))
  to = each(samples.half_layouts().filter(layout => layout.parts is :interleaved))
  length = each(1, 2, 5, 6)
  for slot in 0..from.size(length) {
    var input = plain.store(samples.mirrored<F64>(length), from)
    input[slot] += 0.5
    expect convert(input, from, to, length, 0.5) succeeds

    // :half has slots for DC's and Nyquist's imaginary parts, but a fold still needs them to be
    // zero.
    strictest = if to.bins is :half and from.bins is not :half { tucked } else { to }
    is_lossless =
      plain.convert(plain.convert(input, from, strictest, length), strictest, from, length) == input
    var output = List.filled(to.size(length), 7.0)
    if is_lossless {
      expect convert_into(input, from, edit output, to, length, 0.4) succeeds
      expect convert(input, from, to, length, 0.4) succeeds
    } else {
      expect convert_into(input, from, edit output, to, length, 0.4) fails :not_mirrored(_)
      expect output.all(x => x == 7.0)
      expect convert(input, from, to, length, 0.4) fails :not_mirrored(_)
    }
  }
}

test "going from a whole layout to :half is a fold, even where their sizes are equal" {
  expect convert([1.0, 2.0], full, half, 1) fails :not_mirrored(0)
  expect convert([1.0, 0.0, 3.0, 4.0], full, half, 2) fails :not_mirrored(1)
}

test "a zero that unfolding adds is positive" {
  to = Layout { bins: :half, sign: each(:negative, :positive) }
  expect bits(convert([1.0, 2.0], tucked, to, 2)) == bits([1.0, 0.0, 2.0, 0.0])
}

test "wrong sizes are refused" {
  var output = [0.0; 3]
  expect convert_into([1.0, 2.0], tucked, edit output, full, 2) fails :wrong_output_size(Sizes {
    expected: 4,
    actual: 3,
  })

  expect convert([1.0], tucked, full, 1 << 47) fails :wrong_input_size(_)
}
