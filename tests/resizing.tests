import random
import spectrum { Layout, Sizes, check_mirrored, resize, resize_into }
import ./plain
import ./samples { bits, full, half, over_n, spectrum_of_wave, tucked }

fn sample<T: Float + Ordered>(layout: Layout, length: Int) -> List<T> {
  if layout.is_half() {
    plain.store(samples.mirrored<T>(length), layout)
  } else {
    samples.distinct<T>(layout, length)
  }
}

fn agrees_with_plain<T: Float + Ordered>(layout: Layout, length: Int) {
  input = sample<T>(layout, length)
  for new_length in samples.lengths {
    var output = samples.unwritten<T>(layout, new_length)
    resize_into(input, layout, length, edit output, new_length)
    expect bits(output) == bits(plain.resize(input, layout, length, new_length))
  }
}

fn with_nyquist<T: Float + Ordered>(layout: Layout, length: Int, nyquist: T) -> List<T> {
  var whole = samples.mirrored<T>(length)
  whole.reals[length / 2] = nyquist
  plain.store(whole, layout)
}

test "Nyquist is shared when padding, and added up when trimming" {
  expect resize([1.0, 0.0, 6.0, 2.0], full, 2, 4) == [1.0, 0.0, 3.0, 1.0, 0.0, 0.0, 3.0, 1.0]
  expect resize([1.0, 0.0, 2.0, 3.0, 4.0, 5.0], full, 3, 2) == [1.0, 0.0, 6.0, 8.0]
  expect resize([1.0, 6.0], tucked, 2, 4) == [1.0, 0.0, 3.0, 0.0]
  expect resize([1.0, 9.0, 3.0, 5.0], tucked, 4, 2) == [1.0, 6.0]
}

test "every layout resizes as in the plain version" {
  (layout, length) = (each(Layout.all()), each(samples.lengths))
  agrees_with_plain<F32>(layout, length)
  agrees_with_plain<F64>(layout, length)
}

fn awkward_floats_agree_with_plain<T: Float + Ordered>(layout: Layout, length: Int) {
  var rng = random.new(length)
  for new_length in samples.lengths {
    input = samples.awkward<T>(edit rng, layout.size(length))
    expected = bits(plain.resize(input, layout, length, new_length))
    var output = samples.unwritten<T>(layout, new_length)
    resize_into(input, layout, length, edit output, new_length, T.infinity())
    expect bits(output) == expected
    expect bits(resize(input, layout, length, new_length, T.infinity())) == expected
  }
}

test "zeros, infinities and subnormals resize as in the plain version" {
  (layout, length) = (each(Layout.all()), each(samples.lengths))
  awkward_floats_agree_with_plain<F32>(layout, length)
  awkward_floats_agree_with_plain<F64>(layout, length)
}

test "resizing gives the spectrum of the same wave, sampled at another rate" {
  (layout, length, new_length) = (each(Layout.all()), each(6..=9), each(6..=9))
  input = spectrum_of_wave(over_n(layout), length)
  expected = spectrum_of_wave(over_n(layout), new_length)
  for slot, value in resize(input, layout, length, new_length, 1e-12) {
    expect (value - expected[slot]).abs() < 1e-12
  }
}

test "a real signal's spectrum stays mirrored" {
  (layout, length) = (each(Layout.all()), each(1..=8))
  input = plain.store(samples.mirrored<F64>(length), layout)
  for new_length in 1..=8 {
    expect check_mirrored(resize(input, layout, length, new_length), layout, new_length) succeeds
  }
}

test "padding and then trimming restores the original" {
  (layout, length) = (each(Layout.all()), each(samples.lengths))
  input = sample<F64>(layout, length)
  for padded_length in [length, length + 1, length + 2, 2 * length + 40] {
    padded = resize(input, layout, length, padded_length)
    expect bits(resize(padded, layout, padded_length, length)) == bits(input)
  }
}

test "any floats come back from padding a whole spectrum" (
  layout: Layout,
  size: u8,
  extra: u8,
  floats: List<F64>,
) {
  if layout.is_half() or floats.is_empty() { return }
  length = Int(size) + 1
  input = List.filled_by(layout.size(length), i => floats[i % floats.size])
  padded = resize(input, layout, length, length + extra)
  expect bits(resize(padded, layout, length + extra, length)) == bits(input)
}

test "an extreme Nyquist value comes back" {
  layout = each(Layout.all())
  nyquist = each(-0.0, 1e-323, F64.smallest_normal(), F64.max_value(), -F64.infinity(), F64.nan())
  restored = resize(resize(with_nyquist(layout, 4, nyquist), layout, 4, 7), layout, 7, 4)
  expect plain.load(restored, layout, 4).reals[2].bits() == nyquist.bits()
}

test "a Nyquist value whose half underflows comes back, or is refused" {
  layout = each(Layout.all())
  nyquist = F32.from_bits(each(1, 3, 0x007f_ffff, 0x0080_0001, 0x80ff_ffff))
  input = with_nyquist(layout, 4, nyquist)
  if layout.is_half() {
    expect resize(input, layout, 4, 6) fails :nyquist_too_small
    var output = samples.unwritten<F32>(layout, 6)
    expect resize_into(input, layout, 4, edit output, 6) fails :nyquist_too_small
    smallest = F32.from_bits(1)
    restored = resize(resize(input, layout, 4, 6, smallest), layout, 6, 4)
    expect (plain.load(restored, layout, 4).reals[2] - nyquist).abs() == smallest
  } else {
    expect resize(resize(input, layout, 4, 6), layout, 6, 4) == input
  }
}

test "a whole spectrum that's padded with such a value is only mirrored within the smallest float" {
  (layout, smallest) = (each(samples.whole_layouts()), samples.smallest<F32>())
  padded = resize(with_nyquist(layout, 4, each(1, 3, -5) * smallest), layout, 4, 6)
  expect check_mirrored(padded, layout, 6) fails :not_mirrored(2)
  expect check_mirrored(padded, layout, 6, smallest) succeeds
}

test "an imaginary part at Nyquist isn't dropped unless it's within the tolerance" {
  input = [1.0, 0.0, 6.0, 0.25]
  var output = [7.0; 6]
  expect resize_into(input, half, 2, edit output, 4, 0.2) fails :not_mirrored(1)
  expect output == [7.0; 6]
  expect resize(input, half, 2, 4, 0.2) fails :not_mirrored(1)
  expect resize([1.0, 0.0, 6.0, F64.nan()], half, 2, 4, F64.infinity()) fails :not_mirrored(1)
  expect resize(input, half, 2, 4, 0.25) == [1.0, 0.0, 3.0, 0.0, 0.0, 0.0]
}

test "wrong sizes are refused" {
  var output = [0.0; 3]
  expect resize_into([1.0, 2.0], tucked, 2, edit output, 4) fails :wrong_output_size(Sizes {
    expected: 4,
    actual: 3,
  })

  expect resize([1.0], tucked, 2, 1 << 47) fails :wrong_input_size(_)
}
