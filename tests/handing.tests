import random
import spectrum { Convention, Layout, Rule, Scale, Sizes, hand_over, hand_over_into }
import ./outcomes { outcome }
import ./plain
import ./samples { bits, full, half, over_n, scaled, spectrum_of_wave, tucked, unscaled }

const doubled = scaled(tucked, 2.0)

test "a spectrum changes its layout and its scale" {
  to = over_n(full)
  expect hand_over([20.0, -4.0, -4.0, 4.0], doubled, 4, to, 4)
    == [2.5, 0.0, -0.5, 0.5, -0.5, 0.0, -0.5, -0.5]
}

test "a spectrum is padded, and handed back" {
  there = hand_over([20.0, -4.0, -4.0, 4.0], doubled, 4, unscaled(half), 8)
  expect there == [20.0, 0.0, -4.0, 4.0, -2.0, 0.0, 0.0, 0.0, 0.0, 0.0]
  expect hand_over(there, unscaled(half), 8, doubled, 4) == [20.0, -4.0, -4.0, 4.0]
}

test "a spectrum is trimmed, and changes its sign" {
  input: List<F32> = [9, 0, 1, 2, 3, 4, 5, 6, 7, 8]
  from = Convention { layout: half, scale: Scale { rule: :over_sqrt_n } }
  to = unscaled(Layout { bins: :half_compact, sign: :positive })
  expect hand_over(input, from, 9, to, 6) == [18, 2, -4, 6, -8, 20]
}

fn expect_half_is_trimmed<T: Float + Ordered>(new_length: Int, expected: [T]) {
  input: List<T> = [1, 0.5, 2, 3, 4, 0.25]
  routine = over_n(half)
  expect spectrum.resize(input, half, 4, new_length) == expected
  expect hand_over(input, routine, 4, routine, new_length) == expected
}

test ":half keeps DC's imaginary part, and keeps Nyquist's only at the same length" {
  (new_length, expected): (Int, List<F32>) =
    each((4, [1, 0.5, 2, 3, 4, 0.25]), (3, [1, 0.5, 2, 3]), (2, [1, 0.5, 4, 0]))
  expect_half_is_trimmed<F32>(new_length, expected)
  expect_half_is_trimmed<F64>(new_length, expected.map(x => F64(x)))
}

fn expect_complex_is_padded<T: Float + Ordered>() {
  to = over_n(Layout { bins: :centered, parts: :split, sign: :positive })
  expect hand_over<T>([1, 2, 3, 4, 5, 6, 7, 8], over_n(full), 4, to, 5)
    == [2.5, 3, 1, 7, 2.5, 3, 4, 2, 8, 3]
}

test "a complex signal's spectrum is padded, and changes its sign" {
  expect_complex_is_padded<F32>()
  expect_complex_is_padded<F64>()
}

test "trimming comes before the factor, so it can overflow" {
  (huge, routine) = (1.0.ldexp(127), unscaled(half))
  expect hand_over<F32>([0, 0, F32(huge), 0, 0, 0], routine, 4, routine, 2)
    == [0, 0, F32.infinity(), 0]
  expect hand_over<F64>([0, 0, huge, 0, 0, 0], routine, 4, routine, 2) == [0, 0, huge, 0]
}

test "a fold checks the bins that trimming drops, in the input's units" {
  input = [10.0, 0.0, -2.0, 2.0, -2.0, 0.0, -2.0, -1.5]
  to = scaled(half, 0.5)
  var output = [7.0; 2]
  expect hand_over(input, unscaled(full), 4, to, 1, 0.25) fails :not_mirrored(1)
  expect hand_over_into(input, unscaled(full), 4, edit output, to, 1, 0.25) fails :not_mirrored(1)
  expect output == [7.0; 2]
  hand_over_into(input, unscaled(full), 4, edit output, to, 1, 0.5)
  expect output == [1.25, 0.0]
}

test "a bad scale is refused, and leaves the buffer as it was" {
  constant = each(0.0, -1.0, F64.infinity(), F64.nan())
  (good, bad) = (unscaled(tucked), scaled(tucked, constant))
  (from, to) = each((bad, good), (good, bad), (bad, bad))
  var output = [7.0; 2]
  expect hand_over([1.0, 2.0], from, 2, to, 2) fails :bad_scale
  expect hand_over_into([1.0, 2.0], from, 2, edit output, to, 2) fails :bad_scale
  expect output == [7.0; 2]
}

test "a factor can be too large for F32 and not for F64" {
  from = scaled(tucked, 1e-30)
  to = scaled(tucked, 1e30)
  expect hand_over([F32(1)], from, 1, to, 1) fails :bad_scale
  expect hand_over([1.0], from, 1, to, 1) == [1e30 / 1e-30]
}

test "wrong sizes and a bad tolerance are refused, before anything is allocated" {
  var output = [7.0; 3]
  expect hand_over_into([1.0, 2.0], doubled, 2, edit output, doubled, 4) fails :wrong_output_size(
    Sizes { expected: 4, actual: 3 }
  )
  expect hand_over_into([1.0], doubled, 2, edit output, doubled, 3) fails :wrong_input_size(Sizes {
    expected: 2,
    actual: 1,
  })

  expect hand_over_into([1.0], doubled, 1, edit output, doubled, 3, -1.0) fails :bad_tolerance
  expect output == [7.0; 3]
  expect hand_over([1.0], doubled, 2, doubled, 1 << 47) fails :wrong_input_size(_)
  expect hand_over([1.0], doubled, 1, doubled, 1 << 47, F64.nan()) fails :bad_tolerance
  expect hand_over([1.0, 2.0], unscaled(full), 1, doubled, 1 << 47) fails :not_mirrored(0)
}

fn agrees_with_plain<T: Float + Ordered>(layout: Layout, length: Int, new_length: Int) {
  var rng = random.new(100 * length + new_length)
  from = over_n(layout)
  input = samples.distinct<T>(layout, length)
  for target in Layout.all() {
    to = Convention { layout: target, scale: Scale { constant: 0.3, rule: Rule.all[rng.below(3)] } }
    expected = bits(plain.hand_over(input, from, length, to, new_length))
    var output = samples.unwritten<T>(target, new_length)
    hand_over_into(input, from, length, edit output, to, new_length, T.infinity())
    expect bits(output) == expected
    expect bits(hand_over(input, from, length, to, new_length, T.infinity())) == expected
  }
}

test "every pair of layouts agrees with the plain version, at short lengths" {
  agrees_with_plain<F64>(each(Layout.all()), each(1..=7), each(1..=7))
}

test "every pair of layouts agrees with the plain version, at lengths that fill rows" {
  (length, new_length) = each((36, 77), (37, 76), (76, 37), (77, 36), (77, 77), (2, 76))
  agrees_with_plain<F32>(each(Layout.all()), length, new_length)
}

// The input is a real signal's spectrum of awkward floats, with up to two of them spoiled.
fn agrees_with_steps<T: Float + Ordered>(from: Convention, to: Convention, edit rng: random.Rng) {
  (length, new_length) = (rng.between(1, 8), rng.between(1, 8))
  var input = samples.awkward_mirrored<T>(edit rng, from.layout, length)
  spoiled_count = rng.below(3)
  samples.spoil(edit rng, edit input, spoiled_count)
  tolerance = samples.random_tolerance<T>(edit rng)
  expected = outcome(() => {
    converted = spectrum.convert(input, from.layout, to.layout, length, tolerance)
    resized = spectrum.resize(converted, to.layout, length, new_length, tolerance)
    factor = spectrum.hand_over_factor<T>(from.scale, length, to.scale, new_length)
    resized.map(x => x * factor)
  })

  expect outcome(() => hand_over(input, from, length, to, new_length, tolerance)) == expected

  var output = List.filled(to.layout.size(new_length), T(7))
  filled = outcome(() => {
    hand_over_into(input, from, length, edit output, to, new_length, tolerance)
    copy output
  })

  expect filled == expected
  if filled is :refused(_) { expect output.all(x => x == 7) }
}

test "a hand-over gives the separate steps' bits, or their reason for refusing" {
  seed = each(0..36)
  var rng = random.new(seed)
  from = unscaled(Layout.all()[seed])
  for layout in Layout.all() {
    for constant in [1.0, 0.3, 3.0, 1e-40, 0.0] {
      to = Convention { layout, scale: Scale { constant, rule: Rule.all[rng.below(3)] } }
      agrees_with_steps<F32>(from, to, edit rng)
      agrees_with_steps<F64>(from, to, edit rng)
    }
  }
}

test "a hand-over gives what the other routine would make of the same wave" {
  from = Convention {
    layout: each(full, tucked),
    scale: Scale { constant: 2.0, rule: each(Rule.all) },
  }

  to = Convention {
    layout: Layout { bins: each(:centered, :half), parts: :split, sign: :positive },
    scale: Scale { constant: 0.3, rule: each(Rule.all) },
  }

  (length, new_length) = (each(6..=9), each(6..=9))
  expected = spectrum_of_wave(to, new_length)
  for slot, value in hand_over(
    spectrum_of_wave(from, length),
    from,
    length,
    to,
    new_length,
    1e-12,
  ) {
    expect (value - expected[slot]).abs() < 1e-12
  }
}
