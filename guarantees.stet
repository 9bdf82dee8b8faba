// The spec's guarantees, as claims on functions that make the real calls. Each rests on a lemma
// about the model alone, so it holds for the `_into` calls too. Nothing runs these functions.

part proofs/guarantees

import ./layouts { Layout, Length, Part, slot_is_used }
import ./model { can_halve, conjugate, is_conversion, is_fold, is_resizing, mirror, number }
import ./scales { Convention }
import ./spectrum

pub fn convert_and_back<T: Float + Ordered>(
  input: [T],
  from: Layout,
  to: Layout,
  length: Length,
  tolerance: T,
) -> List<T> {
  require input.size == from.size(length), tolerance >= 0

  // Rearranging is never refused, and converting back restores every bit.
  claim if not is_fold(from, to) and not is_fold(to, from) { succeeds and identical(result, input) }

  // So does folding a spectrum that was unfolded, which is allowed if it's a real signal's and has
  // no NaN.
  spec is_real = model.is_mirrored(input, from, length, tolerance)
    and every x in input { not x.is_nan() }
  claim if is_fold(to, from) and is_real { succeeds }
  claim if succeeds and not is_fold(from, to) { identical(result, input) }

  // A fold that goes ahead changes no float by more than the tolerance.
  claim if succeeds {
    result.size == input.size
      and every slot in 0..input.size { is_kept(input[slot], result[slot], tolerance) }
  }

  there = spectrum.convert(input, from, to, length, tolerance)
  proof unfolding_is_mirrored(input, from, there, to, length, tolerance)
  back = spectrum.convert(there, to, from, length, tolerance)
  proof converting_back_restores(input, from, there, to, back, length, tolerance)
  back
}

pub fn pad_and_trim<T: Float + Ordered>(
  input: [T],
  layout: Layout,
  length: Length,
  new_length: Length,
  tolerance: T,
) -> List<T> {
  require input.size == layout.size(length), new_length >= length, tolerance >= 0

  // Only the padding can be refused.
  claim succeeds == model.can_resize(input, layout, length, new_length, tolerance)

  // Every float comes back, including the highest frequency's.
  claim if succeeds {
    result.size == input.size and every slot in 0..input.size {
      is_restored(input[slot], result[slot], layout, length, slot, tolerance)
    }
  }

  // With no tolerance, a half layout's numbers all come back, or else the call is refused.
  claim if succeeds and layout.is_half() and tolerance == 0 {
    every slot in 0..input.size {
      result[slot] == input[slot] or identical(result[slot], input[slot])
    }
  }

  padded = spectrum.resize(input, layout, length, new_length, tolerance)
  trimmed = spectrum.resize(padded, layout, new_length, length, tolerance)
  proof trimming_restores(input, layout, length, padded, new_length, trimmed, tolerance)
  trimmed
}

// Takes the separate steps that a hand-over replaces, and returns both results. A refusal is none.
pub fn hand_over_both_ways<T: Float + Ordered>(
  input: [T],
  from: Convention,
  length: Length,
  to: Convention,
  new_length: Length,
  tolerance: T,
) -> (List<T>?, List<T>?) {
  // A hand-over gives the same bits as the steps, and is refused just when one of them is.
  claim identical(result.0, result.1)

  handed = spectrum.hand_over(input, from, length, to, new_length, tolerance) catch _ { none }
  converted = spectrum.convert(input, from.layout, to.layout, length, tolerance) catch _ {
    return (handed, none)
  }

  resized = spectrum.resize(converted, to.layout, length, new_length, tolerance) catch _ {
    return (handed, none)
  }

  factor = spectrum.hand_over_factor<T>(from.scale, length, to.scale, new_length) catch _ {
    return (handed, none)
  }

  multiplied = resized.map(x => x * factor)
  prove handed is some(values)
      and every slot in 0..values.size { identical(values[slot], multiplied[slot]) } by {
    if handed is some(got) {
      same_floats(
        input, from.layout, length, converted, to.layout, resized, new_length, factor, got,
      )
    }
  }

  (handed, multiplied)
}

// Hands over one frame by itself, and then the whole spectrogram. Returns what each gave for that
// frame. A refusal is none.
pub fn hand_over_frame_both_ways<T: Float + Ordered>(
  input: [T],
  index: Size,
  from: Convention,
  length: Length,
  to: Convention,
  new_length: Length,
  tolerance: T,
) -> (List<T>?, List<T>?) {
  require index < input.size / from.layout.size(length)

  // If the spectrogram is handed over, then so is the frame by itself, and with the same bits.
  claim result.1 is none or identical(result.0, result.1)

  frame = input.chunk(index, from.layout.size(length))
  alone = spectrum.hand_over(frame, from, length, to, new_length, tolerance) catch _ { none }
  all = spectrum.hand_over_frames(input, from, length, to, new_length, tolerance) catch _ {
    return (alone, none)
  }

  among_others = all.chunk(index, to.layout.size(new_length))
  spec given = model.frame(input, from.layout, length, index)
  spec handed = model.frame(all, to.layout, new_length, index)
  prove identical(frame, given) and identical(among_others, handed)
  prove alone is some(values) and identical(values[..], handed) by {
    if alone is some(got)
        and scales.factor<T>(from.scale, length, to.scale, new_length) is some(factor) {
      one_hand_over(given, from.layout, length, got, handed, to.layout, new_length, factor)
    }
  }

  (alone, copy among_others)
}

// Whether a float has the same bits as before, or is one of the exceptions at Nyquist.
spec fn is_restored<T: Float + Ordered>(
  before: T,
  after: T,
  layout: Layout,
  length: Length,
  slot: Int,
  tolerance: T,
) -> Bool {
  if identical(before, after) { return true }
  if length % 2 == 1 { return false }

  is_real = layout.slot(length, length / 2, :real) is some(real) and real == slot
  is_imaginary =
    layout.slot(length, length / 2, :imaginary) is some(imaginary) and imaginary == slot
  if layout.is_half() and is_imaginary {
    return identical(after, T(0)) and before.abs() <= tolerance
  }

  // All that's left is a value whose half underflows. A whole layout gets it back too, by a fact
  // about floats that's only tested.
  (is_real or is_imaginary)
    and before.is_finite()
    and not can_halve(before)
    and if layout.is_half() {
      model.is_within(after, before, tolerance)
    } else {
      identical(after, sum_of_shares(before))
    }
}

spec fn sum_of_shares<T: Float + Ordered>(x: T) -> T { x / 2 + (x - x / 2) }

// The prover doesn't know that the two differences have the same size.
spec fn is_kept<T: Float + Ordered>(before: T, after: T, tolerance: T) -> Bool {
  identical(before, after)
    or model.is_within(before, after, tolerance)
    or model.is_within(after, before, tolerance)
}
