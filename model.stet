// Says what the calls have to do, one number at a time, in the words that the claims use. None of
// it is compiled. It finds numbers by `Layout.slot` alone, and must call none of the code that it
// judges.

import ./layouts { Layout, Length, Part }
import ./problems { Problem, RefusedFrame }
import ./scales { Rule, Scale }

// The bin of the opposite frequency.
pub spec fn mirror(length: Int, bin: Int) -> Int {
  if bin == 0 { 0 } else { length - bin }
}

// What a number's mirror is in a real signal's spectrum.
pub spec fn conjugate<T: Float + Ordered>(number: T, part: Part) -> T {
  if part is :imaginary { -number } else { number }
}

// One part of a bin. If the layout leaves it out, it's the conjugate of its mirror, or else zero.
pub spec fn number<T: Float + Ordered>(
  values: [T],
  layout: Layout,
  length: Length,
  bin: Int,
  part: Part,
) -> T {
  require values.size == layout.size(length), 0 <= bin < length

  if layout.slot(length, bin, part) is some(slot) { return values[slot] }
  if layout.slot(length, mirror(length, bin), part) is some(slot) {
    return conjugate(values[slot], part)
  }

  0
}

// One part of a bin, as the layout `to` numbers them. Changing the sign swaps each bin with its
// mirror.
pub spec fn converted_number<T: Float + Ordered>(
  input: [T],
  from: Layout,
  to: Layout,
  length: Length,
  bin: Int,
  part: Part,
) -> T {
  require input.size == from.size(length), 0 <= bin < length

  number(input, from, length, if from.sign == to.sign { bin } else { mirror(length, bin) }, part)
}

// Whether each number that `to` stores has the same bits as it has in the input.
pub spec fn is_conversion<T: Float + Ordered>(
  input: [T],
  from: Layout,
  output: [T],
  to: Layout,
  length: Length,
) -> Bool {
  input.size == from.size(length) and output.size == to.size(length) and every bin in 0..length {
    every part: Part {
      if to.slot(length, bin, part) is some(slot) {
        identical(output[slot], converted_number(input, from, to, length, bin, part))
      }
    }
  }
}

// A NaN is within no tolerance of anything, and equal infinities are within every one.
pub spec fn is_within<T: Float + Ordered>(a: T, b: T, tolerance: T) -> Bool {
  opaque

  a == b or (a - b).abs() <= tolerance
}

// Whether a frequency is the conjugate of its negative, within the tolerance in each part. DC and
// Nyquist are their own negatives, so they have to be real.
pub spec fn is_mirrored_at<T: Float + Ordered>(
  values: [T],
  layout: Layout,
  length: Length,
  frequency: Int,
  tolerance: T,
) -> Bool {
  require values.size == layout.size(length), 0 <= 2 * frequency <= length

  if frequency == mirror(length, frequency) {
    return number(values, layout, length, frequency, :imaginary).abs() <= tolerance
  }

  // A half layout stores just one of the two, and so they can't disagree.
  layout.is_half() or every part: Part {
    is_within(
      number(values, layout, length, frequency, part),
      conjugate(number(values, layout, length, length - frequency, part), part),
      tolerance,
    )
  }
}

pub spec fn is_mirrored<T: Float + Ordered>(
  values: [T],
  layout: Layout,
  length: Length,
  tolerance: T,
) -> Bool {
  require values.size == layout.size(length)

  every frequency in 0..length / 2 + 1 {
    is_mirrored_at(values, layout, length, frequency, tolerance)
  }
}

// Whether this is the lowest bin that isn't mirrored.
pub spec fn is_first_unmirrored<T: Float + Ordered>(
  values: [T],
  layout: Layout,
  length: Length,
  bin: Int,
  tolerance: T,
) -> Bool {
  values.size == layout.size(length)
    and 0 <= 2 * bin <= length
    and not is_mirrored_at(values, layout, length, bin, tolerance)
    and every lower in 0..bin { is_mirrored_at(values, layout, length, lower, tolerance) }
}

// Whether `to` is a kind of layout that stores fewer numbers than `from` does.
pub spec fn is_fold(from: Layout, to: Layout) -> Bool { fullness(to) < fullness(from) }

pub spec fn can_convert<T: Float + Ordered>(
  input: [T],
  from: Layout,
  to: Layout,
  length: Length,
  tolerance: T,
) -> Bool {
  require input.size == from.size(length)

  not is_fold(from, to) or is_mirrored(input, from, length, tolerance)
}

spec fn fullness(layout: Layout) -> Int {
  match layout.bins {
    :full | :centered | :centered_nyquist_last => 2
    :half => 1
    :half_compact | :half_tucked => 0
  }
}

// One part of a bin, once the spectrum has been padded or trimmed.
pub spec fn resized_number<T: Float + Ordered>(
  input: [T],
  layout: Layout,
  length: Length,
  new_length: Length,
  bin: Int,
  part: Part,
) -> T {
  require input.size == layout.size(length), 0 <= bin < new_length

  if new_length == length { return number(input, layout, length, bin, part) }

  is_negative = 2 * bin > new_length
  frequency = if is_negative { new_length - bin } else { bin }
  shorter = min(length, new_length)
  if 2 * frequency > shorter { return 0 }

  above = number(input, layout, length, frequency, part)
  below = number(input, layout, length, mirror(length, frequency), part)
  if 2 * frequency < shorter {
    return if is_negative { below } else { above }
  }

  // This is the shorter length's Nyquist, which in a half layout is real.
  if layout.is_half() and part is :imaginary { return 0 }
  if new_length < length { return above + below }
  if is_negative and not can_halve(above) { above - above / 2 } else { above / 2 }
}

// This is only false of a NaN, and of some numbers whose halves underflow.
pub spec fn can_halve<T: Float + Ordered>(x: T) -> Bool { x / 2 + x / 2 == x }

pub spec fn is_resizing<T: Float + Ordered>(
  input: [T],
  layout: Layout,
  length: Length,
  output: [T],
  new_length: Length,
) -> Bool {
  input.size == layout.size(length)
    and output.size == layout.size(new_length)
    and every bin in 0..new_length {
      every part: Part {
        if layout.slot(new_length, bin, part) is some(slot) {
          identical(output[slot], resized_number(input, layout, length, new_length, bin, part))
        }
      }
    }
}

// Padding a half layout of even length keeps only half of Nyquist's real part. So the imaginary
// part has to be within the tolerance of zero, and twice that half within the tolerance of the
// whole.
pub spec fn can_resize<T: Float + Ordered>(
  input: [T],
  layout: Layout,
  length: Length,
  new_length: Length,
  tolerance: T,
) -> Bool {
  require input.size == layout.size(length)

  if not layout.is_half() or length % 2 == 1 or new_length <= length { return true }

  nyquist = number(input, layout, length, length / 2, :real)
  is_mirrored_at(input, layout, length, length / 2, tolerance)
    and (nyquist.is_nan() or is_within(nyquist / 2 + nyquist / 2, nyquist, tolerance))
}

// One part of a bin, once the spectrum has been converted and then padded or trimmed.
pub spec fn handed_number<T: Float + Ordered>(
  input: [T],
  from: Layout,
  length: Length,
  to: Layout,
  new_length: Length,
  bin: Int,
  part: Part,
) -> T {
  require input.size == from.size(length), 0 <= bin < new_length

  if new_length == length { return converted_number(input, from, to, length, bin, part) }

  is_negative = 2 * bin > new_length
  frequency = if is_negative { new_length - bin } else { bin }
  shorter = min(length, new_length)
  if 2 * frequency > shorter { return 0 }

  above = converted_number(input, from, to, length, frequency, part)
  below = converted_number(input, from, to, length, mirror(length, frequency), part)
  if 2 * frequency < shorter {
    return if is_negative { below } else { above }
  }

  // This is the shorter length's Nyquist. In a half layout it's real, and a fold has dropped
  // `below`.
  if to.is_half() and part is :imaginary { return 0 }
  if new_length < length {
    return above + if to.is_half() { above } else { below }
  }

  if is_negative and not can_halve(above) { above - above / 2 } else { above / 2 }
}

pub spec fn is_hand_over<T: Float + Ordered>(
  input: [T],
  from: Layout,
  length: Length,
  output: [T],
  to: Layout,
  new_length: Length,
  factor: T,
) -> Bool {
  input.size == from.size(length)
    and output.size == to.size(new_length)
    and every bin in 0..new_length {
      every part: Part {
        if to.slot(new_length, bin, part) is some(slot) {
          identical(
            output[slot],
            handed_number(input, from, length, to, new_length, bin, part) * factor,
          )
        }
      }
    }
}

// Whether the spectrum can be converted, and then resized in its new layout.
pub spec fn can_hand_over<T: Float + Ordered>(
  input: [T],
  from: Layout,
  length: Length,
  to: Layout,
  new_length: Length,
  tolerance: T,
) -> Bool {
  require input.size == from.size(length)

  if not can_convert(input, from, to, length, tolerance) { return false }
  if not to.is_half() or length % 2 == 1 or new_length <= length { return true }

  nyquist = number(input, from, length, length / 2, :real)
  is_mirrored_at(input, from, length, length / 2, tolerance)
    and (nyquist.is_nan() or is_within(nyquist / 2 + nyquist / 2, nyquist, tolerance))
}

// One frame of a spectrogram, counting from 0.
pub spec fn frame<T: Float + Ordered>(
  values: [T],
  layout: Layout,
  length: Length,
  index: Int,
) -> [T] {
  require 0 <= index, (index + 1) * layout.size(length) <= values.size

  claim result.size == layout.size(length)

  values[index * layout.size(length)..(index + 1) * layout.size(length)]
}

// Whether both lists are `count` frames, and each of the output's is the hand-over of the input's.
pub spec fn are_handed_over<T: Float + Ordered>(
  input: [T],
  count: Int,
  from: Layout,
  length: Length,
  output: [T],
  to: Layout,
  new_length: Length,
  factor: T,
) -> Bool {
  input.size == count * from.size(length)
    and output.size == count * to.size(new_length)
    and every index in 0..count {
      is_hand_over(
        frame(input, from, length, index),
        from,
        length,
        frame(output, to, new_length, index),
        to,
        new_length,
        factor,
      )
    }
}

// Whether each of the first `count` frames can be handed over.
pub spec fn can_hand_over_frames<T: Float + Ordered>(
  input: [T],
  count: Int,
  from: Layout,
  length: Length,
  to: Layout,
  new_length: Length,
  tolerance: T,
) -> Bool {
  count * from.size(length) <= input.size and every index in 0..count {
    can_hand_over(frame(input, from, length, index), from, length, to, new_length, tolerance)
  }
}

// Whether the spectrum's numbers can't be handed over, and this is why.
pub spec fn is_reason<T: Float + Ordered>(
  reason: Problem,
  input: [T],
  from: Layout,
  length: Length,
  to: Layout,
  new_length: Length,
  tolerance: T,
) -> Bool {
  require input.size == from.size(length)

  if can_hand_over(input, from, length, to, new_length, tolerance) { return false }
  if not can_convert(input, from, to, length, tolerance) {
    return reason is :not_mirrored(bin) and is_first_unmirrored(input, from, length, bin, tolerance)
  }

  if is_mirrored_at(input, from, length, length / 2, tolerance) {
    reason is :nyquist_too_small
  } else {
    reason is :not_mirrored(bin) and bin == length / 2
  }
}

// Whether this is the first frame that can't be handed over, and its reason.
pub spec fn is_first_refused<T: Float + Ordered>(
  refused: RefusedFrame,
  input: [T],
  from: Layout,
  length: Length,
  to: Layout,
  new_length: Length,
  tolerance: T,
) -> Bool {
  (refused.number + 1) * from.size(length) <= input.size
    and can_hand_over_frames(input, refused.number, from, length, to, new_length, tolerance)
    and is_reason(
      refused.reason,
      frame(input, from, length, refused.number),
      from,
      length,
      to,
      new_length,
      tolerance,
    )
}

pub spec fn gain(scale: Scale, length: Length) -> F64 {
  match scale.rule {
    :plain => scale.constant
    :over_sqrt_n => scale.constant / F64(length).sqrt()
    :over_n => scale.constant / F64(length)
  }
}

// The constant that a gain at one length implies.
pub spec fn constant_for(observed_gain: F64, rule: Rule, length: Length) -> F64 {
  match rule {
    :plain => observed_gain
    :over_sqrt_n => observed_gain * F64(length).sqrt()
    :over_n => observed_gain * F64(length)
  }
}

// This is only a hand-over's factor if no step of it overflows or underflows.
pub spec fn factor(from: Scale, length: Length, to: Scale, new_length: Length) -> F64 {
  if from == to and (length == new_length or to.rule is :over_n) { return 1.0 }
  (gain(to, new_length) / gain(from, length)) * (F64(new_length) / F64(length))
}
