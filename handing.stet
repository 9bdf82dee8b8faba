// Converts, resizes and scales a spectrum, with no buffer in between.

import ./converting
import ./kernels { Change }
import ./layouts { Part }
import ./model { handed_number }
import ./pacing { Pace }
import ./places { Frequency, Places }
import ./resizing
import ./runs

// Fills every slot of the output. If that `is_zeroed`, the padding isn't cleared again. The caller
// has to check first that converting and resizing would be allowed.
pub inline fn hand_over<T: Float + Ordered>(
  input: [T],
  from: Places,
  edit output: [T],
  to: Places,
  factor: T,
  is_zeroed: Bool,
  pace: any Pace,
) {
  proved require input.size == from.size(), output.size == to.size(), factor > 0, factor.is_finite()
  proved require not is_zeroed or every slot in 0..output.size { identical(output[slot], T(0)) }

  claim model.is_hand_over(input, from.layout, from.length, output, to.layout, to.length, factor)

  if to.length == from.length {
    converting.convert(input, from, edit output, to, pace)
  } else {
    convert_and_resize(input, from, edit output, to, is_zeroed, pace)
  }

  if factor == 1 {
    prove identical(factor, 1)
    prove every x: T { identical(x * factor, x) } by { one_changes_nothing(x) }
    return
  }

  // Padding stays zero, and a new list's is slow to touch for the first time.
  if from.highest() < to.highest() {
    prove identical(T(0) * factor, T(0))
    multiply_up_to(edit output, to, from.highest(), factor, pace)
  } else {
    pace.multiply(edit output, 0, factor)
  }
}

// Hands over `count` frames that are back to back. The caller has to check them all first.
pub inline fn hand_over_frames<T: Float + Ordered>(
  input: [T],
  count: Size,
  from: Places,
  edit output: [T],
  to: Places,
  factor: T,
  is_zeroed: Bool,
  pace: any Pace,
) {
  proved require input.size == count * from.size(), output.size == count * to.size()
  proved require factor > 0, factor.is_finite()
  proved require not is_zeroed or every slot in 0..output.size { identical(output[slot], T(0)) }

  claim model.are_handed_over(
    input, count, from.layout, from.length, output, to.layout, to.length, factor,
  )

  (size, new_size) = (from.layout.size(from.length), to.layout.size(to.length))
  for number in 0..count {
    invariant every slot in number * new_size..output.size {
      identical(output[slot], (old output)[slot])
    }

    invariant every done in 0..number {
      model.is_hand_over(
        model.frame(input, from.layout, from.length, done),
        from.layout,
        from.length,
        model.frame(output, to.layout, to.length, done),
        to.layout,
        to.length,
        factor,
      )
    }

    frame = input.chunk(number, size)
    hand_over(frame, from, edit output.chunk(number, new_size), to, factor, is_zeroed, pace)
  }
}

// Multiplies DC, and the frequencies up to `highest` and their negatives.
inline fn multiply_up_to<T: Float + Ordered>(
  edit values: [T],
  places: Places,
  highest: Frequency,
  factor: T,
  pace: any Pace,
) {
  proved require values.size == places.size(), highest < places.highest()

  claim every bin in 0..places.length {
    every part: Part {
      if places.layout.slot(places.length, bin, part) is some(slot) {
        before = (old values)[slot]
        identical(
          values[slot],
          if min(bin, places.length - bin) <= highest { before * factor } else { before },
        )
      }
    }
  }

  (real, imaginary) = places.dc().get(values)
  places.dc().set(edit values, real * factor, imaginary * factor)
  runs.multiply(edit values, places.run(false).portion(highest, is_last: false), factor, pace)
  if not places.layout.is_half() {
    runs.multiply(edit values, places.run(true).portion(highest, is_last: true), factor, pace)
  }
}

inline fn convert_and_resize<T: Float + Ordered>(
  input: [T],
  from: Places,
  edit output: [T],
  to: Places,
  is_zeroed: Bool,
  pace: any Pace,
) {
  proved require input.size == from.size(), output.size == to.size(), to.length != from.length
  proved require not is_zeroed or every slot in 0..output.size { identical(output[slot], T(0)) }

  claim every bin in 0..to.length {
    every part: Part {
      if to.layout.slot(to.length, bin, part) is some(slot) {
        identical(
          output[slot],
          handed_number(input, from.layout, from.length, to.layout, to.length, bin, part),
        )
      }
    }
  }

  (real, imaginary) = from.dc().get(input)
  to.dc().set(edit output, real, imaginary)
  if to.length == 1 { return }

  convert_shared(input, from, edit output, to, false, pace)
  if not to.layout.is_half() { convert_shared(input, from, edit output, to, true, pace) }
  if to.length > from.length and not is_zeroed {
    clear_from(edit output, to, max(from.highest(), 1), false)
    if not to.layout.is_half() { clear_from(edit output, to, max(from.highest(), 1), true) }
  }

  if from.length > 1 { resizing.resize_highest(input, from, edit output, to) }
}

// Converts the positive or the negative inner bins that both lengths have.
inline fn convert_shared<T: Float + Ordered>(
  input: [T],
  from: Places,
  edit output: [T],
  to: Places,
  is_negative: Bool,
  pace: any Pace,
) {
  proved require input.size == from.size(), output.size == to.size()
  proved require not (is_negative and to.layout.is_half())

  claim every bin in 0..to.length {
    every part: Part {
      if to.layout.slot(to.length, bin, part) is some(slot) {
        frequency = if is_negative { to.length - bin } else { bin }
        identical(
          output[slot],
          if 0 < frequency < min(from.highest(), to.highest()) {
            old_bin = if is_negative { from.length - frequency } else { frequency }
            model.converted_number(input, from.layout, to.layout, from.length, old_bin, part)
          } else {
            (old output)[slot]
          },
        )
      }
    }
  }

  // Changing the sign swaps each frequency with its negative.
  reads_mirror = is_negative != (from.layout.sign != to.layout.sign)
  reads_negative = reads_mirror and not from.layout.is_half()
  count = min(from.highest(), to.highest()) - 1
  if count < 1 { return }

  // A run of negative frequencies has its lowest at the end.
  runs.transfer(
    input,
    from.run(reads_negative).portion(count, is_last: reads_negative),
    edit output,
    to.run(is_negative).portion(count, is_last: is_negative),
    Change {
      reverse: reads_negative != is_negative,
      negate: reads_mirror and from.layout.is_half(),
    },
    pace,
  )
}

// Zeroes the frequencies from `lowest` up, or their negatives.
inline fn clear_from<T: Float + Ordered>(
  edit output: [T],
  to: Places,
  lowest: Frequency,
  is_negative: Bool,
) {
  proved require output.size == to.size(),
    1 <= lowest <= to.highest(),
    not (is_negative and to.layout.is_half())

  claim every bin in 0..to.length {
    every part: Part {
      if to.layout.slot(to.length, bin, part) is some(slot) {
        frequency = if is_negative { to.length - bin } else { bin }
        identical(
          output[slot],
          if lowest <= frequency <= to.highest() { T(0) } else { (old output)[slot] },
        )
      }
    }
  }

  runs.clear(
    edit output,
    to.run(is_negative).portion(to.highest() - lowest, is_last: not is_negative),
  )
  to.highest_bin(is_negative).set(edit output, T(0), T(0))
}

proof fn one_changes_nothing<T: Float + Ordered>(x: T) {
  claim identical(x * 1, x)

  prove x.is_nan() or x * 1 == x
}
