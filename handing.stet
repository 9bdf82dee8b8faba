// Converts, resizes and scales a spectrum, with no buffer in between.

import ./converting
import ./kernels { Change }
import ./pacing { Pace }
import ./places { Frequency, Places }
import ./resizing
import ./runs

// Fills every slot of the output. If that `is_zeroed`, the padding isn't cleared again. The caller
// has to check first that converting and resizing would be allowed.
pub inline fn hand_over<T: Float + Ordered>(
  input: [T],
  from: Places,
  edit output: [T],
  to: Places,
  factor: T,
  is_zeroed: Bool,
  pace: any Pace,
) {
  if to.length == from.length {
    converting.convert(input, from, edit output, to, pace)
  } else {
    convert_and_resize(input, from, edit output, to, is_zeroed, pace)
  }

  if factor == 1 { return }

  // Padding stays zero, and a new list's is slow to touch for the first time.
  if from.highest() < to.highest() {
    multiply_up_to(edit output, to, from.highest(), factor, pace)
  } else {
    pace.multiply(edit output, 0, factor)
  }
}

// Multiplies DC, and the frequencies up to `highest` and their negatives.
inline fn multiply_up_to<T: Float + Ordered>(
  edit values: [T],
  places: Places,
  highest: Frequency,
  factor: T,
  pace: any Pace,
) {
  (real, imaginary) = places.dc().get(values)
  places.dc().set(edit values, real * factor, imaginary * factor)
  runs.multiply(edit values, places.run(false).end(highest, is_last: false), factor, pace)
  if not places.layout.is_half() {
    runs.multiply(edit values, places.run(true).end(highest, is_last: true), factor, pace)
  }
}

inline fn convert_and_resize<T: Float + Ordered>(
  input: [T],
  from: Places,
  edit output: [T],
  to: Places,
  is_zeroed: Bool,
  pace: any Pace,
) {
  (real, imaginary) = from.dc().get(input)
  to.dc().set(edit output, real, imaginary)
  if to.length == 1 { return }

  fill_side(input, from, edit output, to, false, is_zeroed, pace)
  if not to.layout.is_half() {
    fill_side(input, from, edit output, to, true, is_zeroed, pace)
  }

  if from.length > 1 { resizing.resize_highest(input, from, edit output, to) }
}

// Converts the positive or the negative inner bins that both lengths have, and zeroes those above.
inline fn fill_side<T: Float + Ordered>(
  input: [T],
  from: Places,
  edit output: [T],
  to: Places,
  is_negative: Bool,
  is_zeroed: Bool,
  pace: any Pace,
) {
  // Changing the sign swaps each frequency with its negative.
  reads_mirror = is_negative != (from.layout.sign != to.layout.sign)
  reads_negative = reads_mirror and not from.layout.is_half()
  (source, target) = (from.run(reads_negative), to.run(is_negative))

  // A run of negative frequencies has its lowest at the end.
  kept = min(source.count, target.count)
  if kept > 0 {
    runs.transfer(
      input,
      source.end(kept, is_last: reads_negative),
      edit output,
      target.end(kept, is_last: is_negative),
      Change {
        reverse: reads_negative != is_negative,
        negate: reads_mirror and from.layout.is_half(),
      },
      pace,
    )
  }

  if to.length < from.length or is_zeroed { return }
  runs.clear(edit output, target.end(target.count - kept, is_last: not is_negative))
  to.end(is_negative).set(edit output, T(0), T(0))
}
