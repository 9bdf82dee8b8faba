// Moves a spectrum from one layout to another.

import ./kernels { Change, signed }
import ./layouts { Layout, Part }
import ./model
import ./pacing { Pace }
import ./places { Frequency, Places }
import ./runs

// Whether `to` leaves out numbers that `from` stores.
pub inline fn folds(from: Layout, to: Layout) -> Bool {
  to.is_half() and (not from.is_half() or from.bins is :half and to.bins is not :half)
}

// Fills every slot of the output. If that folds the spectrum, the caller has to check it first.
pub inline fn convert<T: Float + Ordered>(
  input: [T],
  from: Places,
  edit output: [T],
  to: Places,
  pace: any Pace,
) {
  require from.length == to.length
  proved require input.size == from.size(), output.size == to.size()

  claim model.is_conversion(input, from.layout, output, to.layout, to.length)

  (real, imaginary) = from.dc().get(input)
  to.dc().set(edit output, real, imaginary)
  if from.length == 1 { return }

  // Changing the sign swaps each frequency with its negative.
  swaps = from.layout.sign != to.layout.sign
  if from.layout.is_half() {
    convert_side(input, from, false, edit output, to, false, Change { negate: swaps }, pace)
    if to.layout.is_half() { return }
    convert_side(
      input,
      from,
      false,
      edit output,
      to,
      true,
      Change { reverse: true, negate: not swaps },
      pace,
    )
  } else {
    convert_side(input, from, swaps, edit output, to, false, Change { reverse: swaps }, pace)
    if to.layout.is_half() { return }
    convert_side(input, from, not swaps, edit output, to, true, Change { reverse: swaps }, pace)
  }
}

// Converts the positive or the negative inner bins that both lengths have.
pub inline fn convert_shared<T: Float + Ordered>(
  input: [T],
  from: Places,
  edit output: [T],
  to: Places,
  is_negative: Bool,
  pace: any Pace,
) {
  proved require input.size == from.size(), output.size == to.size()
  proved require not (is_negative and to.layout.is_half())

  claim every bin in 0..to.length {
    every part: Part {
      if to.layout.slot(to.length, bin, part) is some(slot) {
        frequency = if is_negative { to.length - bin } else { bin }
        identical(
          output[slot],
          if 0 < frequency < min(from.highest(), to.highest()) {
            old_bin = if is_negative { from.length - frequency } else { frequency }
            model.converted_number(input, from.layout, to.layout, from.length, old_bin, part)
          } else {
            (old output)[slot]
          },
        )
      }
    }
  }

  // Changing the sign swaps each frequency with its negative.
  reads_mirror = is_negative != (from.layout.sign != to.layout.sign)
  reads_negative = reads_mirror and not from.layout.is_half()
  count = min(from.highest(), to.highest()) - 1
  if count < 1 { return }

  // A run of negative frequencies has its lowest at the end.
  runs.transfer(
    input,
    from.run(reads_negative).portion(count, is_last: reads_negative),
    edit output,
    to.run(is_negative).portion(count, is_last: is_negative),
    Change {
      reverse: reads_negative != is_negative,
      negate: reads_mirror and from.layout.is_half(),
    },
    pace,
  )
}

// Reads any frequency but DC, or its negative, as converting to another layout would give it.
pub inline fn converted_bin<T: Float + Ordered>(
  input: [T],
  from: Places,
  to: Layout,
  frequency: Frequency,
  is_negative: Bool,
) -> (T, T) {
  proved require input.size == from.size(), 1 <= frequency <= from.highest()

  spec bin = if is_negative { from.length - frequency } else { frequency }
  claim identical(result.0, model.converted_number(input, from.layout, to, from.length, bin, :real))
  claim identical(
    result.1,
    model.converted_number(input, from.layout, to, from.length, bin, :imaginary),
  )

  reads_mirror = is_negative != (from.layout.sign != to.sign)
  (real, imaginary) = from.bin(frequency, reads_mirror).get(input)
  is_left_out = reads_mirror and from.layout.is_half() and 2 * frequency < from.length
  (real, signed(imaginary, is_left_out))
}

// Fills the output's positive frequencies or its negative ones, from one side of the input.
inline fn convert_side<T: Float + Ordered>(
  input: [T],
  from: Places,
  reads_negative: Bool,
  edit output: [T],
  to: Places,
  writes_negative: Bool,
  change: Change,
  pace: any Pace,
) {
  proved require from.length == to.length,
    to.length > 1,
    input.size == from.size(),
    output.size == to.size()
  proved require not (writes_negative and to.layout.is_half())

  spec reads_mirror = writes_negative != (from.layout.sign != to.layout.sign)
  proved require reads_negative == (reads_mirror and not from.layout.is_half())
  proved require change.negate == (reads_mirror and from.layout.is_half())
  proved require change.reverse == (reads_negative != writes_negative)

  claim every bin in 0..to.length {
    every part: Part {
      if to.layout.slot(to.length, bin, part) is some(slot) {
        identical(
          output[slot],
          if bin > 0 and (2 * bin > to.length) == writes_negative {
            model.converted_number(input, from.layout, to.layout, to.length, bin, part)
          } else {
            (old output)[slot]
          },
        )
      }
    }
  }

  // Nyquist is its own mirror, so it's never conjugated, and it's filled with the positive side.
  if from.is_odd() or not writes_negative {
    (real, imaginary) = from.highest_bin(reads_negative).get(input)
    to.highest_bin(writes_negative)
      .set(edit output, real, signed(imaginary, change.negate & from.is_odd()))
  }

  if from.highest() > 1 {
    runs.transfer(
      input,
      from.run(reads_negative),
      edit output,
      to.run(writes_negative),
      change,
      pace,
    )
  }
}
