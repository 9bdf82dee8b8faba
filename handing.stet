// Converts, resizes and scales a spectrum, with no buffer in between.

import ./converting
import ./layouts { Part }
import ./model
import ./pacing { Pace, is_ready }
import ./places { Frequency, Places }
import ./resizing
import ./runs

// Fills every slot of the output. The caller has to check first that converting and resizing would
// be allowed.
pub inline fn hand_over<T: Float + Ordered>(
  input: [T],
  from: Places,
  edit output: [T],
  to: Places,
  factor: T,
  pace: any Pace,
) {
  proved require input.size == from.size(), output.size == to.size(), factor > 0, factor.is_finite()
  proved require is_ready(output, pace)

  claim model.is_hand_over(input, from.layout, from.length, output, to.layout, to.length, factor)

  if to.length == from.length {
    converting.convert(input, from, edit output, to, pace)
  } else {
    resizing.change_length(input, from, edit output, to, pace)
  }

  if factor == 1 {
    prove identical(factor, 1)
    prove every x: T { identical(x * factor, x) } by { one_changes_nothing(x) }
    return
  }

  // Padding stays zero, and a new list's is slow to touch for the first time.
  if from.highest() < to.highest() {
    prove identical(T(0) * factor, T(0))
    multiply_up_to(edit output, to, from.highest(), factor, pace)
  } else {
    pace.multiply(edit output, 0, factor)
  }
}

// Hands over `count` frames that are back to back. The caller has to check them all first.
pub inline fn hand_over_frames<T: Float + Ordered>(
  input: [T],
  count: Size,
  from: Places,
  edit output: [T],
  to: Places,
  factor: T,
  pace: any Pace,
) {
  proved require input.size == count * from.size(), output.size == count * to.size()
  proved require factor > 0, factor.is_finite()
  proved require is_ready(output, pace)

  claim model.are_handed_over(
    input, count, from.layout, from.length, output, to.layout, to.length, factor,
  )

  (size, new_size) = (from.layout.size(from.length), to.layout.size(to.length))
  for number in 0..count {
    invariant every slot in number * new_size..output.size {
      identical(output[slot], (old output)[slot])
    }

    invariant every done in 0..number {
      model.is_hand_over(
        model.frame(input, from.layout, from.length, done),
        from.layout,
        from.length,
        model.frame(output, to.layout, to.length, done),
        to.layout,
        to.length,
        factor,
      )
    }

    frame = input.chunk(number, size)
    hand_over(frame, from, edit output.chunk(number, new_size), to, factor, pace)
  }
}

// Multiplies DC, and the frequencies up to `highest` and their negatives.
inline fn multiply_up_to<T: Float + Ordered>(
  edit values: [T],
  places: Places,
  highest: Frequency,
  factor: T,
  pace: any Pace,
) {
  proved require values.size == places.size(), highest < places.highest()

  claim every bin in 0..places.length {
    every part: Part {
      if places.layout.slot(places.length, bin, part) is some(slot) {
        before = (old values)[slot]
        identical(
          values[slot],
          if min(bin, places.length - bin) <= highest { before * factor } else { before },
        )
      }
    }
  }

  (real, imaginary) = places.dc().get(values)
  places.dc().set(edit values, real * factor, imaginary * factor)
  runs.multiply(edit values, places.run(:positive).lowest(highest, :positive), factor, pace)
  if not places.layout.is_half() {
    runs.multiply(edit values, places.run(:negative).lowest(highest, :negative), factor, pace)
  }
}

proof fn one_changes_nothing<T: Float + Ordered>(x: T) {
  claim identical(x * 1, x)

  prove x.is_nan() or x * 1 == x
}
