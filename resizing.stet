// Pads and trims a spectrum at its highest frequencies.

import ./converting { converted_bin, copy_dc, source_of, specialize_input }
import ./kernels { is_near }
import ./layouts { Part }
import ./model
import ./pacing { Pace, is_ready }
import ./places { Places, Side }
import ./runs

// Fills every slot of an output that has the input's layout.
pub inline fn resize<T: Float + Ordered>(
  input: [T],
  from: Places,
  edit output: [T],
  to: Places,
  pace: any Pace,
) {
  proved require from.layout == to.layout, input.size == from.size(), output.size == to.size()
  proved require is_ready(output, pace)

  claim model.is_resizing(input, from.layout, from.length, output, to.length)

  // `converting.convert` would give the same numbers, but takes twice as long at length 64.
  if to.length == from.length {
    output.copy_from(input)
  } else {
    change_length(input, from, edit output, to, pace)
  }
}

// Fills every slot of an output that has another length, and may have another layout too.
pub inline fn change_length<T: Float + Ordered>(
  input: [T],
  from: Places,
  edit output: [T],
  to: Places,
  pace: any Pace,
) {
  proved require input.size == from.size(), output.size == to.size(), to.length != from.length
  proved require is_ready(output, pace)

  claim every bin in 0..to.length {
    every part: Part {
      if to.layout.slot(to.length, bin, part) is some(slot) {
        identical(
          output[slot],
          model.handed_number(input, from.layout, from.length, to.layout, to.length, bin, part),
        )
      }
    }
  }

  copy_dc(input, from, edit output, to)
  if to.length == 1 { return }

  specialize_input(from.layout, () => {
    resize_side(input, from, edit output, to, :positive, pace)
    if not to.layout.is_half() { resize_side(input, from, edit output, to, :negative, pace) }

    if from.length > 1 { resize_highest(input, from, edit output, to) }
  })
}

// Converts one side's inner bins that both lengths have, and zeroes any padding above them.
inline fn resize_side<T: Float + Ordered>(
  input: [T],
  from: Places,
  edit output: [T],
  to: Places,
  side: Side,
  pace: any Pace,
) {
  proved require input.size == from.size(), output.size == to.size()
  proved require to.length > 1, not (side is :negative and to.layout.is_half())

  spec needs_zeros = to.length > from.length and not pace.has_zeroed_output()
  claim every bin in 0..to.length {
    every part: Part {
      if to.layout.slot(to.length, bin, part) is some(slot) {
        frequency = if side is :negative { to.length - bin } else { bin }
        identical(
          output[slot],
          if 0 < frequency < min(from.highest(), to.highest()) {
            old_bin = if side is :negative { from.length - frequency } else { frequency }
            model.converted_number(input, from.layout, to.layout, from.length, old_bin, part)
          } else if 0 < frequency <= to.highest() and needs_zeros {
            T(0)
          } else {
            (old output)[slot]
          },
        )
      }
    }
  }

  source = source_of(side, from.layout, to.layout)
  (given, wanted) = (from.run(source.side), to.run(side))
  kept = min(given.count, wanted.count)
  if kept > 0 {
    runs.transfer(
      input,
      given.lowest(kept, source.side),
      edit output,
      wanted.lowest(kept, side),
      source.change,
      pace,
    )
  }

  if to.length > from.length and not pace.has_zeroed_output() {
    runs.clear(edit output, wanted.highest(wanted.count - kept, side))
    to.highest_bin(side).set(edit output, T(0), T(0))
  }
}

// Writes the highest frequency that both lengths have, and its negative. The layouts may differ.
inline fn resize_highest<T: Float + Ordered>(
  input: [T],
  from: Places,
  edit output: [T],
  to: Places,
) {
  proved require input.size == from.size(), output.size == to.size()
  proved require to.length != from.length, to.length > 1, from.length > 1

  claim every bin in 0..to.length {
    every part: Part {
      if to.layout.slot(to.length, bin, part) is some(slot) {
        identical(
          output[slot],
          if min(bin, to.length - bin) == min(from.highest(), to.highest()) {
            model.handed_number(input, from.layout, from.length, to.layout, to.length, bin, part)
          } else {
            (old output)[slot]
          },
        )
      }
    }
  }

  shorter = min(from.length, to.length)
  highest = shorter >> 1
  is_nyquist = shorter & 1 == 0
  is_padding = to.length > from.length
  (real, imaginary) = converted_bin(input, from, to.layout, highest, :positive)
  above = to.bin(highest, :positive)

  if to.layout.is_half() {
    // A real signal's Nyquist is real.
    if not is_nyquist {
      above.set(edit output, real, imaginary)
    } else {
      above.set(edit output, if is_padding { halves(real).0 } else { real + real }, T(0))
    }

    return
  }

  (real_below, imaginary_below) = converted_bin(input, from, to.layout, highest, :negative)
  below = to.bin(highest, :negative)
  if not is_nyquist {
    above.set(edit output, real, imaginary)
    below.set(edit output, real_below, imaginary_below)
  } else if is_padding {
    (reals, imaginaries) = (halves(real), halves(imaginary))
    above.set(edit output, reals.0, imaginaries.0)
    below.set(edit output, reals.1, imaginaries.1)
  } else {
    above.set(edit output, real + real_below, imaginary + imaginary_below)  // They're one bin now.
  }
}

// Returns two numbers whose sum is exactly x. They're equal unless half of x underflows.
inline fn halves<T: Float + Ordered>(x: T) -> (T, T) {
  half = x / 2
  (half, if half + half == x { half } else { x - half })
}

// Whether Nyquist's real part stays within the tolerance if it's halved and then doubled, which is
// what padding and trimming do in a half layout. A NaN comes back as it was.
pub inline fn survives_halving<T: Float + Ordered>(
  input: [T],
  places: Places,
  tolerance: T,
) -> Bool {
  require not places.is_odd()

  nyquist = input[places.highest_bin(:positive).real]
  half = nyquist / 2
  is_near(half + half, nyquist, tolerance) or nyquist.is_nan()
}
