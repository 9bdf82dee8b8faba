// Moves a spectrum from one layout to another. resizing.stet shares the steps that are `pub` here.

import ./kernels { Change, signed }
import ./layouts { Layout, Part }
import ./model
import ./pacing { Pace }
import ./places { Frequency, Places, Side }
import ./runs

// Whether `to` leaves out numbers that `from` stores.
pub inline fn folds(from: Layout, to: Layout) -> Bool {
  to.is_half() and (not from.is_half() or from.bins is :half and to.bins is not :half)
}

// Fills every slot of the output. If that folds the spectrum, the caller has to check it first.
pub inline fn convert<T: Float + Ordered>(
  input: [T],
  from: Places,
  edit output: [T],
  to: Places,
  pace: any Pace,
) {
  require from.length == to.length
  proved require input.size == from.size(), output.size == to.size()

  claim model.is_conversion(input, from.layout, output, to.layout, to.length)

  copy_dc(input, from, edit output, to)
  if from.length == 1 { return }

  specialize_input(from.layout, () => {
    convert_side(input, from, edit output, to, :positive, pace)
    if not to.layout.is_half() { convert_side(input, from, edit output, to, :negative, pace) }
  })
}

// Has the compiler make one copy of `move` for half inputs and another for whole ones, so that
// `source_of` needn't branch. That saves about 5% at length 64.
pub inline fn specialize_input(from: Layout, move: fn()) {
  if from.is_half() { move() } else { move() }
}

// DC is its own mirror, so it's the same in every layout.
pub inline fn copy_dc<T: Float + Ordered>(input: [T], from: Places, edit output: [T], to: Places) {
  (real, imaginary) = from.dc().get(input)
  to.dc().set(edit output, real, imaginary)
}

// The side of the input that fills one side of the output, and what's done to its bins on the way.
pub data Source { side: Side, change: Change }

// Changing the sign swaps each frequency with its negative. A half layout doesn't store the
// negative ones, so they're the conjugates of the positive ones. The two sides' bins are in
// opposite orders.
pub inline fn source_of(side: Side, from: Layout, to: Layout) -> Source {
  swaps = from.sign != to.sign
  reads_mirror = (side is :negative) != swaps
  if from.is_half() {
    Source { side: :positive, change: Change { reverse: side is :negative, negate: reads_mirror } }
  } else {
    Source {
      side: if reads_mirror { :negative } else { :positive },
      change: Change { reverse: swaps },
    }
  }
}

// Fills one side of the output. Its runs are whole and its highest bin is known, so it doesn't go
// through `converted_bin` and `resizing.resize_side`, which measured about 6% slower at length 64.
inline fn convert_side<T: Float + Ordered>(
  input: [T],
  from: Places,
  edit output: [T],
  to: Places,
  side: Side,
  pace: any Pace,
) {
  proved require from.length == to.length,
    to.length > 1,
    input.size == from.size(),
    output.size == to.size()
  proved require not (side is :negative and to.layout.is_half())

  claim every bin in 0..to.length {
    every part: Part {
      if to.layout.slot(to.length, bin, part) is some(slot) {
        identical(
          output[slot],
          if bin > 0 and (2 * bin > to.length) == (side is :negative) {
            model.converted_number(input, from.layout, to.layout, to.length, bin, part)
          } else {
            (old output)[slot]
          },
        )
      }
    }
  }

  source = source_of(side, from.layout, to.layout)

  // Nyquist is its own mirror, so it's never conjugated, and it's filled with the positive side.
  if from.is_odd() or side is :positive {
    (real, imaginary) = from.highest_bin(source.side).get(input)
    negate = source.change.negate & from.is_odd()
    to.highest_bin(side).set(edit output, real, signed(imaginary, negate))
  }

  if from.highest() > 1 {
    runs.transfer(input, from.run(source.side), edit output, to.run(side), source.change, pace)
  }
}

// Reads any frequency but DC, or its negative, as converting to another layout would give it.
pub inline fn converted_bin<T: Float + Ordered>(
  input: [T],
  from: Places,
  to: Layout,
  frequency: Frequency,
  side: Side,
) -> (T, T) {
  proved require input.size == from.size(), 1 <= frequency <= from.highest()

  spec bin = if side is :negative { from.length - frequency } else { frequency }
  claim identical(result.0, model.converted_number(input, from.layout, to, from.length, bin, :real))
  claim identical(
    result.1,
    model.converted_number(input, from.layout, to, from.length, bin, :imaginary),
  )

  source = source_of(side, from.layout, to)
  (real, imaginary) = from.bin(frequency, source.side).get(input)

  // Nyquist is its own mirror, so it's never conjugated.
  (real, signed(imaginary, source.change.negate and 2 * frequency < from.length))
}
