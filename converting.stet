// Moves a spectrum from one layout to another.

import ./kernels { Change, signed }
import ./layouts { Layout, Length, Part }
import ./runs

// Whether `to` leaves out numbers that `from` stores.
pub fn folds(from: Layout, to: Layout) -> Bool {
  match to.bins {
    :full | :centered | :centered_nyquist_last => false
    :half => not from.is_half()
    :half_compact | :half_tucked => from.bins is not :half_compact | :half_tucked
  }
}

// Fills every slot of the output. If that folds the spectrum, the caller has to check it first.
pub fn convert<T: Float + Ordered>(
  input: [T],
  from: Layout,
  edit output: [T],
  to: Layout,
  length: Length,
) {
  require input.size == from.size(length), output.size == to.size(length)

  count = runs.inner_count(length)
  conjugate = from.sign != to.sign
  positives = runs.positive(from, length, count)
  runs.transfer(input, positives, edit output, runs.positive(to, length, count), Change {
    negate: conjugate,
  })

  if not to.is_half() {
    (source, change) = if from.is_half() {
      (positives, Change { reverse: true, negate: not conjugate })
    } else {
      (runs.negative(from, length, count), Change { negate: conjugate })
    }

    runs.transfer(input, source, edit output, runs.negative(to, length, count), change)
  }

  convert_bin(input, from, edit output, to, length, 0)
  if length > 1 {
    convert_bin(input, from, edit output, to, length, length / 2)
  }

  if length > 1 and length % 2 == 1 {
    convert_bin(input, from, edit output, to, length, length / 2 + 1)
  }
}

fn convert_bin<T: Float + Ordered>(
  input: [T],
  from: Layout,
  edit output: [T],
  to: Layout,
  length: Length,
  bin: Size,
) {
  require bin < length

  is_from_mirror = from.is_half() and 2 * bin > length
  source_bin = if is_from_mirror { length - bin } else { bin }
  conjugate = (from.sign != to.sign) != is_from_mirror
  for part in Part.all {
    slot = to.slot(length, bin, part) else continue
    output[slot] = match from.slot(length, source_bin, part) {
      some(source) => signed(input[source], conjugate and part is :imaginary)
      none => 0  // Only an imaginary zero is left out.
    }
  }
}
