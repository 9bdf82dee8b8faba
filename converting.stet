// Moves a spectrum from one layout to another.

import ./kernels { Change, signed }
import ./layouts { Layout, Length, Part }
import ./runs

// Whether `to` leaves out numbers that `from` stores.
pub fn folds(from: Layout, to: Layout) -> Bool {
  match to.bins {
    :full | :centered | :centered_nyquist_last => false
    :half => not from.is_half()
    :half_compact | :half_tucked => from.bins is not :half_compact | :half_tucked
  }
}

// Fills every slot of the output. If that folds the spectrum, the caller has to check it first.
pub fn convert<T: Float + Ordered>(
  input: [T],
  from: Layout,
  edit output: [T],
  to: Layout,
  length: Length,
) {
  require input.size == from.size(length), output.size == to.size(length)

  convert_inner_bins(input, from, edit output, to, length, is_negative: false)
  if not to.is_half() {
    convert_inner_bins(input, from, edit output, to, length, is_negative: true)
  }

  convert_bin(input, from, edit output, to, length, 0)
  if length > 1 {
    convert_bin(input, from, edit output, to, length, length / 2)
  }

  if length > 1 and length % 2 == 1 {
    convert_bin(input, from, edit output, to, length, length / 2 + 1)
  }
}

// Fills the output's positive inner bins, or its negative ones.
fn convert_inner_bins<T: Float + Ordered>(
  input: [T],
  from: Layout,
  edit output: [T],
  to: Layout,
  length: Length,
  is_negative: Bool,
) {
  needs_negative = is_negative != (from.sign != to.sign)
  is_from_mirror = needs_negative and from.is_half()
  reads_negative = needs_negative and not is_from_mirror

  count = runs.inner_count(length)
  source = if reads_negative {
    runs.negative(from, length, count)
  } else {
    runs.positive(from, length, count)
  }

  target = if is_negative {
    runs.negative(to, length, count)
  } else {
    runs.positive(to, length, count)
  }

  change = Change { reverse: reads_negative != is_negative, negate: is_from_mirror }
  runs.transfer(input, source, edit output, target, change)
}

fn convert_bin<T: Float + Ordered>(
  input: [T],
  from: Layout,
  edit output: [T],
  to: Layout,
  length: Length,
  bin: Size,
) {
  require bin < length

  needed_bin = if from.sign != to.sign and bin > 0 { length - bin } else { bin }
  is_from_mirror = from.is_half() and 2 * needed_bin > length
  source_bin = if is_from_mirror { length - needed_bin } else { needed_bin }
  for part in Part.all {
    slot = to.slot(length, bin, part) else continue
    output[slot] = match from.slot(length, source_bin, part) {
      some(source) => signed(input[source], is_from_mirror and part is :imaginary)
      none => 0  // Only an imaginary zero is left out.
    }
  }
}
