// Moves a spectrum from one layout to another.

import ./kernels { Change, signed }
import ./layouts { Layout }
import ./places { Places }
import ./runs

// Whether `to` leaves out numbers that `from` stores.
pub fn folds(from: Layout, to: Layout) -> Bool {
  match to.bins {
    :full | :centered | :centered_nyquist_last => false
    :half => not from.is_half()
    :half_compact | :half_tucked => from.bins is not :half_compact | :half_tucked
  }
}

// Fills every slot of the output. If that folds the spectrum, the caller has to check it first.
pub inline fn convert<T: Float + Ordered>(input: [T], from: Places, edit output: [T], to: Places) {
  require from.length == to.length

  (real, imaginary) = from.dc().get(input)
  to.dc().set(edit output, real, imaginary)
  if from.length == 1 { return }

  convert_side(input, from, edit output, to, is_negative: false)
  if not to.layout.is_half() {
    convert_side(input, from, edit output, to, is_negative: true)
  }
}

// Fills the output's positive frequencies, or its negative ones.
inline fn convert_side<T: Float + Ordered>(
  input: [T],
  from: Places,
  edit output: [T],
  to: Places,
  is_negative: Bool,
) {
  needs_negative = is_negative != (from.layout.sign != to.layout.sign)
  is_from_mirror = needs_negative and from.layout.is_half()
  reads_negative = needs_negative and not is_from_mirror

  // Nyquist is its own mirror, so it's never conjugated, and it's filled with the positive side.
  if from.is_odd() or not is_negative {
    (real, imaginary) = from.end(needs_negative).get(input)
    to.end(is_negative).set(edit output, real, signed(imaginary, is_from_mirror and from.is_odd()))
  }

  count = from.inner_count()
  if count == 0 { return }

  runs.transfer(
    input,
    runs.locate(from, 1, count, reads_negative),
    edit output,
    runs.locate(to, 1, count, is_negative),
    Change { reverse: reads_negative != is_negative, negate: is_from_mirror },
  )
}
