// Works on many bins at once, by choosing the vector loop that suits their layout.

import ./kernels { Change, position }
import ./places { Run }

const block_size = 1024  // In pairs.

inline fn pairs_of<T>(values: [T], run: Run) -> edit [T] {
  values[run.real_start..run.real_start + 2 * run.count]
}

inline fn reals_of<T>(values: [T], run: Run) -> edit [T] {
  values[run.real_start..run.real_start + run.count]
}

inline fn imaginaries_of<T>(values: [T], run: Run) -> edit [T] {
  values[run.imaginary_start..run.imaginary_start + run.count]
}

// Copies a run's bins to another's. `change` says whether to reverse and to conjugate them.
pub inline fn transfer<T: Float + Ordered>(
  input: [T],
  from: Run,
  edit output: [T],
  to: Run,
  change: Change,
) {
  require from.count == to.count

  if from.parts is :interleaved and to.parts is :interleaved {
    kernels.copy_pairs(pairs_of(input, from), edit pairs_of(edit output, to), to.real_start, change)
    return
  }

  is_one_backward = (from.parts is :split_reversed) != (to.parts is :split_reversed)
  real_change = Change { reverse: change.reverse }
  imaginary_change = Change { reverse: change.reverse != is_one_backward, negate: change.negate }
  if from.parts is :interleaved {
    // Each block is read twice, and the second time it's in the nearest cache.
    pairs = pairs_of(input, from)
    for first in 0..from.count by block_size {
      block = pairs[2 * first..2 * min(first + block_size, from.count)]
      extract_block<T, 0>(block, first, edit reals_of(edit output, to), to.real_start, real_change)
      extract_block<T, 1>(
        block,
        first,
        edit imaginaries_of(edit output, to),
        to.imaginary_start,
        imaginary_change,
      )
    }

    return
  }

  (reals, imaginaries) = (reals_of(input, from), imaginaries_of(input, from))
  if to.parts is :interleaved {
    kernels.interleave(
      reals,
      imaginaries,
      edit pairs_of(edit output, to),
      to.real_start,
      change.reverse,
      imaginary_change,
    )
  } else {
    kernels.copy_line(reals, edit reals_of(edit output, to), to.real_start, real_change)
    kernels.copy_line(
      imaginaries,
      edit imaginaries_of(edit output, to),
      to.imaginary_start,
      imaginary_change,
    )
  }
}

// Fills the part of a line that comes from a block of pairs, which begins with pair number `first`.
inline fn extract_block<T: Float + Ordered, offset>(
  block: [T],
  first: Size,
  edit line: [T],
  slot: Int,
  change: Change,
) {
  size = block.size / 2
  at = position(first, size, line.size, change.reverse)
  kernels.extract<T, offset>(block, edit line[at..at + size], slot + at, change)
}

// Copies the frequencies that two runs of one layout share, and zeroes any others that `to` has.
pub inline fn resize<T: Float + Ordered>(
  input: [T],
  from: Run,
  edit output: [T],
  to: Run,
  is_negative: Bool,
) {
  if to.parts is :interleaved {
    resize_line(pairs_of(input, from), edit pairs_of(edit output, to), to.real_start, is_negative)
  } else {
    resize_line(reals_of(input, from), edit reals_of(edit output, to), to.real_start, is_negative)
    resize_line(
      imaginaries_of(input, from),
      edit imaginaries_of(edit output, to),
      to.imaginary_start,
      is_negative != (to.parts is :split_reversed),
    )
  }
}

// `is_backward` says that the lowest frequencies are at the end.
inline fn resize_line<T: Float + Ordered>(from: [T], edit to: [T], slot: Int, is_backward: Bool) {
  if to.size <= from.size {
    kernels.copy_line(
      if is_backward { from.last_items(to.size) } else { from[..to.size] },
      edit to,
      slot,
      Change {},
    )
  } else if is_backward {
    added = to.size - from.size
    kernels.clear(edit to[..added], slot)
    kernels.copy_line(from, edit to[added..], slot + added, Change {})
  } else {
    kernels.copy_line(from, edit to[..from.size], slot, Change {})
    kernels.clear(edit to[from.size..], slot + from.size)
  }
}

// Whether each bin of one run is within the tolerance of the conjugate of its mirror in the other.
pub inline fn are_mirrored<T: Float + Ordered>(values: [T], a: Run, b: Run, tolerance: T) -> Bool {
  require a.parts == b.parts, a.count == b.count

  if a.parts is :interleaved {
    return kernels.pairs_are_mirrored(
      pairs_of(values, a),
      pairs_of(values, b),
      a.real_start,
      tolerance,
    )
  }

  kernels.lines_are_mirrored(
    reals_of(values, a),
    reals_of(values, b),
    a.real_start,
    false,
    tolerance,
  )
    and kernels.lines_are_mirrored(
      imaginaries_of(values, a),
      imaginaries_of(values, b),
      a.imaginary_start,
      true,
      tolerance,
    )
}
