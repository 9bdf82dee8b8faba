// Works on many bins at once, by choosing the vector loop that suits their layout.

import ./kernels { Change, position }
import ./pacing { Pace }
import ./places { Run }

const block_size = 1024  // In pairs.

inline fn pairs_of<T>(values: [T], run: Run) -> edit [T] {
  values[run.real_start..run.real_start + 2 * run.count]
}

inline fn reals_of<T>(values: [T], run: Run) -> edit [T] {
  values[run.real_start..run.real_start + run.count]
}

inline fn imaginaries_of<T>(values: [T], run: Run) -> edit [T] {
  values[run.imaginary_start..run.imaginary_start + run.count]
}

// The `size` items that start at `at`, counting from the end if `reverse` is true.
inline fn part_of<T>(line: [T], at: Int, size: Size, reverse: Bool) -> edit [T] {
  start = position(at, size, line.size, reverse)
  line[start..start + size]
}

// Copies a run's bins to another's. `change` says whether to reverse and to conjugate them.
pub inline fn transfer<T: Float + Ordered>(
  input: [T],
  from: Run,
  edit output: [T],
  to: Run,
  change: Change,
  pace: any Pace,
) {
  require from.count == to.count

  is_one_backward = (from.parts is :split_reversed) != (to.parts is :split_reversed)
  changes = Changes {
    real: Change { reverse: change.reverse },
    imaginary: Change { reverse: change.reverse != is_one_backward, negate: change.negate },
  }

  if from.parts is :interleaved {
    pairs = pairs_of(input, from)
    if to.parts is :interleaved {
      copy_pairs(pairs, edit output, to, change, pace)
    } else {
      deinterleave(pairs, edit output, to, changes, pace)
    }
  } else {
    (reals, imaginaries) = (reals_of(input, from), imaginaries_of(input, from))
    if to.parts is :interleaved {
      interleave(reals, imaginaries, edit output, to, changes, pace)
    } else {
      copy_line(reals, edit reals_of(edit output, to), to.real_start, changes.real, pace)
      copy_line(
        imaginaries,
        edit imaginaries_of(edit output, to),
        to.imaginary_start,
        changes.imaginary,
        pace,
      )
    }
  }
}

type Changes { real: Change, imaginary: Change }

inline fn copy_line<T: Float + Ordered>(
  from: [T],
  edit to: [T],
  slot: Int,
  change: Change,
  pace: any Pace,
) {
  pace.fill(edit to, (at, edit piece) => {
    kernels.copy_line(part_of(from, at, piece.size, change.reverse), edit piece, slot + at, change)
  })
}

inline fn copy_pairs<T: Float + Ordered>(
  pairs: [T],
  edit output: [T],
  to: Run,
  change: Change,
  pace: any Pace,
) {
  pace.fill(edit pairs_of(edit output, to), (at, edit piece) => {
    source = part_of(pairs, at, piece.size, change.reverse)
    kernels.copy_pairs(source, edit piece, to.real_start + at, change)
  })
}

inline fn interleave<T: Float + Ordered>(
  reals: [T],
  imaginaries: [T],
  edit output: [T],
  to: Run,
  changes: Changes,
  pace: any Pace,
) {
  pace.fill(edit pairs_of(edit output, to), (at, edit piece) => {
    kernels.interleave(
      part_of(reals, at / 2, piece.size / 2, changes.real.reverse),
      part_of(imaginaries, at / 2, piece.size / 2, changes.imaginary.reverse),
      edit piece,
      to.real_start + at,
      changes.real.reverse,
      changes.imaginary,
    )
  })
}

inline fn deinterleave<T: Float + Ordered>(
  pairs: [T],
  edit output: [T],
  to: Run,
  changes: Changes,
  pace: any Pace,
) {
  // The pairs are read twice. One thread takes them in blocks, so that the second time they're in
  // its nearest cache.
  if pace.uses_threads(to.count) or to.count <= block_size {
    extract<T, 0>(pairs, edit reals_of(edit output, to), to.real_start, changes.real, pace)
    extract<T, 1>(
      pairs,
      edit imaginaries_of(edit output, to),
      to.imaginary_start,
      changes.imaginary,
      pace,
    )
    return
  }

  for first in 0..to.count by block_size {
    block = pairs[2 * first..2 * min(first + block_size, to.count)]
    extract_block<T, 0>(block, first, edit reals_of(edit output, to), to.real_start, changes.real)
    extract_block<T, 1>(
      block,
      first,
      edit imaginaries_of(edit output, to),
      to.imaginary_start,
      changes.imaginary,
    )
  }
}

inline fn extract<T: Float + Ordered, offset>(
  pairs: [T],
  edit line: [T],
  slot: Int,
  change: Change,
  pace: any Pace,
) {
  pace.fill(edit line, (at, edit piece) => {
    source = part_of(pairs, 2 * at, 2 * piece.size, change.reverse)
    kernels.extract<T, offset>(source, edit piece, slot + at, change)
  })
}

// Fills the part of a line that comes from a block of pairs, which begins with pair number `first`.
inline fn extract_block<T: Float + Ordered, offset>(
  block: [T],
  first: Size,
  edit line: [T],
  slot: Int,
  change: Change,
) {
  size = block.size / 2
  at = position(first, size, line.size, change.reverse)
  kernels.extract<T, offset>(block, edit line[at..at + size], slot + at, change)
}

// Copies the frequencies that two runs of one layout share. It zeroes any others that `to` has,
// unless the output `is_zeroed` already.
pub inline fn resize<T: Float + Ordered>(
  input: [T],
  from: Run,
  edit output: [T],
  to: Run,
  is_negative: Bool,
  is_zeroed: Bool,
  pace: any Pace,
) {
  if to.parts is :interleaved {
    resize_line(
      pairs_of(input, from),
      edit pairs_of(edit output, to),
      to.real_start,
      is_negative,
      is_zeroed,
      pace,
    )
  } else {
    resize_line(
      reals_of(input, from),
      edit reals_of(edit output, to),
      to.real_start,
      is_negative,
      is_zeroed,
      pace,
    )
    is_backward = is_negative != (to.parts is :split_reversed)
    resize_line(
      imaginaries_of(input, from),
      edit imaginaries_of(edit output, to),
      to.imaginary_start,
      is_backward,
      is_zeroed,
      pace,
    )
  }
}

// `is_backward` says that the lowest frequencies are at the end.
inline fn resize_line<T: Float + Ordered>(
  from: [T],
  edit to: [T],
  slot: Int,
  is_backward: Bool,
  is_zeroed: Bool,
  pace: any Pace,
) {
  kept = min(from.size, to.size)
  added = to.size - kept
  (kept_start, added_start) = if is_backward { (added, 0) } else { (0, kept) }
  source = part_of(from, 0, kept, is_backward)
  copy_line(source, edit to[kept_start..kept_start + kept], slot + kept_start, Change {}, pace)
  if added > 0 and not is_zeroed {
    kernels.clear(edit to[added_start..added_start + added], slot + added_start)
  }
}

// Whether each bin of one run is within the tolerance of the conjugate of its mirror in the other.
pub inline fn are_mirrored<T: Float + Ordered>(
  values: [T],
  a: Run,
  b: Run,
  tolerance: T,
  pace: any Pace,
) -> Bool {
  require a.parts == b.parts, a.count == b.count

  if a.parts is :interleaved {
    return pace.all(pairs_of(values, a), (at, piece) => {
      mirror = part_of(pairs_of(values, b), at, piece.size, true)
      kernels.pairs_are_mirrored(piece, mirror, a.real_start + at, tolerance)
    })
  }

  are_reals_mirrored = pace.all(reals_of(values, a), (at, piece) => {
    mirror = part_of(reals_of(values, b), at, piece.size, true)
    kernels.lines_are_mirrored(piece, mirror, a.real_start + at, false, tolerance)
  })

  are_reals_mirrored and pace.all(imaginaries_of(values, a), (at, piece) => {
    mirror = part_of(imaginaries_of(values, b), at, piece.size, true)
    kernels.lines_are_mirrored(piece, mirror, a.imaginary_start + at, true, tolerance)
  })
}
