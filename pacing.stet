// Runs the vector loops on the caller's thread. threading.stet has the other way to run them.

import ./kernels { Change, Changes, position }
import ./places { Run, imaginaries_of, pairs_of, reals_of }

// A way to run each of the vector loops. It's a trait so that the calls which never use threads
// can be proved not to allocate, and don't link the threads' runtime into a program.
pub trait Pace {
  copy_line<T: Float + Ordered>(self, from: [T], edit to: [T], slot: Int, change: Change)
  copy_pairs<T: Float + Ordered>(self, pairs: [T], edit output: [T], to: Run, change: Change)

  interleave<T: Float + Ordered>(
    self,
    input: [T],
    from: Run,
    edit output: [T],
    to: Run,
    changes: Changes,
  )

  deinterleave<T: Float + Ordered>(self, pairs: [T], edit output: [T], to: Run, changes: Changes)

  lines_are_mirrored<T: Float + Ordered>(
    self,
    a: [T],
    b: [T],
    slot: Int,
    negate: Bool,
    tolerance: T,
  ) -> Bool

  pairs_are_mirrored<T: Float + Ordered>(self, a: [T], b: [T], slot: Int, tolerance: T) -> Bool
}

pub data AtOnce {}

const block_size = 1024  // This many pairs stay in the nearest cache.

pub AtOnce is Pace {
  inline fn copy_line<T: Float + Ordered>(
    self,
    from: [T],
    edit to: [T],
    slot: Int,
    change: Change,
  ) {
    kernels.copy_line(from, edit to, slot, change)
  }

  inline fn copy_pairs<T: Float + Ordered>(
    self,
    pairs: [T],
    edit output: [T],
    to: Run,
    change: Change,
  ) {
    kernels.copy_pairs(pairs, edit pairs_of(edit output, to), to.real_start, change)
  }

  inline fn interleave<T: Float + Ordered>(
    self,
    input: [T],
    from: Run,
    edit output: [T],
    to: Run,
    changes: Changes,
  ) {
    (reals, imaginaries) = (reals_of(input, from), imaginaries_of(input, from))
    kernels.interleave(
      reals,
      imaginaries,
      edit pairs_of(edit output, to),
      to.real_start,
      changes.real.reverse,
      changes.imaginary,
    )
  }

  // The pairs are read twice, so a long run is taken in blocks.
  inline fn deinterleave<T: Float + Ordered>(
    self,
    pairs: [T],
    edit output: [T],
    to: Run,
    changes: Changes,
  ) {
    if to.count <= block_size {
      kernels.extract<T, 0>(pairs, edit reals_of(edit output, to), to.real_start, changes.real)
      kernels.extract<T, 1>(
        pairs,
        edit imaginaries_of(edit output, to),
        to.imaginary_start,
        changes.imaginary,
      )
      return
    }

    for first in 0..to.count by block_size {
      block = pairs[2 * first..2 * min(first + block_size, to.count)]
      extract_block<T, 0>(block, first, edit reals_of(edit output, to), to.real_start, changes.real)
      extract_block<T, 1>(
        block,
        first,
        edit imaginaries_of(edit output, to),
        to.imaginary_start,
        changes.imaginary,
      )
    }
  }

  inline fn lines_are_mirrored<T: Float + Ordered>(
    self,
    a: [T],
    b: [T],
    slot: Int,
    negate: Bool,
    tolerance: T,
  ) -> Bool {
    kernels.lines_are_mirrored(a, b, slot, negate, tolerance)
  }

  inline fn pairs_are_mirrored<T: Float + Ordered>(
    self,
    a: [T],
    b: [T],
    slot: Int,
    tolerance: T,
  ) -> Bool {
    kernels.pairs_are_mirrored(a, b, slot, tolerance)
  }
}

// Fills the part of a line that comes from a block of pairs, which begins with pair number `first`.
inline fn extract_block<T: Float + Ordered, offset>(
  block: [T],
  first: Size,
  edit line: [T],
  slot: Int,
  change: Change,
) {
  size = block.size / 2
  at = position(first, size, line.size, change.reverse)
  kernels.extract<T, offset>(block, edit line[at..at + size], slot + at, change)
}
