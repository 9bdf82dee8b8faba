// Runs the vector loops on the caller's thread. threading.stet has the other way to run them.

import ./kernels {
  Change, Changes, extracted_item, interleaved_item, line_item, pairs_item, position,
}
import ./places { Run, imaginaries_of, pairs_of, reals_of }

// A way to run each of the vector loops. It's a trait so that the calls which never use threads
// can be proved not to allocate, and don't link the threads' runtime into a program.
pub trait Pace {
  // Whether the output is a new list of zeros, whose padding needn't be cleared. That goes with the
  // pace because threads allocate, so they're used by just the calls that allocate their output.
  has_zeroed_output(self) -> Bool

  copy_line<T: Float + Ordered>(self, from: [T], edit to: [T], alignment_hint: Int, change: Change)
    require from.size == to.size
    claim every i in 0..to.size { identical(to[i], line_item(from, i, change)) }

  copy_pairs<T: Float + Ordered>(self, pairs: [T], edit output: [T], to: Run, change: Change)
    require pairs.size == 2 * to.count
    proved require to.parts is :interleaved, to.fits(output.size)
    claim to.is_all_that_changed(old output, output)
    claim every i in 0..2 * to.count {
      identical(output[to.real_start + i], pairs_item(pairs, i, change))
    }

  interleave<T: Float + Ordered>(
    self,
    input: [T],
    from: Run,
    edit output: [T],
    to: Run,
    changes: Changes,
  )
    require from.count == to.count
    proved require from.parts is not :interleaved, from.fits(input.size), not changes.real.negate
    proved require to.parts is :interleaved, to.fits(output.size)
    claim to.is_all_that_changed(old output, output)
    claim every i in 0..2 * to.count {
      identical(
        output[to.real_start + i],
        interleaved_item(reals_of(input, from), imaginaries_of(input, from), i, changes),
      )
    }

  deinterleave<T: Float + Ordered>(self, pairs: [T], edit output: [T], to: Run, changes: Changes)
    require pairs.size == 2 * to.count
    proved require to.parts is not :interleaved, to.fits(output.size)
    claim to.is_all_that_changed(old output, output)
    claim every i in 0..to.count {
      identical(output[to.real_start + i], extracted_item(pairs, 0, i, changes.real))
    }
    claim every i in 0..to.count {
      identical(output[to.imaginary_start + i], extracted_item(pairs, 1, i, changes.imaginary))
    }

  multiply<T: Float + Ordered>(self, edit values: [T], alignment_hint: Int, factor: T)
    claim every i in 0..values.size { identical(values[i], (old values)[i] * factor) }

  lines_are_mirrored<T: Float + Ordered>(
    self,
    a: [T],
    b: [T],
    alignment_hint: Int,
    negate: Bool,
    tolerance: T,
  ) -> Bool
    require a.size == b.size
    claim result == kernels.mirrors_line(a, b, negate, tolerance)

  pairs_are_mirrored<T: Float + Ordered>(
    self,
    a: [T],
    b: [T],
    alignment_hint: Int,
    tolerance: T,
  ) -> Bool
    require a.size == b.size, a.size % 2 == 0
    claim result == kernels.mirrors_pairs(a, b, tolerance)
}

// Whether an output is as the pace expects to find it.
pub spec fn is_ready<T: Float + Ordered>(output: [T], pace: any Pace) -> Bool {
  not pace.has_zeroed_output() or every slot in 0..output.size { identical(output[slot], T(0)) }
}

// The pace of the calls that fill a caller's buffer.
pub data AtOnce {}

const block_size = 1024  // This many pairs stay in the nearest cache.

pub AtOnce is Pace {
  inline fn has_zeroed_output(self) -> Bool { false }

  inline fn copy_line<T: Float + Ordered>(
    self,
    from: [T],
    edit to: [T],
    alignment_hint: Int,
    change: Change,
  ) {
    kernels.copy_line(from, edit to, alignment_hint, change)
  }

  inline fn copy_pairs<T: Float + Ordered>(
    self,
    pairs: [T],
    edit output: [T],
    to: Run,
    change: Change,
  ) {
    kernels.copy_pairs(pairs, edit pairs_of(edit output, to), to.real_start, change)
  }

  inline fn interleave<T: Float + Ordered>(
    self,
    input: [T],
    from: Run,
    edit output: [T],
    to: Run,
    changes: Changes,
  ) {
    (reals, imaginaries) = (reals_of(input, from), imaginaries_of(input, from))
    kernels.interleave(
      reals,
      imaginaries,
      edit pairs_of(edit output, to),
      to.real_start,
      changes.real.reverse,
      changes.imaginary,
    )
  }

  // The pairs are read twice, so a long run is taken in blocks.
  inline fn deinterleave<T: Float + Ordered>(
    self,
    pairs: [T],
    edit output: [T],
    to: Run,
    changes: Changes,
  ) {
    if to.count <= block_size {
      kernels.extract<T, 0>(pairs, edit reals_of(edit output, to), to.real_start, changes.real)
      kernels.extract<T, 1>(
        pairs,
        edit imaginaries_of(edit output, to),
        to.imaginary_start,
        changes.imaginary,
      )
      return
    }

    for first in 0..to.count by block_size {
      invariant is_extracted(pairs, 0, first, output, to.real_start, changes.real)
      invariant is_extracted(pairs, 1, first, output, to.imaginary_start, changes.imaginary)

      block = pairs[2 * first..2 * min(first + block_size, to.count)]
      extract_block<T, 0>(block, first, edit reals_of(edit output, to), to.real_start, changes.real)
      extract_block<T, 1>(
        block,
        first,
        edit imaginaries_of(edit output, to),
        to.imaginary_start,
        changes.imaginary,
      )
    }
  }

  inline fn multiply<T: Float + Ordered>(self, edit values: [T], alignment_hint: Int, factor: T) {
    kernels.multiply(edit values, alignment_hint, factor)
  }

  inline fn lines_are_mirrored<T: Float + Ordered>(
    self,
    a: [T],
    b: [T],
    alignment_hint: Int,
    negate: Bool,
    tolerance: T,
  ) -> Bool {
    kernels.lines_are_mirrored(a, b, alignment_hint, negate, tolerance)
  }

  inline fn pairs_are_mirrored<T: Float + Ordered>(
    self,
    a: [T],
    b: [T],
    alignment_hint: Int,
    tolerance: T,
  ) -> Bool {
    kernels.pairs_are_mirrored(a, b, alignment_hint, tolerance)
  }
}

// Whether the line at `start` has its numbers from the first `done` pairs.
spec fn is_extracted<T: Float + Ordered>(
  pairs: [T],
  offset: Int,
  done: Int,
  output: [T],
  start: Int,
  change: Change,
) -> Bool {
  require 0 <= offset <= 1, 0 <= start, start + pairs.size / 2 <= output.size

  count = pairs.size / 2
  every i in 0..count {
    if (if change.reverse { count - 1 - i } else { i }) < done {
      identical(output[start + i], extracted_item(pairs, offset, i, change))
    }
  }
}

// Fills the part of a line that comes from a block of pairs, which begins with pair number `first`.
inline fn extract_block<T: Float + Ordered, offset>(
  block: [T],
  first: Size,
  edit line: [T],
  alignment_hint: Int,
  change: Change,
) {
  size = block.size / 2
  at = position(first, size, line.size, change.reverse)
  kernels.extract<T, offset>(block, edit line[at..at + size], alignment_hint + at, change)
}
