// Runs the vector loops on several threads, by cutting a long line into pieces.

part proofs/threading

import parallel
import ./kernels { Change, Changes, line_item, pairs_item, part_of }
import ./model { is_within }
import ./pacing { Pace }
import ./places { Run, imaginaries_of, pairs_of, reals_of }

// A piece's size is in floats, and is even so that no pair is cut.
pub type PieceSize = Size where it > 0 and it % 2 == 0

// The pace of the calls that return a new list.
pub data Threaded { piece_size: PieceSize = 1 << 15 }

pub Threaded is Pace {
  inline fn has_zeroed_output(self) -> Bool { true }

  fn copy_line<T: Float + Ordered>(
    self,
    from: [T],
    edit to: [T],
    alignment_hint: Int,
    change: Change,
  ) {
    @fill(edit to, (at, edit piece) => {
      kernels.copy_line(
        part_of(from, at, piece.size, change.reverse),
        edit piece,
        alignment_hint +% at,
        change,
      )
    })
  }

  fn copy_pairs<T: Float + Ordered>(self, pairs: [T], edit output: [T], to: Run, change: Change) {
    @fill(edit pairs_of(edit output, to), (at, edit piece) => {
      source = part_of(pairs, at, piece.size, change.reverse)
      kernels.copy_pairs(source, edit piece, to.real_start + at, change)
    })
  }

  fn interleave<T: Float + Ordered>(
    self,
    input: [T],
    from: Run,
    edit output: [T],
    to: Run,
    changes: Changes,
  ) {
    @fill(edit pairs_of(edit output, to), (at, edit piece) => {
      kernels.interleave(
        part_of(reals_of(input, from), at / 2, piece.size / 2, changes.real.reverse),
        part_of(imaginaries_of(input, from), at / 2, piece.size / 2, changes.imaginary.reverse),
        edit piece,
        to.real_start + at,
        changes.real.reverse,
        changes.imaginary,
      )
    })
  }

  fn deinterleave<T: Float + Ordered>(
    self,
    pairs: [T],
    edit output: [T],
    to: Run,
    changes: Changes,
  ) {
    @extract<T, 0>(pairs, edit reals_of(edit output, to), to.real_start, changes.real)
    @extract<T, 1>(
      pairs,
      edit imaginaries_of(edit output, to),
      to.imaginary_start,
      changes.imaginary,
    )
  }

  fn multiply<T: Float + Ordered>(self, edit values: [T], alignment_hint: Int, factor: T) {
    @fill(
      edit values,
      (at, edit piece) => kernels.multiply(edit piece, alignment_hint +% at, factor),
    )
  }

  fn lines_are_mirrored<T: Float + Ordered>(
    self,
    a: [T],
    b: [T],
    alignment_hint: Int,
    negate: Bool,
    tolerance: T,
  ) -> Bool {
    proof line_pieces_cover(a, b, @piece_size, negate, tolerance)
    @all(a, (at, piece) => {
      mirror = part_of(b, at, piece.size, true)
      kernels.lines_are_mirrored(piece, mirror, alignment_hint +% at, negate, tolerance)
    })
  }

  fn pairs_are_mirrored<T: Float + Ordered>(
    self,
    a: [T],
    b: [T],
    alignment_hint: Int,
    tolerance: T,
  ) -> Bool {
    proof pair_pieces_cover(a, b, @piece_size, tolerance)
    @all(a, (at, piece) => {
      kernels.pairs_are_mirrored(
        piece,
        part_of(b, at, piece.size, true),
        alignment_hint +% at,
        tolerance,
      )
    })
  }
}

fn Threaded.extract<T: Float + Ordered, offset>(
  self,
  pairs: [T],
  edit line: [T],
  alignment_hint: Int,
  change: Change,
) {
  require pairs.size == 2 * line.size

  @fill(edit line, (at, edit piece) => {
    source = part_of(pairs, 2 * at, 2 * piece.size, change.reverse)
    kernels.extract<T, offset>(source, edit piece, alignment_hint +% at, change)
  })
}

// With three pieces or fewer, waking the threads takes longer than they save.
inline fn Threaded.is_long(self, line_size: Size) -> Bool { line_size > 3 * @piece_size }

// Calls `fill_piece` with each piece of the line, and the index at which that begins.
inline fn Threaded.fill<T>(self, edit line: [T], fill_piece: pure fn(Int, edit [T])) {
  if @is_long(line.size) {
    line.parallel_chunks(@piece_size, fill_piece)
  } else {
    fill_piece(0, edit line)
  }
}

// Whether each piece of the line passes a test, which is also given the index at which that begins.
inline fn Threaded.all<T>(self, line: [T], passes: pure fn(Int, [T]) -> Bool) -> Bool {
  if not @is_long(line.size) { return passes(0, line) }

  verdicts = parallel.filled_by(line.size.ceil_div(@piece_size), k => {
    passes(k * @piece_size, line.chunk_up_to(k, @piece_size))
  })

  not verdicts.has(false)
}
