// The vector loops, which reverse, interleave, negate and compare floats and know nothing about
// layouts.
//
// A *line* is a slice of real parts or of imaginary parts, and *pairs* are the two interleaved.
// Each loop works a row at a time. Its last row overlaps the one before, so that only a slice
// that's shorter than a row needs scalar code.

const lanes = 16
const block_size = 256  // This many pairs stay in the nearest cache.

type Row<T> = [T; lanes]

// What to do to a line on the way.
pub data Change { reverse: Bool = false, negate: Bool = false }

pub simd fn copy_line<T: Float + Ordered>(from: [T], edit to: [T], change: Change) {
  require from.size == to.size

  size = from.size
  if size < lanes {
    for i in 0..size {
      to[i] = signed(from[position(i, size, change.reverse)], change.negate)
    }

    return
  }

  for start in 0..size by lanes {
    at = min(start, size - lanes)
    store(changed(load(from, row_position(at, size, change.reverse)), change), edit to, at)
  }
}

// Copies pairs. Reversing keeps each pair's own order, and conjugating negates its second number.
pub simd fn copy_pairs<T: Float + Ordered>(
  from: [T],
  edit to: [T],
  reverse: Bool,
  conjugate: Bool,
) {
  require from.size == to.size, from.size % 2 == 0

  size = from.size
  if size < lanes {
    for i in 0..size / 2 {
      source = 2 * position(i, size / 2, reverse)
      to[2 * i] = from[source]
      to[2 * i + 1] = signed(from[source + 1], conjugate)
    }

    return
  }

  for start in 0..size by lanes {
    at = min(start, size - lanes)
    var row = load(from, row_position(at, size, reverse))
    if reverse { row = pairs_reversed(row) }
    if conjugate { row = conjugated(row) }
    store(row, edit to, at)
  }
}

pub simd fn interleave<T: Float + Ordered>(
  reals: [T],
  imaginaries: [T],
  edit pairs: [T],
  real_change: Change,
  imaginary_change: Change,
) {
  require imaginaries.size == reals.size, pairs.size == 2 * reals.size

  size = reals.size
  if size < lanes {
    for i in 0..size {
      pairs[2 * i] = signed(reals[position(i, size, real_change.reverse)], real_change.negate)
      pairs[2 * i + 1] =
        signed(imaginaries[position(i, size, imaginary_change.reverse)], imaginary_change.negate)
    }

    return
  }

  for start in 0..size by lanes {
    at = min(start, size - lanes)
    real = changed(load(reals, row_position(at, size, real_change.reverse)), real_change)
    imaginary =
      changed(load(imaginaries, row_position(at, size, imaginary_change.reverse)), imaginary_change)
    for k in 0..lanes {
      pairs[2 * (at + k)] = real[k]
      pairs[2 * (at + k) + 1] = imaginary[k]
    }
  }
}

pub simd fn deinterleave<T: Float + Ordered>(
  pairs: [T],
  edit reals: [T],
  edit imaginaries: [T],
  real_change: Change,
  imaginary_change: Change,
) {
  require imaginaries.size == reals.size, pairs.size == 2 * reals.size

  size = reals.size
  if size < lanes {
    for i in 0..size {
      reals[position(i, size, real_change.reverse)] = signed(pairs[2 * i], real_change.negate)
      imaginaries[position(i, size, imaginary_change.reverse)] =
        signed(pairs[2 * i + 1], imaginary_change.negate)
    }

    return
  }

  // Stores that alternate between two lines take twice as long, so each block is read twice
  // instead.
  for first in 0..size by block_size {
    end = min(first + block_size, size)
    extract(pairs, 0, first, end, edit reals, real_change)
    extract(pairs, 1, first, end, edit imaginaries, imaginary_change)
  }
}

// Copies one number from each of the pairs from `first` up to `end`. `offset` says which.
inline fn extract<T: Float + Ordered>(
  pairs: [T],
  offset: Int,
  first: Size,
  end: Size,
  edit line: [T],
  change: Change,
) {
  require pairs.size == 2 * line.size, lanes <= end <= line.size, 0 <= offset <= 1

  for start in first..end by lanes {
    at = min(start, end - lanes)
    (low, high) = (load(pairs, 2 * at), load(pairs, 2 * at + lanes))
    var row = [T(0); lanes]
    for k in 0..lanes {
      row[k] = if 2 * k < lanes { low[2 * k + offset] } else { high[2 * k + offset - lanes] }
    }

    store(changed(row, change), edit line, row_position(at, line.size, change.reverse))
  }
}

// Whether `a` is near `b` backward, or with `negate`, near the negative of that.
pub simd fn lines_are_mirrored<T: Float + Ordered>(
  a: [T],
  b: [T],
  negate: Bool,
  tolerance: T,
) -> Bool {
  require a.size == b.size

  size = a.size
  if size < lanes {
    for i in 0..size {
      if not is_near(a[i], signed(b[size - 1 - i], negate), tolerance) { return false }
    }

    return true
  }

  var misses = [T(0); lanes]
  for start in 0..size by lanes {
    at = min(start, size - lanes)
    mirror = changed(load(b, row_position(at, size, true)), Change { reverse: true, negate })
    mark_misses(load(a, at), mirror, tolerance, edit misses)
  }

  misses.all(miss => miss == 0)
}

// Whether `a` is near the conjugates of `b`'s pairs, taken backward.
pub simd fn pairs_are_mirrored<T: Float + Ordered>(a: [T], b: [T], tolerance: T) -> Bool {
  require a.size == b.size, a.size % 2 == 0

  size = a.size
  if size < lanes {
    for i in 0..size / 2 {
      mirror = size - 2 - 2 * i
      if not is_near(a[2 * i], b[mirror], tolerance) { return false }
      if not is_near(a[2 * i + 1], -b[mirror + 1], tolerance) { return false }
    }

    return true
  }

  var misses = [T(0); lanes]
  for start in 0..size by lanes {
    at = min(start, size - lanes)
    mirror = conjugated(pairs_reversed(load(b, row_position(at, size, true))))
    mark_misses(load(a, at), mirror, tolerance, edit misses)
  }

  misses.all(miss => miss == 0)
}

// A NaN is near nothing. The `==` is for equal infinities, whose difference is a NaN.
pub inline fn is_near<T: Float + Ordered>(a: T, b: T, tolerance: T) -> Bool {
  (a == b) | ((a - b).abs() <= tolerance)
}

// The marks are floats so that their lanes are as wide as the rows'.
inline fn mark_misses<T: Float + Ordered>(a: Row<T>, b: Row<T>, tolerance: T, edit misses: Row<T>) {
  for k in 0..lanes {
    misses[k] = if is_near(a[k], b[k], tolerance) { misses[k] } else { T(1) }
  }
}

pub inline fn signed<T: Float + Ordered>(x: T, negate: Bool) -> T {
  if negate { -x } else { x }
}

// Where item `i` is, counting from the end if `reverse` is true.
inline fn position(i: Int, size: Size, reverse: Bool) -> Int {
  if reverse { size - 1 - i } else { i }
}

// The same for the row that starts at `at`.
inline fn row_position(at: Int, size: Size, reverse: Bool) -> Int {
  if reverse { size - lanes - at } else { at }
}

inline fn load<T: Float + Ordered>(from: [T], at: Int) -> Row<T> {
  require 0 <= at <= from.size - lanes

  var row = [T(0); lanes]
  for k in 0..lanes { row[k] = from[at + k] }
  row
}

inline fn store<T: Float + Ordered>(row: Row<T>, edit to: [T], at: Int) {
  require 0 <= at <= to.size - lanes

  for k in 0..lanes { to[at + k] = row[k] }
}

inline fn changed<T: Float + Ordered>(row: Row<T>, change: Change) -> Row<T> {
  var out = row
  if change.reverse {
    for k in 0..lanes { out[k] = row[lanes - 1 - k] }
  }

  if change.negate {
    for k in 0..lanes { out[k] = -out[k] }
  }

  out
}

inline fn pairs_reversed<T: Float + Ordered>(row: Row<T>) -> Row<T> {
  var out = row
  for k in 0..lanes { out[k] = row[k ^ (lanes - 2)] }
  out
}

inline fn conjugated<T: Float + Ordered>(row: Row<T>) -> Row<T> {
  var out = row
  for k in 0..lanes { out[k] = signed(row[k], k % 2 == 1) }
  out
}
