// The vector loops, which reverse, interleave, negate, multiply and compare floats and know nothing
// about layouts.
//
// A *line* is a slice of real parts or of imaginary parts, and *pairs* are the two interleaved.
// Each loop works a row at a time, and only a slice that's shorter than a row needs scalar code.
//
// A store that crosses from one cache line to the next takes twice as long. A list usually begins
// on a cache line, so each loop takes an `alignment_hint`, which is the index at which its output
// begins in that list, and keeps its rows in step with it. A wrong hint only costs time. Just its
// low bits matter, so a sum that gives one may wrap.

import ./model { is_within }

const lanes = 16
const lines_ahead = 4  // How many cache lines ahead of a store to prefetch.

type Row<T> = [T; lanes]

// What to do to a line on the way.
pub data Change { reverse: Bool = false, negate: Bool = false }

pub data Changes { real: Change, imaginary: Change }

// The item that a change puts at index i of a line.
pub spec fn line_item<T: Float + Ordered>(line: [T], i: Int, change: Change) -> T {
  require 0 <= i < line.size

  item = line[if change.reverse { line.size - 1 - i } else { i }]
  if change.negate { -item } else { item }
}

// The same for pairs. Reversing keeps each pair's own order, and negating only changes its second
// number.
pub spec fn pairs_item<T: Float + Ordered>(pairs: [T], i: Int, change: Change) -> T {
  require 0 <= i < pairs.size, pairs.size % 2 == 0

  item = pairs[if change.reverse { pairs.size - 2 - i + 2 * (i % 2) } else { i }]
  if change.negate and i % 2 == 1 { -item } else { item }
}

// The item at index i of the pairs that are made from two changed lines.
pub spec fn interleaved_item<T: Float + Ordered>(
  reals: [T],
  imaginaries: [T],
  i: Int,
  changes: Changes,
) -> T {
  require reals.size == imaginaries.size, 0 <= i < 2 * reals.size

  if i % 2 == 0 {
    line_item(reals, i / 2, changes.real)
  } else {
    line_item(imaginaries, i / 2, changes.imaginary)
  }
}

// The item at index i of the changed line that has one number from each pair.
pub spec fn extracted_item<T: Float + Ordered>(
  pairs: [T],
  offset: Int,
  i: Int,
  change: Change,
) -> T {
  require 0 <= offset <= 1, 0 <= i, 2 * i + 2 <= pairs.size

  item = pairs[offset + if change.reverse { pairs.size - 2 - 2 * i } else { 2 * i }]
  if change.negate { -item } else { item }
}

// Whether `a` is near `b` backward, or with `negate`, near the negative of that.
pub spec fn mirrors_line<T: Float + Ordered>(a: [T], b: [T], negate: Bool, tolerance: T) -> Bool {
  require a.size == b.size

  every i in 0..a.size {
    is_within(a[i], line_item(b, i, Change { reverse: true, negate }), tolerance)
  }
}

// Whether `a` is near the conjugates of `b`'s pairs, taken backward.
pub spec fn mirrors_pairs<T: Float + Ordered>(a: [T], b: [T], tolerance: T) -> Bool {
  require a.size == b.size, a.size % 2 == 0

  every i in 0..a.size {
    is_within(a[i], pairs_item(b, i, Change { reverse: true, negate: true }), tolerance)
  }
}

pub simd fn copy_line<T: Float + Ordered>(
  from: [T],
  edit to: [T],
  alignment_hint: Int,
  change: Change,
) {
  require from.size == to.size

  claim every i in 0..to.size { identical(to[i], line_item(from, i, change)) }

  size = to.size
  if size < lanes {
    for i in 0..size {
      to[i] = signed(from[position(i, 1, size, change.reverse)], change.negate)
    }

    return
  }

  specialize(change, fixed => {
    write_rows(edit to, alignment_hint, 1, at => {
      invariant every i in 0..min(at, size) { identical(to[i], line_item(from, i, change)) }

      changed(load(from, position(at, lanes, size, fixed.reverse)), fixed)
    })
  })
}

pub simd fn copy_pairs<T: Float + Ordered>(
  from: [T],
  edit to: [T],
  alignment_hint: Int,
  change: Change,
) {
  require from.size == to.size, to.size % 2 == 0

  claim every i in 0..to.size { identical(to[i], pairs_item(from, i, change)) }

  size = to.size
  if size < lanes {
    for i in 0..size by 2 {
      source = position(i, 2, size, change.reverse)
      to[i] = from[source]
      to[i + 1] = signed(from[source + 1], change.negate)
    }

    return
  }

  specialize(change, fixed => {
    // A plain copy's rows may cut pairs, so they stay in step even if the pairs begin at an odd
    // index, as a compact layout's do. Otherwise resizing one takes up to half as long again.
    unit = if fixed.reverse or fixed.negate { 2 } else { 1 }
    write_rows(edit to, alignment_hint, unit, at => {
      invariant unit == 1 or at % 2 == 0
      invariant every i in 0..min(at, size) { identical(to[i], pairs_item(from, i, change)) }

      pairs_changed(load(from, position(at, lanes, size, fixed.reverse)), fixed)
    })
  })
}

pub simd fn interleave<T: Float + Ordered>(
  reals: [T],
  imaginaries: [T],
  edit pairs: [T],
  alignment_hint: Int,
  reverse_reals: Bool,
  imaginary_change: Change,
) {
  require imaginaries.size == reals.size, pairs.size == 2 * reals.size

  spec changes = Changes { real: Change { reverse: reverse_reals }, imaginary: imaginary_change }
  claim every i in 0..pairs.size {
    identical(pairs[i], interleaved_item(reals, imaginaries, i, changes))
  }

  size = reals.size
  if size < lanes {
    for i in 0..size {
      pairs[2 * i] = reals[position(i, 1, size, reverse_reals)]
      pairs[2 * i + 1] =
        signed(imaginaries[position(i, 1, size, imaginary_change.reverse)], imaginary_change.negate)
    }

    return
  }

  specialize_flag(reverse_reals, reverse => specialize(imaginary_change, fixed => {
    each_row(size, alignment_hint >> 1, 1, at => {
      invariant every i in 0..2 * min(at, size) {
        identical(pairs[i], interleaved_item(reals, imaginaries, i, changes))
      }

      real = load(reals, position(at, lanes, size, reverse))
      imaginary = changed(load(imaginaries, position(at, lanes, size, fixed.reverse)), Change {
        negate: fixed.negate,
      })

      for half in 0..2 {
        var row = [T(0); lanes]
        for k in 0..lanes {
          i = (half * lanes + k) / 2
          row[k] = if k % 2 == 0 {
            real[position(i, 1, lanes, reverse)]
          } else {
            imaginary[position(i, 1, lanes, fixed.reverse)]
          }
        }

        store(row, edit pairs, 2 * at + half * lanes)
      }
    })
  }))
}

// Copies one number from each pair. `offset` says which.
pub simd fn extract<T: Float + Ordered, offset>(
  pairs: [T],
  edit line: [T],
  alignment_hint: Int,
  change: Change,
) {
  require pairs.size == 2 * line.size, offset <= 1

  claim every i in 0..line.size { identical(line[i], extracted_item(pairs, offset, i, change)) }

  size = line.size
  if size < lanes {
    for i in 0..size {
      line[i] = signed(pairs[2 * position(i, 1, size, change.reverse) + offset], change.negate)
    }

    return
  }

  specialize(change, fixed => {
    write_rows(edit line, alignment_hint, 1, at => {
      invariant every i in 0..min(at, size) {
        identical(line[i], extracted_item(pairs, offset, i, change))
      }

      first = 2 * position(at, lanes, size, fixed.reverse)
      (low, high) = (load(pairs, first), load(pairs, first + lanes))
      var row = [T(0); lanes]
      for k in 0..lanes {
        i = 2 * position(k, 1, lanes, fixed.reverse) + offset
        row[k] = if i < lanes { low[i] } else { high[i - lanes] }
      }

      changed(row, Change { negate: fixed.negate })
    })
  })
}

pub simd fn clear<T: Float + Ordered>(edit values: [T], alignment_hint: Int) {
  claim every i in 0..values.size { identical(values[i], T(0)) }

  if values.size < lanes {
    values.fill(0)
  } else {
    write_rows(edit values, alignment_hint, 1, _ => [T(0); lanes])
  }
}

pub simd fn multiply<T: Float + Ordered>(edit values: [T], alignment_hint: Int, factor: T) {
  claim every i in 0..values.size { identical(values[i], (old values)[i] * factor) }

  size = values.size
  if size < lanes {
    for i in 0..size { values[i] *= factor }
    return
  }

  // The first and the last row overlap the others, so they're read before anything is written.
  (first, last) = (load(values, 0), load(values, size - lanes))
  start = lanes - (alignment_hint & (lanes - 1))
  for at in start..size - lanes by lanes {
    invariant every i in start..size {
      identical(values[i], if i < at { (old values)[i] * factor } else { (old values)[i] })
    }

    store(times(load(values, at), factor), edit values, at)
  }

  store(times(first, factor), edit values, 0)
  store(times(last, factor), edit values, size - lanes)
}

pub simd fn lines_are_mirrored<T: Float + Ordered>(
  a: [T],
  b: [T],
  alignment_hint: Int,
  negate: Bool,
  tolerance: T,
) -> Bool {
  require a.size == b.size

  claim result == mirrors_line(a, b, negate, tolerance)

  size = a.size
  if size < lanes {
    for i in 0..size {
      if not is_near(a[i], signed(b[size - 1 - i], negate), tolerance) { return false }
    }

    return true
  }

  specialize_flag(negate, fixed => rows_are_mirrored(a, b, alignment_hint, 1, fixed, tolerance))
}

pub simd fn pairs_are_mirrored<T: Float + Ordered>(
  a: [T],
  b: [T],
  alignment_hint: Int,
  tolerance: T,
) -> Bool {
  require a.size == b.size, a.size % 2 == 0

  claim result == mirrors_pairs(a, b, tolerance)

  size = a.size
  if size < lanes {
    for i in 0..size by 2 {
      mirror = size - 2 - i
      if not is_near(a[i], b[mirror], tolerance) { return false }
      if not is_near(a[i + 1], -b[mirror + 1], tolerance) { return false }
    }

    return true
  }

  rows_are_mirrored(a, b, alignment_hint, 2, true, tolerance)
}

// Compares lines if `unit` is 1, and pairs if it's 2.
inline fn rows_are_mirrored<T: Float + Ordered>(
  a: [T],
  b: [T],
  alignment_hint: Int,
  unit: Int,
  negate: Bool,
  tolerance: T,
) -> Bool {
  require a.size >= lanes, 1 <= unit <= 2
  proved require a.size == b.size, unit == 1 or a.size % 2 == 0

  claim result == is_mirrored_up_to(a, b, a.size, unit, negate, tolerance)

  change = Change { reverse: true, negate }

  // The marks are floats so that their lanes are as wide as the rows'.
  var misses = [T(0); lanes]
  each_row(a.size, alignment_hint, unit, at => {
    invariant unit == 1 or at % 2 == 0
    invariant if every k in 0..lanes { misses[k] == 0 } {
      is_mirrored_up_to(a, b, min(at, a.size), unit, negate, tolerance)
    } else {
      not is_mirrored_up_to(a, b, a.size, unit, negate, tolerance)
    }

    (row, other) = (load(a, at), load(b, a.size - lanes - at))
    mirror = if unit == 1 { changed(other, change) } else { pairs_changed(other, change) }
    for k in 0..lanes {
      misses[k] = if is_near(row[k], mirror[k], tolerance) { misses[k] } else { T(1) }
    }
  })

  var found: u32 = 0
  for k in 0..lanes {
    invariant (found == 0) == every j in 0..k { misses[j] == 0 }

    found |= if misses[k] != 0 { u32(1) << k } else { 0 }
  }

  found == 0
}

spec fn is_mirrored_up_to<T: Float + Ordered>(
  a: [T],
  b: [T],
  end: Int,
  unit: Int,
  negate: Bool,
  tolerance: T,
) -> Bool {
  require end <= a.size, a.size == b.size, unit == 1 or a.size % 2 == 0

  change = Change { reverse: true, negate }
  every i in 0..end {
    is_within(
      a[i],
      if unit == 1 { line_item(b, i, change) } else { pairs_item(b, i, change) },
      tolerance,
    )
  }
}

inline fn write_rows<T: Float + Ordered>(
  edit to: [T],
  alignment_hint: Int,
  unit: Int,
  row: fn(Int) -> Row<T>,
) {
  require to.size >= lanes, 1 <= unit <= 2

  each_row(to.size, alignment_hint, unit, at => store(row(at), edit to, at))
}

// Visits the starts of rows that cover `size` items, and are multiples of `unit`. The first and the
// last row overlap the others, so that those can be in step with the hint.
inline fn each_row(size: Size, alignment_hint: Int, unit: Int, visit: fn(Int)) {
  require size >= lanes, 1 <= unit <= 2

  visit(0)
  for at in lanes - (alignment_hint & (lanes - unit))..size - lanes by lanes { visit(at) }
  visit(size - lanes)
}

// Has the compiler make a copy of `f` for each change, so that its loop has no branches.
inline fn specialize(change: Change, f: fn(Change)) {
  specialize_flag(change.reverse, reverse => specialize_flag(change.negate, negate => f(Change {
    reverse,
    negate,
  })))
}

inline fn specialize_flag<R>(flag: Bool, f: fn(Bool) -> R) -> R {
  if flag { f(true) } else { f(false) }
}

// A NaN is near nothing. The `==` is for equal infinities, whose difference is a NaN.
pub inline fn is_near<T: Float + Ordered>(a: T, b: T, tolerance: T) -> Bool {
  claim result == is_within(a, b, tolerance)

  (a == b) | ((a - b).abs() <= tolerance)
}

pub inline fn signed<T: Float + Ordered>(x: T, negate: Bool) -> T {
  if negate { -x } else { x }
}

// Where the `count` items that start at `at` are, counting from the end if `reverse` is true.
pub inline fn position(at: Int, count: Int, size: Size, reverse: Bool) -> Int {
  if reverse { size - count - at } else { at }
}

// The `size` items that start at `at`, counting from the end if `reverse` is true.
pub inline fn part_of<T>(line: [T], at: Int, size: Size, reverse: Bool) -> [T] {
  start = position(at, size, line.size, reverse)
  line[start..start + size]
}

inline fn load<T: Float + Ordered>(from: [T], at: Int) -> Row<T> {
  require 0 <= at <= from.size - lanes

  claim every k in 0..lanes { identical(result[k], from[at + k]) }

  var row = [T(0); lanes]
  for k in 0..lanes { row[k] = from[at + k] }
  row
}

inline fn store<T: Float + Ordered>(row: Row<T>, edit to: [T], at: Int) {
  require 0 <= at <= to.size - lanes

  claim every i in 0..to.size {
    identical(to[i], if at <= i < at + lanes { row[i - at] } else { (old to)[i] })
  }

  // Stores wait for their cache lines in turn, but prefetches don't.
  floats_per_line = if T.float_bits() == 32 { 16 } else { 8 }
  to.prefetch(at + lines_ahead * floats_per_line)
  if floats_per_line < lanes { to.prefetch(at + (lines_ahead + 1) * floats_per_line) }
  for k in 0..lanes { to[at + k] = row[k] }
}

inline fn changed<T: Float + Ordered>(row: Row<T>, change: Change) -> Row<T> {
  claim every k in 0..lanes { identical(result[k], line_item(row, k, change)) }

  var out = row
  for k in 0..lanes {
    out[k] = signed(row[position(k, 1, lanes, change.reverse)], change.negate)
  }

  out
}

inline fn pairs_changed<T: Float + Ordered>(row: Row<T>, change: Change) -> Row<T> {
  claim every k in 0..lanes { identical(result[k], pairs_item(row, k, change)) }

  var out = row
  if change.reverse {
    for k in 0..lanes { out[k] = row[k ^ (lanes - 2)] }
  }

  if change.negate {
    for k in 0..lanes { out[k] = signed(out[k], k % 2 == 1) }
  }

  out
}

inline fn times<T: Float + Ordered>(row: Row<T>, factor: T) -> Row<T> {
  claim every k in 0..lanes { identical(result[k], row[k] * factor) }

  var out = row
  for k in 0..lanes { out[k] = row[k] * factor }
  out
}
