// Works on many bins at once, by choosing the vector loop that suits their layout.

import ./kernels { Change }
import ./layouts { Layout, Length, Parts }

// Where a layout keeps some neighboring bins. The starts are the lowest slots that each part uses.
pub type Run { parts: Parts, count: Size, real_start: Size, imaginary_start: Size }

// The number of frequencies between DC and the highest one. Every layout keeps these *inner* bins
// in order, and likewise their negatives. The rest are *end* bins, which are handled one at a time.
pub fn inner_count(length: Length) -> Size { max(length / 2 - 1, 0) }

// The frequencies from 1 to `count`.
pub fn positive(layout: Layout, length: Length, count: Size) -> Run {
  require count <= inner_count(length)

  locate(layout, length, 1, count)
}

// The frequencies from `-count` to -1.
pub fn negative(layout: Layout, length: Length, count: Size) -> Run {
  require count <= inner_count(length), not layout.is_half()

  locate(layout, length, length - count, count)
}

fn locate(layout: Layout, length: Length, first_bin: Size, count: Size) -> Run {
  parts = layout.parts
  if count == 0 {
    return Run { parts, count, real_start: 0, imaginary_start: 0 }
  }

  lowest_imaginary = if parts is :split_reversed { first_bin + count - 1 } else { first_bin }
  real_start = layout.slot(length, first_bin, :real) else panic("an inner bin has a real slot")
  imaginary_start = layout.slot(length, lowest_imaginary, :imaginary)
    else panic("an inner bin has an imaginary slot")
  Run { parts, count, real_start, imaginary_start }
}

fn Run.pairs<T>(self, values: [T]) -> [T] { values[@real_start..@real_start + 2 * @count] }
fn Run.reals<T>(self, values: [T]) -> [T] { values[@real_start..@real_start + @count] }

fn Run.imaginaries<T>(self, values: [T]) -> [T] {
  values[@imaginary_start..@imaginary_start + @count]
}

// Copies a run's bins to another's. `change` says whether to reverse and to conjugate them.
pub fn transfer<T: Float + Ordered>(
  input: [T],
  from: Run,
  edit output: [T],
  to: Run,
  change: Change,
) {
  require from.count == to.count

  is_one_backward = (from.parts is :split_reversed) != (to.parts is :split_reversed)
  real_change = Change { reverse: change.reverse }
  imaginary_change = Change { reverse: change.reverse != is_one_backward, negate: change.negate }

  if to.parts is :interleaved {
    edit pairs = output[to.real_start..to.real_start + 2 * to.count]
    if from.parts is :interleaved {
      kernels.copy_pairs(from.pairs(input), edit pairs, change.reverse, change.negate)
    } else {
      kernels.interleave(
        from.reals(input),
        from.imaginaries(input),
        edit pairs,
        real_change,
        imaginary_change,
      )
    }

    return
  }

  output.edit_split(to.imaginary_start, (edit before, edit after) => {
    edit reals = before[to.real_start..to.real_start + to.count]
    edit imaginaries = after[..to.count]
    if from.parts is :interleaved {
      kernels.deinterleave(
        from.pairs(input),
        edit reals,
        edit imaginaries,
        real_change,
        imaginary_change,
      )
    } else {
      kernels.copy_line(from.reals(input), edit reals, real_change)
      kernels.copy_line(from.imaginaries(input), edit imaginaries, imaginary_change)
    }
  })
}

// Zeroes the inner frequencies above `kept`, and their negatives.
pub fn clear_above<T: Float + Ordered>(
  edit values: [T],
  layout: Layout,
  length: Length,
  kept: Size,
) {
  require kept <= inner_count(length)

  count = inner_count(length) - kept
  clear(edit values, locate(layout, length, kept + 1, count))
  if not layout.is_half() {
    clear(edit values, locate(layout, length, length - kept - count, count))
  }
}

fn clear<T: Float + Ordered>(edit values: [T], run: Run) {
  if run.parts is :interleaved {
    values[run.real_start..run.real_start + 2 * run.count].fill(0)
  } else {
    values[run.real_start..run.real_start + run.count].fill(0)
    values[run.imaginary_start..run.imaginary_start + run.count].fill(0)
  }
}

// Whether each bin of one run is within the tolerance of the conjugate of its mirror in the other.
pub fn are_mirrored<T: Float + Ordered>(values: [T], a: Run, b: Run, tolerance: T) -> Bool {
  require a.parts == b.parts, a.count == b.count

  if a.parts is :interleaved {
    return kernels.pairs_are_mirrored(a.pairs(values), b.pairs(values), tolerance)
  }

  kernels.lines_are_mirrored(a.reals(values), b.reals(values), false, tolerance)
    and kernels.lines_are_mirrored(a.imaginaries(values), b.imaginaries(values), true, tolerance)
}
