// Works on many bins at once, by choosing the vector loop that suits their layout.

import ./kernels { Change }
import ./layouts { Parts }
import ./places { Frequency, Places }

// Where a layout keeps some neighboring bins. The starts are the lowest slots that each part uses.
pub type Run { parts: Parts, count: Size, real_start: Size, imaginary_start: Size }

// The inner frequencies from `first` to `last`, or their negatives.
pub inline fn locate(places: Places, first: Frequency, last: Frequency, is_negative: Bool) -> Run {
  require 1 <= first <= last <= places.inner_count()

  (a, b) = (places.inner(first, is_negative), places.inner(last, is_negative))
  Run {
    parts: places.layout.parts,
    count: last - first + 1,
    real_start: min(a.real, b.real),
    imaginary_start: min(a.imaginary, b.imaginary),
  }
}

fn Run.pairs<T>(self, values: [T]) -> [T] { values[@real_start..@real_start + 2 * @count] }
fn Run.reals<T>(self, values: [T]) -> [T] { values[@real_start..@real_start + @count] }

fn Run.imaginaries<T>(self, values: [T]) -> [T] {
  values[@imaginary_start..@imaginary_start + @count]
}

// Copies a run's bins to another's. `change` says whether to reverse and to conjugate them.
pub fn transfer<T: Float + Ordered>(
  input: [T],
  from: Run,
  edit output: [T],
  to: Run,
  change: Change,
) {
  require from.count == to.count

  is_one_backward = (from.parts is :split_reversed) != (to.parts is :split_reversed)
  real_change = Change { reverse: change.reverse }
  imaginary_change = Change { reverse: change.reverse != is_one_backward, negate: change.negate }

  if to.parts is :interleaved {
    edit pairs = output[to.real_start..to.real_start + 2 * to.count]
    if from.parts is :interleaved {
      kernels.copy_pairs(from.pairs(input), edit pairs, change.reverse, change.negate)
    } else {
      kernels.interleave(
        from.reals(input),
        from.imaginaries(input),
        edit pairs,
        real_change,
        imaginary_change,
      )
    }

    return
  }

  output.edit_split(to.imaginary_start, (edit before, edit after) => {
    edit reals = before[to.real_start..to.real_start + to.count]
    edit imaginaries = after[..to.count]
    if from.parts is :interleaved {
      kernels.deinterleave(
        from.pairs(input),
        edit reals,
        edit imaginaries,
        real_change,
        imaginary_change,
      )
    } else {
      kernels.copy_line(from.reals(input), edit reals, real_change)
      kernels.copy_line(from.imaginaries(input), edit imaginaries, imaginary_change)
    }
  })
}

pub fn clear<T: Float + Ordered>(edit values: [T], run: Run) {
  if run.parts is :interleaved {
    values[run.real_start..run.real_start + 2 * run.count].fill(0)
  } else {
    values[run.real_start..run.real_start + run.count].fill(0)
    values[run.imaginary_start..run.imaginary_start + run.count].fill(0)
  }
}

// Whether each bin of one run is within the tolerance of the conjugate of its mirror in the other.
pub fn are_mirrored<T: Float + Ordered>(values: [T], a: Run, b: Run, tolerance: T) -> Bool {
  require a.parts == b.parts, a.count == b.count

  if a.parts is :interleaved {
    return kernels.pairs_are_mirrored(a.pairs(values), b.pairs(values), tolerance)
  }

  kernels.lines_are_mirrored(a.reals(values), b.reals(values), false, tolerance)
    and kernels.lines_are_mirrored(a.imaginaries(values), b.imaginaries(values), true, tolerance)
}
