// Works on many bins at once, by choosing the vector loop that suits their layout.

import ./kernels { Change, Changes }
import ./layouts { Part }
import ./model { conjugate, is_within }
import ./pacing { Pace }
import ./places { Run, imaginaries_of, pairs_of, reals_of }

// Copies a run's bins to another's. `change` says whether to reverse and to conjugate them.
pub inline fn transfer<T: Float + Ordered>(
  input: [T],
  from: Run,
  edit output: [T],
  to: Run,
  change: Change,
  pace: any Pace,
) {
  require from.count == to.count
  proved require from.fits(input.size), to.fits(output.size)

  claim to.is_all_that_changed(old output, output)
  claim every index in 0..to.count {
    every part: Part {
      item = input[from.slot(if change.reverse { to.count - 1 - index } else { index }, part)]
      identical(
        output[to.slot(index, part)],
        if change.negate { conjugate(item, part) } else { item },
      )
    }
  }

  is_one_backward = (from.parts is :split_reversed) != (to.parts is :split_reversed)
  changes = Changes {
    real: Change { reverse: change.reverse },
    imaginary: Change { reverse: change.reverse != is_one_backward, negate: change.negate },
  }

  if from.parts is :interleaved {
    if to.parts is :interleaved {
      pace.copy_pairs(pairs_of(input, from), edit output, to, change)
    } else {
      pace.deinterleave(pairs_of(input, from), edit output, to, changes)
    }
  } else if to.parts is :interleaved {
    pace.interleave(input, from, edit output, to, changes)
  } else {
    pace.copy_line(
      reals_of(input, from),
      edit reals_of(edit output, to),
      to.real_start,
      changes.real,
    )
    pace.copy_line(
      imaginaries_of(input, from),
      edit imaginaries_of(edit output, to),
      to.imaginary_start,
      changes.imaginary,
    )
  }
}

pub inline fn clear<T: Float + Ordered>(edit output: [T], run: Run) {
  proved require run.fits(output.size)

  claim every slot in 0..output.size {
    identical(output[slot], if run.has(slot) { T(0) } else { (old output)[slot] })
  }

  if run.parts is :interleaved {
    kernels.clear(edit pairs_of(edit output, run), run.real_start)
  } else {
    kernels.clear(edit reals_of(edit output, run), run.real_start)
    kernels.clear(edit imaginaries_of(edit output, run), run.imaginary_start)
  }
}

pub inline fn multiply<T: Float + Ordered>(edit output: [T], run: Run, factor: T, pace: any Pace) {
  proved require run.fits(output.size)

  claim every slot in 0..output.size {
    before = (old output)[slot]
    identical(output[slot], if run.has(slot) { before * factor } else { before })
  }

  if run.parts is :interleaved {
    pace.multiply(edit pairs_of(edit output, run), run.real_start, factor)
  } else {
    pace.multiply(edit reals_of(edit output, run), run.real_start, factor)
    pace.multiply(edit imaginaries_of(edit output, run), run.imaginary_start, factor)
  }
}

// Whether each bin of one run is within the tolerance of the conjugate of its mirror in the other.
pub inline fn are_mirrored<T: Float + Ordered>(
  values: [T],
  a: Run,
  b: Run,
  tolerance: T,
  pace: any Pace,
) -> Bool {
  require a.parts == b.parts, a.count == b.count
  proved require a.fits(values.size), b.fits(values.size)

  claim result == every index in 0..a.count {
    every part: Part {
      is_within(
        values[a.slot(index, part)],
        conjugate(values[b.slot(a.count - 1 - index, part)], part),
        tolerance,
      )
    }
  }

  if a.parts is :interleaved {
    // Each float of the pairs is one part of some bin.
    prove every i in 0..2 * a.count {
      part: Part = if i % 2 == 0 { :real } else { :imaginary }
      identical(pairs_of(values, a)[i], values[a.slot(i / 2, part)])
    }

    return pace.pairs_are_mirrored(
      pairs_of(values, a),
      pairs_of(values, b),
      a.real_start,
      tolerance,
    )
  }

  (imaginaries, mirrors) = (imaginaries_of(values, a), imaginaries_of(values, b))

  // Each float of the lines is one part of some bin.
  prove every i in 0..a.count {
    index = if a.parts is :split { i } else { a.count - 1 - i }
    identical(reals_of(values, a)[i], values[a.slot(i, :real)])
      and identical(imaginaries[i], values[a.slot(index, :imaginary)])
  }

  pace.lines_are_mirrored(reals_of(values, a), reals_of(values, b), a.real_start, false, tolerance)
    and pace.lines_are_mirrored(imaginaries, mirrors, a.imaginary_start, true, tolerance)
}
