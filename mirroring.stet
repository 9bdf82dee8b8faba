// Decides whether a spectrum is mirrored, as a real signal's is.

import ./kernels { is_near }
import ./layouts { Layout, Length, Part, is_own_mirror }
import ./runs

// Returns the lowest bin that folding would change by more than the tolerance, or whose mirror it
// would.
pub fn first_unmirrored_bin<T: Float + Ordered>(
  values: [T],
  layout: Layout,
  length: Length,
  tolerance: T,
) -> Size? {
  require values.size == layout.size(length)

  if not is_bin_mirrored(values, layout, length, 0, tolerance) { return 0 }

  // The vector loop only says whether all is well, so a refusal takes a second, slower look.
  first_in_doubt = if are_inner_bins_mirrored(values, layout, length, tolerance) {
    runs.inner_count(length) + 1
  } else {
    1
  }

  for bin in first_in_doubt..=length / 2 {
    if not is_bin_mirrored(values, layout, length, bin, tolerance) { return bin }
  }

  none
}

fn are_inner_bins_mirrored<T: Float + Ordered>(
  values: [T],
  layout: Layout,
  length: Length,
  tolerance: T,
) -> Bool {
  if layout.is_half() { return true }

  count = runs.inner_count(length)
  runs.are_mirrored(
    values,
    runs.positive(layout, length, count),
    runs.negative(layout, length, count),
    tolerance,
  )
}

pub fn is_bin_mirrored<T: Float + Ordered>(
  values: [T],
  layout: Layout,
  length: Length,
  bin: Size,
  tolerance: T,
) -> Bool {
  require values.size == layout.size(length), bin < length

  if is_own_mirror(length, bin) {
    slot = layout.slot(length, bin, :imaginary) else return true
    return values[slot].abs() <= tolerance
  }

  Part.all.all(part => {
    // A half layout stores just one of the two, and so they can't disagree.
    slot = layout.slot(length, bin, part) else return true
    mirror_slot = layout.slot(length, length - bin, part) else return true
    is_near(values[slot], kernels.signed(values[mirror_slot], part is :imaginary), tolerance)
  })
}
