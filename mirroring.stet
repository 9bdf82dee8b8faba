// Decides whether a spectrum is mirrored, as a real signal's is.

import ./kernels { is_near }
import ./model { is_mirrored_at }
import ./pacing { Pace }
import ./places { Frequency, Places, Slots }
import ./runs

// Returns the lowest bin that folding would change by more than the tolerance, or whose mirror it
// would.
pub inline fn first_unmirrored_bin<T: Float + Ordered>(
  values: [T],
  places: Places,
  tolerance: T,
  pace: any Pace,
) -> Size? {
  proved require values.size == places.size(), tolerance >= 0

  claim match result {
    some(bin) => model.is_first_unmirrored(values, places.layout, places.length, bin, tolerance)
    none => model.is_mirrored(values, places.layout, places.length, tolerance)
  }

  if not is_real(values, places.dc(), tolerance) { return 0 }
  if places.length == 1 { return none }

  // The vector loop only says whether all is well, so a refusal takes a second, slower look.
  if not are_inner_bins_mirrored(values, places, tolerance, pace) {
    for frequency in 1..places.highest() {
      if not is_mirrored(values, places, frequency, tolerance) { return frequency }
    }
  }

  if is_highest_mirrored(values, places, tolerance) { none } else { places.highest() }
}

pub inline fn is_highest_mirrored<T: Float + Ordered>(
  values: [T],
  places: Places,
  tolerance: T,
) -> Bool {
  proved require values.size == places.size(), tolerance >= 0, places.length > 1

  claim result == is_mirrored_at(values, places.layout, places.length, places.highest(), tolerance)

  if not places.is_odd() {
    return is_real(values, places.highest_bin(:positive), tolerance)
  }

  // A half layout stores just one of the two, and so they can't disagree.
  places.layout.is_half() or is_mirrored(values, places, places.highest(), tolerance)
}

inline fn are_inner_bins_mirrored<T: Float + Ordered>(
  values: [T],
  places: Places,
  tolerance: T,
  pace: any Pace,
) -> Bool {
  proved require values.size == places.size()

  claim result == every frequency in 1..places.highest() {
    is_mirrored_at(values, places.layout, places.length, frequency, tolerance)
  }

  if places.layout.is_half() or places.highest() < 2 { return true }

  runs.are_mirrored(values, places.run(:positive), places.run(:negative), tolerance, pace)
}

inline fn is_real<T: Float + Ordered>(values: [T], bin: Slots, tolerance: T) -> Bool {
  slot = bin.imaginary else return true
  values[slot].abs() <= tolerance
}

inline fn is_mirrored<T: Float + Ordered>(
  values: [T],
  places: Places,
  frequency: Frequency,
  tolerance: T,
) -> Bool {
  proved require values.size == places.size(),
    not places.layout.is_half(),
    0 < 2 * frequency < places.length

  claim result == is_mirrored_at(values, places.layout, places.length, frequency, tolerance)

  (real, imaginary) = places.bin(frequency, :positive).get(values)
  (mirror_real, mirror_imaginary) = places.bin(frequency, :negative).get(values)
  is_near(real, mirror_real, tolerance) and is_near(imaginary, -mirror_imaginary, tolerance)
}
