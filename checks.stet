// The checks that the public calls make. Each fails with the problem that the caller is given.

import ./converting
import ./layouts { Layout, Length }
import ./mirroring
import ./model
import ./pacing { Pace }
import ./places { Places }
import ./problems { FramesProblem, InputSizes, OutputSizes, Problem, RefusedFrame, Sizes }
import ./resizing

pub inline fn check_input<T: Float + Ordered>(
  input: [T],
  layout: Layout,
  length: Length,
  tolerance: T,
) fails Problem {
  expected = layout.size(length)
  if input.size != expected {
    fail :wrong_input_size(Sizes { expected, actual: input.size })
  }

  if is_bad_tolerance(tolerance) { fail :bad_tolerance }
}

pub inline fn check_output<T>(output: [T], layout: Layout, length: Length) fails Problem {
  expected = layout.size(length)
  if output.size != expected {
    fail :wrong_output_size(Sizes { expected, actual: output.size })
  }
}

// Like `check_input`, but for a spectrogram. Returns how many frames it has.
pub inline fn check_spectrogram_input<T: Float + Ordered>(
  input: [T],
  layout: Layout,
  length: Length,
  tolerance: T,
) -> Size fails FramesProblem {
  frame_size = layout.size(length)
  if input.size % frame_size != 0 {
    fail :partial_frame(InputSizes { input: input.size, frame: frame_size })
  }

  if is_bad_tolerance(tolerance) { fail :bad_tolerance }
  input.size / frame_size
}

pub inline fn check_spectrogram_output<T>(output: [T], count: Size, layout: Layout, length: Length)
    fails FramesProblem {
  expected = i128(count) * layout.size(length)
  if output.size != expected {
    fail :wrong_output_size(OutputSizes { expected, actual: output.size })
  }
}

// Fails at the first frame that a hand-over would refuse for the numbers that it holds.
pub inline fn check_frames<T: Float + Ordered>(
  input: [T],
  count: Size,
  from: Places,
  to: Layout,
  new_length: Length,
  tolerance: T,
  pace: any Pace,
) fails FramesProblem {
  proved require input.size == count * from.size(), tolerance >= 0

  claim succeeds
    == model.can_hand_over_frames(input, count, from.layout, from.length, to, new_length, tolerance)
  claim if fails {
    fails :refused_frame(refused)
      and model.is_first_refused(
        refused, input, from.layout, from.length, to, new_length, tolerance,
      )
  }

  for number in 0..count {
    invariant model.can_hand_over_frames(
      input, number, from.layout, from.length, to, new_length, tolerance,
    )

    frame = input.chunk(number, from.layout.size(from.length))
    {
      check_fold(frame, from, to, tolerance, pace)
      check_nyquist(frame, from, to, new_length, tolerance)
    } catch reason {
      // Without this step, the claim on the frame that's refused takes a long search.
      spec given = model.frame(input, from.layout, from.length, number)
      prove model.is_reason(reason, given, from.layout, from.length, to, new_length, tolerance)
      fail :refused_frame(RefusedFrame { number, reason })
    }
  }
}

// Fails if converting would fold a spectrum that isn't mirrored.
pub inline fn check_fold<T: Float + Ordered>(
  input: [T],
  from: Places,
  to: Layout,
  tolerance: T,
  pace: any Pace,
) fails Problem {
  proved require input.size == from.size(), tolerance >= 0

  if converting.folds(from.layout, to) { check_each_bin(input, from, tolerance, pace) }
}

// Fails at the lowest bin that isn't mirrored.
pub inline fn check_each_bin<T: Float + Ordered>(
  input: [T],
  places: Places,
  tolerance: T,
  pace: any Pace,
) fails Problem {
  proved require input.size == places.size(), tolerance >= 0

  if mirroring.first_unmirrored_bin(input, places, tolerance, pace) is some(bin) {
    fail :not_mirrored(bin)
  }
}

// Fails if `to` is a half layout, and padding in it would lose more of the input's Nyquist value
// than the tolerance.
pub inline fn check_nyquist<T: Float + Ordered>(
  input: [T],
  places: Places,
  to: Layout,
  new_length: Length,
  tolerance: T,
) fails Problem {
  proved require input.size == places.size(), tolerance >= 0

  if not to.is_half() or places.is_odd() or new_length <= places.length { return }
  if not mirroring.is_highest_mirrored(input, places, tolerance) {
    fail :not_mirrored(places.highest())
  }

  if not resizing.survives_halving(input, places, tolerance) { fail :nyquist_too_small }
}

// With much more room than this, a silent or negated output would fit.
pub fn check_relative_tolerance(tolerance: F64) fails Problem {
  if is_bad_tolerance(tolerance) or tolerance > 0.5 { fail :bad_tolerance }
}

inline fn is_bad_tolerance<T: Float + Ordered>(tolerance: T) -> Bool {
  tolerance.is_nan() or tolerance < 0
}
