// Converts frequency spectra among full, centered and half-length layouts.
//
// This file has the public calls and their claims. Each call makes all its checks, which are in
// checks.stet, before it allocates or writes anything. The claims' words are defined in model.stet.

pub module

import ./checks {
  check_each_bin, check_fold, check_frames, check_input, check_nyquist, check_output,
  check_relative_tolerance, check_spectrogram_input, check_spectrogram_output,
}
import ./conventions
import ./converting
import ./handing
import ./identifying
import ./layouts
import ./model
import ./pacing { AtOnce }
import ./places { Places }
import ./problems
import ./resizing
import ./scales
import ./signal
import ./threading { Threaded }
import ./fitting

pub type Layout = layouts.Layout
pub type Bins = layouts.Bins
pub type Parts = layouts.Parts
pub type Sign = layouts.Sign
pub type Part = layouts.Part
pub type Length = layouts.Length
pub type Rule = scales.Rule
pub type Scale = scales.Scale
pub type Convention = scales.Convention
pub type Match = identifying.Match
pub type Identity = identifying.Identity
pub type ConventionIdentity = conventions.ConventionIdentity
pub type Problem = problems.Problem
pub type Sizes = problems.Sizes
pub type FramesProblem = problems.FramesProblem
pub type InputSizes = problems.InputSizes
pub type OutputSizes = problems.OutputSizes
pub type RefusedFrame = problems.RefusedFrame

// Returns the same spectrum in another layout. `length` is the signal's, since a half layout's size
// doesn't always tell it.
//
// If `to` leaves out numbers that `from` stores, the spectrum has to pass `check_mirrored`. The
// numbers that are kept are copied as they are, and not averaged with their mirrors.
//
// A large spectrum is converted on several threads.
pub fn convert<T: Float + Ordered>(
  input: [T],
  from: Layout,
  to: Layout,
  length: Length,
  tolerance: T = 0,
) -> List<T> fails Problem {
  // A well-formed call is refused just when it would fold a spectrum that isn't mirrored.
  spec is_well_formed = input.size == from.size(length) and tolerance >= 0
  claim succeeds == (is_well_formed and model.can_convert(input, from, to, length, tolerance))
  claim if fails :not_mirrored(bin) {
    model.is_first_unmirrored(input, from, length, bin, tolerance)
  }

  claim if succeeds { model.is_conversion(input, from, result, to, length) }
  claim never panics

  check_input(input, from, length, tolerance)
  (source, target) = (Places(from, length), Places(to, length))
  check_fold(input, source, to, tolerance, Threaded {})
  var output = List.filled(to.size(length), T(0))
  converting.convert(input, source, edit output, target, Threaded {})
  output
}

// Like `convert`, but fills a buffer of `to.size(length)` floats. It doesn't allocate, or use other
// threads. In every `_into` call, keep the buffer apart from the input: a list that's passed as
// both is first copied by the caller, which does allocate.
pub fn convert_into<T: Float + Ordered>(
  input: [T],
  from: Layout,
  edit output: [T],
  to: Layout,
  length: Length,
  tolerance: T = 0,
) fails Problem {
  // A well-formed call is refused just when it would fold a spectrum that isn't mirrored.
  spec is_well_formed =
    input.size == from.size(length) and output.size == to.size(length) and tolerance >= 0
  claim succeeds == (is_well_formed and model.can_convert(input, from, to, length, tolerance))
  claim if fails :not_mirrored(bin) {
    model.is_first_unmirrored(input, from, length, bin, tolerance)
  }

  claim if succeeds { model.is_conversion(input, from, output, to, length) }
  claim if fails { identical(output, old output) }
  claim never allocates
  claim never panics

  check_input(input, from, length, tolerance)
  check_output(output, to, length)  // `hand_over_into` says why it checks this after the fold.
  (source, target) = (Places(from, length), Places(to, length))
  check_fold(input, source, to, tolerance, AtOnce {})
  converting.convert(input, source, edit output, target, AtOnce {})
}

// Returns the spectrum padded with zeros or trimmed to `new_length`, in the same layout. Both
// happen at the highest frequencies, and nothing is rescaled.
//
// Padding an even length shares its Nyquist value between the positive and the negative frequency.
// Trimming to an even length adds those two, so it undoes padding.
//
// The tolerance only matters when a half layout of even length is padded. That can't keep an
// imaginary part at Nyquist, or the last bit of a value whose half underflows. The call fails if it
// would lose more than the tolerance.
//
// A large spectrum is copied on several threads.
pub fn resize<T: Float + Ordered>(
  input: [T],
  layout: Layout,
  length: Length,
  new_length: Length,
  tolerance: T = 0,
) -> List<T> fails Problem {
  // A well-formed call is refused just when it would lose too much of a half layout's Nyquist.
  spec is_well_formed = input.size == layout.size(length) and tolerance >= 0
  claim succeeds
    == (is_well_formed and model.can_resize(input, layout, length, new_length, tolerance))
  claim if succeeds { model.is_resizing(input, layout, length, result, new_length) }
  claim never panics

  check_input(input, layout, length, tolerance)
  source = Places(layout, length)
  check_nyquist(input, source, layout, new_length, tolerance)
  var output = List.filled(layout.size(new_length), T(0))
  resizing.resize(input, source, edit output, Places(layout, new_length), Threaded {})
  output
}

// Like `resize`, but fills a buffer of `layout.size(new_length)` floats. It doesn't allocate, or
// use other threads.
pub fn resize_into<T: Float + Ordered>(
  input: [T],
  layout: Layout,
  length: Length,
  edit output: [T],
  new_length: Length,
  tolerance: T = 0,
) fails Problem {
  // A well-formed call is refused just when it would lose too much of a half layout's Nyquist.
  spec is_well_formed =
    input.size == layout.size(length) and output.size == layout.size(new_length) and tolerance >= 0
  claim succeeds
    == (is_well_formed and model.can_resize(input, layout, length, new_length, tolerance))
  claim if succeeds { model.is_resizing(input, layout, length, output, new_length) }
  claim if fails { identical(output, old output) }
  claim never allocates
  claim never panics

  check_input(input, layout, length, tolerance)
  check_output(output, layout, new_length)
  source = Places(layout, length)
  check_nyquist(input, source, layout, new_length, tolerance)
  resizing.resize(input, source, edit output, Places(layout, new_length), AtOnce {})
}

// Returns the spectrum of the same wave at the same level, in another convention and at another
// length. Its numbers are those of `convert` at the old length, then `resize` in the new layout,
// and then multiplying each by `hand_over_factor`. It's refused as the first of those to fail would
// be, so the tolerance is in the input's units.
//
// A large spectrum is handed over on several threads.
pub fn hand_over<T: Float + Ordered>(
  input: [T],
  from: Convention,
  length: Length,
  to: Convention,
  new_length: Length,
  tolerance: T = 0,
) -> List<T> fails Problem {
  spec is_well_formed = input.size == from.layout.size(length) and tolerance >= 0
  spec can_move = is_well_formed
    and model.can_hand_over(input, from.layout, length, to.layout, new_length, tolerance)
  spec scaling = scales.factor<T>(from.scale, length, to.scale, new_length)
  claim succeeds == (can_move and scaling is not none)
  claim (fails :bad_scale) == (can_move and scaling is none)
  claim if succeeds and scaling is some(expected) {
    model.is_hand_over(input, from.layout, length, result, to.layout, new_length, expected)
  }

  claim if is_well_formed and not can_move {
    fails problem
      and model.is_reason(problem, input, from.layout, length, to.layout, new_length, tolerance)
  }

  claim never panics

  check_input(input, from.layout, length, tolerance)
  (source, target) = (Places(from.layout, length), Places(to.layout, new_length))
  check_fold(input, source, to.layout, tolerance, Threaded {})
  check_nyquist(input, source, to.layout, new_length, tolerance)
  factor = hand_over_factor<T>(from.scale, length, to.scale, new_length)
  var output = List.filled(to.layout.size(new_length), T(0))
  handing.hand_over(input, source, edit output, target, factor, Threaded {})
  output
}

// Like `hand_over`, but fills a buffer of `to.layout.size(new_length)` floats. It doesn't allocate,
// or use other threads.
pub fn hand_over_into<T: Float + Ordered>(
  input: [T],
  from: Convention,
  length: Length,
  edit output: [T],
  to: Convention,
  new_length: Length,
  tolerance: T = 0,
) fails Problem {
  spec is_well_formed = input.size == from.layout.size(length)
    and output.size == to.layout.size(new_length)
    and tolerance >= 0
  spec can_move = is_well_formed
    and model.can_hand_over(input, from.layout, length, to.layout, new_length, tolerance)
  spec scaling = scales.factor<T>(from.scale, length, to.scale, new_length)
  claim succeeds == (can_move and scaling is not none)
  claim (fails :bad_scale) == (can_move and scaling is none)
  claim if succeeds and scaling is some(expected) {
    model.is_hand_over(input, from.layout, length, output, to.layout, new_length, expected)
  }

  claim if fails { identical(output, old output) }
  claim never allocates
  claim never panics

  // Faults are reported in the order that the separate steps would meet them, and the buffer is
  // resizing's. So the fold is deliberately checked before the buffer, unlike in `convert_into`.
  check_input(input, from.layout, length, tolerance)
  (source, target) = (Places(from.layout, length), Places(to.layout, new_length))
  check_fold(input, source, to.layout, tolerance, AtOnce {})
  check_output(output, to.layout, new_length)
  check_nyquist(input, source, to.layout, new_length, tolerance)
  factor = hand_over_factor<T>(from.scale, length, to.scale, new_length)
  handing.hand_over(input, source, edit output, target, factor, AtOnce {})
}

// Hands over a spectrogram, which is any number of frames back to back, each laid out by itself.
// Returns what `hand_over` gives for each frame, in order and back to back. If that would refuse
// any, this fails and names the first.
//
// Frames are taken one at a time, and a large one is handed over on several threads.
pub fn hand_over_frames<T: Float + Ordered>(
  input: [T],
  from: Convention,
  length: Length,
  to: Convention,
  new_length: Length,
  tolerance: T = 0,
) -> List<T> fails FramesProblem {
  spec frames = input.size / from.layout.size(length)
  spec is_whole = input.size % from.layout.size(length) == 0
  spec is_well_formed = is_whole and tolerance >= 0
  spec scaling = scales.factor<T>(from.scale, length, to.scale, new_length)
  spec can_move =
    model.can_hand_over_frames(input, frames, from.layout, length, to.layout, new_length, tolerance)
  claim succeeds == (is_well_formed and scaling is not none and can_move)
  claim if succeeds and scaling is some(expected) {
    model.are_handed_over(
      input, frames, from.layout, length, result, to.layout, new_length, expected,
    )
  }

  // The call's own faults come first, in this order.
  claim (fails :partial_frame(_)) == not is_whole
  claim (fails :bad_tolerance) == (is_whole and not (tolerance >= 0))
  claim never (fails :wrong_output_size(_))
  claim (fails :bad_scale) == (is_well_formed and scaling is none)
  claim if fails :refused_frame(refused) {
    model.is_first_refused(refused, input, from.layout, length, to.layout, new_length, tolerance)
  }

  claim never panics

  count = check_spectrogram_input(input, from.layout, length, tolerance)
  factor = scales.factor<T>(from.scale, length, to.scale, new_length) else fail :bad_scale
  (source, target) = (Places(from.layout, length), Places(to.layout, new_length))
  check_frames(input, count, source, to.layout, new_length, tolerance, Threaded {})

  // A size that overflows is one that no list could hold.
  var output = List.filled(count.checked_mul(to.layout.size(new_length)) else out_of_memory(), T(0))
  handing.hand_over_frames(input, count, source, edit output, target, factor, Threaded {})
  output
}

// Like `hand_over_frames`, but fills a buffer that has `to.layout.size(new_length)` floats for each
// frame. It doesn't allocate, or use other threads. Every frame is checked before any is written,
// so a refusal leaves the whole buffer as it was.
pub fn hand_over_frames_into<T: Float + Ordered>(
  input: [T],
  from: Convention,
  length: Length,
  edit output: [T],
  to: Convention,
  new_length: Length,
  tolerance: T = 0,
) fails FramesProblem {
  spec frames = input.size / from.layout.size(length)
  spec is_whole = input.size % from.layout.size(length) == 0
  spec has_room = output.size == frames * to.layout.size(new_length)
  spec is_well_formed = is_whole and tolerance >= 0 and has_room
  spec scaling = scales.factor<T>(from.scale, length, to.scale, new_length)
  spec can_move =
    model.can_hand_over_frames(input, frames, from.layout, length, to.layout, new_length, tolerance)
  claim succeeds == (is_well_formed and scaling is not none and can_move)
  claim if succeeds and scaling is some(expected) {
    model.are_handed_over(
      input, frames, from.layout, length, output, to.layout, new_length, expected,
    )
  }

  // The call's own faults come first, in this order.
  claim (fails :partial_frame(_)) == not is_whole
  claim (fails :bad_tolerance) == (is_whole and not (tolerance >= 0))
  claim (fails :wrong_output_size(_)) == (is_whole and tolerance >= 0 and not has_room)
  claim (fails :bad_scale) == (is_well_formed and scaling is none)
  claim if fails :refused_frame(refused) {
    model.is_first_refused(refused, input, from.layout, length, to.layout, new_length, tolerance)
  }

  claim if fails { identical(output, old output) }
  claim never allocates
  claim never panics

  count = check_spectrogram_input(input, from.layout, length, tolerance)
  check_spectrogram_output(output, count, to.layout, new_length)
  factor = scales.factor<T>(from.scale, length, to.scale, new_length) else fail :bad_scale
  (source, target) = (Places(from.layout, length), Places(to.layout, new_length))
  check_frames(input, count, source, to.layout, new_length, tolerance, AtOnce {})
  handing.hand_over_frames(input, count, source, edit output, target, factor, AtOnce {})
}

// Returns the factor that a hand-over multiplies by, which is
// (wanted gain at `new_length` / given gain at `length`) * (`new_length` / `length`).
// It's worked out in F64, and then rounded.
pub inline fn hand_over_factor<T: Float + Ordered>(
  from: Scale,
  length: Length,
  to: Scale,
  new_length: Length,
) -> T fails Problem {
  spec has_good_constants = from.constant > 0.0
    and from.constant.is_finite()
    and to.constant > 0.0
    and to.constant.is_finite()
  claim if succeeds {
    has_good_constants and result.is_finite() and result >= T.smallest_normal()
  }

  claim if has_good_constants and from == to and (length == new_length or to.rule is :over_n) {
    succeeds and result == 1
  }

  spec rounded = T(model.factor(from, length, to, new_length))
  claim if 1e-100 <= from.constant <= 1e100 and 1e-100 <= to.constant <= 1e100 {
    if rounded.is_finite() and rounded >= T.smallest_normal() {
      succeeds and result == rounded
    } else {
      fails
    }
  }

  claim never panics

  scales.factor<T>(from, length, to, new_length) else fail :bad_scale
}

// Fails unless the spectrum could be a real signal's. Each negative frequency has to be the
// conjugate of the positive one, and DC and Nyquist have to be real. The tolerance is how far any
// one float may be from that.
pub fn check_mirrored<T: Float + Ordered>(
  input: [T],
  layout: Layout,
  length: Length,
  tolerance: T = 0,
) fails Problem {
  spec is_well_formed = input.size == layout.size(length) and tolerance >= 0
  claim succeeds == (is_well_formed and model.is_mirrored(input, layout, length, tolerance))
  claim if fails :not_mirrored(bin) {
    model.is_first_unmirrored(input, layout, length, bin, tolerance)
  }

  claim never allocates
  claim never panics

  check_input(input, layout, length, tolerance)
  check_each_bin(input, Places(layout, length), tolerance, AtOnce {})
}

// Returns the real signal that both ways of identifying know. For a complex routine, add
// imaginary parts of zero.
pub fn test_signal<T: Float + Ordered>(length: Length) -> List<T> {
  claim result.size == length
  claim never panics

  signal.test_signal<T>(length)
}

// Finds the layout of a routine, from the spectrum that it gave for `test_signal(length)`. The
// routine may scale its output by any positive gain. `relative_tolerance` is the error that's
// allowed in each float, as a fraction of the largest. It can be up to 0.5, and needs to be above 0
// unless the length is 1, 2 or 4, since no other's output can be exact.
pub fn identify<T: Float + Ordered>(
  observed: [T],
  length: Length,
  relative_tolerance: F64 = 1e-3,
) -> Identity fails Problem {
  claim succeeds == (0.0 <= relative_tolerance <= 0.5)

  // A layout is only named if it fits, at the gain that's given with it.
  claim if succeeds {
    every found in identifying.matches_in(result) {
      identifying.fits_at_preferred_gain(found, observed, length, relative_tolerance)
    }
  }

  // Whatever the routine's gain is, its layout is never left out, so there's never a guess.
  claim if succeeds {
    every layout: Layout {
      every gain: F64 {
        if fitting.fits_at(observed, layout, length, gain, relative_tolerance) {
          any found in identifying.matches_in(result) { found.layout == layout }
        }
      }
    }
  }

  claim never panics

  check_relative_tolerance(relative_tolerance)
  matches = identifying.matches(observed, length, relative_tolerance)
  match matches.size {
    0 => :unknown
    1 => :one(matches[0])
    else => :several(matches)
  }
}

// Finds the convention of a routine, from the spectra that it gave for `test_signal` at two
// lengths. A layout and a rule fit if one constant gives gains at which both outputs fit, as in
// `identify`. No other length is checked, so give an odd and an even one that are far apart, such
// as 15 and 256.
//
// The constant that's given is the power of two nearest 1 that fits. If none does, it's the one
// that the first output's DC gives, or if that doesn't fit either, another that does. So it's only
// known to about the relative tolerance: telling 32,767 from 32,768 takes one such as 1e-5.
pub fn identify_convention<T: Float + Ordered>(
  first: [T],
  first_length: Length,
  second: [T],
  second_length: Length,
  relative_tolerance: F64 = 1e-3,
) -> ConventionIdentity fails Problem {
  claim succeeds == (0.0 <= relative_tolerance <= 0.5)

  // A convention is only given if it fits both outputs, and its constant is the one that's
  // preferred.
  spec both = conventions.Outputs { first, first_length, second, second_length }
  claim if succeeds {
    every found in conventions.conventions_in(result) {
      conventions.fits_with_preferred_constant(found, both, relative_tolerance)
    }
  }

  // No layout and rule that fit with any constant are left out, so there's never a guess.
  claim if succeeds {
    every layout: Layout {
      every rule: Rule {
        conventions.is_covered(
          conventions.conventions_in(result),
          both,
          layout,
          rule,
          relative_tolerance,
        )
      }
    }
  }

  claim never panics

  check_relative_tolerance(relative_tolerance)
  outputs = conventions.Outputs { first, first_length, second, second_length }
  all = conventions.matches(outputs, relative_tolerance)
  match all.size {
    0 => :unknown
    1 => :one(all[0])
    else => :several(all)
  }
}
