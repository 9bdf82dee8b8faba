// Works out a routine's layout from what it makes of a known signal.

part conventions

import math { tau }
import ./converting
import ./layouts { Layout, Length, Part }
import ./model
import ./pacing { AtOnce }
import ./places { Places }
import ./scales { Convention, Rule, Scale, is_positive_and_finite }

// A layout that fits, and how many times larger the routine's numbers are than an unscaled DFT's.
pub data Match { layout: Layout, gain: F64 }

// Layouts can coincide at one length and differ at another, so `several` means that this length
// can't tell them apart.
pub type Identity = one(Match) | several(List<Match>) | unknown

pub spec fn matches_in(identity: Identity) -> [Match] {
  match identity {
    :one(found) => [found]
    :several(all) => all
    :unknown => []
  }
}

type Impulse { time: Size, height: F64 }

// The test signal is three impulses, so its spectrum is known without a transform. The first keeps
// every real part above zero, and the second tells the signs apart. The third makes neighboring
// bins differ at any length, so that a layout that's off by one bin doesn't fit. Its time is even,
// since with two odd times the imaginary parts of a half spectrum would read the same backward.
fn impulses(length: Length) -> [Impulse; 3] {
  [
    Impulse { time: 0, height: 4.0 },
    Impulse { time: 1 % length, height: 2.0 },
    Impulse { time: 2 * (length / 5), height: 1.0 },
  ]
}

pub fn test_signal<T: Float + Ordered>(length: Length) -> List<T> {
  var signal = List.filled(length, T(0))
  for impulse in impulses(length) { signal[impulse.time] += T(impulse.height) }
  signal
}

const known_layout = Layout { bins: :half }

// The test signal's spectrum, in `known_layout`. It's exact at lengths 1, 2 and 4.
fn known_spectrum(length: Length) -> List<F64> {
  claim result.size == known_layout.size(length)
  claim never panics

  var spectrum = List.filled(known_layout.size(length), 0.0)
  for impulse in impulses(length) {
    var phase = 0  // This is bin * time % length, whose product could overflow.
    for bin in 0..=length / 2 {
      (cos, sin) = rotation(phase, length)
      spectrum[2 * bin] += impulse.height * cos
      spectrum[2 * bin + 1] += impulse.height * sin
      phase = (phase + impulse.time) % length
    }
  }

  spectrum
}

// The cosine and sine of `phase / length` of a clockwise turn. Quarter turns are written out, since
// a rounded angle would leave about 1e-16 in place of a zero.
fn rotation(phase: Size, length: Length) -> (F64, F64) {
  if phase == 0 { return (1.0, 0.0) }
  if 4 * phase == length { return (0.0, -1.0) }
  if 2 * phase == length { return (-1.0, 0.0) }
  if 4 * phase == 3 * length { return (0.0, 1.0) }

  angle = -tau * F64(phase) / F64(length)
  (angle.cos(), angle.sin())
}

// How many times larger DC is than the known spectrum's, if `observed` has this layout.
spec fn dc_gain<T: Float + Ordered>(observed: [T], layout: Layout, length: Length) -> F64 {
  require observed.size == layout.size(length)

  F64(model.number(observed, layout, length, 0, :real)) / known_spectrum(length)[0]
}

// Whether each float, once it's divided by a positive gain, is within the tolerance of what the
// layout would store.
pub spec fn fits_at<T: Float + Ordered>(
  observed: [T],
  layout: Layout,
  length: Length,
  gain: F64,
  tolerance: F64,
) -> Bool {
  opaque

  if observed.size != layout.size(length) { return false }

  known = known_spectrum(length)
  is_gain(gain) and every bin in 0..length {
    every part: Part {
      if layout.slot(length, bin, part) is some(slot) {
        expected = model.converted_number(known, known_layout, layout, length, bin, part)
        (F64(observed[slot]) / gain - expected).abs() <= tolerance * known[0]
      }
    }
  }
}

spec fn is_gain(gain: F64) -> Bool { gain > 0.0 and gain.is_finite() }

// Whether a match fits at its own gain, which is DC's if that would do.
pub spec fn is_right<T: Float + Ordered>(
  found: Match,
  observed: [T],
  length: Length,
  tolerance: F64,
) -> Bool {
  if observed.size != found.layout.size(length) { return false }

  by_dc = dc_gain(observed, found.layout, length)
  fits_at(observed, found.layout, length, found.gain, tolerance)
    and (found.gain == by_dc or not fits_at(observed, found.layout, length, by_dc, tolerance))
}

// Returns every layout in which `observed` is the test signal's spectrum.
pub fn matches<T: Float + Ordered>(observed: [T], length: Length, tolerance: F64) -> List<Match> {
  claim every found in result { is_right(found, observed, length, tolerance) }
  claim every layout: Layout {
    every gain: F64 {
      if fits_at(observed, layout, length, gain, tolerance) {
        any found in result { found.layout == layout }
      }
    }
  }

  candidates = Layout.all().filter(layout => layout.size(length) == observed.size)
  if candidates.is_empty() { return [] }

  known = known_spectrum(length)
  var expected = List.filled(observed.size, 0.0), all = List<Match>()
  for done, layout in candidates {
    invariant every found in all { is_right(found, observed, length, tolerance) }
    invariant every tried in candidates[..done] {
      every gain: F64 {
        if fits_at(observed, tried, length, gain, tolerance) {
          any found in all { found.layout == tried }
        }
      }
    }

    if fitting_gain(observed, layout, length, tolerance, known, edit expected) is some(gain) {
      all.push(Match { layout, gain })
    }
  }

  all
}

// `expected` is only room to work in.
fn fitting_gain<T: Float + Ordered>(
  observed: [T],
  layout: Layout,
  length: Length,
  tolerance: F64,
  known: [F64],
  edit expected: [F64],
) -> F64? {
  proved require observed.size == layout.size(length),
    expected.size == observed.size,
    identical(known, known_spectrum(length))

  claim match result {
    some(gain) => is_right(Match { layout, gain }, observed, length, tolerance)
    none => every gain: F64 { not fits_at(observed, layout, length, gain, tolerance) }
  }

  lay_out(known, layout, length, edit expected)
  allowed_error = tolerance * known[0]
  proof closeness_is_fitting(observed, layout, length, tolerance, expected)

  // DC gives an exact routine's gain. But it may have an error too, and then another gain can fit.
  trials = [Trial { observed, length, expected, allowed_error }]
  prove every gain: F64 {
    all_fit(trials, :plain, gain) == fits_at(observed, layout, length, gain, tolerance)
  }

  dc_or_any_constant(trials, :plain, gain_by_dc(observed, layout, length, known))
}

fn dc_or_any_constant<T: Float + Ordered>(trials: [Trial<T>], rule: Rule, by_dc: F64) -> F64? {
  claim match result {
    some(constant) =>
      all_fit(trials, rule, constant) and (constant == by_dc or not all_fit(trials, rule, by_dc))
    none => every constant: F64 { not all_fit(trials, rule, constant) }
  }

  if is_positive_and_finite(by_dc) and judge_all(trials, rule, by_dc) is :fits { return by_dc }
  search_constants(trials, rule)
}

proof fn closeness_is_fitting<T: Float + Ordered>(
  observed: [T],
  layout: Layout,
  length: Length,
  tolerance: F64,
  expected: [F64],
) {
  require observed.size == layout.size(length)
  require model.is_conversion(known_spectrum(length), known_layout, expected, layout, length)

  claim every gain: F64 {
    fits_at(observed, layout, length, gain, tolerance)
      == is_close(observed, gain, expected, tolerance * known_spectrum(length)[0])
  }

  prove every slot in 0..observed.size {
    any bin in 0..length {
      any part: Part { layout.slot(length, bin, part) == slot }
    }
  } by {
    layouts.slot_is_used(layout, length, slot)
  }
}

fn lay_out(known: [F64], layout: Layout, length: Length, edit expected: [F64]) {
  proved require known.size == known_layout.size(length), expected.size == layout.size(length)

  claim model.is_conversion(known, known_layout, expected, layout, length)

  converting.convert(
    known,
    Places(known_layout, length),
    edit expected,
    Places(layout, length),
    AtOnce {},
  )
}

fn gain_by_dc<T: Float + Ordered>(
  observed: [T],
  layout: Layout,
  length: Length,
  known: [F64],
) -> F64 {
  proved require observed.size == layout.size(length), identical(known, known_spectrum(length))

  claim identical(result, dc_gain(observed, layout, length))

  F64(observed[layout.slot(length, 0, :real) else never]) / known[0]
}

spec fn is_close<T: Float + Ordered>(
  observed: [T],
  gain: F64,
  expected: [F64],
  allowed_error: F64,
) -> Bool {
  require observed.size == expected.size

  is_gain(gain) and every slot in 0..observed.size {
    (F64(observed[slot]) / gain - expected[slot]).abs() <= allowed_error
  }
}

// An output, beside what an unscaled routine with some layout would give.
type Trial<T> { observed: [T], length: Length, expected: [F64], allowed_error: F64 }
  claim @observed.size == @expected.size

spec fn all_fit<T: Float + Ordered>(trials: [Trial<T>], rule: Rule, constant: F64) -> Bool {
  opaque

  is_gain(constant) and every trial in trials {
    gain = model.gain(Scale { constant, rule }, trial.length)
    is_close(trial.observed, gain, trial.expected, trial.allowed_error)
  }
}

// Positive floats are in the same order as their bits, so this takes at most 63 steps.
fn search_constants<T: Float + Ordered>(trials: [Trial<T>], rule: Rule) -> F64? {
  claim match result {
    some(constant) => all_fit(trials, rule, constant)
    none => every constant: F64 { not all_fit(trials, rule, constant) }
  }

  var low: u64 = 1, end = F64.infinity().bits()
  while low < end {
    invariant 1 <= low, end <= F64.infinity().bits()
    invariant every constant: F64 {
      if all_fit(trials, rule, constant) { low <= constant.bits() < end }
    }

    decreases end - low

    middle = low + (end - low) / 2
    constant = F64.from_bits(middle)
    match judge_all(trials, rule, constant) {
      :fits => return constant
      :too_low => low = middle + 1
      :too_high => end = middle
    }
  }

  none
}

// A gain never falls as its constant rises, so what one output rules out is ruled out for all.
fn judge_all<T: Float + Ordered>(trials: [Trial<T>], rule: Rule, constant: F64) -> Verdict {
  proved require is_gain(constant)

  claim (result is :fits) == all_fit(trials, rule, constant)
  claim every other: F64 {
    if result is :too_low and other <= constant or result is :too_high and other >= constant {
      not all_fit(trials, rule, other)
    }
  }

  for trial in trials {
    prove every other: F64 { gains_are_in_order(constant, other, rule, trial.length) } by {
      gain_follows_constant(constant, other, rule, trial.length)
    }

    gain = Scale { constant, rule }.gain(trial.length)
    if gain == 0.0 { return :too_low }  // It has underflowed.
    verdict = judge(trial.observed, gain, trial.expected, trial.allowed_error)
    if verdict is not :fits { return verdict }
  }

  :fits
}

spec fn gains_are_in_order(constant: F64, other: F64, rule: Rule, length: Length) -> Bool {
  gain = model.gain(Scale { constant, rule }, length)
  other_gain = model.gain(Scale { constant: other, rule }, length)
  if is_gain(constant) and is_gain(other) {
    gain >= 0.0
      and gain.is_finite()
      and (other > constant or other_gain <= gain)
      and (other < constant or other_gain >= gain)
  } else {
    true
  }
}

proof fn gain_follows_constant(constant: F64, other: F64, rule: Rule, length: Length) {
  claim gains_are_in_order(constant, other, rule, length)

  prove 1.0 <= F64(length).sqrt() and F64(length).sqrt().is_finite()
}

type Verdict = fits | too_low | too_high

// If a gain doesn't fit, any float that's off rules out all the gains on one side of it too.
fn judge<T: Float + Ordered>(
  observed: [T],
  gain: F64,
  expected: [F64],
  allowed_error: F64,
) -> Verdict {
  proved require observed.size == expected.size, is_gain(gain)

  claim (result is :fits) == is_close(observed, gain, expected, allowed_error)
  claim every other: F64 {
    if result is :too_low and other <= gain or result is :too_high and other >= gain {
      not is_close(observed, other, expected, allowed_error)
    }
  }

  // Several split layouts begin with the same real parts, so they differ sooner from the end.
  for slot, value in reverse observed {
    error = F64(value) / gain - expected[slot]
    if error.abs() <= allowed_error { continue }  // A NaN never is.

    // A higher gain brings the float nearer to zero.
    is_too_small = if value > 0 { error < 0.0 } else { error > 0.0 }
    return if is_too_small { :too_high } else { :too_low }
  }

  :fits
}
