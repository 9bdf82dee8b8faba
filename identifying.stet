// Works out a routine's layout from what it makes of a known signal.

part conventions

import math { tau }
import ./converting
import ./layouts { Layout, Length, Part }
import ./model
import ./pacing { AtOnce }
import ./places { Places }
import ./scales { Convention, Rule, Scale, is_positive_and_finite }

// A layout that fits, and how many times larger the routine's numbers are than an unscaled DFT's.
pub data Match { layout: Layout, gain: F64 }

type Impulse { time: Size, height: F64 }

// The test signal is three impulses, so its spectrum is known without a transform. The first keeps
// every real part above zero, and the second tells the signs apart. The third makes neighboring
// bins differ at any length, so that a layout that's off by one bin doesn't fit. Its time is even,
// since with two odd times the imaginary parts of a half spectrum would read the same backward.
fn impulses(length: Length) -> [Impulse; 3] {
  [
    Impulse { time: 0, height: 4.0 },
    Impulse { time: 1 % length, height: 2.0 },
    Impulse { time: 2 * (length / 5), height: 1.0 },
  ]
}

pub fn test_signal<T: Float + Ordered>(length: Length) -> List<T> {
  var signal = List.filled(length, T(0))
  for impulse in impulses(length) { signal[impulse.time] += T(impulse.height) }
  signal
}

const known_layout = Layout { bins: :half }

// The test signal's spectrum, in `known_layout`.
fn known_spectrum(length: Length) -> List<F64> {
  claim result.size == known_layout.size(length)
  claim never panics

  var spectrum = List.filled(known_layout.size(length), 0.0)
  for impulse in impulses(length) {
    var phase = 0  // This is bin * time % length, whose product could overflow.
    for bin in 0..=length / 2 {
      angle = -tau * F64(phase) / F64(length)
      spectrum[2 * bin] += impulse.height * angle.cos()
      spectrum[2 * bin + 1] += impulse.height * angle.sin()
      phase = (phase + impulse.time) % length
    }
  }

  spectrum
}

// How many times larger DC is than the known spectrum's, if `observed` has this layout.
spec fn dc_gain<T: Float + Ordered>(observed: [T], layout: Layout, length: Length) -> F64 {
  require observed.size == layout.size(length)

  F64(model.number(observed, layout, length, 0, :real)) / known_spectrum(length)[0]
}

// Whether each float, once it's divided by a positive gain, is within the tolerance of what the
// layout would store.
pub spec fn fits_at<T: Float + Ordered>(
  observed: [T],
  layout: Layout,
  length: Length,
  gain: F64,
  tolerance: F64,
) -> Bool {
  opaque

  if observed.size != layout.size(length) { return false }

  known = known_spectrum(length)
  is_gain(gain) and every bin in 0..length {
    every part: Part {
      if layout.slot(length, bin, part) is some(slot) {
        expected = model.converted_number(known, known_layout, layout, length, bin, part)
        (F64(observed[slot]) / gain - expected).abs() <= tolerance * known[0]
      }
    }
  }
}

spec fn is_gain(gain: F64) -> Bool { gain > 0.0 and gain.is_finite() }

// Whether a match fits at its own gain, which is DC's if that would do.
pub spec fn is_right<T: Float + Ordered>(
  found: Match,
  observed: [T],
  length: Length,
  tolerance: F64,
) -> Bool {
  if observed.size != found.layout.size(length) { return false }

  by_dc = dc_gain(observed, found.layout, length)
  fits_at(observed, found.layout, length, found.gain, tolerance)
    and (found.gain == by_dc or not fits_at(observed, found.layout, length, by_dc, tolerance))
}

// Returns every layout in which `observed` is the test signal's spectrum.
pub fn matches<T: Float + Ordered>(observed: [T], length: Length, tolerance: F64) -> List<Match> {
  claim every found in result { is_right(found, observed, length, tolerance) }
  claim every layout: Layout {
    every gain: F64 {
      if fits_at(observed, layout, length, gain, tolerance) {
        any found in result { found.layout == layout }
      }
    }
  }

  candidates = Layout.all().filter(layout => layout.size(length) == observed.size)
  if candidates.is_empty() { return [] }

  known = known_spectrum(length)
  var expected = List.filled(observed.size, 0.0), all = List<Match>()
  for done, layout in candidates {
    invariant every found in all { is_right(found, observed, length, tolerance) }
    invariant every tried in candidates[..done] {
      every gain: F64 {
        if fits_at(observed, tried, length, gain, tolerance) {
          any found in all { found.layout == tried }
        }
      }
    }

    if fitting_gain(observed, layout, length, tolerance, known, edit expected) is some(gain) {
      all.push(Match { layout, gain })
    }
  }

  all
}

// `expected` is only room to work in.
fn fitting_gain<T: Float + Ordered>(
  observed: [T],
  layout: Layout,
  length: Length,
  tolerance: F64,
  known: [F64],
  edit expected: [F64],
) -> F64? {
  proved require observed.size == layout.size(length),
    expected.size == observed.size,
    identical(known, known_spectrum(length))

  claim match result {
    some(gain) => is_right(Match { layout, gain }, observed, length, tolerance)
    none => every gain: F64 { not fits_at(observed, layout, length, gain, tolerance) }
  }

  lay_out(known, layout, length, edit expected)
  prove every slot in 0..observed.size {
    any bin in 0..length {
      any part: Part { layout.slot(length, bin, part) == slot }
    }
  } by {
    layouts.slot_is_used(layout, length, slot)
  }

  allowed_error = tolerance * known[0]
  prove every gain: F64 {
    fits_at(observed, layout, length, gain, tolerance)
      == is_close(observed, gain, expected, allowed_error)
  }

  // DC gives an exact routine's gain. But it may have an error too, and then another gain can fit.
  gain = gain_by_dc(observed, layout, length, known)
  if is_positive_and_finite(gain) and judge(observed, gain, expected, allowed_error) is :fits {
    return gain
  }

  search(other => judge(observed, other, expected, allowed_error))
}

fn lay_out(known: [F64], layout: Layout, length: Length, edit expected: [F64]) {
  proved require known.size == known_layout.size(length), expected.size == layout.size(length)

  claim model.is_conversion(known, known_layout, expected, layout, length)

  converting.convert(
    known,
    Places(known_layout, length),
    edit expected,
    Places(layout, length),
    AtOnce {},
  )
}

fn gain_by_dc<T: Float + Ordered>(
  observed: [T],
  layout: Layout,
  length: Length,
  known: [F64],
) -> F64 {
  F64(observed[layout.slot(length, 0, :real) else never]) / known[0]
}

spec fn is_close<T: Float + Ordered>(
  observed: [T],
  gain: F64,
  expected: [F64],
  allowed_error: F64,
) -> Bool {
  require observed.size == expected.size

  is_gain(gain) and every slot in 0..observed.size {
    (F64(observed[slot]) / gain - expected[slot]).abs() <= allowed_error
  }
}

// Returns any positive float that fits. Those are in the same order as their bits, so this takes at
// most 63 steps.
fn search(verdict_on: pure fn(F64) -> Verdict) -> F64? {
  proved require is_guide(verdict_on)

  claim match result {
    some(x) => is_gain(x) and verdict_on(x) is :fits
    none => every x: F64 { not (is_gain(x) and verdict_on(x) is :fits) }
  }

  var low: u64 = 1, end = F64.infinity().bits()
  while low < end {
    invariant 1 <= low, end <= F64.infinity().bits()
    invariant every x: F64 {
      if is_gain(x) and verdict_on(x) is :fits { low <= x.bits() < end }
    }

    decreases end - low

    middle = low + (end - low) / 2
    tried = F64.from_bits(middle)
    match verdict_on(tried) {
      :fits => return tried
      :too_low => low = middle + 1
      :too_high => end = middle
    }
  }

  none
}

// Whether a float that's too low or too high rules out all those on that side of it.
spec fn is_guide(verdict_on: pure fn(F64) -> Verdict) -> Bool {
  every x: F64 {
    every other: F64 {
      if is_gain(x) and is_gain(other) and verdict_on(other) is :fits {
        (verdict_on(x) is not :too_low or x < other)
          and (verdict_on(x) is not :too_high or x > other)
      }
    }
  }
}

type Verdict = fits | too_low | too_high

// If a gain doesn't fit, any float that's off rules out all the gains on one side of it too.
fn judge<T: Float + Ordered>(
  observed: [T],
  gain: F64,
  expected: [F64],
  allowed_error: F64,
) -> Verdict {
  proved require observed.size == expected.size, is_gain(gain)

  claim (result is :fits) == is_close(observed, gain, expected, allowed_error)
  claim every other: F64 {
    if result is :too_low and other <= gain or result is :too_high and other >= gain {
      not is_close(observed, other, expected, allowed_error)
    }
  }

  // Several split layouts begin with the same real parts, so they differ sooner from the end.
  for slot, value in reverse observed {
    error = F64(value) / gain - expected[slot]
    if error.abs() <= allowed_error { continue }  // A NaN never is.

    // A higher gain brings the float nearer to zero.
    is_too_small = if value > 0 { error < 0.0 } else { error > 0.0 }
    return if is_too_small { :too_high } else { :too_low }
  }

  :fits
}
