// Works out a routine's layout from what it makes of a known signal.

import math { tau }
import ./converting
import ./layouts { Layout, Length, Part }
import ./model
import ./pacing { AtOnce }
import ./places { Places }

// A layout that fits, and how many times larger the routine's numbers are than an unscaled DFT's.
pub data Match { layout: Layout, gain: F64 }

type Impulse { time: Size, height: F64 }

// The test signal is three impulses, so its spectrum is known without a transform. The first keeps
// every real part above zero, and the second tells the signs apart. The third makes neighboring
// bins differ at any length, so that a layout that's off by one bin doesn't fit. Its time is even,
// since with two odd times the imaginary parts of a half spectrum would read the same backward.
fn impulses(length: Length) -> [Impulse; 3] {
  [
    Impulse { time: 0, height: 4.0 },
    Impulse { time: 1 % length, height: 2.0 },
    Impulse { time: 2 * (length / 5), height: 1.0 },
  ]
}

pub fn test_signal<T: Float + Ordered>(length: Length) -> List<T> {
  var signal = List.filled(length, T(0))
  for impulse in impulses(length) { signal[impulse.time] += T(impulse.height) }
  signal
}

const known_layout = Layout { bins: :half }

// The test signal's spectrum, in `known_layout`.
fn known_spectrum(length: Length) -> List<F64> {
  claim result.size == known_layout.size(length)
  claim never panics

  var spectrum = List.filled(known_layout.size(length), 0.0)
  for impulse in impulses(length) {
    var phase = 0  // This is bin * time % length, whose product could overflow.
    for bin in 0..=length / 2 {
      angle = -tau * F64(phase) / F64(length)
      spectrum[2 * bin] += impulse.height * angle.cos()
      spectrum[2 * bin + 1] += impulse.height * angle.sin()
      phase = (phase + impulse.time) % length
    }
  }

  spectrum
}

// How many times larger DC is than the known spectrum's, if `observed` has this layout.
pub spec fn gain_in<T: Float + Ordered>(observed: [T], layout: Layout, length: Length) -> F64 {
  require observed.size == layout.size(length)

  F64(model.number(observed, layout, length, 0, :real)) / known_spectrum(length)[0]
}

// Whether each float is within the tolerance of what the layout would store, after a positive gain.
pub spec fn fits_layout<T: Float + Ordered>(
  observed: [T],
  layout: Layout,
  length: Length,
  tolerance: F64,
) -> Bool {
  opaque

  if observed.size != layout.size(length) { return false }

  known = known_spectrum(length)
  gain = gain_in(observed, layout, length)
  gain > 0.0 and gain.is_finite() and every bin in 0..length {
    every part: Part {
      if layout.slot(length, bin, part) is some(slot) {
        expected = model.converted_number(known, known_layout, layout, length, bin, part)
        (F64(observed[slot]) / gain - expected).abs() <= tolerance * known[0]
      }
    }
  }
}

// Whether each float, once it's divided by a positive gain, is within the tolerance of what the
// layout would store.
pub spec fn fits_at<T: Float + Ordered>(
  observed: [T],
  layout: Layout,
  length: Length,
  gain: F64,
  tolerance: F64,
) -> Bool {
  opaque

  if observed.size != layout.size(length) { return false }

  known = known_spectrum(length)
  gain > 0.0 and gain.is_finite() and every bin in 0..length {
    every part: Part {
      if layout.slot(length, bin, part) is some(slot) {
        expected = model.converted_number(known, known_layout, layout, length, bin, part)
        (F64(observed[slot]) / gain - expected).abs() <= tolerance * known[0]
      }
    }
  }
}

// Returns every layout in which `observed` is the test signal's spectrum.
pub fn matches<T: Float + Ordered>(observed: [T], length: Length, tolerance: F64) -> List<Match> {
  claim every found in result {
    fits_layout(observed, found.layout, length, tolerance)
      and identical(found.gain, gain_in(observed, found.layout, length))
  }

  claim every layout: Layout {
    if fits_layout(observed, layout, length, tolerance) {
      any found in result { found.layout == layout }
    }
  }

  candidates = Layout.all().filter(layout => layout.size(length) == observed.size)
  if candidates.is_empty() { return [] }

  known = known_spectrum(length)
  var expected = List.filled(observed.size, 0.0), all = List<Match>()
  for done, layout in candidates {
    invariant every found in all {
      fits_layout(observed, found.layout, length, tolerance)
        and identical(found.gain, gain_in(observed, found.layout, length))
    }

    invariant every tried in candidates[..done] {
      if fits_layout(observed, tried, length, tolerance) {
        any found in all { found.layout == tried }
      }
    }

    if fitting_gain(observed, layout, length, tolerance, known, edit expected) is some(gain) {
      all.push(Match { layout, gain })
    }
  }

  all
}

// `expected` is only room to work in.
fn fitting_gain<T: Float + Ordered>(
  observed: [T],
  layout: Layout,
  length: Length,
  tolerance: F64,
  known: [F64],
  edit expected: [F64],
) -> F64? {
  proved require observed.size == layout.size(length),
    expected.size == observed.size,
    identical(known, known_spectrum(length))

  claim (result is not none) == fits_layout(observed, layout, length, tolerance)
  claim if result is some(gain) { identical(gain, gain_in(observed, layout, length)) }

  peak = known[0]
  dc_slot = layout.slot(length, 0, :real) else never
  gain = F64(observed[dc_slot]) / peak
  if gain <= 0.0 or not gain.is_finite() { return none }

  converting.convert(
    known,
    Places(known_layout, length),
    edit expected,
    Places(layout, length),
    AtOnce {},
  )
  prove every slot in 0..observed.size {
    any bin in 0..length {
      any part: Part { layout.slot(length, bin, part) == slot }
    }
  } by {
    layouts.slot_is_used(layout, length, slot)
  }

  if fits(observed, gain, expected, tolerance * peak) { gain } else { none }
}

fn fits<T: Float + Ordered>(observed: [T], gain: F64, expected: [F64], allowed_error: F64) -> Bool {
  require observed.size == expected.size

  claim result == every slot in 0..observed.size {
    (F64(observed[slot]) / gain - expected[slot]).abs() <= allowed_error
  }

  for slot, value in observed {
    is_close = (F64(value) / gain - expected[slot]).abs() <= allowed_error  // A NaN never is.
    if not is_close { return false }
  }

  true
}
