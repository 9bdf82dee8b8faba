// Works out a routine's layout from what it makes of a known signal.

import math { tau }
import ./converting
import ./layouts { Layout, Length }
import ./pacing { AtOnce }
import ./places { Places }

// A layout that fits, and how many times larger the routine's numbers are than an unscaled DFT's.
pub data Match { layout: Layout, gain: F64 }

type Impulse { time: Size, height: F64 }

// The test signal is three impulses, so its spectrum is known without a transform. The first keeps
// every real part above zero, and the second tells the signs apart. The third makes neighboring
// bins differ at any length, so that a layout that's off by one bin doesn't fit. Its time is even,
// since with two odd times the imaginary parts of a half spectrum would read the same backward.
fn impulses(length: Length) -> [Impulse; 3] {
  [
    Impulse { time: 0, height: 4.0 },
    Impulse { time: 1 % length, height: 2.0 },
    Impulse { time: 2 * (length / 5), height: 1.0 },
  ]
}

pub fn test_signal<T: Float + Ordered>(length: Length) -> List<T> {
  var signal = List.filled(length, T(0))
  for impulse in impulses(length) { signal[impulse.time] += T(impulse.height) }
  signal
}

const known_layout = Layout { bins: :half }

// The test signal's spectrum, in `known_layout`.
fn known_spectrum(length: Length) -> List<F64> {
  var spectrum = List.filled(known_layout.size(length), 0.0)
  for impulse in impulses(length) {
    var phase = 0  // This is bin * time % length, whose product could overflow.
    for bin in 0..=length / 2 {
      angle = -tau * F64(phase) / F64(length)
      spectrum[2 * bin] += impulse.height * angle.cos()
      spectrum[2 * bin + 1] += impulse.height * angle.sin()
      phase = (phase + impulse.time) % length
    }
  }

  spectrum
}

// Returns every layout in which `observed` is the test signal's spectrum.
pub fn matches<T: Float + Ordered>(observed: [T], length: Length, tolerance: F64) -> List<Match> {
  candidates = Layout.all().filter(layout => layout.size(length) == observed.size)
  if candidates.is_empty() { return [] }

  known = known_spectrum(length)
  peak = known[0]
  var expected = List.filled(observed.size, 0.0), found = List<Match>()
  for layout in candidates {
    dc_slot = layout.slot(length, 0, :real) else panic("every layout stores DC")
    gain = F64(observed[dc_slot]) / peak
    if gain <= 0.0 or not gain.is_finite() { continue }

    converting.convert(
      known,
      Places(known_layout, length),
      edit expected,
      Places(layout, length),
      AtOnce {},
    )
    if fits(observed, gain, expected, tolerance * peak) { found.push(Match { layout, gain }) }
  }

  found
}

fn fits<T: Float + Ordered>(observed: [T], gain: F64, expected: [F64], allowed_error: F64) -> Bool {
  require observed.size == expected.size

  for slot, value in observed {
    is_close = (F64(value) / gain - expected[slot]).abs() <= allowed_error  // A NaN never is.
    if not is_close { return false }
  }

  true
}
