// The test signal, which a routine is given so that it can be identified, and its known spectrum.

import math { tau }
import ./layouts { Layout, Length }

type Impulse { time: Size, height: F64 }

// The test signal is three impulses, so its spectrum is known without a transform. The first keeps
// every real part above zero, and the second tells the signs apart. The third makes neighboring
// bins differ at any length, so that a layout that's off by one bin doesn't fit. Its time is even,
// since with two odd times the imaginary parts of a half spectrum would read the same backward.
fn impulses(length: Length) -> [Impulse; 3] {
  [
    Impulse { time: 0, height: 4.0 },
    Impulse { time: 1 % length, height: 2.0 },
    Impulse { time: 2 * (length / 5), height: 1.0 },
  ]
}

pub fn test_signal<T: Float + Ordered>(length: Length) -> List<T> {
  var signal = List.filled(length, T(0))
  for impulse in impulses(length) { signal[impulse.time] += T(impulse.height) }
  signal
}

pub const known_layout = Layout { bins: :half }

// The test signal's spectrum, in `known_layout`. It's exact at lengths 1, 2 and 4.
pub fn known_spectrum(length: Length) -> List<F64> {
  claim result.size == known_layout.size(length)
  claim never panics

  var spectrum = List.filled(known_layout.size(length), 0.0)
  for impulse in impulses(length) {
    var phase = 0  // This is bin * time % length, whose product could overflow.
    for bin in 0..=length / 2 {
      (cos, sin) = rotation(phase, length)
      spectrum[2 * bin] += impulse.height * cos
      spectrum[2 * bin + 1] += impulse.height * sin
      phase = (phase + impulse.time) % length
    }
  }

  spectrum
}

// The cosine and sine of `phase / length` of a clockwise turn. Quarter turns are written out, since
// a rounded angle would leave about 1e-16 in place of a zero.
fn rotation(phase: Size, length: Length) -> (F64, F64) {
  if phase == 0 { return (1.0, 0.0) }
  if 4 * phase == length { return (0.0, -1.0) }
  if 2 * phase == length { return (-1.0, 0.0) }
  if 4 * phase == 3 * length { return (0.0, 1.0) }

  angle = -tau * F64(phase) / F64(length)
  (angle.cos(), angle.sin())
}
