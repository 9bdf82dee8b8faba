// Spectra and helpers that the tests and the built check share.
import math { tau }
import random
import spectrum { Convention, Layout, Scale }
import ./plain { Whole }

pub const full = Layout { bins: :full }
pub const half = Layout { bins: :half }
pub const tucked = Layout { bins: :half_tucked }
pub const halfcomplex = Layout { bins: :half_compact, parts: :split_reversed }

pub fn unscaled(layout: Layout) -> Convention { Convention { layout } }

pub fn scaled(layout: Layout, constant: F64) -> Convention {
  Convention { layout, scale: Scale { constant } }
}

pub fn over_n(layout: Layout) -> Convention {
  Convention { layout, scale: Scale { rule: :over_n } }
}

// Odd and even lengths whose inner bins fill less than a row, just one, and a few with an overlap.
pub const lengths = [1, 2, 3, 4, 5, 6, 7, 18, 19, 34, 35, 76, 77]

pub fn whole_layouts() -> List<Layout> { Layout.all().filter(layout => not layout.is_half()) }
pub fn half_layouts() -> List<Layout> { Layout.all().filter(layout => layout.is_half()) }

// A complex signal's spectrum, in which no two numbers have the same size.
pub fn lopsided<T: Float + Ordered>(length: Int) -> Whole<T> {
  Whole {
    reals: List.filled_by(length, bin => T(2 * bin + 1)),
    imaginaries: List.filled_by(length, bin => T(2 * bin + 2)),
  }
}

// A real signal's spectrum, in which only mirrors have the same size.
pub fn mirrored<T: Float + Ordered>(length: Int) -> Whole<T> {
  var whole = lopsided<T>(length)
  whole.imaginaries[0] = 0
  if length % 2 == 0 { whole.imaginaries[length / 2] = 0 }
  for bin in 1..(length + 1) / 2 {
    whole.reals[length - bin] = whole.reals[bin]
    whole.imaginaries[length - bin] = -whole.imaginaries[bin]
  }

  whole
}

// A spectrum that uses every slot of the layout, and so is only mirrored if it has to be.
pub fn distinct<T: Float + Ordered>(layout: Layout, length: Int) -> List<T> {
  plain.store(lopsided<T>(length), layout)
}

// An output buffer in which a slot that's never written shows up, since no sample has a NaN.
pub fn unwritten<T: Float + Ordered>(layout: Layout, length: Int) -> List<T> {
  List.filled(layout.size(length), T.nan())
}

// Unlike the floats themselves, these tell -0 from +0, and make a NaN equal to a NaN.
pub fn bits<T: Float + Ordered>(values: [T]) -> List<u64> { values.map(x => F64(x).bits()) }

// The float that's nearest to zero, and above it.
pub fn smallest<T: Float + Ordered>() -> T {
  T(if T.float_bits() == 32 { 1e-45 } else { 5e-324 })
}

// Random floats, half of which are zeros, infinities, subnormals or the largest. None is a NaN.
pub fn awkward<T: Float + Ordered>(edit rng: random.Rng, size: Int) -> List<T> {
  extremes = [T(0), T.infinity(), T.max_value(), smallest<T>(), 6 * smallest<T>()]
  List.filled_by(size, _ => {
    magnitude = extremes.get(rng.below(2 * extremes.size)) else T(rng.float())
    if rng.below(2) == 0 { magnitude } else { -magnitude }
  })
}

// A real signal's spectrum that's made of those floats.
pub fn awkward_mirrored<T: Float + Ordered>(
  edit rng: random.Rng,
  layout: Layout,
  length: Int,
) -> List<T> {
  plain.convert(awkward<T>(edit rng, length), Layout { bins: :half_compact }, layout, length)
}

// Overwrites `count` random floats with values that can get a spectrum refused.
pub fn spoil<T: Float + Ordered>(edit rng: random.Rng, edit values: [T], count: Int) {
  for _ in 0..count {
    values[rng.below(values.size)] = [T(0.25), T.nan(), smallest<T>()][rng.below(3)]
  }
}

// A tolerance that is strict, loose or infinite.
pub fn random_tolerance<T: Float + Ordered>(edit rng: random.Rng) -> T {
  [T(0), T(0.5), T.infinity()][rng.below(3)]
}

// What a routine makes of a wave whose highest frequency, 3, is a cosine.
pub fn spectrum_of_wave(routine: Convention, length: Int) -> List<F64> {
  wave = List.filled_by(length, i => {
    angle = tau * F64(i) / F64(length)
    0.5 + (angle + 1.0).sin() + 2.0 * (3.0 * angle).cos()
  })

  spectrum_of<F64>(wave, routine.layout, plain.gain(routine.scale, length))
}

// What a routine with this layout and gain makes of the test signal.
pub fn output_of<T: Float + Ordered>(layout: Layout, length: Int, gain: F64 = 1.0) -> List<T> {
  spectrum_of<T>(spectrum.test_signal<F64>(length), layout, gain)
}

fn spectrum_of<T: Float + Ordered>(signal: [F64], layout: Layout, gain: F64) -> List<T> {
  plain.store(plain.transform(signal), layout).map(x => T(gain * x))
}

// What an unscaled routine with no rounding makes of the test signal. At these lengths its spectrum
// is all whole numbers, so the nearest ones undo the plain transform's rounding.
pub fn exact_output<T: Float + Ordered>(layout: Layout, length: Int) -> List<T> {
  require length is 1 | 2 | 4

  output_of<F64>(layout, length).map(x => T(x.round()))
}

// The relative tolerances that are allowed, from the least to the most, and around F64's rounding.
pub const relative_tolerances = [-0.0, 0.0, 5e-324, 1e-17, 1e-16, 1e-15, 1e-3, 0.5]
