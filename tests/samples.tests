// Spectra and helpers that several test files use.
import spectrum { Layout }
import ./plain { Whole }

// Odd and even lengths whose inner bins fill less than a row, just one, and a few with an overlap.
pub const lengths = [1, 2, 3, 4, 5, 6, 7, 18, 19, 34, 35, 76, 77]

pub fn whole_layouts() -> List<Layout> { Layout.all().filter(layout => not layout.is_half()) }
pub fn half_layouts() -> List<Layout> { Layout.all().filter(layout => layout.is_half()) }

// A complex signal's spectrum, in which no two numbers have the same size.
pub fn lopsided<T: Float + Ordered>(length: Int) -> Whole<T> {
  Whole {
    reals: List.filled_by(length, bin => T(2 * bin + 1)),
    imaginaries: List.filled_by(length, bin => T(2 * bin + 2)),
  }
}

// A real signal's spectrum, in which only mirrors have the same size.
pub fn mirrored<T: Float + Ordered>(length: Int) -> Whole<T> {
  var whole = lopsided<T>(length)
  whole.imaginaries[0] = 0
  if length % 2 == 0 { whole.imaginaries[length / 2] = 0 }
  for bin in 1..(length + 1) / 2 {
    whole.reals[length - bin] = whole.reals[bin]
    whole.imaginaries[length - bin] = -whole.imaginaries[bin]
  }

  whole
}

// A spectrum that uses every slot of the layout, and so is only mirrored if it has to be.
pub fn distinct<T: Float + Ordered>(layout: Layout, length: Int) -> List<T> {
  plain.store(lopsided<T>(length), layout)
}

// An output buffer in which a slot that's never written shows up, since a NaN equals nothing.
pub fn unwritten<T: Float + Ordered>(layout: Layout, length: Int) -> List<T> {
  List.filled(layout.size(length), T.nan())
}

pub fn bits(values: [F64]) -> List<u64> { values.map(x => x.bits()) }
