// Converts frequency spectra among full, centered and half-length layouts.

pub module

import ./layouts
import ./mirroring

pub type Layout = layouts.Layout
pub type Bins = layouts.Bins
pub type Parts = layouts.Parts
pub type Sign = layouts.Sign
pub type Part = layouts.Part
pub type Length = layouts.Length

pub type Problem =
  | wrong_input_size(Sizes)
  | bad_tolerance
  | not_mirrored(Size)  // It holds the lowest bin that's at fault.

// Sizes in floats.
pub data Sizes { expected: Size, actual: Size }

Problem is Shown {
  fn text(self) -> Text {
    match self {
      :wrong_input_size(sizes) =>
        "the input has {sizes.actual} floats, and should have {sizes.expected}"
      :bad_tolerance => "the tolerance is negative or isn't a number"
      :not_mirrored(bin) => "bin {bin} isn't mirrored within the tolerance"
    }
  }
}

// Fails unless the spectrum could be a real signal's. Each negative frequency has to be the
// conjugate of the positive one, and DC and Nyquist have to be real. The tolerance is how far any
// one float may be from that.
pub fn check_mirrored<T: Float + Ordered>(
  input: [T],
  layout: Layout,
  length: Length,
  tolerance: T = 0,
) fails Problem {
  check_input(input, layout, length, tolerance)
  if mirroring.first_unmirrored_bin(input, layout, length, tolerance) is some(bin) {
    fail :not_mirrored(bin)
  }
}

fn check_input<T: Float + Ordered>(input: [T], layout: Layout, length: Length, tolerance: T)
    fails Problem {
  expected = layout.size(length)
  if input.size != expected {
    fail :wrong_input_size(Sizes { expected, actual: input.size })
  }

  if tolerance.is_nan() or tolerance < 0 { fail :bad_tolerance }
}
