// Asks each call that checks mirroring which bin it refuses, if any.
import spectrum { Layout, Length }
import ./samples { bits }

// The answers of `check_mirrored`, `convert` and `convert_into`, where `to` is a fold of `from`.
pub fn refused_bins<T: Float + Ordered>(
  input: [T],
  from: Layout,
  to: Layout,
  length: Length,
  tolerance: T,
) -> [Size?; 3] {
  unwritten = samples.unwritten<T>(to, length)
  var output = copy unwritten
  by_check = refused_bin(() => spectrum.check_mirrored(input, from, length, tolerance))
  by_convert = refused_bin(() => { _ = spectrum.convert(input, from, to, length, tolerance) })
  by_convert_into =
    refused_bin(() => spectrum.convert_into(input, from, edit output, to, length, tolerance))
  if by_convert_into is not none and bits(output) != bits(unwritten) {
    panic("a call that was refused changed its output")
  }

  [by_check, by_convert, by_convert_into]
}

fn refused_bin(call: fn() fails spectrum.Problem) -> Size? {
  call() catch :not_mirrored(bin) { return bin }
  none
}
