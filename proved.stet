// A generic function is proved for the types that it's called with, so these calls ask for both
// kinds of float. The package's users can't import this file.
import ./guarantees
import ./spectrum { Convention, Layout, Length }

pub fn call_in_f32(
  input: [F32],
  edit output: [F32],
  from: Layout,
  to: Layout,
  given: Convention,
  wanted: Convention,
  length: Length,
  new_length: Length,
  index: Size,
  tolerance: F32,
  relative_tolerance: F64,
) {
  spectrum.convert_into(input, from, edit output, to, length, tolerance)
  spectrum.resize_into(input, from, length, edit output, new_length, tolerance)
  _ = spectrum.convert(input, from, to, length, tolerance)
  _ = spectrum.resize(input, from, length, new_length, tolerance)
  spectrum.hand_over_into(input, given, length, edit output, wanted, new_length, tolerance)
  _ = spectrum.hand_over(input, given, length, wanted, new_length, tolerance)
  spectrum.hand_over_frames_into(input, given, length, edit output, wanted, new_length, tolerance)
  _ = spectrum.hand_over_frames(input, given, length, wanted, new_length, tolerance)
  spectrum.check_mirrored(input, from, length, tolerance)
  _ = spectrum.test_signal<F32>(length)
  _ = spectrum.identify(input, length, relative_tolerance)
  _ = spectrum.identify_convention(input, length, output, new_length, relative_tolerance)
  _ = guarantees.convert_and_back(input, from, to, length, tolerance)
  _ = guarantees.pad_and_trim(input, from, length, new_length, tolerance)
  _ = guarantees.hand_over_both_ways(input, given, length, wanted, new_length, tolerance)
  _ = guarantees.hand_over_frame_both_ways(
    input, index, given, length, wanted, new_length, tolerance,
  )
}

pub fn call_in_f64(
  input: [F64],
  edit output: [F64],
  from: Layout,
  to: Layout,
  given: Convention,
  wanted: Convention,
  length: Length,
  new_length: Length,
  index: Size,
  tolerance: F64,
  relative_tolerance: F64,
) {
  spectrum.convert_into(input, from, edit output, to, length, tolerance)
  spectrum.resize_into(input, from, length, edit output, new_length, tolerance)
  _ = spectrum.convert(input, from, to, length, tolerance)
  _ = spectrum.resize(input, from, length, new_length, tolerance)
  spectrum.hand_over_into(input, given, length, edit output, wanted, new_length, tolerance)
  _ = spectrum.hand_over(input, given, length, wanted, new_length, tolerance)
  spectrum.hand_over_frames_into(input, given, length, edit output, wanted, new_length, tolerance)
  _ = spectrum.hand_over_frames(input, given, length, wanted, new_length, tolerance)
  spectrum.check_mirrored(input, from, length, tolerance)
  _ = spectrum.test_signal<F64>(length)
  _ = spectrum.identify(input, length, relative_tolerance)
  _ = spectrum.identify_convention(input, length, output, new_length, relative_tolerance)
  _ = guarantees.convert_and_back(input, from, to, length, tolerance)
  _ = guarantees.pad_and_trim(input, from, length, new_length, tolerance)
  _ = guarantees.hand_over_both_ways(input, given, length, wanted, new_length, tolerance)
  _ = guarantees.hand_over_frame_both_ways(
    input, index, given, length, wanted, new_length, tolerance,
  )
}
