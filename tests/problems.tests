// The claims say when a call is refused. These say what the caller is then told.
import spectrum {
  Convention, FramesProblem, InputSizes, Layout, OutputSizes, Problem, RefusedFrame, Scale, Sizes,
}
import ./samples { full, half, scaled, tucked, unscaled }

test "every call refuses a bad tolerance, even if it wouldn't use it" {
  (input, tolerance) = ([1.0, 0.0], each(-5e-324, -F64.infinity(), F64.nan()))
  var output = [0.0; 2]
  expect spectrum.convert(input, full, full, 1, tolerance) fails :bad_tolerance
  expect spectrum.convert_into(input, full, edit output, full, 1, tolerance) fails :bad_tolerance
  expect spectrum.resize(input, full, 1, 1, tolerance) fails :bad_tolerance
  expect spectrum.resize_into(input, full, 1, edit output, 1, tolerance) fails :bad_tolerance
}

test "every call says what size its input should have" {
  input = List.filled(each(0, 3, 5), 0.0)
  sizes = Sizes { expected: 4, actual: input.size }
  var output = [0.0; 4]
  expect spectrum.convert(input, full, full, 2) fails :wrong_input_size(told) and told == sizes
  expect spectrum.resize(input, full, 2, 2) fails :wrong_input_size(told) and told == sizes
  expect spectrum.convert_into(input, full, edit output, full, 2) fails :wrong_input_size(told)
    and told == sizes
  expect spectrum.resize_into(input, full, 2, edit output, 2) fails :wrong_input_size(told)
    and told == sizes
}

// This full spectrum's bin 1 is mirrored at a tolerance of 0.25, and no less.
fn expect_order_of_faults<T: Float + Ordered>() {
  input: List<T> = [1, 0, 2, 3, 2.25, -3.25]
  from = unscaled(full)
  to = scaled(tucked, 0.0)
  var output = [T(7); 4]
  too_long = Problem.wrong_output_size(Sizes { expected: 3, actual: 4 })
  expect spectrum.convert_into(input, full, edit output, tucked, 3) fails told and told == too_long
  expect spectrum.hand_over_into(input, from, 3, edit output, to, 3) fails :not_mirrored(1)
  expect spectrum.hand_over_into(input, from, 3, edit output, to, 3, 0.25) fails told
    and told == too_long
  expect spectrum.hand_over_into(input, from, 3, edit output[..3], to, 3, 0.25) fails :bad_scale

  expect spectrum.convert_into(input, full, edit output, tucked, 3, -1) fails :bad_tolerance
  expect spectrum.hand_over_into(input, from, 3, edit output, to, 3, -1) fails :bad_tolerance

  too_short = Problem.wrong_input_size(Sizes { expected: 6, actual: 5 })
  expect spectrum.convert_into(input[..5], full, edit output, tucked, 3, -1) fails told
    and told == too_short
  expect spectrum.hand_over_into(input[..5], from, 3, edit output, to, 3, -1) fails told
    and told == too_short
  expect output == [T(7); 4]
}

test "a buffer's size comes before a fold when converting, and after it when handing over" {
  expect_order_of_faults<F32>()
  expect_order_of_faults<F64>()
}

fn expect_order_of_padding_faults<T: Float + Ordered>() {
  tiny = samples.smallest<T>()
  input: List<T> = [1, 0, tiny, 0.25]
  expect spectrum.resize(input, half, 2, 4) fails :not_mirrored(1)
  expect spectrum.resize([1, 0, tiny, 0], half, 2, 4) fails :nyquist_too_small

  routine = unscaled(half)
  var output = [T(7); 7]
  expect spectrum.hand_over_into(input, routine, 2, edit output, routine, 4) fails told
    and told == :wrong_output_size(Sizes { expected: 6, actual: 7 })
}

test "padding checks the buffer's size, then Nyquist's imaginary part, and then its real part" {
  expect_order_of_padding_faults<F32>()
  expect_order_of_padding_faults<F64>()
}

test "a problem prints as a message" {
  sizes = Sizes { expected: 4, actual: 3 }
  expect "{Problem.wrong_input_size(sizes)}" == "the input has 3 floats, and should have 4"
  expect "{Problem.wrong_output_size(sizes)}" == "the output has 3 floats, and should have 4"
  expect "{Problem.bad_tolerance}"
    == "the tolerance is negative, isn't a number, or is a relative one above 0.5"
  expect "{Problem.not_mirrored(7)}" == "bin 7 isn't mirrored within the tolerance"
  expect "{Problem.nyquist_too_small}"
    == "the Nyquist value is too small to halve exactly, so padding needs a tolerance"
  expect "{Problem.bad_scale}"
    == "a constant isn't positive and finite, or the factor isn't a normal float"
}

test "a spectrogram's problem prints as a message, which only names a frame that's at fault" {
  expect "{FramesProblem.partial_frame(InputSizes { input: 7, frame: 4 })}"
    == "the input has 7 floats, which isn't a whole number of frames of 4"
  expect "{FramesProblem.bad_tolerance}" == "{Problem.bad_tolerance}"
  expect "{FramesProblem.wrong_output_size(OutputSizes { expected: 16, actual: 15 })}"
    == "the output has 15 floats, and should have 16"
  expect "{FramesProblem.bad_scale}" == "{Problem.bad_scale}"
  expect "{FramesProblem.refused_frame(RefusedFrame { number: 1, reason: :not_mirrored(2) })}"
    == "frame 1: bin 2 isn't mirrored within the tolerance"
}
