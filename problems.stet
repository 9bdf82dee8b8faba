// The reasons for which a call is refused, and their messages.

pub type Problem =
  | wrong_input_size(Sizes)
  | wrong_output_size(Sizes)
  | bad_tolerance
  | not_mirrored(Size)  // It holds the lowest bin that's at fault.
  | nyquist_too_small
  | bad_scale

// Sizes in floats.
pub data Sizes { expected: Size, actual: Size }

Problem is Shown {
  fn text(self) -> Text {
    match self {
      :wrong_input_size(sizes) => wrong_size_message("input", sizes.expected, sizes.actual)
      :wrong_output_size(sizes) => wrong_size_message("output", sizes.expected, sizes.actual)
      :bad_tolerance => "the tolerance is negative, isn't a number, or is a relative one above 0.5"
      :not_mirrored(bin) => "bin {bin} isn't mirrored within the tolerance"
      :nyquist_too_small =>
        "the Nyquist value is too small to halve exactly, so padding needs a tolerance"
      :bad_scale => "a constant isn't positive and finite, or the factor isn't a normal float"
    }
  }
}

// Why a spectrogram was refused. The first of these that applies is the one that's given.
pub type FramesProblem =
  | partial_frame(InputSizes)
  | bad_tolerance
  | wrong_output_size(OutputSizes)
  | bad_scale
  | refused_frame(RefusedFrame)

// Sizes in floats.
pub data InputSizes { input: Size, frame: Size }

// Sizes in floats. Many frames at a long new length can need more than a Size holds.
pub data OutputSizes { expected: i128, actual: Size }

// A frame's number counts from 0, and its reason is what `hand_over` would say of it.
pub data RefusedFrame { number: Size, reason: Problem }

FramesProblem is Shown {
  fn text(self) -> Text {
    match self {
      :partial_frame(sizes) =>
        "the input has {sizes.input} floats, which isn't a whole number of frames of {sizes.frame}"
      :bad_tolerance => "{Problem.bad_tolerance}"
      :wrong_output_size(sizes) => wrong_size_message("output", sizes.expected, sizes.actual)
      :bad_scale => "{Problem.bad_scale}"
      :refused_frame(frame) => "frame {frame.number}: {frame.reason}"
    }
  }
}

fn wrong_size_message(list_name: Str, expected: i128, actual: Size) -> Text {
  "the {list_name} has {actual} floats, and should have {expected}"
}
