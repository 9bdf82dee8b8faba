import random
import spectrum {
  Convention, FramesProblem, InputSizes, Layout, OutputSizes, RefusedFrame, Rule, Scale,
  hand_over_frames, hand_over_frames_into,
}
import ./outcomes { Outcome, outcome }
import ./samples { bits, full, half, over_n, scaled, tucked, unscaled }

const doubled = scaled(tucked, 2.0)
const badly_scaled = scaled(tucked, 0.0)

const two_frames: List<F64> = [20, -4, -4, 4, 8, 0, 4, -8]

// Full frames of length 4. The second is off by 0.5 in bin 2, and the third in bin 1.
const uneven_frames: List<F64> = [
  [10.0, 0.0, -2.0, 2.0, -2.0, 0.0, -2.0, -2.0],
  [10.0, 0.0, -2.0, 2.0, -2.0, 0.5, -2.0, -2.0],
  [10.0, 0.0, -2.0, 2.0, -2.0, 0.0, -2.0, -1.5],
].flat_map(frame => frame)

fn gave(values: [F64]) -> Outcome<FramesProblem> { :gave(bits(values)) }

fn refused_at(number: Size, reason: spectrum.Problem) -> Outcome<FramesProblem> {
  :refused(:refused_frame(RefusedFrame { number, reason }))
}

fn wrong_buffer(expected: i128, actual: Size) -> Outcome<FramesProblem> {
  :refused(:wrong_output_size(OutputSizes { expected, actual }))
}

// Fills a buffer of sevens, which a refusal has to leave as it was.
fn filled<T: Float + Ordered>(
  input: [T],
  from: Convention,
  length: Int,
  buffer_size: Size,
  to: Convention,
  new_length: Int,
  tolerance: T = 0,
) -> Outcome<FramesProblem> {
  var output = List.filled(buffer_size, T(7))
  hand_over_frames_into(input, from, length, edit output, to, new_length, tolerance) catch problem {
    expect output.all(x => x == 7)
    return :refused(problem)
  }

  :gave(bits(output))
}

// Tries both forms, which have to agree.
fn handed<T: Float + Ordered>(
  input: [T],
  from: Convention,
  length: Int,
  to: Convention,
  new_length: Int,
  tolerance: T = 0,
) -> Outcome<FramesProblem> {
  returned = outcome(() => hand_over_frames(input, from, length, to, new_length, tolerance))
  buffer_size = input.size / from.layout.size(length) * to.layout.size(new_length)
  expect filled(input, from, length, buffer_size, to, new_length, tolerance) == returned
  returned
}

test "frames change their layout and their scale" {
  expect handed(two_frames, doubled, 4, over_n(full), 4)
    == gave([2.5, 0, -0.5, 0.5, -0.5, 0, -0.5, -0.5, 1, 0, 0.5, -1, 0, 0, 0.5, 1])
}

test "frames are padded, and handed back" {
  padded: List<F64> = [20, 0, -4, 4, -2, 0, 0, 0, 0, 0, 8, 0, 4, -8, 0, 0, 0, 0, 0, 0]
  expect handed(two_frames, doubled, 4, unscaled(half), 8) == gave(padded)
  expect handed(padded, unscaled(half), 8, doubled, 4) == gave(two_frames)
}

test "each split frame has its own real parts, and then its own imaginary ones" {
  compact = unscaled(Layout { bins: :half_compact })
  split = unscaled(Layout { ..full, parts: :split })
  expect handed<F32>([6, 1, 2, 9, 3, 4], compact, 3, split, 3)
    == gave([6, 1, 1, 0, 2, -2, 9, 3, 3, 0, 4, -4])
}

test "the first frame that's refused is named, with its reason" {
  expect handed(uneven_frames, unscaled(full), 4, unscaled(tucked), 4, 0.25)
    == refused_at(1, :not_mirrored(2))
  expect handed(uneven_frames, unscaled(full), 4, unscaled(tucked), 4, 0.5)
    == gave([10, -2, -2, 2, 10, -2, -2, 2, 10, -2, -2, 2])
}

test "a frame that can't be padded comes before a later one that can't be folded" {
  input = [1.0, 0.0, 2.0, 0.0, 1.0, 0.0, 5e-324, 0.0, 1.0, 3.0, 2.0, 0.0]
  expect handed(input, unscaled(full), 2, unscaled(tucked), 4) == refused_at(1, :nyquist_too_small)
}

test "no frames give an empty result, though the call itself is still checked" {
  empty = List<F64>()
  expect handed(empty, unscaled(tucked), 4, unscaled(full), each(4, 1 << 47)) == gave([])
  expect handed(empty, unscaled(tucked), 4, unscaled(full), 4, each(-1.0, F64.nan()))
    == :refused(:bad_tolerance)
  expect handed(empty, badly_scaled, 4, unscaled(full), 4) == :refused(:bad_scale)
  expect handed(empty, unscaled(full), 4, badly_scaled, 4) == :refused(:bad_scale)
  expect handed(empty, badly_scaled, 4, unscaled(full), 4, -1.0) == :refused(:bad_tolerance)
}

test "a partial frame comes before any other fault" {
  input = List.filled(each(7, 3), 1.0)
  expect handed(input, each(unscaled(tucked), badly_scaled), 4, unscaled(full), 4, each(0.0, -1.0))
    == :refused(:partial_frame(InputSizes { input: input.size, frame: 4 }))
}

test "a bad tolerance or scale comes before a frame's fault" {
  expect handed(uneven_frames, unscaled(full), 4, unscaled(tucked), 4, -1.0)
    == :refused(:bad_tolerance)
  expect handed(uneven_frames, unscaled(full), 4, badly_scaled, 4) == :refused(:bad_scale)
}

test "a frame is refused before anything is allocated" {
  expect hand_over_frames(
    uneven_frames,
    unscaled(full),
    4,
    unscaled(tucked),
    1 << 47,
  ) fails :refused_frame(_)
}

test "a buffer has to be exactly the result's size, even with no frames" {
  size = each(8, 15, 17, 24)
  expect filled(two_frames, doubled, 4, size, over_n(full), 4) == wrong_buffer(16, size)
  expect filled(List<F64>(), doubled, 4, size, over_n(full), 4) == wrong_buffer(0, size)
}

test "a buffer's size comes after a partial frame and a bad tolerance, and before other faults" {
  to = each(unscaled(tucked), badly_scaled)
  expect filled(uneven_frames[1..], unscaled(full), 4, 5, to, 4) is :refused(:partial_frame(_))
  expect filled(uneven_frames, unscaled(full), 4, 5, to, 4, -1.0) == :refused(:bad_tolerance)
  expect filled(uneven_frames, unscaled(full), 4, 5, to, 4) == wrong_buffer(12, 5)
}

// In 64 bits, this result's size would wrap around to the buffer's.
test "a result that's too large for any buffer is refused, with its exact size" {
  input = List.filled(1 << 16, 1.0)
  expect filled(input, unscaled(tucked), 1, 0, unscaled(full), 1 << 47)
    == wrong_buffer(i128(1) << 64, 0)
}

// The loop that the call replaces.
fn looped<T: Float + Ordered>(
  frames: [List<T>],
  from: Convention,
  length: Int,
  to: Convention,
  new_length: Int,
  tolerance: T,
) -> Outcome<FramesProblem> {
  var output = List<T>()
  for number, frame in frames {
    output += spectrum.hand_over(frame, from, length, to, new_length, tolerance) catch reason {
      return refused_at(number, reason)
    }
  }

  :gave(bits(output))
}

// The frames are real signals' spectra of awkward floats, and some have a float or two spoiled.
fn agrees_with_loop<T: Float + Ordered>(from: Convention, to: Convention, edit rng: random.Rng) {
  lengths = [1, 2, 3, 4, 5, 6, 7, 8, 36, 37]
  (length, new_length) = (lengths[rng.below(lengths.size)], lengths[rng.below(lengths.size)])
  frames = List.filled_by(rng.below(5), _ => {
    var frame = samples.awkward_mirrored<T>(edit rng, from.layout, length)
    spoiled_count = [0, 0, 1, 2][rng.below(4)]
    samples.spoil(edit rng, edit frame, spoiled_count)
    frame
  })

  tolerance = samples.random_tolerance<T>(edit rng)
  expect handed(frames.flat_map(frame => frame), from, length, to, new_length, tolerance)
    == looped(frames, from, length, to, new_length, tolerance)
}

test "the call gives a loop's bits, or stops where that does and for the same reason" {
  seed = each(0..36)
  var rng = random.new(seed)
  from = unscaled(Layout.all()[seed])
  for layout in Layout.all() {
    for constant in [1.0, 0.3, 3.0] {
      to = Convention { layout, scale: Scale { constant, rule: Rule.all[rng.below(3)] } }
      agrees_with_loop<F32>(from, to, edit rng)
      agrees_with_loop<F64>(from, to, edit rng)
    }
  }
}
