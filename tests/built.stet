// Compares the optimized package with the plain version, since tests run vector code a lane at a
// time. test/built.sh runs this.

import random
import spectrum { Convention, FramesProblem, Layout, Length, Part, Parts, RefusedFrame, Scale }
import ./plain
import ./refusals { refused_bins }
import ./samples { bits, full, output_of }

data Mismatch { what: Text }

fn check(holds: Bool, what: Str) {
  if not holds { fail Mismatch { what } }
}

// Converts by both calls, which take different paths.
fn converted<T: Float + Ordered>(
  input: [T],
  from: Layout,
  to: Layout,
  length: Length,
  what: Str,
) -> List<T> {
  expected = bits(plain.convert(input, from, to, length))
  check(bits(spectrum.convert(input, from, to, length)) == expected, "converting {what}")
  var output = samples.unwritten<T>(to, length)
  spectrum.convert_into(input, from, edit output, to, length)
  check(bits(output) == expected, "converting into a buffer, {what}")
  output
}

fn resized<T: Float + Ordered>(
  input: [T],
  layout: Layout,
  length: Length,
  new_length: Length,
  what: Str,
) -> List<T> {
  expected = bits(plain.resize(input, layout, length, new_length))
  returned = spectrum.resize(input, layout, length, new_length)
  check(bits(returned) == expected, "resizing to {new_length}, {what}")
  var output = samples.unwritten<T>(layout, new_length)
  spectrum.resize_into(input, layout, length, edit output, new_length)
  check(bits(output) == expected, "resizing into a buffer of {new_length}, {what}")
  output
}

fn check_hand_over<T: Float + Ordered>(
  input: [T],
  given: Layout,
  length: Length,
  wanted: Layout,
  new_length: Length,
  what: Str,
) {
  from = Convention { layout: given, scale: Scale { rule: :over_sqrt_n } }
  to = Convention { layout: wanted, scale: Scale { constant: 0.3 } }
  expected = bits(plain.hand_over(input, from, length, to, new_length))
  returned = spectrum.hand_over(input, from, length, to, new_length, T.infinity())
  check(bits(returned) == expected, "handing over to {new_length}, {what}")
  var output = samples.unwritten<T>(wanted, new_length)
  spectrum.hand_over_into(input, from, length, edit output, to, new_length, T.infinity())
  check(bits(output) == expected, "handing over into a buffer of {new_length}, {what}")
}

// Hands over frames that all differ, and then spoils the last so that it can't be folded.
fn check_frames<T: Float + Ordered>(
  given: Layout,
  length: Length,
  wanted: Layout,
  new_length: Length,
  count: Size,
) {
  what = "{count} frames from {given} at {length} to {wanted} at {new_length}, in F{T.float_bits()}"
  from = Convention { layout: given, scale: Scale { rule: :over_sqrt_n } }
  to = Convention { layout: wanted, scale: Scale { constant: 0.3 } }
  var rng = random.new(length + count)
  frames = List.filled_by(count, _ => samples.awkward_mirrored<T>(edit rng, given, length))
  var input = frames.flat_map(frame => frame)
  expected = bits(frames.flat_map(frame => plain.hand_over(frame, from, length, to, new_length)))
  returned = spectrum.hand_over_frames(input, from, length, to, new_length, 1)
  check(bits(returned) == expected, "handing over {what}")
  var output = List.filled(expected.size, T.nan())
  spectrum.hand_over_frames_into(input, from, length, edit output, to, new_length, 1)
  check(bits(output) == expected, "filling a buffer with {what}")
  if given.is_half() or not wanted.is_half() { return }

  bin = rng.between(1, (length - 1) / 2)
  slot = given.slot(length, bin, :real) else panic("a whole layout has every slot")
  input.chunk(count - 1, given.size(length))[slot] = T.nan()
  output.fill(7)
  refusal = RefusedFrame { number: count - 1, reason: :not_mirrored(bin) }
  by_list = refused_frame(() => {
    _ = spectrum.hand_over_frames(input, from, length, to, new_length, 1)
  })

  by_buffer = refused_frame(
    () => spectrum.hand_over_frames_into(input, from, length, edit output, to, new_length, 1)
  )
  check(by_list == refusal and by_buffer == refusal, "refusing {what}")
  check(output.all(x => x == 7), "leaving the buffer alone when refusing {what}")
}

fn refused_frame(call: fn() fails FramesProblem) -> RefusedFrame? {
  call() catch :refused_frame(frame) { return frame }
  none
}

// Takes a random real signal's spectrum through each call.
fn check_calls<T: Float + Ordered>(from: Layout, to: Layout, length: Length) {
  what = "{from} to {to}, at length {length} in F{T.float_bits()}"
  var rng = random.new(length + 100 * Int(from.bins) + 1000 * Int(to.bins))
  var input = samples.awkward_mirrored<T>(edit rng, from, length)

  // A half layout can't be padded exactly if its Nyquist value is the smallest float.
  if from.is_half() and from.slot(length, length / 2, :real) is some(slot) { input[slot] *= 2 }
  back = converted(converted(input, from, to, length, what), to, from, length, what)
  check(bits(back) == bits(input), "converting back {what}")

  padded_length = 3 * length / 2
  padded = resized(input, from, length, padded_length, what)
  trimmed = resized(padded, from, padded_length, length, what)
  check(bits(trimmed) == bits(input), "trimming {what}")

  for new_length in [2 * length / 3, length, padded_length] {
    check_hand_over(input, from, length, to, new_length, what)
  }

  if not from.is_half() and to.is_half() {
    for part in Part.all {
      check_refusals(input, from, to, length, edit rng, part, what)
    }
  }
}

// Spoils one part of a bin, by the least that the tolerance doesn't allow and by a NaN.
fn check_refusals<T: Float + Ordered>(
  take input: List<T>,
  from: Layout,
  to: Layout,
  length: Length,
  edit rng: random.Rng,
  part: Part,
  what: Str,
) {
  frequency = rng.between(1, (length - 1) / 2)
  slots = [frequency, length - frequency].map(bin => {
    from.slot(length, bin, part) else panic("a whole layout has every slot")
  })

  side = rng.below(2)
  input[slots[1 - side]] = 0
  for error in [T(1), 1 + T.epsilon(), T.nan()] {
    input[slots[side]] = error
    expected: Size? = if error == 1 { none } else { frequency }
    check(refused_bins(input, from, to, length, 1) == [expected; 3], "refusing {what}")
  }
}

// The proofs leave out a whole layout's Nyquist value if its half underflows. That takes a float
// that's an odd multiple of the smallest, so this tries every such F32, and as many F64s.
fn check_tiny_nyquists() {
  for odd in 1..1 << 24 by 2 {
    check_nyquist(F32.from_bits(u32(odd)))
    check_nyquist(F64.from_bits((u64(odd) *% 0x9e37_79b9_7f4a_7c15) & ((1 << 53) - 1)))
  }
}

fn check_nyquist<T: Float + Ordered>(nyquist: T) {
  var padded = [T(0); 6], trimmed = [T(0); 4]
  spectrum.resize_into([0, 0, nyquist, -nyquist], full, 2, edit padded, 3)
  spectrum.resize_into(padded, full, 3, edit trimmed, 2)
  if trimmed[2] != nyquist or trimmed[3] != -nyquist {
    fail Mismatch { what: "trimming {nyquist}" }
  }
}

fn check_identify(layout: Layout, length: Length) {
  identity = spectrum.identify(output_of<F32>(layout, length), length)
  check(
    identity is :one(found) and found.layout == layout,
    "identifying {layout} at length {length}",
  )
}

fn check_identify_convention(routine: Convention, lengths: [Length; 2]) {
  outputs =
    lengths.map(length => output_of<F32>(routine.layout, length, plain.gain(routine.scale, length)))
  identity = spectrum.identify_convention(outputs[0], lengths[0], outputs[1], lengths[1])
  check(identity == :one(routine), "identifying {routine}")
}

fn main() {
  for from in Layout.all() {
    for to in Layout.all() {
      for length in [36, 101, 1100] {
        check_calls<F32>(from, to, length)
        check_calls<F64>(from, to, length)
      }

      // Most of these frames begin partway through a cache line.
      for (length, new_length) in [(101, 101), (100, 151), (101, 70)] {
        check_frames<F32>(from, length, to, new_length, 5)
        check_frames<F64>(from, length, to, new_length, 5)
      }
    }
  }

  // These are long enough to run on several threads.
  for from_parts in Parts.all {
    for to_parts in Parts.all {
      whole = Layout { bins: :full, parts: from_parts }
      half = Layout { bins: :half_compact, parts: to_parts, sign: :positive }
      check_calls<F32>(whole, half, 300_001)
      check_calls<F64>(half, whole, 300_000)
    }
  }

  centered = Layout { bins: :centered, parts: :split }
  positive_tucked = Layout { ..samples.tucked, sign: :positive }
  check_calls<F32>(centered, positive_tucked, 1 << 22)
  check_calls<F64>(positive_tucked, centered, (1 << 22) + 1)
  check_frames<F32>(centered, 1024, positive_tucked, 1500, 10_000)
  check_frames<F64>(centered, 300_000, positive_tucked, 300_001, 3)
  check_tiny_nyquists()
  check_identify(centered, 1 << 22)
  check_identify(positive_tucked, (1 << 22) + 1)
  check_identify_convention(
    Convention { layout: centered, scale: Scale { constant: 2.0, rule: :over_n } },
    [1 << 22, (1 << 21) + 1],
  )
  Console.print("the built package agrees with the plain version")
}
