// Compares the optimized package with the plain version, since tests run vector code a lane at a
// time. test/built.sh runs this.

import random
import spectrum { Layout, Length, Parts }
import ./plain

data Mismatch { what: Text }

fn check(is_right: Bool, what: Str) {
  if not is_right { fail Mismatch { what } }
}

// Takes a random real signal's spectrum through each call.
fn check_calls<T: Float + Ordered>(from: Layout, to: Layout, length: Length) {
  what = "{from} to {to}, at length {length} in F{T.float_bits()}"
  var rng = random.new(length)
  noise = List.filled_by(length, _ => T(rng.normal()))
  var input = plain.convert(noise, Layout { bins: :half_compact }, from, length)

  converted = spectrum.convert(input, from, to, length)
  check(converted == plain.convert(input, from, to, length), "converting {what}")
  check(spectrum.convert(converted, to, from, length) == input, "converting back {what}")

  padded_length = 3 * length / 2
  padded = spectrum.resize(input, from, length, padded_length)
  check(padded == plain.resize(input, from, length, padded_length), "padding {what}")
  check(spectrum.resize(padded, from, padded_length, length) == input, "trimming {what}")

  if not from.is_half() and to.is_half() {
    for error in [T(0.5), T.nan()] {
      bin = rng.between(1, (length - 1) / 2)
      slot = from.slot(length, bin, :imaginary) else panic("a whole layout has every slot")
      original = input[slot]
      input[slot] += error
      check(refused_bin(input, from, to, length) == bin, "refusing {what}")
      input[slot] = original
    }
  }
}

fn refused_bin<T: Float + Ordered>(input: [T], from: Layout, to: Layout, length: Length) -> Size? {
  _ = spectrum.convert(input, from, to, length, 0.25) catch :not_mirrored(bin) { return bin }
  none
}

fn check_identify(layout: Layout, length: Length) {
  observed =
    plain.store(plain.transform(spectrum.test_signal<F64>(length)), layout).map(x => F32(x))
  identity = spectrum.identify(observed, length)
  check(
    identity is :one(found) and found.layout == layout,
    "identifying {layout} at length {length}",
  )
}

fn main() {
  for from in Layout.all() {
    for to in Layout.all() {
      for length in [36, 101, 1100] {
        check_calls<F32>(from, to, length)
        check_calls<F64>(from, to, length)
      }
    }
  }

  // These are long enough to run on several threads.
  for from_parts in Parts.all {
    for to_parts in Parts.all {
      whole = Layout { bins: :full, parts: from_parts }
      half = Layout { bins: :half_compact, parts: to_parts, sign: :positive }
      check_calls<F32>(whole, half, 300_001)
      check_calls<F64>(half, whole, 300_000)
    }
  }

  centered = Layout { bins: :centered, parts: :split }
  tucked = Layout { bins: :half_tucked, sign: :positive }
  check_calls<F32>(centered, tucked, 1 << 22)
  check_calls<F64>(tucked, centered, (1 << 22) + 1)
  check_identify(centered, 1 << 22)
  check_identify(tucked, (1 << 22) + 1)
  Console.print("the built package agrees with the plain version")
}
