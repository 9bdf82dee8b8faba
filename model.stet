// Says what the calls have to do, one number at a time, in the words that the claims use. None of
// it is compiled. It finds numbers by `Layout.slot` alone, and must call none of the code that it
// judges.

import ./layouts { Layout, Length, Part }

// The bin of the opposite frequency.
pub spec fn mirror(length: Int, bin: Int) -> Int {
  if bin == 0 { 0 } else { length - bin }
}

// What a number's mirror is in a real signal's spectrum.
pub spec fn conjugate<T: Float + Ordered>(number: T, part: Part) -> T {
  if part is :imaginary { -number } else { number }
}

// One part of a bin. If the layout leaves it out, it's the conjugate of its mirror, or else zero.
pub spec fn number<T: Float + Ordered>(
  values: [T],
  layout: Layout,
  length: Length,
  bin: Int,
  part: Part,
) -> T {
  require values.size == layout.size(length), 0 <= bin < length

  if layout.slot(length, bin, part) is some(slot) { return values[slot] }
  if layout.slot(length, mirror(length, bin), part) is some(slot) {
    return conjugate(values[slot], part)
  }

  0
}

// One part of a bin, as the layout `to` numbers them. Changing the sign swaps each bin with its
// mirror.
pub spec fn converted_number<T: Float + Ordered>(
  input: [T],
  from: Layout,
  to: Layout,
  length: Length,
  bin: Int,
  part: Part,
) -> T {
  require input.size == from.size(length), 0 <= bin < length

  number(input, from, length, if from.sign == to.sign { bin } else { mirror(length, bin) }, part)
}

// Whether each number that `to` stores has the same bits as it has in the input.
pub spec fn is_conversion<T: Float + Ordered>(
  input: [T],
  from: Layout,
  output: [T],
  to: Layout,
  length: Length,
) -> Bool {
  input.size == from.size(length) and output.size == to.size(length) and every bin in 0..length {
    every part: Part {
      if to.slot(length, bin, part) is some(slot) {
        identical(output[slot], converted_number(input, from, to, length, bin, part))
      }
    }
  }
}

// A NaN is within no tolerance of anything, and equal infinities are within every one.
pub spec fn is_within<T: Float + Ordered>(a: T, b: T, tolerance: T) -> Bool {
  opaque

  a == b or (a - b).abs() <= tolerance
}
