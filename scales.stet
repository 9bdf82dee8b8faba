// Describes how routines scale their spectra, and finds the factor that takes one to another.
//
// A routine's *gain* is how many times larger its numbers are than an unscaled DFT's.

import ./layouts { Layout, Length }

// What a routine divides by, at length n.
pub type Rule = plain | over_sqrt_n | over_n

pub data Scale { constant: F64 = 1.0, rule: Rule = :plain }

pub data Convention { layout: Layout, scale: Scale = Scale {} }

// The gain at a length is the constant over this.
internal inline fn Rule.divisor(self, length: Length) -> F64 {
  match self {
    :plain => 1.0
    :over_sqrt_n => F64(length).sqrt()
    :over_n => F64(length)
  }
}

pub inline fn Scale.gain(self, length: Length) -> F64 {
  if @rule is :plain { @constant } else { @constant / @rule.divisor(length) }
}

pub inline fn is_positive_and_finite(x: F64) -> Bool { x > 0.0 and x.is_finite() }

// Returns what a resized spectrum is multiplied by to keep its wave's level, or none if a constant
// or the factor is out of range.
pub inline fn factor<T: Float + Ordered>(
  from: Scale,
  length: Length,
  to: Scale,
  new_length: Length,
) -> T? {
  claim if result is some(factor) { factor.is_finite() and factor >= T.smallest_normal() }

  // With constants in this range, no step of the formula can overflow or underflow.
  is_ordinary = 1e-100 <= from.constant <= 1e100 and 1e-100 <= to.constant <= 1e100
  if not is_ordinary
      and not (is_positive_and_finite(from.constant) and is_positive_and_finite(to.constant)) {
    return none
  }

  // The formula's roundings wouldn't always cancel.
  if from == to and (length == new_length or from.rule is :over_n) { return T(1) }

  rounded = T(
    if is_ordinary {
      ratio(from, length, to, new_length)
    } else {
      extreme_ratio(from, length, to, new_length)
    }
  )
  if T.smallest_normal() <= rounded <= T.max_value() { rounded } else { none }
}

inline fn ratio(from: Scale, length: Length, to: Scale, new_length: Length) -> F64 {
  (to.gain(new_length) / from.gain(length)) * (F64(new_length) / F64(length))
}

// This sets the constants' exponents aside, so that nothing overflows or underflows on the way. It
// would suit any constants, but is slower.
fn extreme_ratio(from: Scale, length: Length, to: Scale, new_length: Length) -> F64 {
  (given, given_exponent) = from.constant.frexp()
  (wanted, wanted_exponent) = to.constant.frexp()
  ratio(Scale { ..from, constant: given }, length, Scale { ..to, constant: wanted }, new_length)
    .ldexp(wanted_exponent - given_exponent)
}
