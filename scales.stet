// Describes how routines scale their spectra, and finds the factor that takes one to another.
//
// A routine's *gain* is how many times larger its numbers are than an unscaled DFT's.

import ./layouts { Layout, Length }

// What a routine divides by, at length n.
pub type Rule = plain | over_sqrt_n | over_n

pub data Scale { constant: F64 = 1.0, rule: Rule = :plain }

pub data Convention { layout: Layout, scale: Scale = Scale {} }

// The gain at a length is the constant over this.
pub inline fn Rule.divisor(self, length: Length) -> F64 {
  match self {
    :plain => 1.0
    :over_sqrt_n => F64(length).sqrt()
    :over_n => F64(length)
  }
}

pub inline fn is_positive_and_finite(x: F64) -> Bool { x > 0.0 and x.is_finite() }

// Returns what a resized spectrum is multiplied by to keep its wave's level, or none if a constant
// or the factor is out of range.
pub fn factor<T: Float + Ordered>(
  from: Scale,
  length: Length,
  to: Scale,
  new_length: Length,
) -> T? {
  if not is_positive_and_finite(from.constant) or not is_positive_and_finite(to.constant) {
    return none
  }

  // The formula's roundings wouldn't always cancel.
  if from == to and (length == new_length or from.rule is :over_n) { return T(1) }

  // The constants' exponents are set aside, so that nothing overflows or underflows on the way.
  (given, given_exponent) = from.constant.frexp()
  (wanted, wanted_exponent) = to.constant.frexp()
  gain_ratio = (wanted / to.rule.divisor(new_length)) / (given / from.rule.divisor(length))
  length_ratio = F64(new_length) / F64(length)
  rounded = T((gain_ratio * length_ratio).ldexp(wanted_exponent - given_exponent))
  if rounded.is_finite() and rounded >= T.smallest_normal() { rounded } else { none }
}
