// Searches for a scale's constant at which all of a routine's outputs fit.

import ./scales { Rule, is_positive_and_finite }
import ./fitting { Trial, all_fit, is_multiplier, judge_all }

// Returns the constant that DC gives if that fits, and otherwise any that does.
pub fn dc_or_any_constant<T: Float + Ordered>(trials: [Trial<T>], rule: Rule, by_dc: F64) -> F64? {
  claim match result {
    some(constant) =>
      all_fit(trials, rule, constant) and (constant == by_dc or not all_fit(trials, rule, by_dc))
    none => every constant: F64 { not all_fit(trials, rule, constant) }
  }

  if is_positive_and_finite(by_dc) and judge_all(trials, rule, by_dc) is :fits { return by_dc }
  search_constants(trials, rule)
}

// Positive floats are in the same order as their bits, so this takes at most 63 steps.
fn search_constants<T: Float + Ordered>(trials: [Trial<T>], rule: Rule) -> F64? {
  claim match result {
    some(constant) => all_fit(trials, rule, constant)
    none => every constant: F64 { not all_fit(trials, rule, constant) }
  }

  var low: u64 = 1, end = F64.infinity().bits()
  while low < end {
    invariant 1 <= low, end <= F64.infinity().bits()
    invariant every constant: F64 {
      if all_fit(trials, rule, constant) { low <= constant.bits() < end }
    }

    decreases end - low

    middle = low + (end - low) / 2
    constant = F64.from_bits(middle)
    match judge_all(trials, rule, constant) {
      :fits => return constant
      :too_low => low = middle + 1
      :too_high => end = middle
    }
  }

  none
}

// These give all the powers of two that an F64 can hold.
pub type Exponent = Int where -1074 <= it <= 1023

pub fn power_of_two(exponent: Exponent) -> F64 {
  claim is_multiplier(result)

  F64.from_bits(
    if exponent < -1022 { u64(1) << (exponent + 1074) } else { u64(exponent + 1023) << 52 }
  )
}

proof fn powers_are_in_order(a: Exponent, b: Exponent) {
  claim if a <= b { power_of_two(a) <= power_of_two(b) }
}

// Returns the exponent that's nearest to zero, of the powers of two that fit.
pub fn nearest_power<T: Float + Ordered>(trials: [Trial<T>], rule: Rule) -> Exponent? {
  claim if result is some(exponent) { all_fit(trials, rule, power_of_two(exponent)) }
  claim every other: Exponent {
    if all_fit(trials, rule, power_of_two(other)) {
      result is some(exponent) and exponent.abs() <= other.abs()
    }
  }

  var low = -1074, end = 1024, nearest: Exponent? = none
  while low < end {
    invariant -1074 <= low, end <= 1024
    invariant if nearest is some(exponent) {
      all_fit(trials, rule, power_of_two(exponent))
        and (0 < low and end <= exponent or exponent < low and end <= 0)
    }

    invariant every other: Exponent {
      if all_fit(trials, rule, power_of_two(other)) {
        low <= other < end or nearest is some(exponent) and exponent.abs() <= other.abs()
      }
    }

    decreases end - low

    // Zero goes first, which leaves just one side of it to search.
    middle: Exponent = if low <= 0 < end { 0 } else { low + (end - low) / 2 }
    prove every other: Exponent {
      (other > middle or power_of_two(other) <= power_of_two(middle))
        and (other < middle or power_of_two(other) >= power_of_two(middle))
    } by {
      powers_are_in_order(other, middle)
      powers_are_in_order(middle, other)
    }

    match judge_all(trials, rule, power_of_two(middle)) {
      :too_low => low = middle + 1
      :too_high => end = middle
      :fits if middle == 0 => return 0
      :fits => {
        nearest = middle
        if middle < 0 { low = middle + 1 } else { end = middle }
      }
    }
  }

  nearest
}
