// Works out a routine's layout and scale together, from its outputs at two lengths.

import ./fitting { Trial, all_fit, dc_gain, fits_at, is_multiplier }
import ./layouts { Layout, Length }
import ./model
import ./scales { Convention, Rule, Scale }
import ./searching { Exponent, dc_or_any_constant, nearest_power, power_of_two }

// Two lengths may not tell layouts apart either, or rules if they're close.
pub type ConventionIdentity = one(Convention) | several(List<Convention>) | unknown

pub spec fn conventions_in(identity: ConventionIdentity) -> [Convention] {
  match identity {
    :one(found) => [found]
    :several(all) => all
    :unknown => []
  }
}

// What a routine made of the test signal at two lengths.
pub data Outputs<T> { first: [T], first_length: Length, second: [T], second_length: Length }

pub spec fn fits_both<T: Float + Ordered>(
  outputs: Outputs<T>,
  layout: Layout,
  rule: Rule,
  constant: F64,
  tolerance: F64,
) -> Bool {
  opaque

  first_gain = model.gain(Scale { constant, rule }, outputs.first_length)
  second_gain = model.gain(Scale { constant, rule }, outputs.second_length)
  is_multiplier(constant)
    and fits_at(outputs.first, layout, outputs.first_length, first_gain, tolerance)
    and fits_at(outputs.second, layout, outputs.second_length, second_gain, tolerance)
}

// Whether a convention fits, with the constant that's preferred for its layout and rule.
pub spec fn fits_with_preferred_constant<T: Float + Ordered>(
  found: Convention,
  outputs: Outputs<T>,
  tolerance: F64,
) -> Bool {
  opaque

  (layout, rule, constant) = (found.layout, found.scale.rule, found.scale.constant)
  if outputs.first.size != layout.size(outputs.first_length) { return false }

  by_dc = model.constant_for(
    dc_gain(outputs.first, layout, outputs.first_length),
    rule,
    outputs.first_length,
  )
  fits_both(outputs, layout, rule, constant, tolerance)
    and if any exponent: Exponent {
      fits_both(outputs, layout, rule, power_of_two(exponent), tolerance)
    } {
      any exponent: Exponent {
        identical(constant, power_of_two(exponent)) and every other: Exponent {
          if fits_both(outputs, layout, rule, power_of_two(other), tolerance) {
            exponent.abs() <= other.abs()
          }
        }
      }
    } else {
      constant == by_dc or not fits_both(outputs, layout, rule, by_dc, tolerance)
    }
}

// Whether the list has this layout and rule, if any constant makes them fit.
pub spec fn is_covered<T: Float + Ordered>(
  all: [Convention],
  outputs: Outputs<T>,
  layout: Layout,
  rule: Rule,
  tolerance: F64,
) -> Bool {
  every constant: F64 {
    if fits_both(outputs, layout, rule, constant, tolerance) {
      any found in all { found.layout == layout and found.scale.rule == rule }
    }
  }
}

// Returns a convention for each layout and rule that fit both outputs.
pub fn matches<T: Float + Ordered>(outputs: Outputs<T>, tolerance: F64) -> List<Convention> {
  claim every found in result { fits_with_preferred_constant(found, outputs, tolerance) }
  claim every layout: Layout {
    every rule: Rule { is_covered(result, outputs, layout, rule, tolerance) }
  }

  Outputs { first, first_length, second, second_length } = outputs
  candidates = Layout.all().filter(layout => {
    layout.size(first_length) == first.size and layout.size(second_length) == second.size
  })

  if candidates.is_empty() { return [] }

  var trials = [Trial(first, first_length, tolerance), Trial(second, second_length, tolerance)]
  var all = List<Convention>()
  for done, layout in candidates {
    invariant trials[0].is_of(first, first_length, tolerance)
    invariant trials[1].is_of(second, second_length, tolerance)
    invariant every found in all { fits_with_preferred_constant(found, outputs, tolerance) }
    invariant every tried in candidates[..done] {
      every rule: Rule { is_covered(all, outputs, tried, rule, tolerance) }
    }

    gain_by_dc = trials[0].try_layout(layout)
    _ = trials[1].try_layout(layout)  // Only the first output's DC is preferred.
    all.extend(conventions_with(layout, trials, gain_by_dc, outputs, tolerance))
  }

  all
}

// Returns a convention for each rule that fits with this layout.
fn conventions_with<T: Float + Ordered>(
  layout: Layout,
  trials: [Trial<T>],
  gain_by_dc: F64,
  outputs: Outputs<T>,
  tolerance: F64,
) -> List<Convention> {
  proved require outputs.first.size == layout.size(outputs.first_length),
    identical(gain_by_dc, dc_gain(outputs.first, layout, outputs.first_length))
  proved require every rule: Rule {
    every constant: F64 {
      all_fit(trials, rule, constant) == fits_both(outputs, layout, rule, constant, tolerance)
    }
  }

  claim every found in result { fits_with_preferred_constant(found, outputs, tolerance) }
  claim every rule: Rule { is_covered(result, outputs, layout, rule, tolerance) }

  var all = List<Convention>()
  for done, rule in Rule.all {
    invariant every found in all { fits_with_preferred_constant(found, outputs, tolerance) }
    invariant every tried in Rule.all[..done] { is_covered(all, outputs, layout, tried, tolerance) }

    constant = nearest_power(trials, rule).map(exponent => power_of_two(exponent))
      else dc_or_any_constant(trials, rule, gain_by_dc * rule.divisor(outputs.first_length))
      else continue
    all.push(Convention { layout, scale: Scale { constant, rule } })
  }

  all
}
