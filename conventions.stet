// Works out a routine's layout and scale together, from its outputs at two lengths.

part of identifying

// Returns a convention for each layout and rule that fit both outputs.
pub fn conventions<T: Float + Ordered>(
  first: [T],
  first_length: Length,
  second: [T],
  second_length: Length,
  tolerance: F64,
) -> List<Convention> {
  candidates = Layout.all().filter(layout => {
    layout.size(first_length) == first.size and layout.size(second_length) == second.size
  })

  if candidates.is_empty() { return [] }

  (first_known, second_known) = (known_spectrum(first_length), known_spectrum(second_length))
  var first_expected = List.filled(first.size, 0.0), second_expected = List.filled(second.size, 0.0)
  var all = List<Convention>()
  for layout in candidates {
    lay_out(first_known, layout, first_length, edit first_expected)
    lay_out(second_known, layout, second_length, edit second_expected)
    a = Trial {
      observed: first,
      length: first_length,
      expected: first_expected,
      allowed_error: tolerance * first_known[0],
    }

    b = Trial {
      observed: second,
      length: second_length,
      expected: second_expected,
      allowed_error: tolerance * second_known[0],
    }

    by_dc = gain_by_dc(first, layout, first_length, first_known)
    for rule in Rule.all {
      if fitting_constant(a, b, rule, by_dc * rule.divisor(first_length)) is some(constant) {
        all.push(Convention { layout, scale: Scale { constant, rule } })
      }
    }
  }

  all
}

// An output, beside what an unscaled routine with some layout would give.
type Trial<T> { observed: [T], length: Length, expected: [F64], allowed_error: F64 }
  claim @observed.size == @expected.size

fn fitting_constant<T: Float + Ordered>(a: Trial<T>, b: Trial<T>, rule: Rule, by_dc: F64) -> F64? {
  if nearest_power(constant => judge_both(a, b, rule, constant)) is some(exponent) {
    return power_of_two(exponent)
  }

  if is_positive_and_finite(by_dc) and judge_both(a, b, rule, by_dc) is :fits { return by_dc }
  search(constant => judge_both(a, b, rule, constant))
}

// A gain never falls as its constant rises, so what either output rules out is ruled out for both.
fn judge_both<T: Float + Ordered>(a: Trial<T>, b: Trial<T>, rule: Rule, constant: F64) -> Verdict {
  verdict = judge_scale(a, Scale { constant, rule })
  if verdict is :fits { judge_scale(b, Scale { constant, rule }) } else { verdict }
}

fn judge_scale<T: Float + Ordered>(trial: Trial<T>, scale: Scale) -> Verdict {
  gain = scale.gain(trial.length)
  if not is_positive_and_finite(gain) { return :too_low }  // It has underflowed.
  judge(trial.observed, gain, trial.expected, trial.allowed_error)
}

// These give all the powers of two that an F64 can hold.
pub type Exponent = Int where -1074 <= it <= 1023

pub fn power_of_two(exponent: Exponent) -> F64 {
  F64.from_bits(
    if exponent < -1022 { u64(1) << (exponent + 1074) } else { u64(exponent + 1023) << 52 }
  )
}

// Returns the exponent that's nearest to zero, of the powers of two that fit.
fn nearest_power(verdict_on: pure fn(F64) -> Verdict) -> Exponent? {
  var low = -1074, end = 1024, nearest: Exponent? = none
  while low < end {
    // Zero goes first, which leaves just one side of it to search.
    middle = if low <= 0 < end { 0 } else { low + (end - low) / 2 }
    match verdict_on(power_of_two(middle)) {
      :too_low => low = middle + 1
      :too_high => end = middle
      :fits if middle == 0 => return 0
      :fits => {
        nearest = middle
        if middle < 0 { low = middle + 1 } else { end = middle }
      }
    }
  }

  nearest
}
