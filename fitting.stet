// Says what it is for a routine's output to fit a layout, and judges whether it does at some scale.

import ./converting
import ./layouts { Layout, Length, Part }
import ./model
import ./pacing { AtOnce }
import ./places { Places }
import ./scales { Rule, Scale }
import ./signal { known_layout, known_spectrum }

// How many times larger DC is than the known spectrum's, if `observed` has this layout.
pub spec fn dc_gain<T: Float + Ordered>(observed: [T], layout: Layout, length: Length) -> F64 {
  require observed.size == layout.size(length)

  F64(model.number(observed, layout, length, 0, :real)) / known_spectrum(length)[0]
}

// Whether each float, once it's divided by a positive gain, is within the tolerance of what the
// layout would store.
pub spec fn fits_at<T: Float + Ordered>(
  observed: [T],
  layout: Layout,
  length: Length,
  gain: F64,
  tolerance: F64,
) -> Bool {
  opaque

  if observed.size != layout.size(length) { return false }

  known = known_spectrum(length)
  is_multiplier(gain) and every bin in 0..length {
    every part: Part {
      if layout.slot(length, bin, part) is some(slot) {
        expected = model.converted_number(known, known_layout, layout, length, bin, part)
        (F64(observed[slot]) / gain - expected).abs() <= tolerance * known[0]
      }
    }
  }
}

// Whether a number could be a gain or a constant.
pub spec fn is_multiplier(x: F64) -> Bool { x > 0.0 and x.is_finite() }

spec fn is_close<T: Float + Ordered>(
  observed: [T],
  gain: F64,
  expected: [F64],
  allowed_error: F64,
) -> Bool {
  require observed.size == expected.size

  is_multiplier(gain) and every slot in 0..observed.size {
    (F64(observed[slot]) / gain - expected[slot]).abs() <= allowed_error
  }
}

// An output, beside what an unscaled routine would give in the layout that's being tried. One trial
// serves every layout in turn, since its lists are slow to make.
pub type Trial<T> {
  observed: [T],
  length: Length,
  tolerance: F64,
  allowed_error: F64,
  known: List<F64>,
  expected: List<F64>,
}
  claim @expected.size == @observed.size, identical(@known, known_spectrum(@length))
  claim identical(@allowed_error, @tolerance * @known[0])

// Call `try_layout` before the trial is judged.
pub fn Trial.new<T: Float + Ordered>(observed: [T], length: Length, tolerance: F64) -> Trial<T> {
  claim result.is_of(observed, length, tolerance)

  known = known_spectrum(length)
  expected = List.filled(observed.size, 0.0)
  Trial { observed, length, tolerance, allowed_error: tolerance * known[0], known, expected }
}

pub spec fn Trial.is_of<T: Float + Ordered>(
  self,
  observed: [T],
  length: Length,
  tolerance: F64,
) -> Bool {
  identical(@observed, observed) and @length == length and identical(@tolerance, tolerance)
}

// Whether the output fits the layout that's being tried, at this gain.
pub spec fn Trial.fits<T: Float + Ordered>(self, gain: F64) -> Bool {
  is_close(@observed, gain, @expected, @allowed_error)
}

// Lays out the known spectrum in this layout, and returns the gain that the output's DC then gives.
pub fn Trial.try_layout<T: Float + Ordered>(edit self, layout: Layout) -> F64 {
  proved require @observed.size == layout.size(@length)

  claim @is_of(old @observed, old @length, old @tolerance)
  claim every gain: F64 {
    @fits(gain) == fits_at(@observed, layout, @length, gain, @tolerance)
  }

  claim identical(result, dc_gain(@observed, layout, @length))

  (from, to) = (Places(known_layout, @length), Places(layout, @length))
  converting.convert(@known, from, edit @expected, to, AtOnce {})
  proof closeness_is_fitting(@observed, layout, @length, @tolerance, @expected)
  F64(@observed[to.dc().real]) / @known[0]
}

proof fn closeness_is_fitting<T: Float + Ordered>(
  observed: [T],
  layout: Layout,
  length: Length,
  tolerance: F64,
  expected: [F64],
) {
  require observed.size == layout.size(length)
  require model.is_conversion(known_spectrum(length), known_layout, expected, layout, length)

  claim every gain: F64 {
    fits_at(observed, layout, length, gain, tolerance)
      == is_close(observed, gain, expected, tolerance * known_spectrum(length)[0])
  }

  prove every slot in 0..observed.size {
    any bin in 0..length {
      any part: Part { layout.slot(length, bin, part) == slot }
    }
  } by {
    layouts.slot_is_used(layout, length, slot)
  }
}

// Whether every output fits at the gain that this rule and constant give its length.
pub spec fn all_fit<T: Float + Ordered>(trials: [Trial<T>], rule: Rule, constant: F64) -> Bool {
  opaque

  is_multiplier(constant) and every trial in trials {
    trial.fits(model.gain(Scale { constant, rule }, trial.length))
  }
}

// Says whether a constant fits every output, and if not, which way to look for one that does.
// A gain never falls as its constant rises, so what one output rules out is ruled out for all.
pub fn judge_all<T: Float + Ordered>(trials: [Trial<T>], rule: Rule, constant: F64) -> Verdict {
  proved require is_multiplier(constant)

  claim (result is :fits) == all_fit(trials, rule, constant)
  claim every other: F64 {
    if result is :too_low and other <= constant or result is :too_high and other >= constant {
      not all_fit(trials, rule, other)
    }
  }

  for trial in trials {
    prove every other: F64 { gains_are_in_order(constant, other, rule, trial.length) } by {
      gain_follows_constant(constant, other, rule, trial.length)
    }

    gain = Scale { constant, rule }.gain(trial.length)
    if gain == 0.0 { return :too_low }  // It has underflowed.
    verdict = judge(trial.observed, gain, trial.expected, trial.allowed_error)
    if verdict is not :fits { return verdict }
  }

  :fits
}

spec fn gains_are_in_order(constant: F64, other: F64, rule: Rule, length: Length) -> Bool {
  gain = model.gain(Scale { constant, rule }, length)
  other_gain = model.gain(Scale { constant: other, rule }, length)
  if is_multiplier(constant) and is_multiplier(other) {
    gain >= 0.0
      and gain.is_finite()
      and (other > constant or other_gain <= gain)
      and (other < constant or other_gain >= gain)
  } else {
    true
  }
}

proof fn gain_follows_constant(constant: F64, other: F64, rule: Rule, length: Length) {
  claim gains_are_in_order(constant, other, rule, length)

  prove 1.0 <= F64(length).sqrt() and F64(length).sqrt().is_finite()
}

pub type Verdict = fits | too_low | too_high

// If a gain doesn't fit, any float that's off rules out all the gains on one side of it too.
fn judge<T: Float + Ordered>(
  observed: [T],
  gain: F64,
  expected: [F64],
  allowed_error: F64,
) -> Verdict {
  proved require observed.size == expected.size, is_multiplier(gain)

  claim (result is :fits) == is_close(observed, gain, expected, allowed_error)
  claim every other: F64 {
    if result is :too_low and other <= gain or result is :too_high and other >= gain {
      not is_close(observed, other, expected, allowed_error)
    }
  }

  // Several split layouts begin with the same real parts, so they differ sooner from the end.
  for slot, value in reverse observed {
    error = F64(value) / gain - expected[slot]
    if error.abs() <= allowed_error { continue }  // A NaN never is.

    // A higher gain brings the float nearer to zero.
    is_too_small = if value > 0 { error < 0.0 } else { error > 0.0 }
    return if is_too_small { :too_high } else { :too_low }
  }

  :fits
}
