// Works out a routine's layout and gain, from what it makes of the test signal at one length.

import ./fitting { Trial, all_fit, dc_gain, fits_at }
import ./layouts { Layout, Length }
import ./searching { dc_or_any_constant }

// A layout that fits, and how many times larger the routine's numbers are than an unscaled DFT's.
pub data Match { layout: Layout, gain: F64 }

// Layouts can coincide at one length and differ at another, so `several` means that this length
// can't tell them apart.
pub type Identity = one(Match) | several(List<Match>) | unknown

pub spec fn matches_in(identity: Identity) -> [Match] {
  match identity {
    :one(found) => [found]
    :several(all) => all
    :unknown => []
  }
}

// Whether a match fits at its own gain, which is DC's if that would do.
pub spec fn fits_at_preferred_gain<T: Float + Ordered>(
  found: Match,
  observed: [T],
  length: Length,
  tolerance: F64,
) -> Bool {
  if observed.size != found.layout.size(length) { return false }

  by_dc = dc_gain(observed, found.layout, length)
  fits_at(observed, found.layout, length, found.gain, tolerance)
    and (found.gain == by_dc or not fits_at(observed, found.layout, length, by_dc, tolerance))
}

// Returns every layout in which `observed` is the test signal's spectrum.
pub fn matches<T: Float + Ordered>(observed: [T], length: Length, tolerance: F64) -> List<Match> {
  claim every found in result { fits_at_preferred_gain(found, observed, length, tolerance) }
  claim every layout: Layout {
    every gain: F64 {
      if fits_at(observed, layout, length, gain, tolerance) {
        any found in result { found.layout == layout }
      }
    }
  }

  candidates = Layout.all().filter(layout => layout.size(length) == observed.size)
  if candidates.is_empty() { return [] }

  var trials = [Trial(observed, length, tolerance)], all = List<Match>()
  for done, layout in candidates {
    invariant trials[0].is_of(observed, length, tolerance)
    invariant every found in all { fits_at_preferred_gain(found, observed, length, tolerance) }
    invariant every tried in candidates[..done] {
      every gain: F64 {
        if fits_at(observed, tried, length, gain, tolerance) {
          any found in all { found.layout == tried }
        }
      }
    }

    gain_by_dc = trials[0].try_layout(layout)
    if fitting_gain(trials, gain_by_dc) is some(gain) { all.push(Match { layout, gain }) }
  }

  all
}

// DC gives an exact routine's gain. But it may have an error too, and then another gain can fit.
fn fitting_gain<T: Float + Ordered>(trials: [Trial<T>; 1], by_dc: F64) -> F64? {
  claim match result {
    some(gain) => trials[0].fits(gain) and (gain == by_dc or not trials[0].fits(by_dc))
    none => every gain: F64 { not trials[0].fits(gain) }
  }

  // Under the `:plain` rule a gain is its constant, so the search for a constant finds a gain.
  prove every gain: F64 { all_fit(trials, :plain, gain) == trials[0].fits(gain) }
  dc_or_any_constant(trials, :plain, by_dc)
}
