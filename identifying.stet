// Works out a routine's layout and gain, from what it makes of the test signal at one length.

import ./layouts { Layout, Length }
import ./searching { dc_or_any_constant }
import ./signal { known_spectrum }
import ./fitting { Trial, all_fit, closeness_is_fitting, dc_gain, fits_at, gain_by_dc, lay_out }

// A layout that fits, and how many times larger the routine's numbers are than an unscaled DFT's.
pub data Match { layout: Layout, gain: F64 }

// Layouts can coincide at one length and differ at another, so `several` means that this length
// can't tell them apart.
pub type Identity = one(Match) | several(List<Match>) | unknown

pub spec fn matches_in(identity: Identity) -> [Match] {
  match identity {
    :one(found) => [found]
    :several(all) => all
    :unknown => []
  }
}

// Whether a match fits at its own gain, which is DC's if that would do.
pub spec fn is_right<T: Float + Ordered>(
  found: Match,
  observed: [T],
  length: Length,
  tolerance: F64,
) -> Bool {
  if observed.size != found.layout.size(length) { return false }

  by_dc = dc_gain(observed, found.layout, length)
  fits_at(observed, found.layout, length, found.gain, tolerance)
    and (found.gain == by_dc or not fits_at(observed, found.layout, length, by_dc, tolerance))
}

// Returns every layout in which `observed` is the test signal's spectrum.
pub fn matches<T: Float + Ordered>(observed: [T], length: Length, tolerance: F64) -> List<Match> {
  claim every found in result { is_right(found, observed, length, tolerance) }
  claim every layout: Layout {
    every gain: F64 {
      if fits_at(observed, layout, length, gain, tolerance) {
        any found in result { found.layout == layout }
      }
    }
  }

  candidates = Layout.all().filter(layout => layout.size(length) == observed.size)
  if candidates.is_empty() { return [] }

  known = known_spectrum(length)
  var expected = List.filled(observed.size, 0.0), all = List<Match>()
  for done, layout in candidates {
    invariant every found in all { is_right(found, observed, length, tolerance) }
    invariant every tried in candidates[..done] {
      every gain: F64 {
        if fits_at(observed, tried, length, gain, tolerance) {
          any found in all { found.layout == tried }
        }
      }
    }

    if fitting_gain(observed, layout, length, tolerance, known, edit expected) is some(gain) {
      all.push(Match { layout, gain })
    }
  }

  all
}

// `expected` is only room to work in.
fn fitting_gain<T: Float + Ordered>(
  observed: [T],
  layout: Layout,
  length: Length,
  tolerance: F64,
  known: [F64],
  edit expected: [F64],
) -> F64? {
  proved require observed.size == layout.size(length),
    expected.size == observed.size,
    identical(known, known_spectrum(length))

  claim match result {
    some(gain) => is_right(Match { layout, gain }, observed, length, tolerance)
    none => every gain: F64 { not fits_at(observed, layout, length, gain, tolerance) }
  }

  lay_out(known, layout, length, edit expected)
  allowed_error = tolerance * known[0]
  proof closeness_is_fitting(observed, layout, length, tolerance, expected)

  // DC gives an exact routine's gain. But it may have an error too, and then another gain can fit.
  trials = [Trial { observed, length, expected, allowed_error }]
  prove every gain: F64 {
    all_fit(trials, :plain, gain) == fits_at(observed, layout, length, gain, tolerance)
  }

  dc_or_any_constant(trials, :plain, gain_by_dc(observed, layout, length, known))
}
