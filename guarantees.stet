// The spec's guarantees, as claims on functions that make the real calls. Each rests on a lemma
// about the model alone, so it holds for the `_into` calls too. Nothing runs these functions.

part proofs/guarantees

import ./layouts { Layout, Length, Part, slot_is_used }
import ./model { conjugate, is_conversion, is_fold, mirror, number }
import ./spectrum

pub fn convert_and_back<T: Float + Ordered>(
  input: [T],
  from: Layout,
  to: Layout,
  length: Length,
  tolerance: T,
) -> List<T> {
  require input.size == from.size(length), tolerance >= 0

  // Rearranging is never refused, and converting back restores every bit.
  claim if not is_fold(from, to) and not is_fold(to, from) { succeeds and identical(result, input) }

  // So does folding a spectrum that was unfolded, which is allowed if it's a real signal's and has
  // no NaN.
  spec is_real = model.is_mirrored(input, from, length, tolerance)
    and every x in input { not x.is_nan() }
  claim if is_fold(to, from) and is_real { succeeds }
  claim if succeeds and not is_fold(from, to) { identical(result, input) }

  // A fold that goes ahead changes no float by more than the tolerance.
  claim if succeeds {
    result.size == input.size
      and every slot in 0..input.size { is_kept(input[slot], result[slot], tolerance) }
  }

  there = spectrum.convert(input, from, to, length, tolerance)
  proof unfolding_is_mirrored(input, from, there, to, length, tolerance)
  back = spectrum.convert(there, to, from, length, tolerance)
  proof converting_back_restores(input, from, there, to, back, length, tolerance)
  back
}

// The prover doesn't know that the two differences have the same size.
spec fn is_kept<T: Float + Ordered>(before: T, after: T, tolerance: T) -> Bool {
  identical(before, after)
    or model.is_within(before, after, tolerance)
    or model.is_within(after, before, tolerance)
}
