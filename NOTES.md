# Notes

## Open questions about the spec
- **What should padding do with a highest frequency that can't be halved exactly?** Padding an even
  length shares that value between two bins. A half layout stores only one of them, so it can't
  keep a value whose half underflows (some below about 2e-38 in F32, or 4e-308 in F64). The spec
  says that trimming restores the original, so such a call is refused, unless the caller's tolerance
  covers the loss. Any tolerance above zero does. A whole layout keeps it, in two shares that differ
  by the smallest float. So a real signal's padded spectrum then needs such a tolerance to be folded.
  Equal shares would keep it mirrored, but trimming wouldn't restore it.
- **Should padding and trimming `:half` restore Nyquist's imaginary slot?** A real signal has zero
  there, so padding drops it, and is refused unless it's within the tolerance. It comes back as +0,
  even if it was -0. Keeping it would mean that trimming left an imaginary part at Nyquist for
  ordinary real signals too.
- **Is the tolerance absolute or relative?** It's absolute, and applies to each real and each
  imaginary part by itself, so it's the most that folding may change any one number by.
- **Should a difference be compared with the tolerance exactly?** It's rounded to the spectrum's own
  float type first, so 1 mirrors -1e-20 at a tolerance of 1. The excess is at most half of the
  tolerance's last bit, and is nothing at a tolerance of 0. An exact test would slow every fold.

## Rules that must always hold
1. If a conversion only rearranges my numbers, converting back gives me exactly what I had.
2. The vector code gives me the same numbers as the plain version, at every length, odd or even.
3. My spectrum is never folded in half unless it's mirrored within my tolerance.
4. Padding and then trimming gives me my spectrum back, including its highest frequency.
5. A call that's refused leaves my output buffer as it was.
6. I'm never told that my routine has a layout that doesn't fit its output, nor given a guess
   when several fit.

## Other rules
- A fold keeps one side's numbers as they are, and doesn't average them with their mirrors.
- A NaN mirrors nothing, even with an infinite tolerance. Equal infinities mirror each other.
- A number that has no stored mirror isn't checked, so a NaN passes in DC's or Nyquist's real part, or
  in a half layout's other bins.
- `:half` has slots for DC's and Nyquist's imaginary parts. Conversions carry whatever is in them,
  unless the target has no such slots. Resizing to another length writes zero in Nyquist's.
- A zero that unfolding or padding adds is +0.
- Trimming drops the frequencies above the new length's highest, however large they are.
- A negative or NaN tolerance is refused, even by a call that wouldn't have used it.
- A length is at least 1, so there's no empty spectrum.
- `identify` accepts any positive gain. It reports DC's if that fits, and otherwise another that does.
- An output of the wrong size is `:unknown`. So is one that's silent or negated, unless the relative
  tolerance is 1 or more, which a large enough gain lets nearly anything fit.
