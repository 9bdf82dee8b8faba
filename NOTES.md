# Notes

## Open questions about the spec
There are none.

## Rules that must always hold
1. If a conversion only rearranges my numbers, converting back gives me exactly what I had.
2. The vector code gives me the same numbers as the plain version, at every length, odd or even.
3. My spectrum is never folded in half unless it's mirrored within my tolerance.
4. Padding and then trimming gives me my spectrum back, including its highest frequency.
5. A call that's refused, including a hand-over, leaves my output buffer as it was. So a refused frame
   leaves even the earlier frames unwritten, unlike in a loop of hand-overs.
6. I'm never told that my routine has a layout that doesn't fit its output, nor given a guess
   when several fit.
7. A hand-over gives me exactly the bits of converting, resizing and multiplying by the factor, and is
   refused whenever those would be.
8. I'm never given a convention that doesn't fit both outputs, nor just one when several fit.
9. Each frame of a spectrogram gets exactly the bits that handing it over by itself would give, whatever
   its neighbors hold.
10. If any frame would be refused by itself, the whole spectrogram is refused.
11. At lengths 1, 2 and 4, an unscaled routine's exact output is never unknown, in any layout and at any
    allowed relative tolerance.

## Other rules
- The tolerance is absolute, and applies to each real and each imaginary part by itself, so it's the
  most that folding may change any one number by. A hand-over's is in the input's units.
- A difference is rounded to the spectrum's float type before it's compared with the tolerance, so 1
  mirrors -1e-20 at a tolerance of 1.
- Padding a half layout is refused if its Nyquist value's half underflows (some below about 2e-38 in F32,
  or 4e-308 in F64), unless the tolerance is above zero. A whole layout splits that value into two shares
  that differ by the smallest float, so folding it afterward needs such a tolerance too.
- Padding `:half` drops Nyquist's imaginary part, and is refused unless that's within the tolerance. It
  comes back from trimming as +0, even if it was -0.
- A fold keeps one side's numbers as they are, and doesn't average them with their mirrors.
- A NaN mirrors nothing, even with an infinite tolerance. Equal infinities mirror each other.
- A number that has no stored mirror isn't checked, so a NaN passes in DC's or Nyquist's real part, or
  in a half layout's other bins.
- `:half` has slots for DC's and Nyquist's imaginary parts. Conversions carry whatever is in them,
  unless the target has no such slots. Resizing to another length writes zero in Nyquist's.
- A zero that unfolding or padding adds is +0.
- Trimming drops the frequencies above the new length's highest, however large they are.
- A negative or NaN tolerance is refused, even by a call that wouldn't have used it.
- A length is at least 1, so there's no empty spectrum.
- A single hand-over with several faults reports the one that the separate steps would meet first:
  converting's, then resizing's (which include the buffer's size), and then a bad scale.
- A spectrogram's own faults come before any frame's, name no frame, and count even with no frames. In
  order, they're a partial frame, a bad tolerance, a buffer of the wrong size and a bad scale. After those
  comes the first frame that's refused, counting from 0, with the reason that it would get by itself.
- A spectrogram can have any number of frames, even none. A result that's too large for any list runs out
  of memory, unless the call is refused. No buffer fits it, and that refusal still gives its exact size.
- Only the factor itself has to be in range. A gain, or a ratio of gains, that's too large or too small
  for an F64 doesn't make a scale bad, or cost the factor any precision.
- `identify` accepts any positive gain. It reports DC's if that fits, and otherwise another that does.
- Identifying a convention lists each layout and rule that fit once. The constant is the power of two
  nearest 1 that fits, or else the first output's DC's if that fits, or else another that does.
- Each float is divided by the gain in F64, and rounded, before it's compared with the test signal's
  spectrum. So at a relative tolerance of 0, it's that quotient that has to be exact.
- Both ways of identifying refuse a relative tolerance above 0.5, as a bad tolerance.
- An output of the wrong size is `:unknown`, and so is one that's silent or negated.
