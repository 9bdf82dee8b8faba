# Notes

## Rules that must always hold
1. If a conversion only rearranges my numbers, converting back gives me exactly what I had.
2. The vector code gives me the same numbers as the plain version, at every length, odd or even.
3. My spectrum is never folded in half unless it's mirrored within my tolerance.
4. Padding and then trimming gives me my spectrum back, including its highest frequency.
5. A call that's refused leaves my whole output buffer as it was. If any frame would be refused by
   itself, the whole spectrogram is refused, and even its earlier frames are left unwritten.
6. I'm never told that my routine has a layout or a convention that doesn't fit every output that I
   gave, nor given just one when several fit.
7. A hand-over gives me exactly the bits of converting, resizing and multiplying by the factor, and is
   refused whenever those would be. Each frame of a spectrogram gets those same bits, whatever its
   neighbors hold.
8. At lengths 1, 2 and 4, an unscaled routine's exact output is never unknown, in any layout and at any
   allowed relative tolerance.

## Other rules
- A fold keeps one side's numbers as they are, and doesn't average them with their mirrors. It keeps the
  input's positive frequencies, or its negative ones if the sign changes.
- A NaN mirrors nothing, even with an infinite tolerance, and equal infinities mirror each other. But a
  number that has no stored mirror isn't checked, so a NaN passes in DC's or Nyquist's real part, or in a
  half layout's other bins.
- Conversions carry whatever is in `:half`'s slots for DC's and Nyquist's imaginary parts, unless the
  target has no such slots. Resizing to another length writes zero in Nyquist's.
- A zero that unfolding or padding adds is +0.
- A negative or NaN tolerance is refused, even by a call that wouldn't have used it.
- A single hand-over with several faults reports the one that the separate steps would meet first:
  converting's, then resizing's (which include the buffer's size), and then a bad scale.
- A spectrogram's result that's too large for any list runs out of memory, unless the call is refused. No
  buffer fits it, and that refusal still gives its exact size.
- Only the factor itself has to be in range. A gain, or a ratio of gains, that's too large or too small
  for an F64 doesn't make a scale bad, or cost the factor any precision.
- `identify` reports the gain that DC gives if that fits, and otherwise another that does.
- Each float is divided by the gain in F64, and rounded, before it's compared with the test signal's
  spectrum. So at a relative tolerance of 0, it's that quotient that has to be exact.
- An output of the wrong size is `:unknown`.
