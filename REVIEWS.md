# Reviews

## 2027-01-09, at 1fdece7
**No bugs were found.**

### What was tried
The calls were made from another project, which added the package with `stet add`.
- The README's three examples and the demo. The examples print what their comments say.
- 200,000 drawn calls that convert, resize, hand over or check a mirror, beside a model in Python. They
  had every layout, F32 and F64, both forms, slices at odd offsets, awkward floats, spoiled bins and several
  faults at once. Another 250 had lengths around those at which threads begin. Every bit and message agreed,
  with AVX-512, without it and in a `--dev` build, and nothing was written outside a buffer or on a refusal.
- `identify` on every layout, at each length up to 300 and some up to 48,001, and `identify_convention` on
  8,000 drawn routines. Ten outputs that no `Layout` describes, such as bit-reversed ones, were unknown.
- 100,000 factors, with constants from all of F64's range and lengths up to 2^47, beside 60-digit arithmetic.
- Spectrograms from 2^26 frames of length 1 to four of length 2^24, and 200 threaded hand-overs that were
  called from a parallel loop.
- Slips planted in a copy. Two that changed the numbers failed the proofs. Refusing a fold with the wrong
  `Problem`, and answering `:several` for a single fit, passed the proofs and failed only tests.

### For the owner to decide
Each of these follows a written rule, but could surprise a user. Parts are interleaved.
1. **A constant near a power of two is reported as that power.** A plain routine with a constant of 1,023,
   at lengths 15 and 16 and the default tolerance, gives `:one` with 1,024, even from exact F64 outputs.
   Hand-overs from it are then 0.1% too quiet, with no warning. 1/32,767 becomes 1/32,768 in the same way.
   Should the README tell such users to pass a smaller tolerance?
2. **Whether a NaN is refused depends on where it is.** `check_mirrored` accepts a tucked spectrum of four
   NaNs, and the full spectrum NaN, 0, 1, 2, NaN, 0, 1, -2 folds. But 1, 0, NaN, 2, 3, 0, NaN, -2 can't be
   folded at any tolerance, so one such frame stops a whole spectrogram. Only NOTES.md spells this out.
3. **Trimming can overflow before the factor is applied.** The F32 `:half` spectrum 0, 0, 2e38, 0, 0, 0,
   handed from length 4 to 2 with default scales, gives an infinite Nyquist, though the wave's is 2e38.
   It takes a value above half of the largest float.
4. **Identifying is slow at the loosest tolerances.** For a full F32 spectrum of length 2^22,
   `identify` took 0.2 s at a relative tolerance of 0.001 or 0.1, 6 s at 0.3 and 41 s at 0.5.
   `identify_convention`, with 2^21 + 1 as its second length, took from 1 s to 59 s.

The settled limits, on rounded differences and on padding a tiny or an imaginary Nyquist, are as NOTES.md says.
