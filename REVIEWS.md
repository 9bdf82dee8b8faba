# Reviews

## 2027-01-09, at 1fdece7
**No bugs were found.**

### What was tried
The calls were made from another project, which added the package with `stet add`.
- The README's three examples and the demo. The examples print what their comments say.
- 200,000 drawn calls that convert, resize, hand over or check a mirror, beside a model in Python. They
  had every layout, F32 and F64, both forms, slices at odd offsets, awkward floats, spoiled bins and several
  faults at once. Another 250 had lengths around those at which threads begin. Every bit and message agreed,
  with AVX-512, without it and in a `--dev` build, and nothing was written outside a buffer or on a refusal.
- `identify` on every layout, at each length up to 300 and some up to 48,001, and `identify_convention` on
  8,000 drawn routines. Ten outputs that no `Layout` describes, such as bit-reversed ones, were unknown.
- 100,000 factors, with constants from all of F64's range and lengths up to 2^47, beside 60-digit arithmetic.
- Spectrograms from 2^26 frames of length 1 to four of length 2^24, and 200 threaded hand-overs that were
  called from a parallel loop.
- Slips planted in a copy. Two that changed the numbers failed the proofs. Refusing a fold with the wrong
  `Problem`, and answering `:several` for a single fit, passed the proofs and failed only tests.

### For the owner to decide
Each of these follows a written rule, but could surprise a user. Parts are interleaved.
1. **A constant near a power of two is reported as that power.** A plain routine with a constant of 1,023,
   at lengths 15 and 16 and the default tolerance, gives `:one` with 1,024, even from exact F64 outputs.
   Hand-overs from it are then 0.1% too quiet, with no warning. 1/32,767 becomes 1/32,768 in the same way.
   Should the README tell such users to pass a smaller tolerance?
2. **Whether a NaN is refused depends on where it is.** `check_mirrored` accepts a tucked spectrum of four
   NaNs, and the full spectrum NaN, 0, 1, 2, NaN, 0, 1, -2 folds. But 1, 0, NaN, 2, 3, 0, NaN, -2 can't be
   folded at any tolerance, so one such frame stops a whole spectrogram. Only NOTES.md spells this out.
3. **Trimming can overflow before the factor is applied.** The F32 `:half` spectrum 0, 0, 2e38, 0, 0, 0,
   handed from length 4 to 2 with default scales, gives an infinite Nyquist, though the wave's is 2e38.
   It takes a value above half of the largest float.
4. **Identifying is slow at the loosest tolerances.** For a full F32 spectrum of length 2^22,
   `identify` took 0.2 s at a relative tolerance of 0.001 or 0.1, 6 s at 0.3 and 41 s at 0.5.
   `identify_convention`, with 2^21 + 1 as its second length, took from 1 s to 59 s.

The settled limits, on rounded differences and on padding a tiny or an imaginary Nyquist, are as NOTES.md says.

## 2027-01-09, at dc856ad
**No bugs were found.** This review looked where the one above didn't.

### What was tried
The calls were made from another project, which added the package with `stet add`.
- **Other builds.** 12,000 drawn spectrograms, and 24 with frames long enough for threads, beside
  tests/plain.stet. Every bit agreed in a plain build, a release, `--min`, JavaScript and Wasm, under
  valgrind, and on 1 to 64 threads. Builds for ARM, a Mac and Windows couldn't be made on this machine.
- **Other places to call from.** Constants worked out at build time, 60 tasks at once with bad frames among
  good ones, and calls after a task was stopped partway through. A caller's own `claim never allocates` and
  `claim never panics` around `hand_over_frames_into` were proved, and so was `stet prove deps`.
- **Identifying.** Two F32 FFTs, one with drifting twiddles, at lengths up to 2^20, were never missed or
  misnamed. All 32,400 choices of a layout, an odd length and an even length from 5 to 64 gave the one right
  convention. At lengths from 5 to 199, Hartley transforms, magnitudes, one-sided spectra, swapped parts
  and outputs given with the wrong length were all unknown.
- **Speed.** For 648 pairs of layouts, a hand-over beside its steps, and a spectrogram beside a loop. The
  times were about as the README says, apart from 2 below. bench/audio.stet is level with its time before
  the spectrogram ticket, within the noise. Subnormals and infinities were no slower.

### For the owner to decide
None of these is a wrong answer by the written rules. Parts are interleaved.
1. **A recording that fades out can't be padded in a half layout at the default tolerance.** Take 2,000
   tucked F32 frames of length 4, whose floats start at 1 and are multiplied by 0.9 for each frame. Handed to
   length 8 in the same convention, all are refused at frame 825, as `:nyquist_too_small`. A tolerance of
   1e-30 works. The rule is settled, but the README only warns of it under "The end frequencies".
2. **Threads don't reliably give the README's "over twice as fast on four cores".** At length 2^20, on a
   shared four-core AMD machine, the median call ran from 0.6 to 4 times as fast as with `STET_CORES=1`,
   and varied a lot between runs. Padding a full F64 spectrum to twice its length was slower in four runs
   of five, at 1.8 to 2.4 ms against 1.4 to 1.7 ms.
3. **An `_into` call in place allocates, in the caller.** For a `List` x,
   `convert_into(x, from, edit x, to, length)` compiles with no warning and gives the right answer, because
   Stet copies x first. The README recommends these calls for audio callbacks, and doesn't mention that.
   `claim never allocates` in the callback catches it.
4. **An exact output can be unknown at a relative tolerance of 0.** The full spectrum 7, 0, 5, -2, 3, 0, 5, 2
   is exactly that of `test_signal(4)`, but `identify` says `:unknown`, since the package's own copy is
   rounded. At 1e-16 it's `:one`.
5. **A scale that follows none of the three rules can pass for one.** A routine that divides by n - 1 is
   unknown at lengths 15 and 16, but at 31 and 32 it's `:one`, over n with a constant of 1.032. That does fit
   both outputs, and is 3% off at long lengths. Should the README suggest lengths that are far apart?
