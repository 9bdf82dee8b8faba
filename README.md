# spectrum
Converts frequency spectra among full, centered and half-length layouts, for odd and even lengths. It
also pads and trims them, works out a routine's layout and scale from a test signal, and hands spectra
or whole spectrograms from one routine to another. A spectrum is one flat list of F32s or F64s.

Add it to your project with `stet add PATH/TO/THIS/FOLDER dsp/spectrum`.

```stet
import dsp/spectrum { Layout }

const tucked = Layout { bins: :half_tucked }
const centered = Layout { bins: :centered, parts: :split }

fn main() {
  // The spectrum of the signal 1, 2, 3, 4: DC, Nyquist, and then bin 1.
  packed = [10.0, -2.0, -2.0, 2.0]
  whole = spectrum.convert(packed, tucked, centered, length: 4)
  Console.print("{whole}")  // [-2, -2, 10, -2, 0, -2, 0, 2]

  // Folding fails unless the spectrum is mirrored. Leave room for your transform's rounding.
  folded = spectrum.convert(whole, centered, tucked, length: 4, tolerance: 1e-9)
  padded = spectrum.resize(folded, tucked, length: 4, new_length: 6)
  Console.print("{padded}")  // [10, 0, -2, 2, -1, 0]
  Console.print("{spectrum.resize(padded, tucked, length: 6, new_length: 4)}")  // [10, -2, -2, 2]
}
```

## Handing a spectrum to another routine
Describe each routine once, by hand or from its outputs for the test signal. Then one call changes a
spectrum's layout, length and scale, and keeps its wave at the same level.

```stet
import dsp/spectrum { Convention, Layout, Scale }

const receiver = Convention { layout: Layout { bins: :full }, scale: Scale { rule: :over_n } }

// `transform` is someone else's routine, which here turns out to be tucked, with a gain of 2.
fn main() {
  short = transform(spectrum.test_signal<F32>(15))
  long = transform(spectrum.test_signal<F32>(256))
  :one(sender) = spectrum.identify_convention(short, 15, long, 256) else {
    Log.line("no convention fits, or several do")
    return
  }

  frame = transform([1, 2, 3, 4])  // [20, -4, -4, 4]
  handed = spectrum.hand_over(frame, sender, 4, receiver, new_length: 4, tolerance: 1e-4)
  Console.print("{handed}")  // [2.5, 0, -0.5, 0.5, -0.5, 0, -0.5, -0.5]
}
```

A `Convention` is a `layout` and a `scale`. A `Scale` has a `constant`, 1 by default, and a `rule`. At
length n, the routine's *gain* over an unscaled DFT is the constant for `:plain` (the default), the
constant over √n for `:over_sqrt_n`, or the constant over n for `:over_n`.

- **The numbers** are those of `convert` at the old length, then `resize` in the wanted layout, and then
  multiplying each by one factor. Products round and overflow as usual.
- **The factor** is (wanted gain at the new length ÷ given gain at the old length) × (new length ÷ old
  length), worked out in F64 and then rounded to your float type. It's exactly 1 if the scales are equal,
  and either the lengths are too or the rule is `:over_n`.
- **It's refused** whenever that `convert` or `resize` would be, for the same reason. So the tolerance is
  in the input's units, and a fold checks even the bins that trimming drops. Otherwise it's a `:bad_scale`
  if a constant isn't positive and finite, or the factor is infinite or below the smallest normal float.
- **`identify_convention`** lists each layout and rule for which one constant fits both outputs. That
  constant is the power of two nearest 1 that fits. If none does, it's the one that the first output's DC
  gives, or failing that, any that fits.
- **A convention is only checked at the two lengths that you give,** so use an odd and an even length that
  are far apart, such as 15 and 256. At close ones, a scale that follows none of the three rules can pass
  for one. A routine that divides by n - 1 is unknown at 15 and 256, but at 31 and 32 it's `:over_n` with a
  constant of 1.032, which is 3% off at long lengths. Lengths as close as 1,000 and 1,001 fit all three
  rules at the default tolerance.
- **The constant is only known to about the relative tolerance,** which is 0.1% by default, and one that's
  so near a power of two is reported as that power, with no warning. A routine that multiplies by 32,767
  is given 32,768. One that multiplies by 1,023 is given 1,024, so every hand-over from it is 0.1% too
  quiet. A smaller relative tolerance, such as 1e-5, tells these apart.

demo/main.stet does the whole job for an unknown routine. Build it with
`stet build demo/main.stet -o tmp/demo`, and run `tmp/demo`.

## Handing over a whole spectrogram
`hand_over_frames` takes the same arguments as `hand_over`, but its input is any number of frames, back to
back. Each is laid out by itself, so a split frame has its own real parts and then its own imaginary ones.

```stet
import dsp/spectrum { Convention, Layout, Scale }

const sender = Convention { layout: Layout { bins: :half_tucked }, scale: Scale { constant: 2.0 } }
const receiver = Convention { layout: Layout { bins: :full }, scale: Scale { rule: :over_n } }

fn main() {
  recording = [20.0, -4.0, -4.0, 4.0, 8.0, 0.0, 4.0, -8.0]  // Two frames of length 4.
  var frames = spectrum.hand_over_frames(recording, sender, 4, receiver, new_length: 4)
  Console.print("{frames[8..]}")  // The second is [1, 0, 0.5, -1, 0, 0, 0.5, 1].

  // After this edit the second frame can't be folded, so nothing is written.
  frames[10] += 1.0
  var buffer = List.filled(2 * sender.layout.size(4), 0.0)
  spectrum.hand_over_frames_into(
    frames,
    receiver,
    4,
    edit buffer,
    sender,
    new_length: 4,
    tolerance: 1e-9,
  ) catch :refused_frame(frame) {
    Console.print("{frame.number}: {frame.reason}")  // 1: bin 1 isn't mirrored within the tolerance
  }
}
```

The result is each frame's hand-over, in order and back to back, and no frames give an empty one. Every
frame is checked before any is written, so unlike a loop, a call that's refused leaves your whole buffer as
it was. It fails with a `FramesProblem`, which prints as a message, and is the first of these that applies:

| `FramesProblem` | What's wrong |
|-|-|
| `:partial_frame(sizes)` | `sizes.input` floats aren't a whole number of frames of `sizes.frame`. |
| `:bad_tolerance` | The tolerance is negative or NaN, even if there are no frames. |
| `:wrong_output_size(sizes)` | The buffer has `sizes.actual` floats, and the result has `sizes.expected`, an i128. |
| `:bad_scale` | `hand_over_factor` refuses the scales, even if there are no frames. |
| `:refused_frame(frame)` | `frame.number`, counting from 0, is the first that `hand_over` would refuse, and `frame.reason` is the `Problem` that it would give. |

## Calls
`length` is always the number of samples in the signal, and not the number of floats.

| Call | What it does |
|-|-|
| `convert(input, from, to, length, tolerance = 0)` | Returns the spectrum in another layout. |
| `resize(input, layout, length, new_length, tolerance = 0)` | Pads the highest frequencies with zeros, or trims them. |
| `convert_into(input, from, edit output, to, length, tolerance = 0)` | `convert`, into your own buffer. |
| `resize_into(input, layout, length, edit output, new_length, tolerance = 0)` | `resize`, into your own buffer. |
| `hand_over(input, from, length, to, new_length, tolerance = 0)` | Returns the same wave's spectrum in another convention, at the new length. |
| `hand_over_into(input, from, length, edit output, to, new_length, tolerance = 0)` | `hand_over`, into your own buffer. |
| `hand_over_frames(input, from, length, to, new_length, tolerance = 0)` | Returns the hand-overs of any number of frames, back to back. |
| `hand_over_frames_into(input, from, length, edit output, to, new_length, tolerance = 0)` | `hand_over_frames`, into your own buffer. |
| `hand_over_factor<F32>(from.scale, length, to.scale, new_length)` | Returns the factor that those four multiply by. |
| `check_mirrored(input, layout, length, tolerance = 0)` | Fails unless the spectrum could be a real signal's. |
| `test_signal<F32>(length)` | Returns a real signal to give to a routine. |
| `identify(observed, length, relative_tolerance = 1e-3)` | Reads that routine's output, and returns `:one(match)`, `:several(matches)` or `:unknown`. A match has a `layout` and a `gain`. |
| `identify_convention(first, first_length, second, second_length, relative_tolerance = 1e-3)` | Reads its outputs at two lengths, which may be equal, and returns `:one(convention)`, `:several(conventions)` or `:unknown`. |
| `scale.gain(length)` | The gain at that length. |
| `layout.size(length)` | The number of floats that a buffer needs. |
| `layout.slot(length, bin, part)` | Where a bin's `:real` or `:imaginary` part is, if it's stored. |

A call that's refused fails with a `Problem`, or for a spectrogram a `FramesProblem`, which prints as a
message. Only a hand-over scales.

A relative tolerance above 0.5 is a `:bad_tolerance`, so that a silent or negated output never fits. One of 0
allows no error. At lengths 1, 2 and 4 the test signal's spectrum is all whole numbers, so an unscaled
routine's exact output fits even then. At other lengths no output can be exact, so they need a relative
tolerance above 0, with room for your routine's rounding and the package's own, which is below 1e-15.

## Layouts
A `Layout` has three fields. `bins` says which bins are stored. Here `r1` and `i1` are the parts of
frequency 1, `c1` is both, and the parts are interleaved.

| `bins` | Length 4 | Length 5 |
|-|-|-|
| `:full` | `c0 c1 c2 c-1` | `c0 c1 c2 c-2 c-1` |
| `:centered` | `c2 c-1 c0 c1` | `c-2 c-1 c0 c1 c2` |
| `:centered_nyquist_last` | `c-1 c0 c1 c2` | `c-2 c-1 c0 c1 c2` |
| `:half` | `c0 c1 c2` | `c0 c1 c2` |
| `:half_compact` | `r0 c1 r2` | `r0 c1 c2` |
| `:half_tucked` | `r0 r2 c1` | `r0 i2 c1 r2` |

`parts` is `:interleaved` (the default), `:split` for all the real parts and then the imaginary ones,
or `:split_reversed`, which has the imaginary ones backward. So what's usually called "halfcomplex" is
`Layout { bins: :half_compact, parts: :split_reversed }`.

`sign` is that of the transform's exponent, `:negative` (the default) or `:positive`. Changing it swaps
each frequency with its negative, which for a real signal flips the signs of the imaginary parts.

## The end frequencies
- **Folding** is any conversion from a whole layout to a half one, or from `:half` to a compact or tucked
  one, even at a length so short that the sizes are equal. Each frequency has to be the conjugate of its
  negative, and DC and Nyquist have to be real, within the tolerance in each float. The tolerance is
  absolute, so scale it to your data.
- **Padding** an even length gives half of Nyquist to the positive frequency and half to the negative.
  **Trimming** to an even length adds the two. `resize` doesn't rescale, so to resample a signal at the
  same level, use `hand_over`.
- **Padding a half layout** of even length fails if it would lose more than the tolerance. That takes
  an imaginary part at Nyquist, or a Nyquist value so near zero that its half underflows. A whole layout
  splits such a value unevenly, which a later fold notices. So if your signal can fade to nothing, pass
  both calls a tolerance above zero.
- **Some layouts coincide** at some lengths, and `identify` then lists them all. An odd and an even
  length together leave just one, if both are 5 or more.

## Speed
On an AVX-512 server, `convert_into` takes about 25 ns at length 64. At 4,096 and a million bins it takes
about as long as copying a full spectrum, or less. With AVX2 alone, a fold takes up to 1.5 times as long
as that copy. Buffers that begin on a cache line, as most lists do, are the fastest.

`hand_over_into` takes a fifth to three quarters as long as `convert_into`, `resize_into` and a vector
multiply, from a few thousand bins up. At length 64 and below, the two are about level, since it works
out its factor on each call.

`hand_over_frames_into` takes about as long as a loop of `hand_over_into`, and about a fifth less at length
64. A fold of longer frames takes about a fifth more, since all of them are checked before any is written.

To time your machine, build and run bench/main.stet for single calls, bench/handing.stet for hand-overs,
bench/frames.stet for spectrograms, or bench/audio.stet for an audio program's load.

### Threads
`convert`, `resize` and `hand_over` use several threads for a spectrum of more than about 100,000 to
200,000 samples, depending on its layout. `hand_over_frames` does so for each frame that's as large, and
takes smaller ones in turn on your thread. A program that calls any of them is about 1 MB larger for the
threads' runtime. The other calls stay on your thread and don't link it.

**Threads can be slower than one core.** These times are for unfolding, centering, folding, padding and
handing over at length 2^20, in both float types, on shared four-core AMD machines. Each call's time is
the median of seven runs.

| When | Time with threads ÷ time without |
|-|-|
| Calls back to back, with no other program running | 0.25 to 0.8 |
| The same, with other programs busy on all four cores | 0.8 to 1.5 |
| Calls 10 ms apart, with no other program running | 0.4 to 1.6 |
| A user's own timing | 1.1 to 1.9 |

To turn threads off, run your program with the environment variable `STET_CORES=1`. That limits the whole
program to one core, so to keep just these calls on your thread, use their `_into` forms. The numbers are
the same either way. To time the difference, run these in this repository, several times over and
under your usual load:

```sh
stet build bench/threads.stet -o tmp/threads
tmp/threads               # With threads. It takes a length, which is 2^20 by default.
STET_CORES=1 tmp/threads  # Without them.
```

That makes its calls back to back, which favors threads, so time your own program both ways too.

### In an audio callback
Use the `_into` calls, **with two separate buffers.** They don't work in place. If you pass one `List` as
both the input and the output, Stet first copies it in your code. You get the right numbers and no warning,
but your callback allocates.

To check that it never does, begin it with `claim never allocates`, and run `stet prove`. That fails if the
callback or anything that it calls may allocate. `stet check` and `stet build` don't check the claim. Put it
on your outermost callback, since it doesn't cover a copy that a caller makes to pass one list twice.

```stet
import dsp/spectrum { Layout }

const full = Layout { bins: :full }
const centered = Layout { bins: :centered }

fn on_audio(input: List<F32>, edit output: List<F32>) {
  claim never allocates

  spectrum.convert_into(input, full, edit output, centered, length: 256)
}

fn main() {
  // Both buffers are made before the audio starts.
  input = List.filled(full.size(256), F32(0))
  var output = List.filled(centered.size(256), F32(0))
  on_audio(input, edit output)
}
```

## What's proved, and what's tested
These are proved for F32 and F64, for every layout and length. "The same bits" tells -0 from +0, though
Stet treats all NaNs as one. The first five assume that the sizes are right and the tolerance is valid.
- **The numbers.** `convert`, `resize` and their `_into` forms give the same bits as the plain
  definitions in model.stet, which go one number at a time.
- **Folding.** A conversion is refused just when it would fold a spectrum that isn't mirrored within the
  tolerance, and `check_mirrored` applies the same test. When they say `:not_mirrored`, they name the lowest
  bin at fault. If you fold and then convert back, no float has moved by more than the tolerance. Each
  difference is rounded to your float type before it's compared.
- **Round trips.** If a conversion doesn't fold, converting back restores every bit. If the way back is a
  fold, it may be refused, but never for a spectrum that's mirrored and has no NaN.
- **Resizing** is refused just when padding a half layout would lose more of Nyquist than the tolerance.
- **Padding and then trimming** restores every bit, including the highest frequency's, with two
  exceptions at Nyquist:
  - In `:half`, its imaginary part has to be within the tolerance of zero, and comes back as +0.
  - A value may be so near zero that it can't be halved exactly. In a half layout it comes back within
    the tolerance. In a whole one it comes back as `x / 2 + (x - x / 2)`. That this is `x` is only tested, on
    every such F32 and a sample of F64s.
- **Handing over.** Both forms give the same bits as `convert`, `resize` and multiplying by
  `hand_over_factor`. Given a buffer of the right size, they're refused just when one of those is. They say
  `:bad_scale` only if the factor is all that's wrong.
- **Spectrograms.** In both forms, each frame gets the same bits as `hand_over` gives it by itself, and the
  result has nothing else. They're refused just when a row of the `FramesProblem` table applies, and give
  the first that does. `:refused_frame` has the first such frame's number and `hand_over`'s reason.
- **The factor** is refused if a constant isn't positive and finite. It's always a finite, normal float, and
  is exactly 1 where that's promised. For constants from 1e-100 to 1e100, it's the formula's, and is
  refused just when that's out of range. Beyond those, its value is only tested.
- **Identifying.** An output *fits* a layout at a gain if, once it's divided by that gain, it matches the
  package's own copy of the test signal's spectrum. Each float may be off by the relative tolerance times
  that spectrum's DC.
  - `identify` names just the layouts that fit at some positive gain, each with such a gain.
  - `identify_convention` names just the layouts and rules that fit both outputs with one constant, each
    with the constant that's described above.
  - Neither says `:one` when two fit. They're refused just when that tolerance isn't from 0 to 0.5.
- **Buffers.** When an `_into` call is refused, the output is unchanged. Those four and `check_mirrored`
  don't allocate. That's checked in this package's own native builds, and not in your program. To
  check that too, see "In an audio callback".
- **No panics.** None of those calls panics, and nor does `test_signal`, unless memory runs out. That
  rules out the guards in them that `stet add` counts as unproved. A length that isn't from 1 to 2^47, or a
  bin past it in `layout.slot`, panics in your own code.
- **Slots.** `layout.slot` gives each number that's stored its own slot in the buffer, and uses them all.
  It only leaves out a half layout's negative frequencies, and a compact or tucked one's imaginary zeros.

The claims are on the calls in spectrum.stet, and the ones about two calls are in guarantees.stet. They
take `layout.slot` as the meaning of a layout. They cover the source code, including its vector loops and
how it divides work among threads, and assume that threads give a plain loop's result. These are only tested:
- `layout.slot` has the orders that are shown under Layouts. It's compared with tests/plain.stet, which is
  written from those descriptions, and so are the calls, bit for bit, for every pair of layouts.
- The machine code agrees too. test/built.sh compares both forms of each call on real vector instructions,
  with and without AVX-512, and on real threads, up to four million bins and 10,000 frames.
- Resizing gives the spectrum of the same wave, sampled at another rate, and a hand-over gives what the
  other routine would make of that wave.
- The package's copy of the test signal's spectrum is right. From real transforms of `test_signal`, `identify`
  finds every layout at each length up to 40, and `identify_convention` finds every layout and rule at
  lengths 15 and 16, and at 15 and 256. Both are also tried at drawn lengths and gains.
- An unscaled routine's exact output is never unknown. Both calls are tried on every layout at lengths 1, 2
  and 4, in both float types, at relative tolerances from 0 to 0.5.
- A single fit is given as `:one`, and nothing is listed twice. A silent or negated output is unknown.
- `identify_convention` considers every power of two for its constant.
- A refusal gives the right `Problem`, where that isn't promised above. That includes saying `:not_mirrored`
  when `convert` or `check_mirrored` finds a spectrum that isn't. A hand-over gives the same `Problem` as the
  separate steps.
- Your own `claim never allocates` holds around `convert_into` with two buffers, and catches one list that's
  passed as both. test/callback.sh tries that from another project.
- The sizes in a `Problem` or a `FramesProblem` are right, and so are the messages.
