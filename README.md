# spectrum
Fourier transform routines disagree about how to store a spectrum and how to scale it, so one routine's
output often can't be another's input. This package finds out which convention a routine follows, and
hands its spectra to a routine that follows another. It can also just rearrange a spectrum, or change its
length. It doesn't do the transforms themselves.

Add it to your project with `stet add PATH/TO/THIS/FOLDER dsp/spectrum`. Each example below is a whole
program, which you can save as src/main.stet and run with `stet run src/main.stet`.

## The words that this page uses
- A **spectrum** lists a signal's strength at each frequency. Each strength is a complex number, and is
  called a **bin**. This package takes a spectrum as one flat list of F32s or F64s.
- A spectrum's **length** is always the number of samples in its signal, and not the number of floats.
- **DC** is the bin of frequency 0. The other frequencies come in pairs, one positive and one negative.
- **Nyquist** is the highest frequency at an even length. It and its negative are a single bin. An odd
  length has no Nyquist bin.
- A real signal's spectrum is **mirrored**. That means that each negative frequency has the same real part
  as the positive one and the opposite imaginary part, and that DC and Nyquist have no imaginary part.
- A **layout** says where each number is in the list. A **whole** layout stores every bin. A **half** layout
  leaves out the negative frequencies, since a mirrored spectrum doesn't need them.
- **Folding** is converting to a layout that leaves out numbers which the input has, as from a whole layout
  to a half one. It's only allowed if the spectrum is mirrored, within a **tolerance** that you give.
- A routine's **gain** is how many times larger its numbers are than those of an unscaled discrete Fourier
  transform. Its **scale** gives its gain at every length, and its **convention** is its layout and scale.

## Finding a routine's convention, and handing its spectra to another
Give the routine the package's test signal at two lengths, and pass its outputs to `identify_convention`.
You only need to do that once. Then `hand_over` changes any of its spectra to another routine's layout and
scale, and to another length if you like. The wave that the spectrum describes stays at the same level.

```stet
import math { tau }
import dsp/spectrum { Convention, Layout, Scale }

// This stands in for someone else's routine, whose convention you don't know.
fn transform(signal: [F64]) -> List<F64> {
  var output = List<F64>()
  for frequency in 0..=signal.size / 2 {
    var real = 0.0, imaginary = 0.0
    for time, sample in signal {
      angle = -tau * F64(frequency * time) / F64(signal.size)
      real += 2.0 * sample * angle.cos()
      imaginary += 2.0 * sample * angle.sin()
    }

    output.extend([real, imaginary])
  }

  output
}

// If you know a routine's convention, write it down. This one wants every bin, divided by the length.
const receiver = Convention { layout: Layout { bins: :full }, scale: Scale { rule: :over_n } }

fn main() {
  short = transform(spectrum.test_signal<F64>(15))
  long = transform(spectrum.test_signal<F64>(256))
  :one(sender) = spectrum.identify_convention(short, 15, long, 256) else {
    Log.line("no convention fits, or several do")
    return
  }

  Console.print("{sender.layout}")
  Console.print("{sender.scale}")

  // The tolerance leaves room for the routine's rounding, in case the hand-over has to fold.
  given = transform([1.0, 2.0, 3.0, 4.0])
  handed = spectrum.hand_over(given, sender, 4, receiver, new_length: 4, tolerance: 1e-9)
  Console.print("{handed.map(x => x.round_to(6) + 0.0)}")  // Adding 0 turns -0 into 0.
}
```

It prints:

```text
Layout { bins: half, parts: interleaved, sign: negative }
Scale { constant: 2, rule: plain }
[2.5, 0, -0.5, 0.5, -0.5, 0, -0.5, -0.5]
```

A `Scale` has a `constant`, which is 1 by default, and a `rule`. At length n, the gain is the constant for
`:plain` (the default), the constant over √n for `:over_sqrt_n`, or the constant over n for `:over_n`.

demo/main.stet is a longer example. In this repository, build it with
`stet build demo/main.stet -o tmp/demo`, and run `tmp/demo`.

### What identifying can tell you
`identify_convention` lists each layout and rule for which one constant fits both outputs. It returns
`:one(convention)`, `:several(conventions)` or `:unknown`. The constant that it gives is the power of two
nearest 1 that fits. If none does, it's the one that the first output's DC gives, or failing that, any that
fits. `identify` does the same for a single output, and gives a `layout` and a `gain` in each match.

- **A convention is only checked at the two lengths that you give,** so use an odd and an even length that
  are far apart, such as 15 and 256. At close ones, a scale that follows none of the three rules can pass
  for one. A routine that divides by n - 1 is unknown at 15 and 256, but at 31 and 32 it's `:over_n` with a
  constant of 1.032, which is 3% off at long lengths. Equal lengths are allowed, but those as close as 1,000
  and 1,001 fit all three rules at the default tolerance.
- **Some layouts coincide at some lengths,** and then they're all listed. An odd and an even length together
  leave just one, if both are 5 or more.
- **The relative tolerance is the error that's allowed in each float,** as a fraction of DC. It's 0.1% by
  default. One above 0.5 is refused as a `:bad_tolerance`, so that a silent or negated output never fits.
- **The constant is only known to about the relative tolerance,** and one that's so near a power of two is
  reported as that power, with no warning. A routine that multiplies by 32,767 is given 32,768. One that
  multiplies by 1,023 is given 1,024, so every hand-over from it is 0.1% too quiet. A smaller relative
  tolerance, such as 1e-5, tells these apart.
- **A relative tolerance of 0 allows no error.** At lengths 1, 2 and 4 the test signal's spectrum is all
  whole numbers, so an unscaled routine's exact output fits even then. At other lengths no output can be
  exact, so leave room for your routine's rounding and for the package's own, which is below 1e-15.

### What a hand-over does
- **It gives the numbers of three steps.** Those are `convert` at the old length, `resize` in the wanted
  layout, and multiplying each number by one factor. Sums and products round and overflow as usual, and a
  sum can overflow before the factor would have brought it back into range.
- **The factor keeps the wave's level.** It's (wanted gain at the new length ÷ given gain at the old length)
  × (new length ÷ old length), worked out in F64 and then rounded to your float type. It's exactly 1 if the
  scales are equal, and either the lengths are too or the rule is `:over_n`.
- **It's refused whenever that `convert` or `resize` would be,** and for the same reason, so the warnings
  under "Folding" and "Padding and trimming" apply. The tolerance is in the input's units, and a fold checks
  even the bins that trimming drops.
- **It's otherwise refused as a `:bad_scale`** if a constant isn't positive and finite, or if the factor is
  infinite or below the smallest normal float.

## Layouts
A `Layout` has three fields. The first, `bins`, says which bins are stored and in what order. In this table,
`r1` and `i1` are the real and imaginary parts of frequency 1, and `c1` is both.

| `bins` | What it stores | Length 4 | Length 5 |
|-|-|-|-|
| `:full` | It has DC, the positive frequencies and then the negative ones. | `c0 c1 c2 c-1` | `c0 c1 c2 c-2 c-1` |
| `:centered` | It has DC in the middle, and Nyquist first. | `c2 c-1 c0 c1` | `c-2 c-1 c0 c1 c2` |
| `:centered_nyquist_last` | It has DC in the middle, and Nyquist last. | `c-1 c0 c1 c2` | `c-2 c-1 c0 c1 c2` |
| `:half` | It has DC and the positive frequencies. | `c0 c1 c2` | `c0 c1 c2` |
| `:half_compact` | It also leaves out DC's and Nyquist's imaginary parts. | `r0 c1 r2` | `r0 c1 c2` |
| `:half_tucked` | It's compact, but *tucks* the last number in where DC's imaginary part would be. | `r0 r2 c1` | `r0 i2 c1 r2` |

`parts` says how the real and imaginary parts are arranged. The table shows `:interleaved`, which is the
default. `:split` has all the real parts and then the imaginary ones, and `:split_reversed` has the
imaginary ones backward. So what's usually called "halfcomplex" is
`Layout { bins: :half_compact, parts: :split_reversed }`.

`sign` is that of the transform's exponent, and is `:negative` (the default) or `:positive`. Changing it
swaps each frequency with its negative, which for a real signal flips the signs of the imaginary parts.

## Changing just the layout or the length
`convert` changes a spectrum's layout, and `resize` changes its length. Neither one scales it, so to
resample a signal at the same level, use `hand_over`.

```stet
import dsp/spectrum { Layout }

const tucked = Layout { bins: :half_tucked }
const centered = Layout { bins: :centered, parts: :split }

fn main() {
  // This is the spectrum of the signal 1, 2, 3, 4. It has DC, Nyquist, and then frequency 1.
  packed = [10.0, -2.0, -2.0, 2.0]
  whole = spectrum.convert(packed, tucked, centered, length: 4)
  Console.print("{whole}")

  // Folding fails unless the spectrum is mirrored. Leave room for your transform's rounding.
  folded = spectrum.convert(whole, centered, tucked, length: 4, tolerance: 1e-9)
  padded = spectrum.resize(folded, tucked, length: 4, new_length: 6)
  Console.print("{padded}")
  Console.print("{spectrum.resize(padded, tucked, length: 6, new_length: 4)}")
}
```

It prints:

```text
[-2, -2, 10, -2, 0, -2, 0, 2]
[10, 0, -2, 2, -1, 0]
[10, -2, -2, 2]
```

### Folding
A fold is any conversion from a whole layout to a half one, or from `:half` to a compact or tucked one, even
at a length so short that the sizes are equal. Each float has to be within the tolerance of what its mirror
implies, and DC's and Nyquist's imaginary parts have to be within it of zero. Otherwise the fold is refused
as `:not_mirrored`. The tolerance is 0 by default, and it's absolute, so scale it to your data. Each
difference is rounded to your float type before it's compared.

### Padding and trimming
Padding adds zeros above the highest frequency. Trimming drops the frequencies above the new length's
highest, however large they are. Padding an even length gives half of Nyquist to the positive frequency and
half to the negative. Trimming to an even length adds the two, so it undoes padding.

Padding a half layout of even length is refused if it would lose more than the tolerance. That can happen in
two ways.
- **Nyquist has an imaginary part,** which the `:half` layout can store. Padding drops it, so one that's
  within the tolerance comes back from trimming as +0.
- **Nyquist is so near zero that its half underflows,** as some values below about 2e-38 do in F32, or 4e-308
  in F64. A whole layout splits such a value unevenly, which a later fold notices. So if your signal can fade
  to nothing, give both the padding and the fold a tolerance above zero.

## Handing over a whole spectrogram
A spectrogram is a series of spectra of one length, which are called its frames. `hand_over_frames` takes the
same arguments as `hand_over`, but its input is any number of frames, back to back. Each is laid out by
itself, so a split frame has its own real parts and then its own imaginary ones.

```stet
import dsp/spectrum { Convention, Layout, Scale }

const sender = Convention { layout: Layout { bins: :half_tucked }, scale: Scale { constant: 2.0 } }
const receiver = Convention { layout: Layout { bins: :full }, scale: Scale { rule: :over_n } }

fn main() {
  recording = [20.0, -4.0, -4.0, 4.0, 8.0, 0.0, 4.0, -8.0]  // These are two frames of length 4.
  var frames = spectrum.hand_over_frames(recording, sender, 4, receiver, new_length: 4)
  Console.print("{frames[8..]}")  // This is the second frame.

  // After this edit the second frame can't be folded, so nothing is written.
  frames[10] += 1.0
  var buffer = List.filled(2 * sender.layout.size(4), 0.0)
  spectrum.hand_over_frames_into(
    frames,
    receiver,
    4,
    edit buffer,
    sender,
    new_length: 4,
    tolerance: 1e-9,
  ) catch :refused_frame(frame) {
    Console.print("{frame.number}: {frame.reason}")
  }
}
```

It prints:

```text
[1, 0, 0.5, -1, 0, 0, 0.5, 1]
1: bin 1 isn't mirrored within the tolerance
```

The result is each frame's hand-over, in order and back to back, and no frames give an empty one. Every
frame is checked before any is written, so unlike a loop, a call that's refused leaves your whole buffer as
it was. It fails with a `FramesProblem`, which prints as a message, and is the first of these that applies:

| `FramesProblem` | What's wrong |
|-|-|
| `:partial_frame(sizes)` | `sizes.input` floats aren't a whole number of frames of `sizes.frame`. |
| `:bad_tolerance` | The tolerance is negative or NaN, even if there are no frames. |
| `:wrong_output_size(sizes)` | The buffer has `sizes.actual` floats, and the result has `sizes.expected`, an i128. |
| `:bad_scale` | `hand_over_factor` refuses the scales, even if there are no frames. |
| `:refused_frame(frame)` | `frame.number`, counting from 0, is the first that `hand_over` would refuse, and `frame.reason` is the `Problem` that it would give. |

## All the calls
A length has to be from 1 to 2^47. Any other, or a bin past the length in `layout.slot`, panics in your own
code. A call that's refused fails with a `Problem`, or for a spectrogram a `FramesProblem`, and both print as
messages. The calls that end in `_into` fill a buffer of yours, which has to be exactly the result's size,
and they leave it as it was if they're refused.

| Call | What it does |
|-|-|
| `convert(input, from, to, length, tolerance = 0)` | Returns the spectrum in another layout. |
| `resize(input, layout, length, new_length, tolerance = 0)` | Returns the spectrum padded or trimmed to the new length. |
| `convert_into(input, from, edit output, to, length, tolerance = 0)` | Converts into your own buffer. |
| `resize_into(input, layout, length, edit output, new_length, tolerance = 0)` | Resizes into your own buffer. |
| `hand_over(input, from, length, to, new_length, tolerance = 0)` | Returns the same wave's spectrum in another convention, at the new length. |
| `hand_over_into(input, from, length, edit output, to, new_length, tolerance = 0)` | Hands a spectrum over into your own buffer. |
| `hand_over_frames(input, from, length, to, new_length, tolerance = 0)` | Returns the hand-overs of any number of frames, back to back. |
| `hand_over_frames_into(input, from, length, edit output, to, new_length, tolerance = 0)` | Hands the frames over into your own buffer. |
| `hand_over_factor<F32>(from.scale, length, to.scale, new_length)` | Returns the factor that those four multiply by. |
| `check_mirrored(input, layout, length, tolerance = 0)` | Fails unless the spectrum is mirrored. |
| `test_signal<F32>(length)` | Returns a real signal to give to a routine. |
| `identify(observed, length, relative_tolerance = 1e-3)` | Reads that routine's output, and returns `:one(match)`, `:several(matches)` or `:unknown`. |
| `identify_convention(first, first_length, second, second_length, relative_tolerance = 1e-3)` | Reads its outputs at two lengths, and returns `:one(convention)`, `:several(conventions)` or `:unknown`. |
| `scale.gain(length)` | Returns the gain at that length. |
| `layout.size(length)` | Returns the number of floats that a buffer needs. |
| `layout.slot(length, bin, part)` | Returns the index, or *slot*, of a bin's `:real` or `:imaginary` part, if it's stored. |

## Speed
On an AVX-512 server, `convert_into` takes about 25 ns at length 64. At 4,096 and a million bins it takes
about as long as copying a full spectrum, or less. With AVX2 alone, a fold takes up to 1.5 times as long
as that copy. Buffers that begin on a cache line, as most lists do, are the fastest.

`hand_over_into` takes a fifth to three quarters as long as `convert_into`, `resize_into` and a vector
multiply, from a few thousand bins up. At length 64 and below, the two are about level, since it works
out its factor on each call.

`hand_over_frames_into` takes about as long as a loop of `hand_over_into`, and about a fifth less at length
64. A fold of longer frames takes about a fifth more, since all of them are checked before any is written.

To time your machine, build and run bench/main.stet for single calls, bench/handing.stet for hand-overs,
bench/frames.stet for spectrograms, or bench/audio.stet for an audio program's load.

### Threads
`convert`, `resize` and `hand_over` use several threads for a spectrum of more than about 100,000 to
200,000 samples, depending on its layout. `hand_over_frames` does so for each frame that's as large, and
takes smaller ones in turn on your thread. A program that calls any of them is about 1 MB larger for the
threads' runtime. The other calls stay on your thread and don't link it.

**Threads can be slower than one core.** These times are for converting among half, full and centered
layouts, padding and handing over at length 2^20, in both float types, on shared four-core AMD machines.
Each call's time is the median of seven runs.

| When | Time with threads ÷ time without |
|-|-|
| Calls back to back, with no other program running | 0.25 to 0.8 |
| The same, with other programs busy on all four cores | 0.8 to 1.5 |
| Calls 10 ms apart, with no other program running | 0.4 to 1.6 |

One user also measured 1.1 to 1.9 times as long with threads, under conditions that we don't know.

To turn threads off, run your program with the environment variable `STET_CORES=1`. That limits the whole
program to one core, so to keep just these calls on your thread, use their `_into` forms. The numbers are
the same either way. To time the difference, run these in this repository, several times over and
under your usual load:

```sh
stet build bench/threads.stet -o tmp/threads
tmp/threads               # With threads. It takes a length, which is 2^20 by default.
STET_CORES=1 tmp/threads  # Without them.
```

That makes its calls back to back, which favors threads, so time your own program both ways too.

### In an audio callback
Use the `_into` calls, **with two separate buffers.** They don't work in place. If you pass one `List` as
both the input and the output, Stet first copies it in your code. You get the right numbers and no warning,
but your callback allocates.

To check that it never does, begin it with `claim never allocates`, and run `stet prove`. That fails if the
callback or anything that it calls may allocate. `stet check` and `stet build` don't check the claim. Put it
on your outermost callback, since it doesn't cover a copy that a caller makes to pass one list twice.

```stet
import dsp/spectrum { Layout }

const full = Layout { bins: :full }
const centered = Layout { bins: :centered }

fn on_audio(input: List<F32>, edit output: List<F32>) {
  claim never allocates

  spectrum.convert_into(input, full, edit output, centered, length: 256)
}

fn main() {
  // Both buffers are made before the audio starts.
  input = List.filled(full.size(256), F32(0))
  var output = List.filled(centered.size(256), F32(0))
  on_audio(input, edit output)
  Console.print("converted {output.size} floats")
}
```

It prints:

```text
converted 512 floats
```

## What's proved
In short, it's proved where the calls put each number, when they're refused, and that they don't panic. The
next section lists what's only tested. That includes the machine code, and whether the package's idea of
each layout and of the test signal's spectrum is the right one.

This list holds for F32 and F64, and for every layout and length. "The same bits" tells -0 from +0, though
Stet treats all NaNs as one. The first five items assume that the sizes are right and the tolerance is valid.
- **The numbers.** `convert`, `resize` and their `_into` forms give the same bits as the plain
  definitions in model.stet, which go one number at a time.
- **Folding.** A conversion is refused just when it would fold a spectrum that isn't mirrored within the
  tolerance, and `check_mirrored` applies the same test. When they say `:not_mirrored`, they name the lowest
  bin at fault. If you fold and then convert back, no float has moved by more than the tolerance. Each
  difference is rounded to your float type before it's compared.
- **Round trips.** If a conversion doesn't fold, converting back restores every bit. If the way back is a
  fold, it may be refused, but never for a spectrum that's mirrored and has no NaN.
- **Resizing** is refused just when padding a half layout would lose more of Nyquist than the tolerance.
- **Padding and then trimming** restores every bit, including the highest frequency's, with two
  exceptions at Nyquist:
  - In `:half`, its imaginary part has to be within the tolerance of zero, and comes back as +0.
  - A value may be so near zero that it can't be halved exactly. In a half layout it comes back within
    the tolerance. In a whole one it comes back as `x / 2 + (x - x / 2)`. That this is `x` is only tested, on
    every such F32 and a sample of F64s.
- **Handing over.** Both forms give the same bits as `convert`, `resize` and multiplying by
  `hand_over_factor`. Given a buffer of the right size, they're refused just when one of those is. They say
  `:bad_scale` only if the factor is all that's wrong.
- **Spectrograms.** In both forms, each frame gets the same bits as `hand_over` gives it by itself, and the
  result has nothing else. They're refused just when a row of the `FramesProblem` table applies, and give
  the first that does. `:refused_frame` has the first such frame's number and `hand_over`'s reason.
- **The factor** is refused if a constant isn't positive and finite. It's always a finite, normal float, and
  is exactly 1 where that's promised. For constants from 1e-100 to 1e100, it's the formula's, and is
  refused just when that's out of range. Beyond those, its value is only tested.
- **Identifying.** An output *fits* a layout at a gain if, once it's divided by that gain, it matches the
  package's own copy of the test signal's spectrum. Each float may be off by the relative tolerance times
  that spectrum's DC.
  - `identify` names just the layouts that fit at some positive gain, each with such a gain.
  - `identify_convention` names just the layouts and rules that fit both outputs with one constant, each
    with the constant that's described above.
  - Neither says `:one` when two fit. They're refused just when that tolerance isn't from 0 to 0.5.
- **Buffers.** When an `_into` call is refused, the output is unchanged. Those four and `check_mirrored`
  don't allocate. That's checked in this package's own native builds, and not in your program. To
  check that too, see "In an audio callback".
- **No panics.** None of those calls panics, and nor does `test_signal`, unless memory runs out. That
  rules out the guards in them that `stet add` counts as unproved.
- **Slots.** `layout.slot` gives each number that's stored its own slot in the buffer, and uses them all.
  It only leaves out a half layout's negative frequencies, and a compact or tucked one's imaginary zeros.

The claims are on the calls in spectrum.stet, and the ones about two calls are in guarantees.stet. They
take `layout.slot` as the meaning of a layout. They cover the source code, including its vector loops and
how it divides work among threads, and assume that threads give a plain loop's result.

## What's only tested
- `layout.slot` has the orders that are shown under Layouts. It's compared with tests/plain.stet, which is
  written from those descriptions, and so are the calls, bit for bit, for every pair of layouts.
- The machine code agrees too. test/built.sh compares both forms of each call on real vector instructions,
  with and without AVX-512, and on real threads, up to four million bins and 10,000 frames.
- Resizing gives the spectrum of the same wave, sampled at another rate, and a hand-over gives what the
  other routine would make of that wave.
- The package's copy of the test signal's spectrum is right. From real transforms of `test_signal`, `identify`
  finds every layout at each length up to 40, and `identify_convention` finds every layout and rule at
  lengths 15 and 16, and at 15 and 256. Both are also tried at drawn lengths and gains.
- An unscaled routine's exact output is never unknown. Both calls are tried on every layout at lengths 1, 2
  and 4, in both float types, at relative tolerances from 0 to 0.5.
- A single fit is given as `:one`, and nothing is listed twice. A silent or negated output is unknown.
- `identify_convention` considers every power of two for its constant.
- A refusal gives the right `Problem`, where that isn't promised above. That includes saying `:not_mirrored`
  when `convert` or `check_mirrored` finds a spectrum that isn't. A hand-over gives the same `Problem` as the
  separate steps.
- Your own `claim never allocates` holds around `convert_into` with two buffers, and catches one list that's
  passed as both. test/callback.sh tries that from another project.
- The sizes in a `Problem` or a `FramesProblem` are right, and so are the messages.
- The examples on this page build in another project, and print what's shown. test/readme.sh runs them.
