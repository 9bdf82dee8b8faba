// Finds out how an unfamiliar routine stores and scales its spectra, and hands them to another.
import math { tau }
import spectrum { Convention, Layout, Scale }

const length = 8
const centered = Layout { bins: :centered, parts: :split }

// The routine that takes the spectra divides by n, so its numbers are the wave's own amplitudes.
const receiver = Convention { layout: centered, scale: Scale { rule: :over_n } }

// This stands in for someone else's transform, whose manual has been lost. It needs an even length.
fn mystery_transform(signal: [F64]) -> List<F64> {
  var output = List.filled(signal.size, 0.0)
  for time, sample in signal {
    output[0] += 2.0 * sample
    output[1] += 2.0 * if time % 2 == 0 { sample } else { -sample }
    for bin in 1..signal.size / 2 {
      angle = tau * F64(bin * time) / F64(signal.size)
      output[2 * bin] += 2.0 * sample * angle.cos()
      output[2 * bin + 1] += 2.0 * sample * angle.sin()
    }
  }

  output
}

fn print_centered(title: Str, values: [F64]) {
  numbers = values.map(x => "{x.round_to(1) + 0.0}".pad_start(5))  // Adding 0 turns -0 into 0.
  Console.print(title)
  Console.print("  real      {numbers[..numbers.size / 2].join("")}")
  Console.print("  imaginary {numbers[numbers.size / 2..].join("")}")
}

fn main() -> u8 {
  // It takes two lengths to show how a routine's gain depends on the length.
  short = mystery_transform(spectrum.test_signal<F64>(length))
  long = mystery_transform(spectrum.test_signal<F64>(2 * length))
  :one(found) = spectrum.identify_convention(short, length, long, 2 * length) else {
    Log.line("the routine's convention couldn't be identified")
    return 1
  }

  Console.print("found {found.layout}")
  Console.print("with {found.scale}")

  // A slow sine, plus the fastest wave that eight samples can hold.
  signal = List.filled_by(length, i => (tau * F64(i) / F64(length)).sin() + (-1.0).powi(i))
  frame = mystery_transform(signal)
  print_centered("handed over at 10", spectrum.hand_over(frame, found, length, receiver, 10))
  Console.print(
    "by a factor of {spectrum.hand_over_factor<F64>(found.scale, length, receiver.scale, 10)}"
  )

  // A buffer can be used again for each frame. With no scale given, this is an unscaled DFT.
  var values = List.filled(centered.size(length), 0.0)
  spectrum.hand_over_into(
    frame,
    found,
    length,
    edit values,
    Convention { layout: centered },
    length,
  )
  print_centered("centered", values)

  padded = spectrum.resize(values, centered, length, 11)
  print_centered("padded to 11", padded)
  print_centered("trimmed to {length}", spectrum.resize(padded, centered, 11, length))

  // After this edit it's no longer a real signal's spectrum, so half of it wouldn't be enough.
  var edited = copy values
  edited[centered.slot(length, 2, :real) else panic("a centered layout has every bin")] += 1.0
  _ = spectrum.convert(edited, centered, found.layout, length, tolerance: 1e-9) catch problem {
    Console.print("not folded: {problem}")
  }

  0
}
