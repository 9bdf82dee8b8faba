// Finds out how an unfamiliar routine stores its spectra, and then puts its output to use.
import math { tau }
import spectrum { Layout }

const length = 8
const centered = Layout { bins: :centered, parts: :split }

// This stands in for someone else's transform, whose manual has been lost. It needs an even length.
fn mystery_transform(signal: [F64]) -> List<F64> {
  var output = List.filled(signal.size, 0.0)
  for time, sample in signal {
    output[0] += 2.0 * sample
    output[1] += 2.0 * if time % 2 == 0 { sample } else { -sample }
    for bin in 1..signal.size / 2 {
      angle = tau * F64(bin * time) / F64(signal.size)
      output[2 * bin] += 2.0 * sample * angle.cos()
      output[2 * bin + 1] += 2.0 * sample * angle.sin()
    }
  }

  output
}

fn print_centered(title: Str, values: [F64]) {
  numbers = values.map(x => "{x.round_to(1) + 0.0}".pad_start(3))  // Adding 0 turns -0 into 0.
  Console.print(title)
  Console.print("  real      {numbers[..numbers.size / 2].join("")}")
  Console.print("  imaginary {numbers[numbers.size / 2..].join("")}")
}

fn main() -> u8 {
  observed = mystery_transform(spectrum.test_signal<F64>(length))
  :one(found) = spectrum.identify(observed, length) else {
    Log.line("the routine's layout couldn't be identified")
    return 1
  }

  Console.print("found {found.layout}, with a gain of {found.gain}")

  // A slow sine, plus the fastest wave that eight samples can hold.
  signal = List.filled_by(length, i => (tau * F64(i) / F64(length)).sin() + (-1.0).powi(i))
  unscaled = mystery_transform(signal).map(x => x / found.gain)
  values = spectrum.convert(unscaled, found.layout, centered, length)
  print_centered("centered", values)

  padded = spectrum.resize(values, centered, length, 11)
  print_centered("padded to 11", padded)
  print_centered("trimmed to {length}", spectrum.resize(padded, centered, 11, length))

  // After this edit it's no longer a real signal's spectrum, so half of it wouldn't be enough.
  var edited = copy values
  edited[centered.slot(length, 2, :real) else panic("a centered layout has every bin")] += 1.0
  _ = spectrum.convert(edited, centered, found.layout, length, tolerance: 1e-9) catch problem {
    Console.print("not folded: {problem}")
  }

  0
}
