// Times a hand-over beside the separate steps that it replaces, which are given their factor.
import spectrum { Convention, Layout, Length, Scale }
import extra/timing

const full = Layout { bins: :full }
const split = Layout { bins: :full, parts: :split }
const tucked = Layout { bins: :half_tucked }
const halfcomplex = Layout { bins: :half_compact, parts: :split_reversed }

const routes: List<(Text, Layout, Layout)> = [
  ("tucked to tucked", tucked, tucked),
  ("tucked to full", tucked, full),
  ("full to split", full, split),
  ("split to halfcomplex", split, halfcomplex),
]

simd fn multiply<T: Float + Ordered>(edit values: [T], factor: T) {
  for edit value in values { value *= factor }
}

fn time_route<T: Float + Ordered>(
  from: Convention,
  to: Convention,
  length: Length,
  new_length: Length,
) -> Text {
  input = spectrum.convert(List.filled_by(length, i => T(i)), tucked, from.layout, length)
  factor = spectrum.hand_over_factor<T>(from.scale, length, to.scale, new_length)
  var spare = List.filled(to.layout.size(length), T(0))
  var output = List.filled(to.layout.size(new_length), T(0))
  lengths = timing.inputs([(length, new_length)])
  report = timing.run(timing.Options { time_per_case: 60ms, rounds: 20 }, (edit bench) => {
    bench.time("steps into a buffer", lengths, ((n, new_n)) => {
      spectrum.convert_into(input, from.layout, edit spare, to.layout, n)
      spectrum.resize_into(spare, to.layout, n, edit output, new_n)
      multiply(edit output, factor)
      output[0]
    })

    bench.time("hand_over_into", lengths, ((n, new_n)) => {
      spectrum.hand_over_into(input, from, n, edit output, to, new_n)
      output[0]
    })

    bench.time("steps", lengths, ((n, new_n)) => {
      converted = spectrum.convert(input, from.layout, to.layout, n)
      var resized = spectrum.resize(converted, to.layout, n, new_n)
      multiply(edit resized, factor)
      resized
    })

    bench.time("hand_over", lengths, ((n, new_n)) => spectrum.hand_over(input, from, n, to, new_n))
  })

  report.text()
}

fn main() {
  for length in [64, 4096, 1 << 20] {
    for new_length in [length / 2, length, 2 * length, 16 * length] {
      for (name, given, wanted) in routes {
        from = Convention { layout: given, scale: Scale { rule: :over_sqrt_n } }
        to = Convention { layout: wanted, scale: Scale { constant: 0.3 } }
        title = "{name}, length {length} to {new_length}"
        Console.print("F32, {title}\n{time_route<F32>(from, to, length, new_length)}")
        Console.print("F64, {title}\n{time_route<F64>(from, to, length, new_length)}")
      }
    }
  }
}
