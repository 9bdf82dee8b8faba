// Times a spectrogram's hand-over beside the loop that it replaces.
import spectrum { Convention, Layout, Length, Scale }
import extra/timing

const full = Layout { bins: :full }
const tucked = Layout { bins: :half_tucked }

// Only a fold has to check its frames.
const routes: List<(Text, Layout, Layout)> = [
  ("tucked to full", tucked, full),
  ("full to tucked", full, tucked),
]

fn time_route(from: Convention, to: Convention, length: Length, count: Size) -> Text {
  frame = spectrum.convert(List.filled_by(length, i => F32(i)), tucked, from.layout, length)
  input = List.filled_by(count * frame.size, i => frame[i % frame.size])
  new_size = to.layout.size(length)
  var output = List.filled(count * new_size, F32(0))
  lengths = timing.inputs([length])
  report = timing.run(timing.Options { time_per_case: 300ms, rounds: 10 }, (edit bench) => {
    bench.time("a loop into a buffer", lengths, n => {
      for i in 0..count {
        spectrum.hand_over_into(
          input.chunk(i, frame.size),
          from,
          n,
          edit output.chunk(i, new_size),
          to,
          n,
        )
      }

      output[0]
    })

    bench.time("hand_over_frames_into", lengths, n => {
      spectrum.hand_over_frames_into(input, from, n, edit output, to, n)
      output[0]
    })

    bench.time("a loop", lengths, n => {
      var all = List<F32>()
      all.reserve(output.size)
      for given in input.chunks(frame.size) {
        all.extend(spectrum.hand_over(given, from, n, to, n))
      }

      all
    })

    bench.time("hand_over_frames", lengths, n => spectrum.hand_over_frames(input, from, n, to, n))
  })

  report.text()
}

fn main() {
  for (length, count) in [(64, 1000), (1024, 64), (1024, 20_000), (1 << 20, 8)] {
    for (name, given, wanted) in routes {
      from = Convention { layout: given, scale: Scale { rule: :over_sqrt_n } }
      to = Convention { layout: wanted, scale: Scale { constant: 0.3 } }
      Console.print(
        "{name}, {count} frames of length {length}\n{time_route(from, to, length, count)}"
      )
    }
  }
}
