// Times each kind of call beside a copy of a full spectrum, and beside the plain version.
import spectrum { Layout, Length }
import extra/timing
import ../tests/plain

const full = Layout { bins: :full }
const centered = Layout { bins: :centered }
const split = Layout { bins: :full, parts: :split }
const half = Layout { bins: :half }
const tucked = Layout { bins: :half_tucked }
const halfcomplex = Layout { bins: :half_compact, parts: :split_reversed }

const conversions: List<(Text, Layout, Layout)> = [
  ("full to centered", full, centered),
  ("full to split", full, split),
  ("split to full", split, full),
  ("tucked to full", tucked, full),
  ("halfcomplex to split", halfcomplex, split),
  ("halfcomplex to half", halfcomplex, half),
  ("half to halfcomplex", half, halfcomplex),
  ("full to tucked", full, tucked),
  ("split to halfcomplex", split, halfcomplex),
]

fn time_all<T: Float + Ordered>(length: Length) {
  source = List.filled_by(length, i => T(i))
  inputs = conversions.map(((_, from, _)) => spectrum.convert(source, tucked, from, length))
  var buffer = List.filled(4 * length, T(0))
  lengths = timing.inputs([length])
  report = timing.run(timing.Options { time_per_case: 200ms, rounds: 20 }, (edit bench) => {
    bench.time("copy", lengths, n => {
      buffer[..2 * n].copy_from(inputs[0])
      buffer[0]
    })

    for i, (name, from, to) in conversions {
      bench.time(name, lengths, n => {
        spectrum.convert_into(inputs[i], from, edit buffer[..to.size(n)], to, n)
        buffer[0]
      })
    }

    bench.time("pad full to twice", lengths, n => {
      spectrum.resize_into(inputs[0], full, n, edit buffer, 2 * n)
      buffer[0]
    })

    bench.time("plain tucked to full", lengths, n => plain.convert(source, tucked, full, n))
  })

  Console.print("F{T.float_bits()}, length {length}\n{report.text()}")
}

fn main() {
  for length in [64, 4096, 1 << 20] {
    time_all<F32>(length)
    time_all<F64>(length)
  }
}
