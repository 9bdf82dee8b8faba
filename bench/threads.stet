// Times the calls that use threads. Run it as it is and with STET_CORES=1, and compare the two.
//
// Usage: threads [LENGTH], which is 2^20 by default.

import spectrum { Convention, Layout, Length, Scale }
import extra/timing

const full = Layout { bins: :full }
const centered = Layout { bins: :centered }
const tucked = Layout { bins: :half_tucked }

const sender = Convention { layout: tucked, scale: Scale { constant: 2.0 } }
const receiver = Convention { layout: full, scale: Scale { rule: :over_n } }

fn time_all<T: Float + Ordered>(length: Length) {
  half = List.filled_by(length, i => T(i))
  whole = spectrum.convert(half, tucked, full, length)
  lengths = timing.inputs([length])
  report = timing.run(timing.Options { time_per_case: 300ms, rounds: 10 }, (edit bench) => {
    bench.time("unfold", lengths, n => spectrum.convert(half, tucked, full, n))
    bench.time("center", lengths, n => spectrum.convert(whole, full, centered, n))
    bench.time("fold", lengths, n => spectrum.convert(whole, full, tucked, n))
    bench.time("pad to twice", lengths, n => spectrum.resize(whole, full, n, 2 * n))
    bench.time("hand over", lengths, n => spectrum.hand_over(half, sender, n, receiver, n))
  })

  Console.print("F{T.float_bits()}, length {length}\n{report.text()}")
}

fn main() -> u8 {
  length = requested_length() else {
    Log.line("usage: threads [LENGTH], where LENGTH is from 1 to 2^47")
    return 2
  }

  time_all<F32>(length)
  time_all<F64>(length)
  0
}

fn requested_length() -> Length? {
  match Env.args() {
    [] => 1 << 20
    [arg] => Length.of(try arg.to_int())
    else => none
  }
}
