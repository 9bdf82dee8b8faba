// Times the work of an audio program that passes spectra between signal routines.
//
// Each spectrum is unfolded, folded back, moved to another half layout with the other sign, padded
// to twice its length and trimmed again. Frames go through buffers that are reused, and two whole
// recordings through the calls that return a new list. A checksum goes to standard output, so that
// builds can be compared, and the times go to the log.
//
// Usage: audio [ROUNDS [FRAMES]], where the layouts are chosen again after every FRAMES frames.

import random
import spectrum { Layout, Length }

const frame_lengths = [64, 256, 441, 1024, 4096]
const recording_lengths = [1_048_576, 1_323_001]
const f32_frames = 15_000
const f64_frames = 5000

// A frame has just come from a transform, so it's in a cache. These few stand for all of them.
const distinct_frames = 4

const halves = [
  Layout { bins: :half },
  Layout { bins: :half_tucked },
  Layout { bins: :half_compact, parts: :split_reversed },
]

const wholes = [
  Layout { bins: :full },
  Layout { bins: :full, parts: :split },
  Layout { bins: :centered },
  Layout { bins: :centered, parts: :split },
]

// The layouts that a spectrum passes through. It starts in `halves[source]`.
data Route { source: Size, whole: Layout, moved: Layout }

fn any_route(edit rng: random.Rng) -> Route {
  source = rng.below(halves.size)
  other = halves[(source + 1 + rng.below(halves.size - 1)) % halves.size]
  Route {
    source,
    whole: wholes[rng.below(wholes.size)],
    moved: Layout { ..other, sign: :positive },
  }
}

// A spectrum whose strength falls with frequency, as music's does, with random phases.
fn sound<T: Float + Ordered>(edit rng: random.Rng, layout: Layout, length: Length) -> List<T> {
  compact = List.filled_by(length, i => T((rng.float() - 0.5) * 100.0 / F64(i / 2 + 1)))
  spectrum.convert(compact, Layout { bins: :half_compact }, layout, length)
}

fn run_frames<T: Float + Ordered>(length: Length, count: Int, frames_per_route: Int) -> F64 {
  var rng = random.new(length)
  frames =
    halves.map(half => List.filled_by(distinct_frames, _ => sound<T>(edit rng, half, length)))
  var unfolded = List.filled(2 * length, T(0)), padded = List.filled(2 * length + 2, T(0))
  var folded = List.filled(length + 2, T(0)), moved = List.filled(length + 2, T(0))
  var trimmed = List.filled(length + 2, T(0))
  tolerance = T(1e-4)
  var checksum = 0.0
  for first in 0..count by frames_per_route {
    route = any_route(edit rng)
    half = halves[route.source]
    (half_size, moved_size) = (half.size(length), route.moved.size(length))
    padded_size = route.moved.size(2 * length)
    for i in first..min(first + frames_per_route, count) {
      frame = frames[route.source][i % distinct_frames]
      spectrum.convert_into(frame, half, edit unfolded, route.whole, length)
      spectrum.convert_into(
        unfolded,
        route.whole,
        edit folded[..half_size],
        half,
        length,
        tolerance,
      )
      spectrum.convert_into(
        folded[..half_size],
        half,
        edit moved[..moved_size],
        route.moved,
        length,
      )
      spectrum.resize_into(
        moved[..moved_size],
        route.moved,
        length,
        edit padded[..padded_size],
        2 * length,
        tolerance,
      )
      spectrum.resize_into(
        padded[..padded_size],
        route.moved,
        2 * length,
        edit trimmed[..moved_size],
        length,
      )
      checksum += F64(trimmed[i % 64])
    }
  }

  checksum
}

fn run_recording<T: Float + Ordered>(recording: [T], route: Route, length: Length) -> F64 {
  half = halves[route.source]
  tolerance = T(1e-4)
  var values = spectrum.convert(recording, half, route.whole, length)
  values = spectrum.convert(values, route.whole, half, length, tolerance)
  values = spectrum.convert(values, half, route.moved, length)
  values = spectrum.resize(values, route.moved, length, 2 * length, tolerance)
  values = spectrum.resize(values, route.moved, 2 * length, length)
  F64(values[1]) + F64(values[length / 2]) + F64(values[length - 1])
}

// Adds the time that some work takes to its name's total, and returns the work's checksum.
fn timed(
  edit times: Map<Text, Duration>,
  name: Text,
  work: fn() -> F64 fails spectrum.Problem,
) -> F64 {
  start = Clock.monotonic()
  checksum = work()
  times.get_or_insert(name, 0s) += Clock.monotonic() - start
  checksum
}

fn main() {
  args = Env.args()
  rounds = args.get(0)?.to_int() else 20
  frames_per_route = args.get(1)?.to_int() else 100

  var rng = random.new(1)
  first = sound<F32>(edit rng, halves[1], recording_lengths[0])
  second = sound<F64>(edit rng, halves[2], recording_lengths[1])
  var times = Map<Text, Duration>(), checksum = 0.0
  for _ in 0..rounds {
    for length in frame_lengths {
      checksum += timed(
        edit times,
        "{length} in F32",
        () => run_frames<F32>(length, f32_frames, frames_per_route),
      )
      checksum += timed(
        edit times,
        "{length} in F64",
        () => run_frames<F64>(length, f64_frames, frames_per_route),
      )
    }

    // Tucked and halfcomplex spectra are the same size, so either can be read as the other.
    route = Route { ..any_route(edit rng), source: 1 + rng.below(2) }
    checksum += timed(
      edit times,
      "a recording in F32",
      () => run_recording(first, route, recording_lengths[0]),
    )
    checksum += timed(
      edit times,
      "a recording in F64",
      () => run_recording(second, route, recording_lengths[1]),
    )
  }

  var total = 0s
  for name, time in times {
    Log.line("{name}: {(time / rounds).micros()} us a round")
    total += time
  }

  Log.line("in all: {(total / rounds).micros()} us a round")
  Console.print("{checksum}")
}
