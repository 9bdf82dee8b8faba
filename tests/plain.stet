// The plain version, which the tests and the benchmark compare the package with. It's written from
// the descriptions of the layouts, and must call none of the package's code.

import math { tau }
import spectrum { Convention, Layout, Part, Scale }

// Says which number a slot holds.
pub data Label { bin: Int, part: Part }

// Lists what each slot of a layout holds.
pub fn labels(layout: Layout, length: Int) -> List<Label> {
  bins = stored_bins(layout, length)
  var reals = bins.map(bin => Label { bin, part: :real })
  var imaginaries = bins.map(bin => Label { bin, part: :imaginary })
  if layout.bins is :half_compact | :half_tucked {
    imaginaries.retain(label => label.bin != mirror(length, label.bin))
  }

  if layout.bins is :half_tucked and length > 1 {
    last = if length % 2 == 0 { reals.pop() } else { imaginaries.pop() }
    imaginaries.insert(0, last else panic("there's a bin after DC"))
  }

  match layout.parts {
    :split => reals + imaginaries
    :split_reversed => reals + imaginaries.reversed()
    :interleaved if layout.bins is :half_compact =>
      copy reals[..1] + alternate(reals[1..], imaginaries)
    :interleaved => alternate(reals, imaginaries)
  }
}

fn stored_bins(layout: Layout, length: Int) -> List<Int> {
  (lowest, highest) = match layout.bins {
    :full => (0, length - 1)
    :centered => (-(length / 2), (length - 1) / 2)
    :centered_nyquist_last => (-((length - 1) / 2), length / 2)
    :half | :half_compact | :half_tucked => (0, length / 2)
  }

  List.filled_by(highest - lowest + 1, i => (lowest + i).floor_mod(length))
}

fn alternate(firsts: [Label], seconds: [Label]) -> List<Label> {
  var both = List<Label>()
  for i, first in firsts {
    both.push(first)
    if seconds.get(i) is some(second) { both.push(second) }
  }

  both
}

fn mirror(length: Int, bin: Int) -> Int { (-bin).floor_mod(length) }

// A whole spectrum in a DFT's order, as a transform with a negative exponent gives it.
pub data Whole<T> { reals: List<T>, imaginaries: List<T> }

// The bin of a Whole that a layout means by this one.
fn whole_bin(layout: Layout, length: Int, bin: Int) -> Int {
  if layout.sign is :positive { mirror(length, bin) } else { bin }
}

pub fn store<T: Float + Ordered>(whole: Whole<T>, layout: Layout) -> List<T> {
  length = whole.reals.size
  labels(layout, length).map(label => match label.part {
    :real => whole.reals[whole_bin(layout, length, label.bin)]
    :imaginary => whole.imaginaries[whole_bin(layout, length, label.bin)]
  })
}

// Reads a spectrum. What the layout leaves out is the conjugate of its mirror, or else zero.
pub fn load<T: Float + Ordered>(values: [T], layout: Layout, length: Int) -> Whole<T> {
  var whole = Whole { reals: List.filled(length, T(0)), imaginaries: List.filled(length, T(0)) }
  for slot, label in labels(layout, length) {
    match label.part {
      :real => whole.reals[whole_bin(layout, length, label.bin)] = values[slot]
      :imaginary => whole.imaginaries[whole_bin(layout, length, label.bin)] = values[slot]
    }
  }

  if layout.bins is :half | :half_compact | :half_tucked {
    for left_out in length / 2 + 1..length {
      bin = whole_bin(layout, length, left_out)
      whole.reals[bin] = whole.reals[mirror(length, bin)]
      whole.imaginaries[bin] = -whole.imaginaries[mirror(length, bin)]
    }
  }

  whole
}

pub fn convert<T: Float + Ordered>(input: [T], from: Layout, to: Layout, length: Int) -> List<T> {
  store(load(input, from, length), to)
}

pub fn resize<T: Float + Ordered>(
  input: [T],
  layout: Layout,
  length: Int,
  new_length: Int,
) -> List<T> {
  if new_length == length { return input.list() }

  // Both sides are treated alike, so the exponent's sign doesn't matter.
  unsigned = Layout { ..layout, sign: :negative }
  before = load(input, unsigned, length)
  var after = Whole {
    reals: resize_line(before.reals, new_length),
    imaginaries: resize_line(before.imaginaries, new_length),
  }

  // A half layout holds a real signal, whose Nyquist is real.
  shorter = min(length, new_length)
  if layout.bins is :half | :half_compact | :half_tucked and shorter % 2 == 0 {
    after.imaginaries[shorter / 2] = 0
  }

  store(after, unsigned)
}

fn resize_line<T: Float + Ordered>(before: [T], new_length: Int) -> List<T> {
  length = before.size
  shorter = min(length, new_length)
  var after = List.filled(new_length, T(0))
  for frequency in -((shorter - 1) / 2)..=(shorter - 1) / 2 {
    after[frequency.floor_mod(new_length)] = before[frequency.floor_mod(length)]
  }

  if shorter % 2 == 1 { return after }

  nyquist = shorter / 2
  if new_length < length {
    after[nyquist] = before[nyquist] + before[length - nyquist]
  } else {
    // If halving rounds, the negative frequency makes up the difference.
    (value, half) = (before[nyquist], T(0.5) * before[nyquist])
    after[nyquist] = half
    after[new_length - nyquist] = if 2 * half == value { half } else { value - half }
  }

  after
}

pub fn gain(scale: Scale, length: Int) -> F64 {
  match scale.rule {
    :plain => scale.constant
    :over_sqrt_n => scale.constant / F64(length).sqrt()
    :over_n => scale.constant / F64(length)
  }
}

pub fn factor(from: Scale, length: Int, to: Scale, new_length: Int) -> F64 {
  if from == to and (length == new_length or to.rule is :over_n) { return 1.0 }
  (gain(to, new_length) / gain(from, length)) * (F64(new_length) / F64(length))
}

pub fn hand_over<T: Float + Ordered>(
  input: [T],
  from: Convention,
  length: Int,
  to: Convention,
  new_length: Int,
) -> List<T> {
  rounded = T(factor(from.scale, length, to.scale, new_length))
  converted = convert(input, from.layout, to.layout, length)
  resize(converted, to.layout, length, new_length).map(x => x * rounded)
}

// The spectrum of a real signal, by the definition of the DFT.
pub fn transform(signal: [F64]) -> Whole<F64> {
  length = signal.size
  var whole = Whole { reals: List.filled(length, 0.0), imaginaries: List.filled(length, 0.0) }
  for time, sample in signal {
    if sample == 0.0 { continue }  // This lets a long signal be transformed if it's mostly silent.
    for bin in 0..length {
      angle = -tau * F64(bin * time % length) / F64(length)
      whole.reals[bin] += sample * angle.cos()
      whole.imaginaries[bin] += sample * angle.sin()
    }
  }

  whole
}
