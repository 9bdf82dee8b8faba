// Pads and trims a spectrum at its highest frequencies.

import ./kernels { Change }
import ./layouts { Layout, Length, Part }
import ./runs

// Fills every slot of the output.
pub fn resize<T: Float + Ordered>(
  input: [T],
  layout: Layout,
  length: Length,
  edit output: [T],
  new_length: Length,
) {
  require input.size == layout.size(length), output.size == layout.size(new_length)

  if new_length == length {
    output.copy_from(input)
    return
  }

  shorter = min(length, new_length)
  kept = runs.inner_count(shorter)
  runs.transfer(
    input,
    runs.positive(layout, length, kept),
    edit output,
    runs.positive(layout, new_length, kept),
    Change {},
  )
  if not layout.is_half() {
    runs.transfer(
      input,
      runs.negative(layout, length, kept),
      edit output,
      runs.negative(layout, new_length, kept),
      Change {},
    )
  }

  runs.clear_above(edit output, layout, new_length, kept)
  for part in Part.all {
    write(edit output, layout, new_length, new_length / 2, part, 0)
    write(edit output, layout, new_length, -(new_length / 2), part, 0)
    write(edit output, layout, new_length, 0, part, value_at(input, layout, length, 0, part))
    if shorter > 1 {
      resize_highest(input, layout, length, edit output, new_length, part)
    }
  }
}

// Writes one part of the highest frequency that both lengths have, and of its negative.
fn resize_highest<T: Float + Ordered>(
  input: [T],
  layout: Layout,
  length: Length,
  edit output: [T],
  new_length: Length,
  part: Part,
) {
  shorter = min(length, new_length)
  highest = shorter / 2
  above = value_at(input, layout, length, highest, part)
  below = value_at(input, layout, length, -highest, part)
  (new_above, new_below) = if shorter % 2 == 1 {
    (above, below)
  } else if layout.is_half() and part is :imaginary {
    (T(0), T(0))  // A real signal's Nyquist is real.
  } else if new_length > length {
    halves(above)
  } else {
    (above + below, above + below)  // They're one bin now.
  }

  write(edit output, layout, new_length, highest, part, new_above)
  write(edit output, layout, new_length, -highest, part, new_below)
}

// Returns two numbers whose sum is exactly x. They're equal unless half of x underflows.
fn halves<T: Float + Ordered>(x: T) -> (T, T) {
  half = x / 2
  (half, if half + half == x { half } else { x - half })
}

// How far Nyquist's real part would move if it were halved and then doubled, which is what padding
// and trimming do in a half layout. An infinity or a NaN comes back as it was.
pub fn halving_loss<T: Float + Ordered>(input: [T], layout: Layout, length: Length) -> T {
  require length % 2 == 0

  nyquist = value_at(input, layout, length, length / 2, :real)
  (above, below) = halves(nyquist)
  if nyquist.is_finite() { (above - below).abs() } else { 0 }
}

// Reads one part of a frequency, even if the layout only implies it.
fn value_at<T: Float + Ordered>(
  values: [T],
  layout: Layout,
  length: Length,
  frequency: Int,
  part: Part,
) -> T {
  is_from_mirror = layout.is_half() and frequency < 0
  bin = bin_of(length, if is_from_mirror { -frequency } else { frequency })
  slot = layout.slot(length, bin, part) else return 0  // Only an imaginary zero is left out.
  if is_from_mirror and part is :imaginary { -values[slot] } else { values[slot] }
}

// Writes one part of a frequency, if the layout stores it.
fn write<T: Float + Ordered>(
  edit values: [T],
  layout: Layout,
  length: Length,
  frequency: Int,
  part: Part,
  value: T,
) {
  if layout.slot(length, bin_of(length, frequency), part) is some(slot) { values[slot] = value }
}

fn bin_of(length: Length, frequency: Int) -> Size {
  require -length < frequency < length

  if frequency < 0 { length + frequency } else { frequency }
}
