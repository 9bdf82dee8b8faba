// Takes the spectra of sounds, with their transforms' rounding, through bench/audio.stet's steps.
import math { tau }
import spectrum { Layout, convert, convert_into, resize, resize_into }
import ./plain
import ./samples { bits }

const halves = [samples.half, samples.tucked, samples.halfcomplex]

// Two partials of a note that's dying away.
fn note(length: Int) -> List<F64> {
  List.filled_by(length, i => {
    time = F64(i) / 44_100.0
    (-40.0 * time).exp() * ((tau * 440.0 * time).sin() + 0.3 * (tau * 1320.0 * time).cos())
  })
}

fn converted(input: [F32], from: Layout, to: Layout, length: Int) -> List<F32> {
  var output = samples.unwritten<F32>(to, length)
  convert_into(input, from, edit output, to, length, 1e-4)
  expect bits(output) == bits(plain.convert(input, from, to, length))
  expect bits(output) == bits(convert(input, from, to, length, 1e-4))
  output
}

fn resized(input: [F32], layout: Layout, length: Int, new_length: Int) -> List<F32> {
  var output = samples.unwritten<F32>(layout, new_length)
  resize_into(input, layout, length, edit output, new_length, 1e-4)
  expect bits(output) == bits(resize(input, layout, length, new_length, 1e-4))
  expect bits(output) == bits(plain.resize(input, layout, length, new_length))
  output
}

test "a note's spectrum agrees with the plain version at each step" {
  length = each(64, 256, 441)
  transformed = plain.transform(note(length))
  for whole in samples.whole_layouts().filter(layout => layout.sign is :negative) {
    for i, half in halves {
      other = Layout { ..halves[(i + 1) % halves.size], sign: :positive }
      folded = converted(plain.store(transformed, whole).map(x => F32(x)), whole, half, length)
      expect converted(converted(folded, half, whole, length), whole, half, length) == folded

      moved = converted(folded, half, other, length)
      _ = resized(resized(moved, other, length, 2 * length), other, 2 * length, length)
    }
  }
}
