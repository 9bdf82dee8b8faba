// A real piece is too large for these tests, so they cut small spectra into small pieces.
import ./converting
import ./handing
import ./layouts { Layout }
import ./mirroring
import ./places { Places }
import ./resizing
import ./tests/plain
import ./tests/samples { bits }

// Pieces of one pair, and of a little over a row and two rows. The largest only cuts up pairs.
fn each_pace() -> Threaded { Threaded { piece_size: each(2, 18, 34) } }

test "converting in pieces agrees with the plain version" {
  (from, length, pace) = (each(Layout.all()), each(112, 113), each_pace())
  input = samples.distinct<F32>(from, length)
  mirrored = plain.store(samples.mirrored<F32>(length), from)
  for to in Layout.all() {
    source = if converting.folds(from, to) { mirrored } else { input }
    var output = samples.unwritten<F32>(to, length)
    converting.convert(source, Places(from, length), edit output, Places(to, length), pace)
    expect bits(output) == bits(plain.convert(source, from, to, length))
  }
}

test "resizing in pieces agrees with the plain version" {
  (layout, length, new_length) = (each(Layout.all()), each(112, 113), each(107, 108, 225, 226))
  input = plain.store(samples.mirrored<F64>(length), layout)
  var output = List.filled(layout.size(new_length), 0.0)
  (from, to) = (Places(layout, length), Places(layout, new_length))
  resizing.resize(input, from, edit output, to, each_pace())
  expect bits(output) == bits(plain.resize(input, layout, length, new_length))
}

test "handing over in pieces agrees with the plain version" {
  (from, new_length, pace) = (each(Layout.all()), each(111, 113, 226), each_pace())
  input = samples.distinct<F32>(from, 113)
  for to in Layout.all().filter(layout => layout.bins is :centered | :half_tucked) {
    var output = List.filled(to.size(new_length), F32(0))
    (source, target) = (Places(from, 113), Places(to, new_length))
    handing.hand_over(input, source, edit output, target, 0.3, pace)
    resized = plain.resize(plain.convert(input, from, to, 113), to, 113, new_length)
    expect bits(output) == bits(resized.map(x => x * 0.3))
  }
}

test "checking in pieces finds a miss in any of them" {
  (layout, length, pace) = (each(samples.whole_layouts()), each(112, 113), each_pace())
  places = Places(layout, length)
  var values = plain.store(samples.mirrored<F64>(length), layout)
  expect mirroring.first_unmirrored_bin(values, places, 0.0, pace) is none
  for slot, label in plain.labels(layout, length) {
    if label.part is :real and (2 * label.bin) % length == 0 { continue }
    values[slot] += 1.0
    expect mirroring.first_unmirrored_bin(values, places, 0.5, pace)
      == min(label.bin, length - label.bin)
    values[slot] -= 1.0
  }
}
