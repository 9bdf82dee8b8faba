import spectrum { Bins, Layout, Part, Parts }
import ./plain { Label }

// Names what each slot holds, as in "r0 i0".
fn picture(bins: Bins, parts: Parts, length: Int) -> Text {
  layout = Layout { bins, parts }
  var names = List.filled(layout.size(length), Text("?"))
  for bin in 0..length {
    if layout.slot(length, bin, :real) is some(slot) { names[slot] = "r{bin}" }
    if layout.slot(length, bin, :imaginary) is some(slot) { names[slot] = "i{bin}" }
  }

  names.join(" ")
}

test picture {
  :full, :interleaved, 3                  => "r0 i0 r1 i1 r2 i2"
  :full, :split, 3                        => "r0 r1 r2 i0 i1 i2"
  :centered, :interleaved, 4              => "r2 i2 r3 i3 r0 i0 r1 i1"
  :centered, :split, 5                    => "r3 r4 r0 r1 r2 i3 i4 i0 i1 i2"
  :centered_nyquist_last, :interleaved, 4 => "r3 i3 r0 i0 r1 i1 r2 i2"
  :half, :interleaved, 4                  => "r0 i0 r1 i1 r2 i2"
  :half, :interleaved, 5                  => "r0 i0 r1 i1 r2 i2"
  :half_compact, :interleaved, 6          => "r0 r1 i1 r2 i2 r3"
  :half_compact, :interleaved, 5          => "r0 r1 i1 r2 i2"
  :half_compact, :split_reversed, 6       => "r0 r1 r2 r3 i2 i1"
  :half_compact, :split_reversed, 5       => "r0 r1 r2 i2 i1"
  :half_tucked, :interleaved, 6           => "r0 r3 r1 i1 r2 i2"
  :half_tucked, :interleaved, 5           => "r0 i2 r1 i1 r2"
  :half_tucked, :split, 6                 => "r0 r1 r2 r3 i1 i2"
  :half_tucked, :interleaved, 2           => "r0 r1"
  :half_tucked, :interleaved, 1           => "r0"
}

test "each number's slot is where the plain version lists it" {
  length = each(1..=20)
  for layout in Layout.all() {
    labels = plain.labels(layout, length)
    expect layout.size(length) == labels.size
    for bin in 0..length {
      for part in Part.all {
        expect layout.slot(length, bin, part) == labels.find(Label { bin, part })
      }
    }
  }
}

expect Layout.all().size == 36
