fn expect_slots(slots: Slots, layout: Layout, length: Length, bin: Size) {
  expect layout.slot(length, bin, :real) == slots.real
  expect layout.slot(length, bin, :imaginary) == slots.imaginary
}

test "the table finds the same slots as the layout, up to the longest length" {
  layout = each(Layout.all())
  length = each(0, 1000, (1 << 47) - 12) + each(1..=12)
  places = Places(layout, length)
  expect_slots(places.dc(), layout, length, 0)
  for frequency in [1, 2, 3, length / 4, length / 2 - 1, length / 2] {
    if not (1 <= frequency <= length / 2) { continue }
    mirror = if layout.is_half() { frequency } else { length - frequency }
    expect_slots(places.bin(frequency, :positive), layout, length, frequency)
    expect_slots(places.bin(frequency, :negative), layout, length, mirror)
  }
}
