// Describes the ways to store a spectrum as one list of floats, and finds each number's slot.
//
// Bins are numbered as a DFT numbers them, from 0 up to the length. Bin 0 is DC, and bin
// `length - k` is the negative frequency -k. An even length has a Nyquist bin, `length / 2`, which
// is both the highest positive frequency and the lowest negative one.

// The number of samples in the signal, which is also the number of bins in its whole spectrum. The
// limit is the longest whose floats a list can hold.
pub type Length = Int where 1 <= it <= 1 << 47

// Which bins a layout stores, and in what order. `is_half` relies on the half layouts being last.
pub type Bins =
  | full      // DC, the positive frequencies, and then the negative ones, as a DFT numbers them.
  | centered  // From the lowest frequency to the highest, with Nyquist first.
  | centered_nyquist_last
  | half  // DC and the positive frequencies, with slots for DC's and Nyquist's imaginary zeros.
  | half_compact  // The same without those slots.
  | half_tucked  // Like half_compact, but the last bin's last number takes DC's imaginary slot.

// How a layout arranges the real and imaginary parts.
pub type Parts =
  | interleaved     // Each real part is followed by its imaginary part.
  | split           // All the real parts, and then all the imaginary parts.
  | split_reversed  // The same, with the imaginary parts backward.

// The sign of the exponent in the transform that made the spectrum. Most use a negative one, and
// the other swaps each frequency with its negative. For a real signal, that negates the imaginary
// parts.
pub type Sign = negative | positive

pub type Part = real | imaginary

pub data Layout { bins: Bins, parts: Parts = :interleaved, sign: Sign = :negative }

// Lists every layout that can be described.
pub fn Layout.all() -> List<Layout> {
  claim every layout: Layout { result.has(layout) }

  var all = List<Layout>()
  for bins in Bins.all {
    for parts in Parts.all {
      for sign in Sign.all { all.push(Layout { bins, parts, sign }) }
    }
  }

  all
}

// Whether the layout leaves out the negative frequencies, and so only suits a real signal.
pub inline fn Layout.is_half(self) -> Bool {
  claim result == (@bins is :half | :half_compact | :half_tucked)

  Int(@bins) >= Int(Bins.half)
}

// The number of floats in a spectrum of this layout.
pub inline fn Layout.size(self, length: Length) -> Size {
  if not @is_half() { 2 * length } else if @bins is :half { 2 * (length / 2 + 1) } else { length }
}

// Returns the index of one part of a bin, or none if the layout leaves it out.
pub fn Layout.slot(self, length: Length, bin: Size, part: Part) -> Size? {
  require bin < length

  claim if result is some(slot) { slot < @size(length) }

  // Only what mirroring implies is left out: a negative frequency, or an imaginary zero.
  claim (result is none)
    == (@is_half() and 2 * bin > length
      or @bins is :half_compact | :half_tucked
        and part is :imaginary
        and is_own_mirror(length, bin))

  if @is_half() and bin > length / 2 { return none }
  if @bins is :half_compact | :half_tucked {
    if part is :imaginary and is_own_mirror(length, bin) { return none }
    if @bins is :half_tucked and is_last_number(length, bin, part) {
      return @imaginary_slot(length, 0)
    }
  }

  rank = @rank(length, bin)
  match part {
    :real => @real_slot(rank)
    :imaginary => @imaginary_slot(length, if @bins is :half_compact { rank - 1 } else { rank })
  }
}

// Whether a bin is DC or Nyquist, which in a real signal's spectrum have no imaginary part.
pub fn is_own_mirror(length: Length, bin: Size) -> Bool { bin == 0 or 2 * bin == length }

// Whether this is the number that a tucked layout moves. That's Nyquist's real part, or for an odd
// length the highest frequency's imaginary part.
fn is_last_number(length: Length, bin: Size, part: Part) -> Bool {
  bin == length / 2 and (part is :real) == (length % 2 == 0)
}

// The number of bins that come before this one in the layout.
fn Layout.rank(self, length: Length, bin: Size) -> Size {
  bins_before_dc = match @bins {
    :centered => length / 2
    :centered_nyquist_last => (length - 1) / 2
    :full | :half | :half_compact | :half_tucked => 0
  }

  shifted = bin + bins_before_dc
  if shifted < length { shifted } else { shifted - length }
}

// The slot of the real part that has `rank` others before it.
inline fn Layout.real_slot(self, rank: Size) -> Size {
  if @parts is not :interleaved { return rank }
  if @bins is :half_compact and rank > 0 { 2 * rank - 1 } else { 2 * rank }
}

// The slot of the imaginary part that has `rank` others before it.
inline fn Layout.imaginary_slot(self, length: Length, rank: Size) -> Size {
  match @parts {
    :interleaved => if @bins is :half_compact { 2 * rank + 2 } else { 2 * rank + 1 }
    :split => @real_slot_count(length) + rank
    :split_reversed => @size(length) - 1 - rank
  }
}

fn Layout.real_slot_count(self, length: Length) -> Size {
  match @bins {
    :full | :centered | :centered_nyquist_last => length
    :half | :half_compact => length / 2 + 1
    :half_tucked => (length + 1) / 2
  }
}

// No number is ever stored on top of another.
pub proof fn slots_are_distinct(
  layout: Layout,
  length: Length,
  a: Size,
  a_part: Part,
  b: Size,
  b_part: Part,
) {
  require a < length, b < length, a != b or a_part != b_part

  claim layout.slot(length, a, a_part) is none
    or layout.slot(length, a, a_part) != layout.slot(length, b, b_part)
}

// No slot is left empty.
pub proof fn slot_is_used(layout: Layout, length: Length, slot: Size) {
  require slot < layout.size(length)

  claim any bin in 0..length {
    any part: Part { layout.slot(length, bin, part) == slot }
  }

  (its_bin, its_part) = number_in(layout, length, slot)
  prove 0 <= its_bin < length and layout.slot(length, its_bin, its_part) == slot
}

// The bin and the part that a slot holds.
spec fn number_in(layout: Layout, length: Length, slot: Size) -> (Int, Part) {
  real_count = layout.real_slot_count(length)
  skipped = if layout.bins is :half_compact and slot > 0 { 1 } else { 0 }
  (rank, is_real) = match layout.parts {
    :interleaved => ((slot + skipped) / 2, (slot + skipped) % 2 == 0)
    _ if slot < real_count => (slot, true)
    :split => (slot - real_count + skipped, false)
    :split_reversed => (layout.size(length) - 1 - slot + skipped, false)
  }

  if layout.bins is :half_tucked and rank == 0 and not is_real {
    return (length / 2, if length % 2 == 0 { :real } else { :imaginary })
  }

  bin = rank - layout.rank(length, 0)
  (if bin < 0 { bin + length } else { bin }, if is_real { :real } else { :imaginary })
}
