// Finds a layout's slots with a multiplication and an addition, where `Layout.slot` takes many
// branches.
//
// Among the odd lengths, or among the even ones, each slot that the conversions start from is a
// linear function of the highest frequency. So a table of those functions is worked out from
// `Layout.slot` as the package is built. The claims here show that the two agree at every length.

import ./layouts { Bins, Layout, Length, Part, Parts }

// The positive frequencies of a spectrum, or the negative ones.
pub type Side = positive | negative

// Where a bin's two numbers are. A layout may leave out an imaginary part that's always zero.
pub data Slots { real: Int, imaginary: Int? }

// Where some neighboring bins are. The starts are the lowest slots that each part uses.
pub data Run { parts: Parts, count: Frequency, real_start: Start, imaginary_start: Start }

// This is all that a Formula can give, so that a run's end can't overflow.
pub type Start = Int where -(1 << 54) <= it <= 1 << 54

// The slot of one part of a run's bin, where the bins are counted from the lowest numbered.
pub spec fn Run.slot(self, index: Int, part: Part) -> Int {
  match @parts {
    :interleaved => @real_start + 2 * index + if part is :real { 0 } else { 1 }
    _ if part is :real => @real_start + index
    :split => @imaginary_start + index
    :split_reversed => @imaginary_start + @count - 1 - index
  }
}

pub spec fn Run.has(self, slot: Int) -> Bool {
  if @parts is :interleaved { return @real_start <= slot < @real_start + 2 * @count }
  @real_start <= slot < @real_start + @count or @imaginary_start <= slot < @imaginary_start + @count
}

// Whether a list of this size has room for the run, whose two parts don't overlap.
pub spec fn Run.fits(self, size: Int) -> Bool {
  if @real_start < 0 { return false }
  if @parts is :interleaved { return @real_start + 2 * @count <= size }
  @real_start + @count <= @imaginary_start <= size - @count
}

pub spec fn Run.is_all_that_changed<T: Float + Ordered>(self, before: [T], after: [T]) -> Bool {
  before.size == after.size
    and every slot in 0..after.size { @has(slot) or identical(after[slot], before[slot]) }
}

// The `count` lowest frequencies of one side's run. A negative side has those last.
pub inline fn Run.lowest(self, count: Frequency, side: Side) -> Run {
  proved require count <= @count, @fits(1 << 48)

  @portion(count, is_last: side is :negative)
}

// The `count` highest frequencies of one side's run.
pub inline fn Run.highest(self, count: Frequency, side: Side) -> Run {
  proved require count <= @count, @fits(1 << 48)

  @portion(count, is_last: side is :positive)
}

// The run's first `count` bins, or its last.
inline fn Run.portion(self, count: Frequency, is_last: Bool) -> Run {
  proved require count <= @count, @fits(1 << 48)

  spec first = if is_last { @count - count } else { 0 }
  claim result.parts == @parts, result.count == count
  claim every index in 0..count {
    every part: Part { result.slot(index, part) == @slot(first + index, part) }
  }

  (before, after) = if is_last { (@count - count, 0) } else { (0, @count - count) }
  Run {
    parts: @parts,
    count,
    real_start: @real_start + if @parts is :interleaved { 2 * before } else { before },
    imaginary_start: @imaginary_start + if @parts is :split_reversed { after } else { before },
  }
}

pub type Frequency = Int where 0 <= it <= 1 << 46

// Where a layout keeps the numbers of a spectrum of one length. A half layout's negative
// frequencies are found at their mirrors.
pub type Places {
  pub readonly layout: Layout,
  pub readonly length: Length,
  formulas: read Formulas,
}
  claim are_formulas_for(@formulas, @layout, @length)

spec fn are_formulas_for(formulas: Formulas, layout: Layout, length: Length) -> Bool {
  opaque

  formulas == all_formulas[Int(layout.bins)][Int(layout.parts)][length & 1]
}

pub inline fn Places.new(layout: Layout, length: Length) -> Places {
  Places { layout, length, formulas: all_formulas[Int(layout.bins)][Int(layout.parts)][length & 1] }
}

pub inline fn Places.highest(self) -> Frequency { @length >> 1 }
pub inline fn Places.is_odd(self) -> Bool { @length & 1 == 1 }

pub spec fn Places.size(self) -> Int { @layout.size(@length) }

// The bin that's stored for a frequency, or for its negative.
pub spec fn Places.bin_number(self, frequency: Int, side: Side) -> Int {
  if side is :negative and not @layout.is_half() { @length - frequency } else { frequency }
}

// The lowest numbered bin of a run.
pub spec fn Places.first_bin(self, side: Side) -> Int {
  if side is :negative and not @layout.is_half() { @length - @highest() + 1 } else { 1 }
}

// Whether these are the slots that the layout gives a bin.
pub spec fn Places.are_slots_of(self, slots: Slots, bin: Int) -> Bool {
  0 <= bin < @length
    and @layout.slot(@length, bin, :real) == slots.real
    and @layout.slot(@length, bin, :imaginary) == slots.imaginary
}

pub inline fn Places.dc(self) -> Slots {
  claim @are_slots_of(result, 0)

  @formulas.dc.slots(@highest())
}

// The highest frequency or its negative, which at an even length are one bin.
pub inline fn Places.highest_bin(self, side: Side) -> Slots {
  require @length > 1

  claim @are_slots_of(result, @bin_number(@highest(), side))

  @formulas.highest_bins[Int(side)].slots(@highest())
}

// The frequencies between DC and the highest one, or their negatives. Every layout keeps these
// *inner* bins in order.
pub inline fn Places.run(self, side: Side) -> Run {
  claim result.parts == @layout.parts, result.count == max(@highest() - 1, 0), result.fits(@size())
  claim every index in 0..result.count {
    every part: Part {
      @layout.slot(@length, @first_bin(side) + index, part) is some(slot)
        and slot == result.slot(index, part)
    }
  }

  // No other bin is in it.
  claim every bin in 0..@length {
    every part: Part {
      if @layout.slot(@length, bin, part) is some(slot) {
        index = bin - @first_bin(side)
        if 0 <= index < result.count {
          slot == result.slot(index, part)
        } else {
          not result.has(slot)
        }
      }
    }
  }

  if @highest() < 2 {
    return Run { parts: @layout.parts, count: 0, real_start: 0, imaginary_start: 0 }
  }

  starts = @formulas.run_starts[Int(side)]
  Run {
    parts: @layout.parts,
    count: @highest() - 1,
    real_start: starts.real.slot(@highest()),
    imaginary_start: starts.imaginary.slot(@highest()),
  }
}

// Any frequency but DC, or its negative.
pub inline fn Places.bin(self, frequency: Frequency, side: Side) -> Slots {
  require 1 <= frequency <= @highest()

  claim @are_slots_of(result, @bin_number(frequency, side))

  if frequency == @highest() { return @highest_bin(side) }

  run = @run(side)
  index = if side is :negative and not @layout.is_half() {
    run.count - frequency
  } else {
    frequency - 1
  }

  (real, imaginary) = match run.parts {
    :interleaved => (2 * index, 2 * index)
    :split => (index, index)
    :split_reversed => (index, run.count - 1 - index)
  }

  Slots { real: run.real_start + real, imaginary: run.imaginary_start + imaginary }
}

// Reads a bin's real and imaginary parts.
pub inline fn Slots.get<T: Float + Ordered>(self, values: [T]) -> (T, T) {
  (values[@real], if @imaginary is some(slot) { values[slot] } else { 0 })
}

pub inline fn Slots.set<T: Float + Ordered>(self, edit values: [T], real: T, imaginary: T) {
  values[@real] = real
  if @imaginary is some(slot) { values[slot] = imaginary }
}

pub inline fn pairs_of<T>(values: [T], run: Run) -> edit [T] {
  values[run.real_start..run.real_start + 2 * run.count]
}

pub inline fn reals_of<T>(values: [T], run: Run) -> edit [T] {
  values[run.real_start..run.real_start + run.count]
}

pub inline fn imaginaries_of<T>(values: [T], run: Run) -> edit [T] {
  values[run.imaginary_start..run.imaginary_start + run.count]
}

type Formula { factor: i8 = 0, offset: i8 = 0 }

inline fn Formula.slot(self, highest: Frequency) -> Start { Int(@factor) * highest + @offset }

type BinFormula { real: Formula, imaginary: Formula, has_imaginary: Bool }

inline fn BinFormula.slots(self, highest: Frequency) -> Slots {
  Slots {
    real: @real.slot(highest),
    imaginary: if @has_imaginary { @imaginary.slot(highest) } else { none },
  }
}

// Each array is indexed by side.
type Formulas { dc: BinFormula, highest_bins: [BinFormula; 2], run_starts: [BinFormula; 2] }

// It's indexed by bins, by parts, and by whether the length is odd.
type Table = [[[Formulas; 2]; 3]; 6]

const all_formulas: Table = measure_all()

fn measure_all() -> Table {
  var all: Table = [[[formulas_of(Layout { bins: :full }, 0); 2]; 3]; 6]
  for bins in Bins.all {
    for parts in Parts.all {
      for odd in 0..2 {
        all[Int(bins)][Int(parts)][odd] = formulas_of(Layout { bins, parts }, odd)
      }
    }
  }

  all
}

type Parity = Int where 0 <= it <= 1
type Direction = Int where -1 <= it <= 1

fn formulas_of(layout: Layout, odd: Parity) -> Formulas {
  Formulas {
    dc: fit((highest, part) => slot_of(layout, 2 * highest + odd, 0, part)),
    highest_bins: [highest_bin_formula(layout, odd, 1), highest_bin_formula(layout, odd, -1)],
    run_starts: [run_start_formula(layout, odd, 1), run_start_formula(layout, odd, -1)],
  }
}

fn highest_bin_formula(layout: Layout, odd: Parity, direction: Direction) -> BinFormula {
  fit((highest, part) => slot_of(layout, 2 * highest + odd, direction * highest, part))
}

fn run_start_formula(layout: Layout, odd: Parity, direction: Direction) -> BinFormula {
  fit((highest, part) => {
    first = try slot_of(layout, 2 * highest + odd, direction, part)
    last = try slot_of(layout, 2 * highest + odd, direction * (highest - 1), part)
    min(first, last)
  })
}

fn slot_of(layout: Layout, length: Length, frequency: Int, part: Part) -> Size? {
  require -length < frequency < length

  bin = if layout.is_half() { frequency.abs() } else { frequency.floor_mod(length) }
  layout.slot(length, bin, part)
}

// The table is measured at lengths that have inner bins.
const sample_highest = 3

type SampleHighest = Int where sample_highest <= it <= sample_highest + 1

// Finds a bin's formulas from its slots at two lengths.
fn fit(slot: fn(SampleHighest, Part) -> Size?) -> BinFormula {
  real = line_through(slot(sample_highest, :real), slot(sample_highest + 1, :real))
    else panic("every stored bin has a real slot")
  imaginary = line_through(slot(sample_highest, :imaginary), slot(sample_highest + 1, :imaginary))
  BinFormula { real, imaginary: imaginary else Formula {}, has_imaginary: imaginary is not none }
}

fn line_through(first: Size?, second: Size?) -> Formula? {
  start = try first
  factor = (try second) - start
  Formula { factor: i8(factor), offset: i8(start - factor * sample_highest) }
}
