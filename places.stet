// Finds a layout's slots with a multiplication and an addition, where `Layout.slot` takes many
// branches.
//
// Among the odd lengths, or among the even ones, each slot that the conversions start from is a
// linear function of the highest frequency. So a table of those functions is worked out from
// `Layout.slot` as the package is built.

import arrays
import ./layouts { Bins, Layout, Length, Part, Parts }

// Where a bin's two numbers are. `imaginary` means nothing if the layout leaves that number out.
pub data Slots { real: Int, imaginary: Int, has_imaginary: Bool }

pub type Frequency = Int where 0 <= it <= 1 << 46

// Where a layout keeps the numbers of a spectrum of one length. A half layout's negative
// frequencies are found at their mirrors.
pub type Places {
  pub readonly layout: Layout,
  pub readonly length: Length,
  formulas: read Formulas,
}

pub inline fn Places.new(layout: Layout, length: Length) -> Places {
  Places { layout, length, formulas: all_formulas[Int(layout.bins)][Int(layout.parts)][length & 1] }
}

pub inline fn Places.highest(self) -> Frequency { @length >> 1 }
pub inline fn Places.is_odd(self) -> Bool { @length & 1 == 1 }

// The number of frequencies between DC and the highest one. Every layout keeps these *inner* bins
// evenly spaced, and likewise their negatives. The rest are *end* bins.
pub inline fn Places.inner_count(self) -> Frequency { max(@highest() - 1, 0) }

pub inline fn Places.dc(self) -> Slots { @formulas.dc.slots(@highest()) }

// The highest frequency or its negative, which at an even length are one bin.
pub inline fn Places.end(self, is_negative: Bool) -> Slots {
  require @length > 1

  @formulas.ends[Int(is_negative)].slots(@highest())
}

// An inner frequency or its negative.
pub inline fn Places.inner(self, frequency: Frequency, is_negative: Bool) -> Slots {
  side = @formulas.sides[Int(is_negative)]
  Slots {
    real: side.origin.real.slot(@highest()) + frequency * side.real_step,
    imaginary: side.origin.imaginary.slot(@highest()) + frequency * side.imaginary_step,
    has_imaginary: true,
  }
}

// Any frequency but DC, or its negative.
pub inline fn Places.bin(self, frequency: Frequency, is_negative: Bool) -> Slots {
  require 1 <= frequency <= @highest()

  if frequency == @highest() { @end(is_negative) } else { @inner(frequency, is_negative) }
}

// Reads a bin's real and imaginary parts. Only an imaginary zero is ever left out.
pub inline fn Slots.get<T: Float + Ordered>(self, values: [T]) -> (T, T) {
  (values[@real], if @has_imaginary { values[@imaginary] } else { 0 })
}

pub inline fn Slots.set<T: Float + Ordered>(self, edit values: [T], real: T, imaginary: T) {
  values[@real] = real
  if @has_imaginary { values[@imaginary] = imaginary }
}

type Formula { factor: i8 = 0, offset: i8 = 0 }

inline fn Formula.slot(self, highest: Frequency) -> Int { Int(@factor) * highest + @offset }

type BinFormula { real: Formula, imaginary: Formula, has_imaginary: Bool }

inline fn BinFormula.slots(self, highest: Frequency) -> Slots {
  Slots {
    real: @real.slot(highest),
    imaginary: @imaginary.slot(highest),
    has_imaginary: @has_imaginary,
  }
}

// The positive inner bins, or the negative ones. `origin` is where DC would be if it were in step
// with them.
type Side { origin: BinFormula, real_step: i8, imaginary_step: i8 }

// In each array, the positive one is first.
type Formulas { dc: BinFormula, ends: [BinFormula; 2], sides: [Side; 2] }

// It's indexed by bins, by parts, and by whether the length is odd.
const all_formulas: [[[Formulas; 2]; 3]; 6] = arrays.map(Bins.all, bins => {
  arrays.map(Parts.all, parts => {
    arrays.map([0, 1], odd => formulas_of(Layout { bins, parts }, odd))
  })
})

// The table is measured at lengths that have at least two inner bins on each side.
const sample_highest = 3

fn formulas_of(layout: Layout, odd: Int) -> Formulas {
  Formulas {
    dc: fit((highest, part) => slot_of(layout, 2 * highest + odd, 0, part)),
    ends: arrays.map([1, -1], direction => {
      fit((highest, part) => slot_of(layout, 2 * highest + odd, direction * highest, part))
    }),
    sides: arrays.map([1, -1], direction => side_of(layout, odd, direction)),
  }
}

fn side_of(layout: Layout, odd: Int, direction: Int) -> Side {
  first = fit((highest, part) => slot_of(layout, 2 * highest + odd, direction, part))
  second = fit((highest, part) => slot_of(layout, 2 * highest + odd, 2 * direction, part))
  var origin = first
  real_step = second.real.offset - first.real.offset
  imaginary_step = second.imaginary.offset - first.imaginary.offset
  origin.real.offset -= real_step
  origin.imaginary.offset -= imaginary_step
  Side { origin, real_step, imaginary_step }
}

fn slot_of(layout: Layout, length: Length, frequency: Int, part: Part) -> Int? {
  bin = if layout.is_half() { frequency.abs() } else { frequency.floor_mod(length) }
  layout.slot(length, bin, part)
}

// Finds a bin's formulas from its slots at two lengths.
fn fit(slot: fn(Int, Part) -> Int?) -> BinFormula {
  [real, imaginary] = arrays.map(Part.all, part => {
    first = slot(sample_highest, part) else return Formula {}
    second = slot(sample_highest + 1, part) else return Formula {}
    Formula { factor: i8(second - first), offset: i8(first - (second - first) * sample_highest) }
  })

  BinFormula { real, imaginary, has_imaginary: slot(sample_highest, :imaginary) is not none }
}
