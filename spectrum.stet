// Converts frequency spectra among full, centered and half-length layouts.

pub module

import ./layouts

pub type Layout = layouts.Layout
pub type Bins = layouts.Bins
pub type Parts = layouts.Parts
pub type Sign = layouts.Sign
pub type Part = layouts.Part
pub type Length = layouts.Length
