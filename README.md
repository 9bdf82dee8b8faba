# spectrum

Converts frequency spectra among full, centered and half-length layouts.
