// Lengths are exact to a thousandth of a millimeter, so rules about them need no tolerance.

pub type Mm = Decimal(3)

// A length in millimeters that's entered to at most two places.
pub type Hundredths = Decimal(2)

// It's the same length, since a hundredth is ten of Mm's thousandths.
pub fn as_mm(length: Hundredths) -> Mm { Mm.units(10 * length.units) }

// Thicknesses are shown to a hundredth.
pub fn as_shown(length: Mm) -> Mm {
  claim if length >= 0 { result.units == shown_units(length) }

  length.round(2, :half_up) else panic("no lens is that large")
}

// The nearest hundredth, in thousandths. A half goes up.
pub spec fn shown_units(length: Mm) -> Int { (length.units + 5) / 10 * 10 }
