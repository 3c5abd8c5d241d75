// Lengths are exact to a thousandth of a millimeter, so rules about them need no tolerance.

pub type Mm = Decimal(3)

// Thicknesses are shown to a hundredth.
pub fn as_shown(length: Mm) -> Mm {
  length.round(2, :half_up) else panic("no lens is that large")
}
