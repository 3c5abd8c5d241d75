// Lengths are exact to a thousandth of a millimeter, so rules about them need no tolerance.

pub type Mm = Decimal(3)
