// The blanks that a lens may be cut from. The ranges are wider than any real blank's.
import csv
import ./millimeters { Hundredths, Mm }

pub type Name = Text
  where not it.is_empty() and not it.chars.any(c => c.is_unsafe_to_print()),
    "can't be blank or hold control characters"

pub type RefractiveIndex = Decimal(4) where 1.3 <= it <= 2.2
pub type Density = Decimal(3) where 0.5 <= it <= 8  // in grams per cubic centimeter
pub type Diameter = Mm where 10 <= it <= 200
pub type BaseCurve = Decimal(2) where 0 <= it <= 25
pub type Money = Decimal(2)
pub type Price = Money where 0 <= it <= 1_000_000_000

const least_minimum = 0.01
const greatest_minimum = 20

pub type Minimum = Mm
  where least_minimum <= it <= greatest_minimum and it.units % 10 == 0,
    "must be 0.01 to 20, in steps of 0.01"

// A Minimum as an option gives it. --help and the option's messages are made from its places and
// its range.
pub type MountEdge = Hundredths where least_minimum <= it <= greatest_minimum

// By custom, a curve is named for the power that it would have at an index of 1.530, whatever the
// material. So a curve of 1 diopter has this radius, in millimeters.
pub const one_diopter_radius = 530

pub data Blank {
  name: Name,
  material: Name,
  index: RefractiveIndex,
  density: Density,
  diameter: Diameter,
  base_curve: BaseCurve,
  min_center: Minimum,
  min_edge: Minimum,
  price: Price,
}
  where diameter.units * base_curve.units < 2 * one_diopter_radius * 100_000,
    "the base curve is too steep to span the diameter"

Blank is csv.Csv

pub type CatalogError = empty | repeated_name(Text)

pub CatalogError is Shown {
  fn text(self) -> Text {
    match self {
      :empty => "the catalog has no blanks"
      :repeated_name(name) => "more than one blank is named {name}"
    }
  }
}

pub fn read_blanks(text: Str) -> List<Blank> {
  blanks = csv.decode<Blank>(text, ',', csv.RecordOptions { trim_cells: true })
  if blanks.is_empty() { fail CatalogError.empty }

  var names = Set<Text>()
  for blank in blanks {
    if names.has(blank.name) { fail CatalogError.repeated_name(blank.name) }
    names.add(blank.name)
  }

  blanks
}
