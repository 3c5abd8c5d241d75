// How figures and verdicts are put, in the report and in the picture.
import ./advice { Thickness, Visible, difference, looks_thinner, thickness_saved }
import ./catalog { Money }
import ./eye { Eye }
import ./frame { Frame }
import ./glasses { Pair, PairJob }
import ./lens { Lens }
import ./measures { grams, thickest_edge, thinnest_edge }
import ./millimeters { Mm, as_shown }

pub fn hundredths(length: Mm) -> Text { F64(as_shown(length)).to_fixed(2) }

pub fn exactly(length: Mm) -> Text { length.text().without_trailing_zeros() }

pub fn shares_material(lens: Lens, offers: [Lens]) -> Bool {
  offers.count(offer => offer.blank.material == lens.blank.material) > 1
}

// What tells one of the offers from the others.
pub fn lens_name(lens: Lens, offers: [Lens]) -> Text {
  if not shares_material(lens, offers) { return lens.blank.material }
  "{lens.blank.material} ({lens.blank.name})"
}

pub type Grams = Decimal(1)

pub fn weight(lens: Lens, frame: Frame) -> Grams {
  Grams.from_float(grams(lens, frame), :half_up) else panic("a lens has a finite weight")
}

// What a verdict compares, of a lens or of a pair.
pub data Summary { name: Text, thickest: Thickness, weight: Grams, price: Money }

pub fn lens_summary(lens: Lens, offers: [Lens], frame: Frame) -> Summary {
  claim result.thickest == lens.thickest()

  Summary {
    name: lens_name(lens, offers),
    thickest: lens.thickest(),
    weight: weight(lens, frame),
    price: lens.blank.price,
  }
}

pub fn pair_shares_material(pair: Pair, offers: [Pair]) -> Bool {
  offers.count(offer => offer.material() == pair.material()) > 1
}

pub fn pair_name(pair: Pair, offers: [Pair]) -> Text {
  if not pair_shares_material(pair, offers) { return pair.material() }
  "{pair.material()} ({pair.right.blank.name}, {pair.left.blank.name})"
}

pub fn pair_summary(pair: Pair, offers: [Pair], job: PairJob) -> Summary {
  claim result.thickest == max(pair.right.thickest(), pair.left.thickest())

  Summary {
    name: pair_name(pair, offers),
    thickest: pair.thickest(),
    weight: weight(pair.right, job.right.frame) + weight(pair.left, job.left.frame),
    price: pair.price(),
  }
}

// Whether the edge varies by less than the hundredth that thicknesses are shown to.
pub fn has_even_edge(lens: Lens, frame: Frame) -> Bool {
  thickest_edge(lens, frame).thickness - thinnest_edge(lens) < 0.01
}

pub fn where_thickest(lens: Lens, frame: Frame, eye: Eye) -> Text {
  if has_even_edge(lens, frame) { return "all around" }
  degrees = thickest_edge(lens, frame).spot.degrees()
  "at {degrees}°, {eye.direction(degrees)}"
}

pub fn verdict(offer: Summary, cheapest: Summary, visible: Visible) -> Str {
  claim (result == "visibly thinner") == looks_thinner(offer.thickest, cheapest.thickest, visible)
  claim (result == "visibly thicker") == looks_thinner(cheapest.thickest, offer.thickest, visible)

  match difference(offer.thickest, cheapest.thickest, visible) {
    :visibly_thinner => "visibly thinner"
    :not_visible => "no visible difference"
    :visibly_thicker => "visibly thicker"
  }
}

pub fn thickness_change(offer: Summary, cheapest: Summary) -> Text {
  saved = thickness_saved(offer.thickest, cheapest.thickest)
  if saved == 0 { return "as thick" }
  "{hundredths(saved.abs())} mm {if saved > 0 { "thinner" } else { "thicker" }}"
}

pub fn weight_change(offer: Summary, cheapest: Summary) -> Text {
  saved = cheapest.weight - offer.weight
  if saved == 0 { return "as heavy" }
  "{saved.abs()} g {if saved > 0 { "lighter" } else { "heavier" }}"
}
