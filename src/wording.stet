// How figures and verdicts are put, in the report and in the picture.
import ./advice {
  Advice, Candidate, Thickness, Visible, difference, looks_thinner, thickness_saved,
}
import ./catalog { Blank, Money }
import ./comparison { Comparison }
import ./eye { Eye }
import ./frame { Frame }
import ./glasses { PairComparison, PairJob }
import ./lens { Job, Lens }
import ./measures { grams, thickest_edge, thinnest_edge }
import ./millimeters { Mm, as_shown }
import ./pairing { Blanks }

pub fn hundredths(length: Mm) -> Text { F64(as_shown(length)).to_fixed(2) }

pub fn exactly(length: Mm) -> Text { length.text().without_trailing_zeros() }

// What a lens or a pair is cut from. It's all that differs in how the two are named.
pub trait Source: Key + Copy {
  const noun: Str
  blank_names(self) -> List<Text>
}

pub Blank is Source {
  noun = "lens"
  fn blank_names(self) -> List<Text> { [@name] }
}

pub Blanks is Source {
  noun = "pair"
  fn blank_names(self) -> List<Text> { [@right.name, @left.name] }
}

pub fn shares_material<S: Source>(offer: Candidate<S>, advice: Advice<S>) -> Bool {
  advice.shown.count(other => other.material == offer.material) > 1
}

// What tells each of the offers from the others.
pub fn offer_names<S: Source>(advice: Advice<S>) -> List<Text> {
  advice.shown.map(offer => {
    if not shares_material(offer, advice) { return offer.material }
    "{offer.material} ({offer.source.blank_names().join(", ")})"
  })
}

pub type Grams = Decimal(1)

pub fn weight(lens: Lens, frame: Frame) -> Grams {
  Grams.from_float(grams(lens, frame), :half_up) else panic("a lens has a finite weight")
}

// What a verdict compares, of a lens or of a pair.
pub data Summary { name: Text, thickest: Thickness, weight: Grams, price: Money, is_cheapest: Bool }

pub fn lens_summaries(job: Job, comparison: Comparison) -> List<Summary> {
  claim result.size == comparison.offers.size
  claim every at, lens in comparison.offers { result[at].thickest == lens.thickest() }

  summaries(comparison.advice, comparison.offers.map(lens => weight(lens, job.frame)))
}

pub fn pair_summaries(job: PairJob, comparison: PairComparison) -> List<Summary> {
  claim result.size == comparison.offers.size
  claim every at, pair in comparison.offers {
    result[at].thickest == max(pair.right.thickest(), pair.left.thickest())
  }

  weights = comparison.offers.map(pair => {
    weight(pair.right, job.right.frame) + weight(pair.left, job.left.frame)
  })

  summaries(comparison.advice, weights)
}

fn summaries<S: Source>(advice: Advice<S>, weights: [Grams]) -> List<Summary> {
  require weights.size == advice.shown.size

  names = offer_names(advice)
  cheapest = advice.cheapest()
  List.filled_by(advice.shown.size, at => Summary {
    name: names[at],
    thickest: advice.shown[at].thickest,
    weight: weights[at],
    price: advice.shown[at].price,
    is_cheapest: advice.shown[at] == cheapest,
  })
}

// The offer that the others are judged against.
pub fn baseline(offers: [Summary]) -> read Summary {
  offers.first_where(offer => offer.is_cheapest) else panic("the cheapest is always shown")
}

// Whether the edge varies by less than the hundredth that thicknesses are shown to.
pub fn has_even_edge(lens: Lens, frame: Frame) -> Bool {
  thickest_edge(lens, frame).thickness - thinnest_edge(lens) < 0.01
}

pub fn where_thickest(lens: Lens, frame: Frame, eye: Eye) -> Text {
  if has_even_edge(lens, frame) { return "all around" }
  degrees = thickest_edge(lens, frame).spot.degrees()
  "at {degrees}°, {eye.direction(degrees)}"
}

pub fn verdict(offer: Summary, cheapest: Summary, visible: Visible) -> Str {
  claim (result == "visibly thinner") == looks_thinner(offer.thickest, cheapest.thickest, visible)
  claim (result == "visibly thicker") == looks_thinner(cheapest.thickest, offer.thickest, visible)

  match difference(offer.thickest, cheapest.thickest, visible) {
    :visibly_thinner => "visibly thinner"
    :not_visible => "no visible difference"
    :visibly_thicker => "visibly thicker"
  }
}

pub fn thickness_change(offer: Summary, cheapest: Summary) -> Text {
  saved = thickness_saved(offer.thickest, cheapest.thickest)
  if saved == 0 { return "as thick" }
  "{hundredths(saved.abs())} mm {if saved > 0 { "thinner" } else { "thicker" }}"
}

pub fn weight_change(offer: Summary, cheapest: Summary) -> Text {
  saved = cheapest.weight - offer.weight
  if saved == 0 { return "as heavy" }
  "{saved.abs()} g {if saved > 0 { "lighter" } else { "heavier" }}"
}
