// Finds the pairs of lenses that the advice has to choose among.
import ./advice { Candidate }
import ./catalog { BaseCurve, Blank }

// The most that a pair's base curves may differ by, in diopters.
pub type Tolerance = BaseCurve

pub data Blanks { right: Blank, left: Blank }

fn go_together(blank: Blank, other: Blank, tolerance: Tolerance) -> Bool {
  (blank.base_curve - other.base_curve).abs() <= tolerance and blank.material == other.material
}

// A catalog can allow millions of pairs. But a pair is as thick as its thicker lens, so of all
// those in which one lens is the thicker, only the one with its best mate can ever be advised.
// These are those pairs, in the order that settles a tie in thickness and price.
pub fn contenders(
  rights: [Candidate<Blank>],
  lefts: [Candidate<Blank>],
  tolerance: Tolerance,
) -> List<Candidate<Blanks>> {
  led_by_right = best_mates(rights, lefts, tolerance)
  led_by_left = best_mates(lefts, rights, tolerance).map(((left, right)) => (right, left))
  (led_by_right + led_by_left)
    .sorted_by(((right, left)) => (min(rights[right].thickest, lefts[left].thickest), right, left))
    .map(((right, left)) => pair_of(rights[right], lefts[left]))
}

// The position of each lens that has a mate, with that of its best one.
fn best_mates(
  lenses: [Candidate<Blank>],
  others: [Candidate<Blank>],
  tolerance: Tolerance,
) -> List<(Int, Int)> {
  var found = List<(Int, Int)>()
  for at, lens in lenses {
    if best_mate(lens, others, tolerance) is some(mate) { found.push((at, mate)) }
  }

  found
}

// Of the other eye's lenses that go with this one and are no thicker, it's the cheapest, then the
// thinnest, and then the first.
fn best_mate(lens: Candidate<Blank>, others: [Candidate<Blank>], tolerance: Tolerance) -> Int? {
  var best: Int? = none
  for at, other in others {
    if other.thickest > lens.thickest or not go_together(lens.source, other.source, tolerance) {
      continue
    }

    if best is some(kept)
        and (others[kept].price, others[kept].thickest) <= (other.price, other.thickest) {
      continue
    }

    best = at
  }

  best
}

fn pair_of(right: Candidate<Blank>, left: Candidate<Blank>) -> Candidate<Blanks> {
  Candidate {
    source: Blanks { right: right.source, left: left.source },
    material: right.source.material,
    thickest: max(right.thickest, left.thickest),
    price: right.price + left.price,
  }
}
