// Finds the pairs of lenses that the advice has to choose among.
import ./advice { Candidate }
import ./catalog { BaseCurve, Blank }

// The most that a pair's base curves may differ by, in diopters.
pub type Tolerance = BaseCurve

pub data Blanks { right: Blank, left: Blank }

pub spec fn is_allowed(right: Blank, left: Blank, tolerance: Tolerance) -> Bool {
  right.material == left.material
    and -tolerance.units <= right.base_curve.units - left.base_curve.units <= tolerance.units
}

fn go_together(blank: Blank, other: Blank, tolerance: Tolerance) -> Bool {
  (blank.base_curve - other.base_curve).abs() <= tolerance and blank.material == other.material
}

// A catalog can allow millions of pairs. But a pair is as thick as its thicker lens, so of all
// those in which one lens is the thicker, only the one with its best mate can ever be advised.
// These are those pairs, in the order that settles a tie in thickness and price.
pub fn contenders(
  rights: [Candidate<Blank>],
  lefts: [Candidate<Blank>],
  tolerance: Tolerance,
) -> List<Candidate<Blanks>> {
  claim every pair in result {
    any right in rights, left in lefts {
      is_allowed(right.source, left.source, tolerance) and is_pair_of(pair, right, left)
    }
  }

  // Whatever is left out has a contender of its material that's as thick and costs no more.
  claim every right in rights, left in lefts {
    if is_allowed(right.source, left.source, tolerance) {
      any pair in result { stands_in_for(pair, right, left) }
    }
  }

  led_by_right = best_mates(rights, lefts, tolerance)
  led_by_left = best_mates(lefts, rights, tolerance).map(((left, right)) => (right, left))
  (led_by_right + led_by_left)
    .sorted_by(((right, left)) => (min(rights[right].thickest, lefts[left].thickest), right, left))
    .map(((right, left)) => pair_of(rights[right], lefts[left]))
}

spec fn is_pair_of(
  pair: Candidate<Blanks>,
  right: Candidate<Blank>,
  left: Candidate<Blank>,
) -> Bool {
  pair.source == Blanks { right: right.source, left: left.source }
    and pair.price.units == right.price.units + left.price.units
    and stands_in_for(pair, right, left)
}

spec fn stands_in_for(
  pair: Candidate<Blanks>,
  right: Candidate<Blank>,
  left: Candidate<Blank>,
) -> Bool {
  pair.material == right.source.material
    and pair.thickest == max(right.thickest, left.thickest)
    and pair.price.units <= right.price.units + left.price.units
}

spec fn is_mate(lens: Candidate<Blank>, other: Candidate<Blank>, tolerance: Tolerance) -> Bool {
  other.thickest <= lens.thickest and is_allowed(lens.source, other.source, tolerance)
}

// The position of each lens that has a mate, with that of its best one.
fn best_mates(
  lenses: [Candidate<Blank>],
  others: [Candidate<Blank>],
  tolerance: Tolerance,
) -> List<(Int, Int)> {
  claim every found in result {
    0 <= found.0 < lenses.size
      and 0 <= found.1 < others.size
      and is_mate(lenses[found.0], others[found.1], tolerance)
  }

  claim every at in 0..lenses.size, other in others {
    if is_mate(lenses[at], other, tolerance) {
      any found in result { found.0 == at and others[found.1].price <= other.price }
    }
  }

  var mates = List<(Int, Int)>()
  for at, lens in lenses {
    if best_mate(lens, others, tolerance) is some(mate) { mates.push((at, mate)) }
  }

  mates
}

// Of the other eye's lenses that go with this one and are no thicker, it's the cheapest, then the
// thinnest, and then the first.
fn best_mate(lens: Candidate<Blank>, others: [Candidate<Blank>], tolerance: Tolerance) -> Int? {
  claim if result is some(at) {
    0 <= at < others.size and is_mate(lens, others[at], tolerance)
  }

  claim every other in others {
    if is_mate(lens, other, tolerance) { result is some(at) and others[at].price <= other.price }
  }

  var best: Int? = none
  for at, other in others {
    if other.thickest > lens.thickest or not go_together(lens.source, other.source, tolerance) {
      continue
    }

    if best is some(kept)
        and (others[kept].price, others[kept].thickest) <= (other.price, other.thickest) {
      continue
    }

    best = at
  }

  best
}

fn pair_of(right: Candidate<Blank>, left: Candidate<Blank>) -> Candidate<Blanks> {
  Candidate {
    source: Blanks { right: right.source, left: left.source },
    material: right.source.material,
    thickest: max(right.thickest, left.thickest),
    price: right.price + left.price,
  }
}
