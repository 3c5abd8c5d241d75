// Compares the pairs of lenses that are worth showing.
import ./advice { Advice, Candidate, Visible, advise, looks_thinner }
import ./catalog { Blank, Name }
import ./eye { Eye }
import ./fitting { Measurement }
import ./lens { Job, Lens, cut }
import ./pairing { Blanks, Tolerance, contenders, is_allowed }
import ./trial { Refused, Trial, cut_again, try_blanks }

// What the two lenses have to do and to fit, how far apart they are, and how alike their fronts
// have to be.
pub data PairJob { right: Job, left: Job, bridge: Measurement, tolerance: Tolerance }

pub data Pair { right: Lens, left: Lens }

pub fn Pair.lens(self, eye: Eye) -> read Lens {
  if eye is :right { @right } else { @left }
}

pub fn Pair.material(self) -> Str { @right.blank.material }

pub type Obstacle = no_lens | no_right_lens | no_left_lens | unlike_curves
pub data Unpaired { material: Name, obstacle: Obstacle }

// `offers` has the pair for each candidate that the advice shows. `unpaired` has the other
// materials, in the catalog's order.
pub type PairComparison {
  pub readonly advice: Advice<Blanks>,
  pub readonly offers: List<Pair>,
  pub readonly unpaired: List<Unpaired>,
  pub readonly right_refused: List<Refused>,
  pub readonly left_refused: List<Refused>,
}
  claim are_pairs_of(@offers, @advice.shown)

spec fn as_candidate(pair: Pair) -> Candidate<Blanks> {
  Candidate {
    source: Blanks { right: pair.right.blank, left: pair.left.blank },
    material: pair.right.blank.material,
    thickest: max(pair.right.thickest(), pair.left.thickest()),
    price: pair.right.blank.price + pair.left.blank.price,
  }
}

spec fn is_among(candidate: Candidate<Blanks>, offers: [Pair]) -> Bool {
  any offer in offers { as_candidate(offer) == candidate }
}

spec fn are_pairs_of(offers: [Pair], chosen: [Candidate<Blanks>]) -> Bool {
  offers.size == chosen.size and every at, entry in chosen { as_candidate(offers[at]) == entry }
}

pub fn compare_pairs(job: PairJob, blanks: [Blank], visible: Visible) -> PairComparison {
  claim result.advice.visible == visible

  // Both lenses are of one material, with base curves within the tolerance.
  claim every offer in result.offers {
    blanks.has(offer.right.blank)
      and blanks.has(offer.left.blank)
      and is_allowed(offer.right.blank, offer.left.blank, job.tolerance)
  }

  // Each is exactly what its blank makes for that eye alone.
  claim every offer in result.offers {
    cut(job.right, offer.right.blank) is :made(lens) and identical(lens, offer.right)
  }

  claim every offer in result.offers {
    cut(job.left, offer.left.blank) is :made(lens) and identical(lens, offer.left)
  }

  claim every offer in result.offers {
    offer.right.can_be_mounted(job.right) and offer.left.can_be_mounted(job.left)
  }

  // Each candidate is an allowed pair, and each allowed pair has one that's as good.
  claim every entry in result.advice.candidates {
    blanks.has(entry.source.right)
      and blanks.has(entry.source.left)
      and is_allowed(entry.source.right, entry.source.left, job.tolerance)
      and cut(job.right, entry.source.right) is :made(right)
      and cut(job.left, entry.source.left) is :made(left)
      and as_candidate(Pair { right, left }) == entry
  }

  claim every a in blanks, b in blanks {
    if is_allowed(a, b, job.tolerance)
        and cut(job.right, a) is :made(right)
        and cut(job.left, b) is :made(left) {
      any entry in result.advice.candidates {
        entry.material == a.material
          and entry.thickest == max(right.thickest(), left.thickest())
          and entry.price <= a.price + b.price
      }
    }
  }

  // No candidate is better than its material's first offer.
  claim every entry in result.advice.candidates {
    any offer in result.offers {
      offer.right.blank.material == entry.material and as_candidate(offer).is_no_worse(entry)
    }
  }

  right = try_blanks(job.right, blanks)
  left = try_blanks(job.left, blanks)
  advice = advise(contenders(right.candidates, left.candidates, job.tolerance), visible)
  offers = advice.shown.map(entry => Pair {
    right: cut_again(job.right, entry.source.right),
    left: cut_again(job.left, entry.source.left),
  })

  // What the advice claims of the candidates that it shows carries over to their pairs.
  prove are_pairs_of(offers, advice.shown)
  prove every entry in advice.shown { is_among(entry, offers) }

  unpaired = unpaired_materials(blanks, offers, right, left)
  PairComparison {
    advice,
    offers,
    unpaired,
    right_refused: right.refused,
    left_refused: left.refused,
  }
}

fn unpaired_materials(
  blanks: [Blank],
  offers: [Pair],
  right: Trial,
  left: Trial,
) -> List<Unpaired> {
  Set.of(blanks.map(blank => blank.material))
    .keys()
    .filter(material => not offers.any(pair => pair.material() == material))
    .map(material => Unpaired {
      material,
      obstacle: obstacle(right.has_lens_in(material), left.has_lens_in(material)),
    })
}

// Why a material has no pair.
table obstacle(makes_right: Bool, makes_left: Bool) -> Obstacle {
  false | false => :no_lens
  false | true  => :no_right_lens
  true  | false => :no_left_lens
  true  | true  => :unlike_curves
}

// She can't do better by choosing two blanks herself.
pub proof fn no_allowed_pair_beats_the_advice(
  job: PairJob,
  blanks: [Blank],
  a: Blank,
  b: Blank,
  visible: Visible,
) {
  require blanks.has(a), blanks.has(b), is_allowed(a, b, job.tolerance)
  claim if compare_pairs(job, blanks, visible) returns comparison {
    if cut(job.right, a) is :made(right) and cut(job.left, b) is :made(left) {
      comparison.offers.first() is some(thinnest)
        and as_candidate(thinnest).thickest <= max(right.thickest(), left.thickest())
    }
  }

  claim if compare_pairs(job, blanks, visible) returns comparison {
    if cut(job.right, a) is :made(right) and cut(job.left, b) is :made(left) {
      any offer in comparison.offers {
        offer.right.blank.material == a.material
          and as_candidate(offer).thickest <= max(right.thickest(), left.thickest())
      }
    }
  }

  claim if compare_pairs(job, blanks, visible) returns comparison {
    if cut(job.right, a) is :made(_) and cut(job.left, b) is :made(_) {
      if comparison.advice.cheapest() returns found {
        found is some(cheapest)
          and is_among(cheapest, comparison.offers)
          and cheapest.price <= a.price + b.price
      }
    }
  }

  // It goes by way of the candidate that stands in for these two blanks.
  if compare_pairs(job, blanks, visible) returns comparison {
    if cut(job.right, a) is :made(right) and cut(job.left, b) is :made(left) {
      thickest = max(right.thickest(), left.thickest())
      found = comparison.advice.candidates.first_where(entry => {
        entry.material == a.material
          and entry.thickest == thickest
          and entry.price <= a.price + b.price
      })

      prove found is some(entry) and comparison.advice.candidates.has(entry)
    }
  }
}

// If any allowed pair would save her money on the best value without showing, she's told of a pair
// that saves at least as much.
pub proof fn no_unseen_saving_on_a_pair_is_missed(
  job: PairJob,
  blanks: [Blank],
  a: Blank,
  b: Blank,
  visible: Visible,
) {
  require blanks.has(a), blanks.has(b), is_allowed(a, b, job.tolerance)
  claim if compare_pairs(job, blanks, visible) returns comparison {
    if cut(job.right, a) is :made(right) and cut(job.left, b) is :made(left) {
      if comparison.advice.best_value() is some(best)
          and a.price + b.price < best.price
          and not looks_thinner(best.thickest, max(right.thickest(), left.thickest()), visible) {
        if comparison.advice.costs_less() returns found {
          found is some(named) and named.price <= a.price + b.price
        }
      }
    }
  }
}
