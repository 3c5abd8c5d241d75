// Compares the lenses that are worth showing for one eye.
import ./advice { Advice, Candidate, Visible, advise, is_cheapest, looks_thinner }
import ./catalog { Blank }
import ./lens { Job, Lens, cut }
import ./trial { Refused, Trial, as_candidate, cut_again, try_blanks }

// `offers` has the lens for each candidate that the advice shows. The advice's candidates and
// `refused` divide the whole catalog between them, in its order.
pub type Comparison {
  pub readonly advice: Advice<Blank>,
  pub readonly offers: List<Lens>,
  pub readonly refused: List<Refused>,
}
  claim are_lenses_of(@offers, @advice.shown)

spec fn is_among(candidate: Candidate<Blank>, offers: [Lens]) -> Bool {
  any offer in offers { as_candidate(offer) == candidate }
}

spec fn are_lenses_of(offers: [Lens], chosen: [Candidate<Blank>]) -> Bool {
  offers.size == chosen.size and every at, entry in chosen { as_candidate(offers[at]) == entry }
}

pub fn compare(job: Job, blanks: [Blank], visible: Visible) -> Comparison {
  claim result.advice.visible == visible

  // Each offer is cut from a blank in the catalog, which covers the outline.
  claim every offer in result.offers {
    blanks.has(offer.blank) and job.frame.is_covered_by(offer.blank.diameter)
  }

  claim every offer in result.offers {
    cut(job, offer.blank) is :made(lens) and identical(lens, offer)
  }

  claim every offer in result.offers { offer.can_be_mounted(job) }

  // No blank makes a better lens than its material's first offer.
  claim every blank in blanks {
    if cut(job, blank) is :made(lens) { has_rival(result.offers, lens) }
  }

  // Each blank that can make the lens is a candidate, and no other is.
  claim every blank in blanks {
    if cut(job, blank) is :made(lens) {
      lens.blank == blank and result.advice.candidates.has(as_candidate(lens))
    }
  }

  claim every entry in result.advice.candidates {
    blanks.has(entry.source)
      and cut(job, entry.source) is :made(lens)
      and as_candidate(lens) == entry
  }

  // Each blank that's turned down is listed with its reason, and no other is.
  claim every blank in blanks {
    if cut(job, blank) is :refused(reason) { result.refused.has(Refused { blank, reason }) }
  }

  claim every entry in result.refused {
    blanks.has(entry.blank) and cut(job, entry.blank) is :refused(reason) and reason == entry.reason
  }

  Trial { candidates, refused } = try_blanks(job, blanks)
  advice = advise(candidates, visible)
  offers = advice.shown.map(entry => cut_again(job, entry.source))

  // What the advice claims of the candidates that it shows carries over to their lenses.
  prove are_lenses_of(offers, advice.shown)

  Comparison { advice, offers, refused }
}

spec fn has_rival(offers: [Lens], lens: Lens) -> Bool {
  any offer in offers {
    offer.blank.material == lens.blank.material and is_no_worse(offer, lens)
  }
}

spec fn is_no_worse(lens: Lens, other: Lens) -> Bool {
  as_candidate(lens).is_no_worse(as_candidate(other))
}

// Whoever takes the best value misses nothing in the whole catalog that would look thinner, unless
// she's paying the least that she could.
pub proof fn the_best_value_is_unbeaten_or_cheapest(
  job: Job,
  blanks: [Blank],
  blank: Blank,
  visible: Visible,
) {
  require blanks.has(blank)
  claim if compare(job, blanks, visible) returns comparison {
    if cut(job, blank) is :made(lens) {
      if comparison.advice.best_value() returns found {
        found is some(best)
          and (is_cheapest(best, comparison.advice.candidates)
            or not looks_thinner(lens.thickest(), best.thickest, visible))
      }
    }
  }
}

// Nor does she pay too much: any blank that costs less is visibly thicker than the thinnest lens.
pub proof fn no_cheaper_blank_looks_as_thin(
  job: Job,
  blanks: [Blank],
  blank: Blank,
  visible: Visible,
) {
  require blanks.has(blank)
  claim if compare(job, blanks, visible) returns comparison {
    if cut(job, blank) is :made(lens) {
      if comparison.advice.best_value() returns found {
        if found is some(best) and blank.price < best.price {
          looks_thinner(comparison.offers[0].thickest(), lens.thickest(), visible)
        }
      }
    }
  }
}

// If any blank would save her money on the best value without showing, she's told of a lens that
// saves at least as much.
pub proof fn no_unseen_saving_is_missed(job: Job, blanks: [Blank], blank: Blank, visible: Visible) {
  require blanks.has(blank)
  claim if compare(job, blanks, visible) returns comparison {
    if cut(job, blank) is :made(lens) and comparison.advice.best_value() is some(best) {
      if blank.price < best.price and not looks_thinner(best.thickest, lens.thickest(), visible) {
        if comparison.advice.costs_less() returns found {
          found is some(named) and named.price <= blank.price
        }
      }
    }
  }
}

// She can show and order what she's told about: no blank makes a thinner lens than the first offer
// or a cheaper one than the cheapest offer, and the best value is an offer too.
pub proof fn what_is_advised_is_offered(job: Job, blanks: [Blank], blank: Blank, visible: Visible) {
  require blanks.has(blank)
  claim if compare(job, blanks, visible) returns comparison {
    if cut(job, blank) is :made(lens) {
      comparison.offers.first() is some(thinnest) and is_no_worse(thinnest, lens)
    }
  }

  claim if compare(job, blanks, visible) returns comparison {
    if cut(job, blank) is :made(lens) {
      if comparison.advice.cheapest() returns found {
        found is some(cheapest)
          and is_among(cheapest, comparison.offers)
          and cheapest.costs_no_more(as_candidate(lens))
      }
    }
  }

  claim if compare(job, blanks, visible) returns comparison {
    if comparison.advice.best_value() returns found {
      if found is some(best) {
        any offer in comparison.offers { offer.blank == best.source }
      }
    }
  }
}
