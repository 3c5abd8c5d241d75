// Compares the lenses that are worth showing for one eye.
import ./advice {
  Candidate, Visible, best_value_of, cheaper_lookalike, cheapest_of, is_best_value, is_cheapest,
  is_visibly_thinner, looks_thinner, shortlist,
}
import ./catalog { Blank }
import ./lens { Job, Lens, cut }
import ./trial { Refused, Trial, as_candidate, cut_again, try_blanks }

// `offers` are the lenses that are shown, thinnest first: each material's thinnest, the cheapest
// and the best value. The other two lists divide the whole catalog between them, in its order.
pub type Comparison {
  pub readonly offers: List<Lens>,
  pub readonly candidates: List<Candidate<Blank>>,
  pub readonly refused: List<Refused>,
  pub readonly visible: Visible,
}
  claim every i in 0..@offers.size, j in 0..i { is_no_worse(@offers[j], @offers[i]) }
  claim every offer in @offers { @candidates.has(as_candidate(offer)) }
  claim every entry in @candidates { @offers.size > 0 and @offers[0].thickest() <= entry.thickest }
  claim if best_value_of(@candidates, @visible) is some(best) { is_among(best, @offers) }
  claim are_lenses_of(@offers, shortlist(@candidates, @visible))

spec fn is_among(candidate: Candidate<Blank>, offers: [Lens]) -> Bool {
  any offer in offers { as_candidate(offer) == candidate }
}

spec fn are_lenses_of(offers: [Lens], chosen: [Candidate<Blank>]) -> Bool {
  offers.size == chosen.size and every at, entry in chosen { as_candidate(offers[at]) == entry }
}

pub fn compare(job: Job, blanks: [Blank], visible: Visible) -> Comparison {
  claim result.visible == visible

  // Each offer is cut from a blank in the catalog, which covers the outline.
  claim every offer in result.offers {
    blanks.has(offer.blank) and job.frame.is_covered_by(offer.blank.diameter)
  }

  claim every offer in result.offers {
    cut(job, offer.blank) is :made(lens) and identical(lens, offer)
  }

  claim every offer in result.offers { offer.can_be_mounted(job) }

  // No blank makes a better lens than its material's first offer.
  claim every blank in blanks {
    if cut(job, blank) is :made(lens) { has_rival(result.offers, lens) }
  }

  // Each blank that can make the lens is a candidate, and no other is.
  claim every blank in blanks {
    if cut(job, blank) is :made(lens) {
      lens.blank == blank and result.candidates.has(as_candidate(lens))
    }
  }

  claim every entry in result.candidates {
    blanks.has(entry.source)
      and cut(job, entry.source) is :made(lens)
      and as_candidate(lens) == entry
  }

  // Each blank that's turned down is listed with its reason, and no other is.
  claim every blank in blanks {
    if cut(job, blank) is :refused(reason) { result.refused.has(Refused { blank, reason }) }
  }

  claim every entry in result.refused {
    blanks.has(entry.blank) and cut(job, entry.blank) is :refused(reason) and reason == entry.reason
  }

  Trial { candidates, refused } = try_blanks(job, blanks)
  chosen = shortlist(candidates, visible)
  offers = chosen.map(entry => cut_again(job, entry.source))

  // What the shortlist claims of its entries carries over to their lenses.
  prove are_lenses_of(offers, chosen)
  prove every entry in chosen { is_among(entry, offers) }

  Comparison { offers, candidates, refused, visible }
}

spec fn has_rival(offers: [Lens], lens: Lens) -> Bool {
  any offer in offers {
    offer.blank.material == lens.blank.material and is_no_worse(offer, lens)
  }
}

spec fn is_no_worse(lens: Lens, other: Lens) -> Bool {
  as_candidate(lens).is_no_worse(as_candidate(other))
}

// The cheapest lens in the catalog, which the other offers are judged against.
pub fn Comparison.cheapest(self) -> read Lens? {
  claim (result is none) == @offers.is_empty()
  claim if result is some(chosen) {
    @has_offer(chosen) and is_cheapest(as_candidate(chosen), @candidates)
  }

  @offers.min_by(offer => offer.blank.price)
}

spec fn Comparison.has_offer(self, lens: Lens) -> Bool {
  any offer in @offers { identical(offer, lens) }
}

pub fn Comparison.best_value(self) -> Candidate<Blank>? {
  claim (result is none) == @offers.is_empty()
  claim if result is some(best) { is_best_value(best, @candidates, @visible) }
  claim if result is some(best) {
    every other in @candidates {
      if other.price < best.price {
        looks_thinner(@offers[0].thickest(), other.thickest, @visible)
      }
    }
  }

  best_value_of(@candidates, @visible)
}

// The cheapest lens that costs less than the best value and looks as thin. It may not be an offer.
pub fn Comparison.costs_less(self) -> Candidate<Blank>? {
  claim if result is some(chosen) {
    @candidates.has(chosen) and @best_value() is some(best) and chosen.undercuts(best, @visible)
  }

  claim if @best_value() is some(best) {
    every other in @candidates {
      if other.undercuts(best, @visible) { result is some(chosen) and chosen.costs_no_more(other) }
    }
  }

  cheaper_lookalike(try @best_value(), @candidates, @visible)
}

// Whoever takes the best value misses nothing in the whole catalog that would look thinner, unless
// she's paying the least that she could.
pub proof fn the_best_value_is_unbeaten_or_cheapest(
  job: Job,
  blanks: [Blank],
  blank: Blank,
  visible: Visible,
) {
  require blanks.has(blank)
  claim if compare(job, blanks, visible) returns comparison {
    if cut(job, blank) is :made(lens) {
      if comparison.best_value() returns found {
        found is some(best)
          and (is_cheapest(best, comparison.candidates)
            or not looks_thinner(lens.thickest(), best.thickest, visible))
      }
    }
  }
}

// Nor does she pay too much: any blank that costs less is visibly thicker than the thinnest lens.
pub proof fn no_cheaper_blank_looks_as_thin(
  job: Job,
  blanks: [Blank],
  blank: Blank,
  visible: Visible,
) {
  require blanks.has(blank)
  claim if compare(job, blanks, visible) returns comparison {
    if cut(job, blank) is :made(lens) {
      if comparison.best_value() returns found {
        if found is some(best) and blank.price < best.price {
          looks_thinner(comparison.offers[0].thickest(), lens.thickest(), visible)
        }
      }
    }
  }
}

// If any blank would save her money on the best value without showing, she's told of a lens that
// saves at least as much.
pub proof fn no_unseen_saving_is_missed(job: Job, blanks: [Blank], blank: Blank, visible: Visible) {
  require blanks.has(blank)
  claim if compare(job, blanks, visible) returns comparison {
    if cut(job, blank) is :made(lens) and comparison.best_value() is some(best) {
      if blank.price < best.price and not looks_thinner(best.thickest, lens.thickest(), visible) {
        if comparison.costs_less() returns found {
          found is some(named) and named.price <= blank.price
        }
      }
    }
  }
}

// She's only advised to pay more than the least that she could for a lens that looks thinner.
pub proof fn paying_more_always_shows(job: Job, blanks: [Blank], blank: Blank, visible: Visible) {
  require blanks.has(blank)
  claim if compare(job, blanks, visible) returns comparison {
    if cut(job, blank) is :made(lens) and comparison.has_none_cheaper(blank) {
      if comparison.best_value() returns found {
        if found is some(best) and blank.price < best.price {
          looks_thinner(best.thickest, lens.thickest(), visible)
        }
      }
    }
  }
}

spec fn Comparison.has_none_cheaper(self, blank: Blank) -> Bool {
  every other in @candidates { blank.price <= other.price }
}

// She can show and order what she's told about: no blank makes a thinner lens than the first offer
// or a cheaper one than the cheapest offer, and the best value is an offer too.
pub proof fn what_is_advised_is_offered(job: Job, blanks: [Blank], blank: Blank, visible: Visible) {
  require blanks.has(blank)
  claim if compare(job, blanks, visible) returns comparison {
    if cut(job, blank) is :made(lens) {
      comparison.offers.first() is some(thinnest) and is_no_worse(thinnest, lens)
    }
  }

  claim if compare(job, blanks, visible) returns comparison {
    if cut(job, blank) is :made(lens) {
      if comparison.cheapest() returns found {
        found is some(cheapest) and as_candidate(cheapest).costs_no_more(as_candidate(lens))
      }
    }
  }

  claim if compare(job, blanks, visible) returns comparison {
    if comparison.best_value() returns found {
      if found is some(best) {
        any offer in comparison.offers { offer.blank == best.source }
      }
    }
  }
}
