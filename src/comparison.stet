// Tries every blank in the catalog, and keeps the thinnest lens of each material.
import ./catalog { Blank }
import ./lens { Job, Lens, Refusal, cut }
import ./millimeters { Mm, as_shown, shown_units }

pub data Refused { blank: Blank, reason: Refusal }

// A blank that can make the lens, and how thick that is at its thickest. It leaves out the edge,
// which is too large to keep for every blank.
pub data Candidate { blank: Blank, thickest: Mm } where thickest > 0

// `offers` has one lens for each material that can make one, thinnest first. The other two lists
// divide the whole catalog between them, in its order.
pub type Comparison {
  pub readonly offers: List<Lens>,
  pub readonly candidates: List<Candidate>,
  pub readonly refused: List<Refused>,
  pub readonly visible: Visible,
}
  claim every i in 0..@offers.size, j in 0..i { is_no_worse(@offers[j], @offers[i]) }
  claim every offer in @offers {
    @candidates.has(Candidate { blank: offer.blank, thickest: offer.thickest() })
  }

pub fn compare(job: Job, blanks: [Blank], visible: Visible) -> Comparison {
  // Each offer is cut from a blank in the catalog, which covers the outline.
  claim every offer in result.offers {
    blanks.has(offer.blank) and job.frame.is_covered_by(offer.blank.diameter)
  }

  claim every offer in result.offers {
    cut(job, offer.blank) is :made(lens) and identical(lens, offer)
  }

  // No blank makes a better lens than its material's offer, or than the first offer.
  claim every blank in blanks {
    if cut(job, blank) is :made(lens) { has_rival(result.offers, lens) }
  }

  // Each blank that can make the lens is a candidate, and no other is.
  claim every blank in blanks {
    if cut(job, blank) is :made(lens) {
      result.candidates.has(Candidate { blank, thickest: lens.thickest() })
    }
  }

  claim every entry in result.candidates {
    blanks.has(entry.blank)
      and cut(job, entry.blank) is :made(lens)
      and lens.thickest() == entry.thickest
  }

  // Each blank that's turned down is listed with its reason, and no other is.
  claim every blank in blanks {
    if cut(job, blank) is :refused(reason) { result.refused.has(Refused { blank, reason }) }
  }

  claim every entry in result.refused {
    blanks.has(entry.blank) and cut(job, entry.blank) is :refused(reason) and reason == entry.reason
  }

  claim every material: Text {
    result.offers.count(offer => offer.blank.material == material) <= 1
  }

  var offers = List<Lens>(), candidates = List<Candidate>(), refused = List<Refused>()
  for blank in blanks {
    match cut(job, blank) {
      :made(lens) => {
        candidates.push(Candidate { blank, thickest: lens.thickest() })
        keep_if_best(edit offers, lens)
      }
      :refused(reason) => refused.push(Refused { blank, reason })
    }
  }

  offers.sort_by(offer => rank(offer))
  Comparison { offers, candidates, refused, visible }
}

spec fn has_rival(offers: [Lens], lens: Lens) -> Bool {
  any offer in offers {
    offer.blank.material == lens.blank.material and is_no_worse(offer, lens)
  }
}

spec fn is_no_worse(lens: Lens, other: Lens) -> Bool {
  lens.thickest() < other.thickest()
    or (lens.thickest() == other.thickest() and lens.blank.price <= other.blank.price)
}

// Of two equally thin lenses, the cheaper is better.
fn rank(lens: Lens) -> (Int, Int) { (lens.thickest().units, lens.blank.price.units) }

// The offers stay in the catalog's order, which the sort keeps for those that tie.
fn keep_if_best(edit offers: List<Lens>, take lens: Lens) {
  if offers.find_where(offer => offer.blank.material == lens.blank.material) is some(index) {
    if rank(offers[index]) <= rank(lens) { return }
    offers.remove(index)
  }

  offers.push(lens)
}

// The offer that the costlier ones are judged against. Of equally cheap ones, it's the thinnest.
pub fn Comparison.cheapest(self) -> read Lens? {
  claim (result is none) == @offers.is_empty()
  claim if result is some(chosen) {
    @has_offer(chosen) and every offer in @offers { costs_no_more(chosen, offer) }
  }

  @offers.min_by(offer => offer.blank.price)
}

spec fn Comparison.has_offer(self, lens: Lens) -> Bool {
  any offer in @offers { identical(offer, lens) }
}

// It's cheaper, or costs the same and is no thicker.
spec fn costs_no_more(lens: Lens, other: Lens) -> Bool {
  lens.blank.price < other.blank.price
    or (lens.blank.price == other.blank.price and lens.thickest() <= other.thickest())
}

// The least difference in thickness that anyone notices.
pub type Visible = Mm where it > 0, "must be more than 0"

pub spec fn looks_thinner(thickness: Mm, other: Mm, visible: Visible) -> Bool {
  shown_units(other) - shown_units(thickness) >= visible.units
}

fn is_visibly_thinner(thickness: Mm, other: Mm, visible: Visible) -> Bool {
  as_shown(other) - as_shown(thickness) >= visible
}

// Of equally cheap ones, it's the thinnest, and then the first.
fn cheapest_of(candidates: [Candidate]) -> Candidate? {
  candidates.min_by(candidate => (candidate.blank.price.units, candidate.thickest.units))
}

// It's cheaper, or costs the same and is no thicker.
spec fn Candidate.costs_no_more(self, other: Candidate) -> Bool {
  @blank.price < other.blank.price
    or (@blank.price == other.blank.price and @thickest <= other.thickest)
}

spec fn Comparison.is_cheapest(self, chosen: Candidate) -> Bool {
  every other in @candidates { chosen.costs_no_more(other) }
}

spec fn Comparison.looks_as_thin(self, candidate: Candidate) -> Bool {
  @offers.size > 0 and not looks_thinner(@offers[0].thickest(), candidate.thickest, @visible)
}

spec fn Comparison.is_cheapest_as_thin(self, chosen: Candidate) -> Bool {
  @looks_as_thin(chosen) and every other in @candidates {
    if @looks_as_thin(other) { chosen.costs_no_more(other) }
  }
}

// The cheapest lens that nobody could tell from the thinnest, so long as it's visibly thinner than
// the cheapest of all. Otherwise it's the cheapest of all.
pub fn Comparison.best_value(self) -> Candidate? {
  claim (result is none) == @offers.is_empty()
  claim if result is some(best) {
    @candidates.has(best) and (@is_cheapest(best) or @is_cheapest_as_thin(best))
  }

  claim if result is some(best) {
    every cheapest in @candidates, as_thin in @candidates {
      if @is_cheapest(cheapest) and @is_cheapest_as_thin(as_thin) {
        if looks_thinner(as_thin.thickest, cheapest.thickest, @visible) {
          @is_cheapest_as_thin(best)
        } else {
          @is_cheapest(best)
        }
      }
    }
  }

  thinnest = (try @offers.first()).thickest()
  cheapest = try cheapest_of(@candidates)
  as_thin = try cheapest_of(
    @candidates.filter(other => not is_visibly_thinner(thinnest, other.thickest, @visible))
  )
  if is_visibly_thinner(as_thin.thickest, cheapest.thickest, @visible) { as_thin } else { cheapest }
}

// The cheapest lens in the catalog that's visibly thinner than this one, if any is.
pub fn Comparison.cheapest_thinner_than(self, lens: Candidate) -> Candidate? {
  claim if result is some(chosen) {
    @candidates.has(chosen) and looks_thinner(chosen.thickest, lens.thickest, @visible)
  }

  claim every other in @candidates {
    if looks_thinner(other.thickest, lens.thickest, @visible) {
      result is some(chosen) and chosen.blank.price <= other.blank.price
    }
  }

  cheapest_of(
    @candidates.filter(other => is_visibly_thinner(other.thickest, lens.thickest, @visible))
  )
}

// Whoever takes the best value misses nothing in the whole catalog that would look thinner, unless
// she's paying the least that she could.
pub proof fn the_best_value_is_unbeaten_or_cheapest(
  job: Job,
  blanks: [Blank],
  blank: Blank,
  visible: Visible,
) {
  require blanks.has(blank)
  claim if compare(job, blanks, visible) returns comparison {
    if cut(job, blank) is :made(lens) {
      if comparison.best_value() returns found {
        found is some(best)
          and (comparison.is_cheapest(best)
            or not looks_thinner(lens.thickest(), best.thickest, visible))
      }
    }
  }
}

// Nor does she pay too much: any blank that costs less is visibly thicker than the thinnest lens.
pub proof fn no_cheaper_blank_looks_as_thin(
  job: Job,
  blanks: [Blank],
  blank: Blank,
  visible: Visible,
) {
  require blanks.has(blank)
  claim if compare(job, blanks, visible) returns comparison {
    if cut(job, blank) is :made(lens) {
      if comparison.best_value() returns found {
        if found is some(best) and blank.price < best.blank.price {
          looks_thinner(comparison.offers[0].thickest(), lens.thickest(), visible)
        }
      }
    }
  }
}

// She's only advised to pay more than the least that she could for a lens that looks thinner.
pub proof fn paying_more_always_shows(job: Job, blanks: [Blank], blank: Blank, visible: Visible) {
  require blanks.has(blank)
  claim if compare(job, blanks, visible) returns comparison {
    if cut(job, blank) is :made(lens) and comparison.has_none_cheaper(blank) {
      if comparison.best_value() returns found {
        if found is some(best) and blank.price < best.blank.price {
          looks_thinner(best.thickest, lens.thickest(), visible)
        }
      }
    }
  }
}

spec fn Comparison.has_none_cheaper(self, blank: Blank) -> Bool {
  every other in @candidates { blank.price <= other.blank.price }
}

// She can show and order what she's told about: no blank makes a thinner lens than the first offer
// or a cheaper one than the cheapest offer, and the best value is an offer too.
pub proof fn what_is_advised_is_offered(job: Job, blanks: [Blank], blank: Blank, visible: Visible) {
  require blanks.has(blank)
  claim if compare(job, blanks, visible) returns comparison {
    if cut(job, blank) is :made(lens) {
      comparison.offers.first() is some(thinnest) and is_no_worse(thinnest, lens)
    }
  }

  claim if compare(job, blanks, visible) returns comparison {
    if cut(job, blank) is :made(lens) {
      comparison.cheapest() is some(cheapest) and costs_no_more(cheapest, lens)
    }
  }

  claim if compare(job, blanks, visible) returns comparison {
    if comparison.best_value() returns found {
      if found is some(best) {
        any offer in comparison.offers { offer.blank == best.blank }
      }
    }
  }
}

// It goes by the figures that are shown, so that a reader who subtracts them gets the same answer.
pub fn thickness_saved(lens: Lens, other: Lens) -> Mm {
  claim result.units == shown_units(other.thickest()) - shown_units(lens.thickest())

  as_shown(other.thickest()) - as_shown(lens.thickest())
}

pub type Difference = visibly_thinner | not_visible | visibly_thicker

// How a lens looks beside another.
pub fn difference(lens: Lens, other: Lens, visible: Visible) -> Difference {
  claim (result is :visibly_thinner) == looks_thinner(lens.thickest(), other.thickest(), visible)
  claim (result is :visibly_thicker) == looks_thinner(other.thickest(), lens.thickest(), visible)

  // Rounding never sells a lens that isn't thinner, and moves the threshold by under 0.01 mm.
  spec gain = other.thickest().units - lens.thickest().units
  claim if result is :visibly_thinner { gain > 0 and gain > visible.units - 10 }
  claim if result is :not_visible { gain.abs() < visible.units + 10 }

  saved = thickness_saved(lens, other)
  if saved.abs() < visible {
    :not_visible
  } else if saved > 0 {
    :visibly_thinner
  } else {
    :visibly_thicker
  }
}
