// Tries every blank in the catalog, and keeps the thinnest lens of each material.
import ./catalog { Blank }
import ./lens { Job, Lens, Refusal, cut }
import ./millimeters { Mm, as_shown }

pub data Refused { blank: Blank, reason: Refusal }

// `offers` has one lens for each material that can make one, thinnest first.
pub type Comparison { pub readonly offers: List<Lens>, pub readonly refused: List<Refused> }
  claim every i in 0..@offers.size, j in 0..i { is_no_worse(@offers[j], @offers[i]) }

pub fn compare(job: Job, blanks: [Blank]) -> Comparison {
  // Each offer is cut from a blank in the catalog, which covers the outline.
  claim every offer in result.offers {
    blanks.has(offer.blank) and job.frame.is_covered_by(offer.blank.diameter)
  }

  claim every offer in result.offers {
    cut(job, offer.blank) is :made(lens) and identical(lens, offer)
  }

  // No blank makes a better lens than its material's offer, or than the first offer.
  claim every blank in blanks {
    if cut(job, blank) is :made(lens) { has_rival(result.offers, lens) }
  }

  // Each blank that's turned down is listed with its reason, and no other is.
  claim every blank in blanks {
    if cut(job, blank) is :refused(reason) { result.refused.has(Refused { blank, reason }) }
  }

  claim every entry in result.refused {
    blanks.has(entry.blank) and cut(job, entry.blank) is :refused(reason) and reason == entry.reason
  }

  claim every material: Text {
    result.offers.count(offer => offer.blank.material == material) <= 1
  }

  var offers = List<Lens>(), refused = List<Refused>()
  for blank in blanks {
    match cut(job, blank) {
      :made(lens) => keep_if_best(edit offers, lens)
      :refused(reason) => refused.push(Refused { blank, reason })
    }
  }

  offers.sort_by(offer => rank(offer))
  Comparison { offers, refused }
}

spec fn has_rival(offers: [Lens], lens: Lens) -> Bool {
  any offer in offers {
    offer.blank.material == lens.blank.material and is_no_worse(offer, lens)
  }
}

spec fn is_no_worse(lens: Lens, other: Lens) -> Bool {
  lens.thickest() < other.thickest()
    or (lens.thickest() == other.thickest() and lens.blank.price <= other.blank.price)
}

// Of two equally thin lenses, the cheaper is better.
fn rank(lens: Lens) -> (Int, Int) { (lens.thickest().units, lens.blank.price.units) }

// The offers stay in the catalog's order, which the sort keeps for those that tie.
fn keep_if_best(edit offers: List<Lens>, take lens: Lens) {
  if offers.find_where(offer => offer.blank.material == lens.blank.material) is some(index) {
    if rank(offers[index]) <= rank(lens) { return }
    offers.remove(index)
  }

  offers.push(lens)
}

// The offer that the costlier ones are judged against. Of equally cheap ones, it's the thinnest.
pub fn Comparison.cheapest(self) -> read Lens? { @offers.min_by(offer => offer.blank.price) }

// The cheapest offer that nobody could tell from the thinnest. Paying more than this doesn't show.
pub fn Comparison.best_value(self, visible: Mm) -> read Lens? {
  thinnest = try @offers.first()

  // The offers are in order of thickness, so the ones that look as thin come first.
  count = @offers.count(offer => difference(thinnest, offer, visible) == :not_visible)
  @offers[..count].min_by(offer => offer.blank.price)
}

// It goes by the figures that are shown, so that a reader who subtracts them gets the same answer.
pub fn thickness_saved(lens: Lens, other: Lens) -> Mm {
  as_shown(other.thickest()) - as_shown(lens.thickest())
}

pub type Difference = visibly_thinner | not_visible | visibly_thicker

// How a lens looks beside another, if `visible` is the least difference that anyone notices.
pub fn difference(lens: Lens, other: Lens, visible: Mm) -> Difference {
  saved = thickness_saved(lens, other)
  if saved.abs() < visible {
    :not_visible
  } else if saved > 0 {
    :visibly_thinner
  } else {
    :visibly_thicker
  }
}
