// Chooses the lenses to show and to advise, by their thicknesses and prices. The same rules serve
// for pairs of lenses.
import ./catalog { Money, Name }
import ./millimeters { Mm, as_shown, shown_units }

pub type Thickness = Mm where it > 0

// Something that the catalog can make, and how thick it is at its thickest. `source` is what it's
// cut from. It leaves out the edge, which is too large to keep for every blank.
pub data Candidate<S> { source: S, material: Name, thickest: Thickness, price: Money }

// The advice on one lens, or on a pair. `shown` has the candidates that the tables and the picture
// give, thinnest first.
pub type Advice<S: Key + Copy> {
  pub readonly candidates: List<Candidate<S>>,
  pub readonly shown: List<Candidate<S>>,
  pub readonly visible: Visible,
}
  claim every i in 0..@shown.size, j in 0..i { @shown[j].is_no_worse(@shown[i]) }
  claim every entry in @shown { @candidates.has(entry) }
  claim every entry in @candidates { @shown.size > 0 and @shown[0].thickest <= entry.thickest }
  claim if best_value_of(@candidates, @visible) is some(best) { @shown.has(best) }
  claim @shown == shortlist(@candidates, @visible)

pub fn advise<S: Key + Copy>(take candidates: List<Candidate<S>>, visible: Visible) -> Advice<S> {
  claim identical(result.candidates, old candidates) and result.visible == visible

  shown = shortlist(candidates, visible)
  Advice { candidates, shown, visible }
}

// The cheapest in the catalog, which the others that are shown are judged against.
pub fn Advice.cheapest(self) -> Candidate<S>? {
  claim (result is none) == @shown.is_empty()
  claim if result is some(chosen) { @shown.has(chosen) and is_cheapest(chosen, @candidates) }

  cheapest_of(@candidates)
}

pub fn Advice.best_value(self) -> Candidate<S>? {
  claim (result is none) == @shown.is_empty()
  claim if result is some(best) {
    is_best_value(best, @candidates, @visible) and @shown.has(best)
  }

  // Whatever costs less is visibly thicker than the thinnest.
  claim if result is some(best) {
    every other in @candidates {
      if other.price < best.price { looks_thinner(@shown[0].thickest, other.thickest, @visible) }
    }
  }

  // Paying more than the least always shows.
  claim if result is some(best) {
    every other in @candidates {
      if other.price < best.price and @has_none_cheaper(other) {
        looks_thinner(best.thickest, other.thickest, @visible)
      }
    }
  }

  best_value_of(@candidates, @visible)
}

spec fn Advice.has_none_cheaper(self, entry: Candidate<S>) -> Bool {
  every other in @candidates { entry.price <= other.price }
}

// The cheapest that costs less than the best value and looks as thin. It may not be shown.
pub fn Advice.costs_less(self) -> Candidate<S>? {
  claim if result is some(chosen) {
    @candidates.has(chosen) and @best_value() is some(best) and chosen.undercuts(best, @visible)
  }

  claim if @best_value() is some(best) {
    every other in @candidates {
      if other.undercuts(best, @visible) { result is some(chosen) and chosen.costs_no_more(other) }
    }
  }

  cheaper_lookalike(try @best_value(), @candidates, @visible)
}

// Each material's thinnest, the cheapest and the best value, thinnest first.
pub fn shortlist<S: Key + Copy>(
  candidates: [Candidate<S>],
  visible: Visible,
) -> List<Candidate<S>> {
  claim every entry in result { candidates.has(entry) }
  claim every entry in candidates { entry.has_rival_in(result) }
  claim if cheapest_of(candidates) is some(cheapest) { result.has(cheapest) }
  claim if best_value_of(candidates, visible) is some(best) { result.has(best) }
  claim every i in 0..result.size, j in 0..i {
    result[j] != result[i] and result[j].is_no_worse(result[i])
  }

  // Only the cheapest and the best value can follow another of their material.
  claim every i in 0..result.size, j in 0..i {
    if result[j].material == result[i].material {
      result[i] == cheapest_of(candidates) or result[i] == best_value_of(candidates, visible)
    }
  }

  cheapest = cheapest_of(candidates)
  best = best_value_of(candidates, visible)
  ranked = candidates.sorted_by(candidate => candidate.rank())
  var chosen = List<Candidate<S>>()
  for at, entry in ranked {
    // What's chosen ranks ahead of what's left, and nothing that belongs has been passed over.
    invariant every kept in chosen, i in at..ranked.size { kept.is_no_worse(ranked[i]) }
    invariant every i in 0..at { ranked[i].has_rival_in(chosen) }
    invariant every i in 0..at {
      if ranked[i] == cheapest or ranked[i] == best { chosen.has(ranked[i]) }
    }

    is_thinnest = not chosen.any(kept => kept.material == entry.material)
    if (is_thinnest or entry == cheapest or entry == best) and not chosen.has(entry) {
      chosen.push(entry)
    }
  }

  chosen
}

// Of two equally thin lenses, the cheaper is better. A sort leaves a full tie in the catalog's
// order.
fn Candidate.rank(self) -> (Int, Int) { (@thickest.units, @price.units) }

spec fn Candidate.has_rival_in(self, chosen: [Candidate<S>]) -> Bool {
  any kept in chosen { kept.material == @material and kept.is_no_worse(self) }
}

pub spec fn Candidate.is_no_worse(self, other: Candidate<S>) -> Bool {
  @thickest < other.thickest or (@thickest == other.thickest and @price <= other.price)
}

// The least difference in thickness that anyone notices.
pub type Visible = Mm where it > 0, "must be more than 0"

pub spec fn looks_thinner(thickness: Mm, other: Mm, visible: Visible) -> Bool {
  shown_units(other) - shown_units(thickness) >= visible.units
}

pub fn is_visibly_thinner(thickness: Mm, other: Mm, visible: Visible) -> Bool {
  as_shown(other) - as_shown(thickness) >= visible
}

// Of equally cheap ones, it's the thinnest, and then the first.
pub fn cheapest_of<S: Key + Copy>(candidates: [Candidate<S>]) -> Candidate<S>? {
  claim (result is none) == candidates.is_empty()
  claim if result is some(chosen) { candidates.has(chosen) and is_cheapest(chosen, candidates) }

  candidates.min_by(candidate => (candidate.price.units, candidate.thickest.units))
}

// It's cheaper, or costs the same and is no thicker.
pub spec fn Candidate.costs_no_more(self, other: Candidate<S>) -> Bool {
  @price < other.price or (@price == other.price and @thickest <= other.thickest)
}

pub spec fn is_cheapest<S: Key + Copy>(chosen: Candidate<S>, candidates: [Candidate<S>]) -> Bool {
  every other in candidates { chosen.costs_no_more(other) }
}

spec fn looks_as_thin<S: Key + Copy>(
  chosen: Candidate<S>,
  candidates: [Candidate<S>],
  visible: Visible,
) -> Bool {
  every other in candidates { not looks_thinner(other.thickest, chosen.thickest, visible) }
}

spec fn is_cheapest_as_thin<S: Key + Copy>(
  chosen: Candidate<S>,
  candidates: [Candidate<S>],
  visible: Visible,
) -> Bool {
  looks_as_thin(chosen, candidates, visible) and every other in candidates {
    if looks_as_thin(other, candidates, visible) { chosen.costs_no_more(other) }
  }
}

pub spec fn is_best_value<S: Key + Copy>(
  best: Candidate<S>,
  candidates: [Candidate<S>],
  visible: Visible,
) -> Bool {
  candidates.has(best)
    and (is_cheapest(best, candidates) or is_cheapest_as_thin(best, candidates, visible))
    and every cheapest in candidates, as_thin in candidates {
      if is_cheapest(cheapest, candidates) and is_cheapest_as_thin(as_thin, candidates, visible) {
        if looks_thinner(as_thin.thickest, cheapest.thickest, visible) {
          is_cheapest_as_thin(best, candidates, visible)
        } else {
          is_cheapest(best, candidates)
        }
      }
    }
}

// The cheapest lens that nobody could tell from the thinnest, so long as it's visibly thinner than
// the cheapest of all. Otherwise it's the cheapest of all.
pub fn best_value_of<S: Key + Copy>(candidates: [Candidate<S>], visible: Visible) -> Candidate<S>? {
  claim (result is none) == candidates.is_empty()
  claim if result is some(best) { is_best_value(best, candidates, visible) }

  thinnest = (try candidates.min_by(candidate => candidate.thickest)).thickest
  cheapest = try cheapest_of(candidates)
  as_thin = try cheapest_of(
    candidates.filter(other => not is_visibly_thinner(thinnest, other.thickest, visible))
  )

  // These two are what `is_best_value` calls `cheapest` and `as_thin`.
  prove is_cheapest(cheapest, candidates)
  prove candidates.has(as_thin) and candidates.has(cheapest)
  prove is_cheapest_as_thin(as_thin, candidates, visible)
  if is_visibly_thinner(as_thin.thickest, cheapest.thickest, visible) { as_thin } else { cheapest }
}

// The cheapest lens that's visibly thinner than this one, if any is.
pub fn cheapest_thinner_than<S: Key + Copy>(
  lens: Candidate<S>,
  candidates: [Candidate<S>],
  visible: Visible,
) -> Candidate<S>? {
  claim if result is some(chosen) {
    candidates.has(chosen) and looks_thinner(chosen.thickest, lens.thickest, visible)
  }

  claim every other in candidates {
    if looks_thinner(other.thickest, lens.thickest, visible) {
      result is some(chosen) and chosen.price <= other.price
    }
  }

  cheapest_of(
    candidates.filter(other => is_visibly_thinner(other.thickest, lens.thickest, visible))
  )
}

pub spec fn Candidate.undercuts(self, lens: Candidate<S>, visible: Visible) -> Bool {
  @price < lens.price and not looks_thinner(lens.thickest, @thickest, visible)
}

// The cheapest lens that costs less than this one and looks as thin, if any does.
pub fn cheaper_lookalike<S: Key + Copy>(
  lens: Candidate<S>,
  candidates: [Candidate<S>],
  visible: Visible,
) -> Candidate<S>? {
  claim if result is some(chosen) { candidates.has(chosen) and chosen.undercuts(lens, visible) }
  claim every other in candidates {
    if other.undercuts(lens, visible) { result is some(chosen) and chosen.costs_no_more(other) }
  }

  cheapest_of(candidates.filter(other => {
    other.price < lens.price and not is_visibly_thinner(lens.thickest, other.thickest, visible)
  }))
}

// It goes by the figures that are shown, so that a reader who subtracts them gets the same answer.
pub fn thickness_saved(thickness: Thickness, other: Thickness) -> Mm {
  claim result.units == shown_units(other) - shown_units(thickness)

  as_shown(other) - as_shown(thickness)
}

pub type Difference = visibly_thinner | not_visible | visibly_thicker

// How a lens looks beside another.
pub fn difference(thickness: Thickness, other: Thickness, visible: Visible) -> Difference {
  claim (result is :visibly_thinner) == looks_thinner(thickness, other, visible)
  claim (result is :visibly_thicker) == looks_thinner(other, thickness, visible)

  // Rounding never sells a lens that isn't thinner, and moves the threshold by under 0.01 mm.
  spec gain = other.units - thickness.units
  claim if result is :visibly_thinner { gain > 0 and gain > visible.units - 10 }
  claim if result is :not_visible { gain.abs() < visible.units + 10 }

  saved = thickness_saved(thickness, other)
  if saved.abs() < visible {
    :not_visible
  } else if saved > 0 {
    :visibly_thinner
  } else {
    :visibly_thicker
  }
}
