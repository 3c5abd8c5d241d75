import random
import ./advice { best_value_of, cheaper_lookalike, cheapest_of, cheapest_thinner_than, shortlist }
import ./catalog { Price }
import ./millimeters { Mm }
import ./samples { plain_blank }

fn lens_of(blank: Blank, thickest: Mm) -> Candidate<Blank> {
  Candidate { source: blank, material: blank.material, thickest, price: blank.price }
}

fn lens(name: Str, thickest: Mm, price: Price = 20, base_curve: BaseCurve = 4) -> Candidate<Blank> {
  lens_of(Blank { ..plain_blank(), name, price, base_curve }, thickest)
}

fn shown(rights: [Candidate<Blank>], lefts: [Candidate<Blank>], tolerance: Tolerance = 1) -> Text {
  shortlist(contenders(rights, lefts, tolerance), 0.5)
    .map(pair => "{pair.source.right.name}+{pair.source.left.name}")
    .join(" ")
}

test "base curves may differ by the tolerance, either way, and no more" {
  expect shown([lens("a", 3)], [lens("b", each(2, 4), base_curve: each(3, 5))]) == "a+b"
  expect shown([lens("a", 3)], [lens("b", each(2, 4), base_curve: each(2.99, 5.01))]) == ""
  expect shown([lens("a", 3)], [lens("b", 2, base_curve: 4.01), lens("a", 3)], 0) == "a+a"
}

test "two materials never make a pair" {
  expect shown([lens("a", 3)], [lens_of(Blank { ..plain_blank(), material: "plain" }, 3)], 25) == ""
}

test "nothing is paid to thin the lens that's already the thinner" {
  expect shown([lens("a", 5)], [lens("thin", 2, 90), lens("cheap", 5, 10)]) == "a+cheap"
}

test "a tie goes to the thinner second lens, then to the first right blank, then to the first left" {
  expect shown([lens("a", 5)], [lens("b", 3), lens("c", 2.999)]) == "a+c"
  expect shown([lens("a", 5)], [lens("b", 3), lens("c", 3)]) == "a+b"

  rights = [lens("a", 5, base_curve: 8), lens("b", 5)]
  expect shown(rights, [lens("c", 3), lens("d", 3, base_curve: 8)]) == "a+d"
  expect shown(rights, [lens("c", 2.999), lens("d", 3, base_curve: 8)]) == "b+c"
}

// Every allowed pair, found the slow way, in the order that NOTES.md gives for ties. It shares no
// code with `contenders`.
fn every_pair(
  rights: [Candidate<Blank>],
  lefts: [Candidate<Blank>],
  tolerance: Tolerance,
) -> List<Candidate<Blanks>> {
  var pairs = List<(Mm, Candidate<Blanks>)>()
  for right in rights {
    for left in lefts {
      gap = right.source.base_curve - left.source.base_curve
      if right.material != left.material or gap > tolerance or -gap > tolerance { continue }
      both = [right.thickest, left.thickest].sorted()
      source = Blanks { right: right.source, left: left.source }
      price = right.price + left.price
      pairs.push((both[0], Candidate { source, material: left.material, thickest: both[1], price }))
    }
  }

  pairs.sorted_by(((thinner, _)) => thinner).map(((_, pair)) => pair)
}

// With so few values, pairs often tie.
fn random_lenses(edit rng: random.Rng, blanks: [Blank]) -> List<Candidate<Blank>> {
  usable = blanks.filter(_ => rng.below(4) > 0)
  usable.map(blank => lens_of(blank, Mm.units(2000 + 300 * rng.below(5))))
}

test "the advice is the same as from every allowed pair" (seed: u64) {
  var rng = random.new(seed)
  for size in 1..=24 {
    blanks = List.filled_by(size, at => Blank {
      ..plain_blank(),
      name: "B{at}",
      material: "M{rng.below(3)}",
      base_curve: BaseCurve.units(100 * rng.below(5)),
      price: Price.units(1000 * rng.below(4)),
    })

    rights = random_lenses(edit rng, blanks)
    lefts = random_lenses(edit rng, blanks)
    tolerance = Tolerance.units(100 * rng.below(4))
    few = contenders(rights, lefts, tolerance)
    pairs = every_pair(rights, lefts, tolerance)
    expect shortlist(few, 0.5) == shortlist(pairs, 0.5)
    expect cheapest_of(few) == cheapest_of(pairs)
    expect best_value_of(few, 0.5) == best_value_of(pairs, 0.5)
    if best_value_of(pairs, 0.5) is some(best) {
      expect cheapest_thinner_than(best, few, 0.5) == cheapest_thinner_than(best, pairs, 0.5)
      expect cheaper_lookalike(best, few, 0.5) == cheaper_lookalike(best, pairs, 0.5)
    }
  }
}
