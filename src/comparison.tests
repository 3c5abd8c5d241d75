import ./advice { difference, thickness_saved }
import ./catalog { BaseCurve, Price, RefractiveIndex }
import ./millimeters { Mm }
import ./samples { box_frame, made, plain_blank, rx }

fn blank(name: Str, material: Str, index: RefractiveIndex, price: Price) -> Blank {
  Blank { ..plain_blank(), name, material, index, price }
}

fn offered(sphere: Str, blanks: [Blank]) -> Text {
  comparison = compare(Job { prescription: rx(sphere), frame: box_frame() }, blanks, 0.5)
  comparison.offers.map(offer => offer.blank.name).join(" ")
}

test "each material's thinnest blank is offered, with the cheapest, and the thinnest comes first" {
  blanks = [
    blank("steep", "Low", 1.5, 10),
    Blank { ..blank("flat", "Low", 1.5, 12), base_curve: 1 },
    blank("high", "High", 1.74, 90),
  ]
  expect offered("-6", blanks) == "high flat steep"
  expect offered("-6", blanks.reversed()) == "high flat steep"
}

test "a tie goes to the cheaper blank, and then to the first" {
  blanks = [blank("a", "M", 1.6, 30), blank("b", "M", 1.6, 20), blank("c", "M", 1.6, 20)]
  expect offered("+2", blanks) == "b"
}

test "a tie between materials goes to the blank that's first, wherever its material began" {
  steep = Blank { ..blank("steep", "A", 1.5, 20), base_curve: 6 }
  expect offered("-4", [steep, blank("b", "B", 1.5, 20), blank("a", "A", 1.5, 20)]) == "b a"
}

test "of two cheapest lenses that tie, the first in the catalog is offered, and comes first" {
  thin = blank("thin", "A", 1.74, 90)
  (a, b) = (blank("a", "A", 1.5, 20), blank("b", "B", 1.5, 20))
  expect offered("-4", [thin, a, b]) == "thin a b"
  expect offered("-4", [thin, b, a]) == "thin b"
}

test "a blank that's too small isn't offered, however thin it would be" {
  small = Blank { ..blank("small", "High", 1.74, 1), diameter: 55 }
  job = Job { prescription: rx("-6"), frame: box_frame() }
  comparison = compare(job, [small, plain_blank()], 0.5)
  expect comparison.offers.map(offer => offer.blank) == [plain_blank()]
  expect comparison.refused == [Refused { blank: small, reason: :too_small }]
  expect comparison.advice.cheapest()?.source == plain_blank()
  expect offered("-6", [small]) == ""
}

test "a difference is visible from the threshold up, in either direction" {
  usual = made(rx("-5"), box_frame()).thickest()
  thin = made(rx("-5"), box_frame(), blank("high", "High", 1.74, 90)).thickest()
  saved = thickness_saved(thin, usual)
  expect saved == 1.91  // 7.435 mm is shown as 7.44, and 5.530 mm as 5.53.
  expect difference(thin, usual, saved) == :visibly_thinner
  expect difference(usual, thin, saved) == :visibly_thicker
  expect difference(thin, usual, saved + 0.001) == :not_visible
}

test "the best value is the cheapest that looks as thin as the thinnest" {
  // Their thickest edges are 7.44, 5.80 and 5.53 mm.
  blanks = [plain_blank(), blank("mid", "Mid", 1.69, 50), blank("high", "High", 1.74, 90)]
  job = Job { prescription: rx("-5"), frame: box_frame() }
  expect compare(job, blanks, 0.1).advice.best_value()?.source.name == "high"
  expect compare(job, blanks, 0.5).advice.best_value()?.source.name == "mid"
  expect compare(job, blanks, 2).advice.best_value()?.source.name == "plain"
}

type Few = Int where 0 <= it <= 3
data Entry { material: Few, index: Few, curve: Few, price: Few, is_small: Bool }
type Entries = List<Entry> where it.size <= 10

// With so few values, blanks often tie, and some are too small, too flat or too steep.
fn catalog_of(entries: [Entry]) -> List<Blank> {
  curves: List<BaseCurve> = [0, 3, 3.25, 15]
  indexes: List<RefractiveIndex> = [1.5, 1.51, 1.6, 1.74]
  prices: List<Price> = [0, 20, 20.01, 90]
  List.filled_by(entries.size, at => {
    entry = entries[at]
    Blank {
      ..blank("B{at}", "M{entry.material}", indexes[entry.index], prices[entry.price]),
      base_curve: curves[entry.curve],
      diameter: if entry.is_small { 55 } else { 70 },
    }
  })
}

fn toric_job() -> Job { Job { prescription: rx("+1", "-5", 30), frame: box_frame() } }

type Threshold = Mm where 0.001 <= it <= 2

test "the offers and the advice follow from ranking every lens" (
  entries: Entries,
  visible: Threshold,
) {
  job = toric_job()
  blanks = catalog_of(entries)
  var lenses = List<Lens>(), refused = List<Refused>()
  for listed in blanks {
    match cut(job, listed) {
      :made(lens) => lenses.push(lens)
      :refused(reason) => refused.push(Refused { blank: listed, reason })
    }
  }

  comparison = compare(job, blanks, visible)
  expect comparison.refused == refused

  ranked = lenses.sorted_by(lens => (lens.thickest(), lens.blank.price))
  by_price = ranked.sorted_by(lens => lens.blank.price)
  cheapest = by_price.first()?.blank
  as_thin =
    by_price.first_where(lens => thickness_saved(ranked[0].thickest(), lens.thickest()) < visible)
  is_worth_it =
    as_thin is some(lens) and thickness_saved(lens.thickest(), by_price[0].thickest()) >= visible
  best = if is_worth_it { as_thin?.blank } else { cheapest }
  expect comparison.advice.cheapest()?.source == cheapest
  expect comparison.advice.best_value()?.source == best

  var expected = List<Blank>()
  for listed in ranked.map(lens => lens.blank) {
    is_thinnest = not expected.any(kept => kept.material == listed.material)
    if is_thinnest or listed == cheapest or listed == best { expected.push(listed) }
  }

  expect comparison.offers.map(offer => offer.blank) == expected
}
