// These tests read the figures back out of the report, and hold them to the model.
import random
import ./catalog { BaseCurve, Blank, Minimum, Price, RefractiveIndex }
import ./comparison { compare }
import ./glasses { compare_pairs }
import ./lens { cut }
import ./millimeters { Mm }
import ./model { Order, Place, random_blank, random_mount_edge, random_order }
import ./samples { frame_of, plain_blank, point_at, round_frame, rx }

// The cells of the table whose title starts this way. An empty cell is left out.
fn table_in(text: Str, title: Str) -> List<List<Text>> {
  found = text.split_text("\n\n").first_where(part => part.starts_with(title)) else return []
  found.lines()[1..].map(line => {
    line.split_text("  ").filter(cell => not cell.is_blank()).map(cell => Text(cell.trim()))
  })
}

// The first number in a cell.
fn figure(cell: Str) -> F64 {
  numbers = cell.words().filter_map(word => word.trim_suffix(",").trim_suffix("°").to_float())
  numbers.first() else panic("there's no number in {cell}")
}

// Half of the last digit that's shown, and 0.002 mm for measuring in thousandths at spots.
const thickness_tolerance = 0.007

// A lens as the table of materials gives it.
data Printed { blank: Blank, center: F64, thinnest: F64, thickest: F64, grams: F64 }

fn printed_lenses(text: Str, blanks: [Blank]) -> List<Printed> {
  rows = table_in(text, "The thinnest lens in each material")
  if rows.is_empty() { return [] }
  expect rows[0].join(",") == "Material,Blank,Center,Thinnest edge,Thickest edge,Weight,Price"
  rows[1..].map(row => {
    blank = blanks.first_where(listed => listed.name == row[1]) else panic("it's in the catalog")
    expect row[0] == blank.material and figure(row[6]) == F64(blank.price)
    Printed {
      blank,
      center: figure(row[2]),
      thinnest: figure(row[3]),
      thickest: figure(row[4]),
      grams: figure(row[5]),
    }
  })
}

fn Printed.name_among(self, lenses: [Printed]) -> Text {
  is_alone = lenses.all(other => other == self or other.blank.material != @blank.material)
  if is_alone { @blank.material } else { "{@blank.material} ({@blank.name})" }
}

fn check_measures(order: Order, lens: Printed) {
  edge = order.edge(lens.blank, lens.center)
  expect lens.center >= F64(lens.blank.min_center) and lens.thinnest >= order.least_edge(lens.blank)
  expect lens.thinnest.is_near(edge.min() else 0.0, thickness_tolerance)
  expect lens.thickest.is_near(edge.max() else 0.0, thickness_tolerance)
  expect lens.grams.is_near(order.grams(lens.blank, lens.center), 0.05 + lens.grams / 1000.0)
}

// The angle is rounded, so the thickest edge lies within half a degree of it.
fn check_thickest_edges(text: Str, order: Order, lenses: [Printed]) {
  rows = table_in(text, "Where the thickest edge falls")
  expect rows.map(row => row[0]) == lenses.map(lens => lens.name_among(lenses))
  for index, lens in lenses {
    (thickness, some(direction)) = rows[index][1].cut_text(" mm ") else panic("it has a unit")
    expect figure(thickness) == lens.thickest
    if direction == "all around" {
      expect lens.thickest - lens.thinnest <= 0.0101
      continue
    }

    degrees = figure(direction)
    nearby = order.rim(2000).filter(place => degrees_apart(place, degrees) <= 0.55)
    thickest = nearby.map(place => order.thickness(lens.blank, lens.center, place)).max()
    expect lens.thickest.is_near(thickest else 0.0, thickness_tolerance)
  }
}

fn degrees_apart(place: Place, degrees: F64) -> F64 {
  ((place.y.atan2(place.x).to_degrees() - degrees + 180.0).floor_mod(360.0) - 180.0).abs()
}

fn check_edges(text: Str, order: Order, lenses: [Printed]) {
  rows = table_in(text, "Edge thickness all the way around")
  expect rows.size == 25 and rows[0][2..] == lenses.map(lens => lens.name_among(lenses))
  for step, row in rows[1..] {
    expect row[0] == "{15 * step}°"
    for index, cell in row.last_items(lenses.size) {
      lens = lenses[index]
      exact = order.thickness(lens.blank, lens.center, order.rim_toward(15 * step))
      expect figure(cell).is_near(exact, thickness_tolerance)
      expect lens.thinnest <= figure(cell) <= lens.thickest
    }
  }
}

// Each back curve has to give the written power in the meridian that heads its column.
fn check_curves(text: Str, order: Order, lenses: [Printed]) {
  rows = table_in(text, "Curves")
  expect rows[1..].map(row => row[0]) == lenses.map(lens => lens.name_among(lenses))
  expect (figure(rows[0][2]) - figure(rows[0][4])).abs() == 90.0
  for index, lens in lenses {
    row = rows[index + 1]
    expect figure(row[1]) == F64(lens.blank.base_curve)
    for column in [2, 4] {
      power = order.back_power(lens.blank, lens.center, figure(rows[0][column]))
      radius = -1000.0 * (F64(lens.blank.index) - 1.0) / power
      expect figure(row[column]).is_near(-530.0 / radius, 0.00501)
      if figure(row[column]) == 0.0 {
        expect row[column + 1] == "flat"
      } else {
        expect figure(row[column + 1]).is_near(radius, 0.00501)
      }
    }
  }
}

// What a reader would work out from the table of materials, in hundredths of a millimeter.
fn Printed.bulk(self) -> Int {
  (100.0 * max(@center, @thickest)).round().to_int() else panic("it's finite")
}

// The lens that each blank makes, as a report on that blank alone gives it, thinnest first.
fn lenses_alone(job: Job, blanks: [Blank]) -> List<Printed> {
  comparisons = blanks.map(blank => compare(job, [blank], 0.5))
  comparisons
    .sorted_by(alone => alone.offers.map(lens => (lens.thickest(), lens.blank.price)))
    .flat_map(alone => printed_lenses(report(job, alone, :right), blanks))
}

fn check_heading(text: Str, lenses: [Printed]) {
  thinnest = lenses[0]
  expect lenses.map(lens => lens.bulk()).is_sorted()
  figures = "from blank {thinnest.blank.name}: {(F64(thinnest.bulk()) / 100.0).to_fixed(2)} mm"
  expect text.contains("\nThinnest lens  {thinnest.blank.material}, {figures} at its thickest\n")
}

fn Printed.looks_thinner_than(self, other: Printed, visible: Visible) -> Bool {
  10 * (other.bulk() - @bulk()) >= visible.units
}

// Here and below, the lenses come thinnest first.
fn cheapest_among(lenses: [Printed]) -> Printed { lenses.sorted_by(lens => lens.blank.price)[0] }

fn best_value_among(lenses: [Printed], visible: Visible) -> Printed {
  cheapest = cheapest_among(lenses)
  as_thin = cheapest_among(lenses.filter(lens => not lenses[0].looks_thinner_than(lens, visible)))
  if as_thin.looks_thinner_than(cheapest, visible) { as_thin } else { cheapest }
}

fn shown_among(lenses: [Printed], visible: Visible) -> List<Printed> {
  lenses.filter(lens => {
    lenses.first_where(other => other.blank.material == lens.blank.material) == lens
      or lens == cheapest_among(lenses)
      or lens == best_value_among(lenses, visible)
  })
}

fn check_best_value(text: Str, lenses: [Printed], visible: Visible) {
  best = best_value_among(lenses, visible)
  thinner = lenses.filter(lens => lens.looks_thinner_than(best, visible))
  ending: Text = if thinner.is_empty() {
    "the cheapest that looks as thin"
  } else {
    "the cheapest; a visibly thinner lens costs {cheapest_among(thinner).blank.price}"
  }

  figures = "{(F64(best.bulk()) / 100.0).to_fixed(2)} mm for {best.blank.price}"
  expect text.lines()[3]
    == "Best value     {best.blank.material}, from blank {best.blank.name}: {figures}, {ending}"
}

// A lens or a pair that could be ordered. Its thickness is in hundredths of a millimeter.
data Choice { origin: Text, bulk: Int, price: Price }

fn Printed.choice(self) -> Choice {
  origin: Text = "{@blank.material}, from blank {@blank.name}"
  Choice { origin, bulk: @bulk(), price: @blank.price }
}

// Whatever the report calls the best value, the patient hears of the cheapest choice that costs
// less and looks as thin. The choices come in the order that settles a tie in price.
fn check_costs_less(text: Str, choices: [Choice], visible: Visible) {
  best_line = text.lines()[3]
  best = choices.first_where(choice => best_line.starts_with("Best value     {choice.origin}: "))
    else panic("the best value can be ordered")
  alike = choices.filter(choice => {
    choice.price < best.price and 10 * (choice.bulk - best.bulk) < visible.units
  })

  expected = alike.sorted_by(choice => choice.price).first_items(1).map(choice => {
    figures = "{(F64(choice.bulk) / 100.0).to_fixed(2)} mm for {choice.price}"
    "Costs less     {choice.origin}: {figures}, the cheapest that looks as thin as the best value"
  })

  expect text.split_text("\n\n").list()[0].lines()[4..].map(line => Text(line)) == expected
}

// Words such as "0.4 g lighter".
fn change(saved: F64, places: Int, unit: Str, words: [Str; 3]) -> Text {
  if saved.abs() < 0.001 { return words[1] }
  "{saved.abs().to_fixed(places)} {unit} {if saved > 0.0 { words[0] } else { words[2] }}"
}

fn check_verdicts(text: Str, lenses: [Printed], visible: Visible) {
  cheapest = lenses.sorted_by(lens => lens.blank.price)[0]
  others = lenses.filter(lens => lens.blank != cheapest.blank)
  expected: List<List<Text>> = others.map(lens => {
    saved = cheapest.bulk() - lens.bulk()
    judged: Text = if 10 * saved >= visible.units {
      "visibly thinner"
    } else if -10 * saved >= visible.units {
      "visibly thicker"
    } else {
      "no visible difference"
    }

    row: List<Text> = [
      lens.name_among(lenses),
      judged,
      change(F64(saved) / 100.0, 2, "mm", ["thinner", "as thick", "thicker"]),
      change(cheapest.grams - lens.grams, 1, "g", ["lighter", "as heavy", "heavier"]),
      "+{lens.blank.price - cheapest.blank.price}",
    ]
    row
  })

  expect table_in(text, "Against {cheapest.name_among(lenses)}, the cheapest") == expected
}

fn random_catalog(edit rng: random.Rng) -> List<Blank> {
  var blanks = List<Blank>()
  for number in 0..6 {
    price = Price.units(1000 * rng.between(1, 4))
    material: Text = "M{rng.below(4)}"
    blanks.push(Blank { ..random_blank(edit rng), name: "B{number}", material, price })
  }

  blanks
}

fn check_figures(order: Order, blanks: [Blank]) {
  job = order.job()
  text = report(job, compare(job, blanks, 0.5), :right)
  lenses = printed_lenses(text, blanks)
  if lenses.is_empty() { return }

  for lens in lenses { check_measures(order, lens) }
  check_thickest_edges(text, order, lenses)
  check_edges(text, order, lenses)
  check_curves(text, order, lenses)
}

test "the printed figures are the model's, for any prescription in a lopsided frame" (seed: u64) {
  var rng = random.new(seed)
  order = random_order(edit rng)
  check_figures(order, random_catalog(edit rng))
}

test "the printed figures are the model's for any mount too" (seed: u64) {
  var rng = random.new(seed)
  order = Order { ..random_order(edit rng), mount_edge: random_mount_edge(edit rng) }
  check_figures(order, random_catalog(edit rng))
}

// These are right at each difference between two thicknesses, and just above it.
fn telling_thresholds(bulks: [Int]) -> List<Visible> {
  gaps = bulks.flat_map(bulk => bulks.map(other => 10 * (bulk - other)))
  Set.of(gaps.flat_map(gap => [gap, gap + 1]).filter(gap => gap > 0)).map(gap => Visible.units(gap))
}

test "the advice follows from the printed figures and prices" (seed: u64) {
  var rng = random.new(seed)
  job = random_order(edit rng).job()
  blanks = random_catalog(edit rng)
  every_lens = lenses_alone(job, blanks)
  for visible in telling_thresholds(every_lens.map(lens => lens.bulk())) {
    text = report(job, compare(job, blanks, visible), :right)
    lenses = printed_lenses(text, blanks)
    expect lenses == shown_among(every_lens, visible)
    check_heading(text, lenses)
    check_best_value(text, every_lens, visible)
    check_verdicts(text, lenses, visible)
  }
}

// As in a real catalog, a higher index costs more. With so few values, blanks often tie.
fn graded_catalog(edit rng: random.Rng) -> List<Blank> {
  var blanks = List<Blank>()
  for number in 0..8 {
    grade = number % 4
    blanks.push(Blank {
      ..plain_blank(),
      name: "B{number}",
      material: "M{grade}",
      index: RefractiveIndex.units(15_000 + 800 * grade),
      base_curve: BaseCurve.units(100 * rng.between(2, 4)),
      min_center: Minimum.units(100 * rng.between(14, 15)),
      price: Price.units(1000 * (grade + rng.between(1, 2))),
    })
  }

  blanks
}

// A sliver that reaches 20 mm from the pupil. Its edge is short, so it's quick to cut many times.
fn minus_job(edit rng: random.Rng) -> Job {
  frame = frame_of([point_at(20.0, 0.0), point_at(1.0, 2.0), point_at(1.0, 4.0)])
  Job { prescription: rx("-{rng.between(1, 8)}"), frame }
}

test "no cheaper lens that looks as thin as the best value goes unmentioned" (seed: u64) {
  var rng = random.new(seed)
  job = minus_job(edit rng)
  blanks = graded_catalog(edit rng)
  choices = lenses_alone(job, blanks).map(lens => lens.choice())
  for visible in telling_thresholds(choices.map(lens => lens.bulk)) {
    check_costs_less(report(job, compare(job, blanks, visible), :right), choices, visible)
  }
}

// A pair and the thicknesses of its two lenses, the thicker first.
data Mates { choice: Choice, thicknesses: List<Mm> }

// Every allowed pair, thinnest first, from a run for each eye and blank.
fn pairs_alone(job: PairJob, blanks: [Blank]) -> List<Choice> {
  var found = List<Mates>()
  for a in blanks {
    :made(right) = cut(job.right, a) else continue
    for b in blanks {
      if a.material != b.material or (a.base_curve - b.base_curve).abs() > job.tolerance {
        continue
      }

      :made(left) = cut(job.left, b) else continue
      thicknesses = [right.thickest(), left.thickest()].sorted().reversed()
      origin: Text = "{a.material}, from blanks {a.name} and {b.name}"
      bulk = (thicknesses[0].units + 5) / 10
      found.push(Mates { choice: Choice { origin, bulk, price: a.price + b.price }, thicknesses })
    }
  }

  found.sorted_by(mates => mates.thicknesses).map(mates => mates.choice)
}

test "no cheaper pair that looks as thin as the best value goes unmentioned" (seed: u64) {
  var rng = random.new(seed)
  job = PairJob { right: minus_job(edit rng), left: minus_job(edit rng), bridge: 18, tolerance: 1 }
  blanks = graded_catalog(edit rng)
  choices = pairs_alone(job, blanks)
  for visible in telling_thresholds(choices.map(pair => pair.bulk)) {
    check_costs_less(pair_report(job, compare_pairs(job, blanks, visible)), choices, visible)
  }
}

test "the tables have each material's thinnest, the cheapest and the best value" (seed: u64) {
  var rng = random.new(seed)
  job = random_order(edit rng).job()
  blanks = random_catalog(edit rng)
  visible = Visible.units(rng.between(1, 2000))
  every_lens = lenses_alone(job, blanks)
  expected = shown_among(every_lens, visible)
  text = report(job, compare(job, blanks, visible), :right)
  expect printed_lenses(text, blanks) == expected

  thinnest = expected.first() else return
  has_repeats = Set.of(expected.map(lens => lens.blank.material)).size < expected.size
  expect text.contains("material, with the cheapest and the best value (mm)\n") == has_repeats
  expect text.contains("\nThe right lens in {thinnest.name_among(expected)}, facing")
}

test "the report lists each blank that's turned down, with its reason" (seed: u64) {
  var rng = random.new(seed)
  job = random_order(edit rng).job()
  var blanks = random_catalog(edit rng), expected = List<List<Text>>()
  for edit blank in blanks {
    if rng.below(4) == 0 { blank.diameter = 50 }
    :refused(reason) = cut(job, blank) else continue
    why: Text = match reason {
      :too_small => "too small to cover the outline: 50 mm across"
      :convex_back => "too flat: its back would be convex"
      :too_steep => "its back would be too steep to reach the edge"
    }

    expected.push([blank.material, blank.name, why])
  }

  text = report(job, compare(job, blanks, 0.5), :right)
  expect table_in(text, "Blanks that can't make this lens") == expected
}

test "a plus lens is judged by its center, and a flat back has no radius" {
  // The low index leaves a back that's flat to within 0.005 D, as in lens.tests.
  job = Job { prescription: rx("+8.25"), frame: round_frame(10.0) }
  low = Blank { ..plain_blank(), base_curve: 8.48, min_center: 5.69 }
  high = Blank { ..low, name: "high", material: "High", index: 1.7, min_center: 5, price: 30 }
  text = report(job, compare(job, [low, high], 0.5), :right)
  lenses = printed_lenses(text, [low, high])
  expect lenses.map(lens => lens.center) == [5.0, 5.69]
  expect lenses.all(lens => lens.thickest < lens.center)
  check_heading(text, lenses)
  check_best_value(text, lenses, 0.5)
  check_verdicts(text, lenses, 0.5)
  expect table_in(text, "Curves")[2].join(" ") == "Plain 8.48 0.00 flat 0.00 flat"
}
