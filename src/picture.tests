import random
import ./catalog { Blank, RefractiveIndex, read_blanks }
import ./comparison { compare }
import ./fitting { Fitting, Measurement }
import ./glasses { compare_pairs }
import ./lens { cut }
import ./model { Order, Place, random_order }
import ./outline { Outline, Point }
import ./prescription { Form, Power, Prescription }
import ./samples {
  box_frame, cat_eye, frame_of, long_named_blanks, lopsided, made, plain_blank, point_at, rectangle,
  round_frame, rx, sample_blanks, traced,
}

fn drawn(job: Job, blank: Blank) -> Text? { picture(job, compare(job, [blank], 0.5), :right) }

test "the ring is on the thickest corner, with y upward" {
  // The outline is 264 by 198 pixels, centered on (200, 220). Its upper right corner is farthest.
  job = Job { prescription: rx("-4"), frame: box_frame(Point { x: -3, y: -2 }) }
  svg = drawn(job, plain_blank()) else ""
  expect svg.replace("'", "\"").contains(`<circle cx="332.0" cy="121.0"`)
}

test "a material's name can't add markup" {
  job = Job { prescription: rx("-4"), frame: box_frame() }
  svg = drawn(job, Blank { ..plain_blank(), material: "<b>A&B" }) else ""
  expect svg.contains("&lt;b&gt;A&amp;B") and not svg.contains("<b>")
}

test "the cross section is as thick as the lens, at its middle and its ends" {
  frame = box_frame()
  section = cross_section(made(rx("-5"), frame), frame)
  expect section[0].x.is_near(-30.0, 1e-6) and section[60].x.is_near(30.0, 1e-6)
  expect (section[91].y - section[30].y).is_near(2.0, 1e-6)
  expect (section[121].y - section[0].y).is_near(7.436, 0.001)
}

test "any lens that can be made can be drawn" (
  prescription: Prescription,
  blank: Blank,
  mount_edge: Minimum?,
) {
  reach = F64(blank.diameter) / 2.0 - 0.001
  frame = frame_of([point_at(reach, 0.0), point_at(reach / 2.0, 2.0), point_at(1.0, 4.0)])
  job = Job { prescription, frame, mount_edge }
  if cut(job, blank) is :refused(_) { return }

  check_numbers_are_real(drawn(job, blank) else "", blank)
}

// Only a name may spell NaN, and it may be wrapped in the middle of that.
fn check_numbers_are_real(svg: Str, blank: Blank) {
  expect svg.ends_with("</svg>\n")
  expect not svg.split('<').any(element => element.cut('>').0.contains("NaN"))
  expect all_words(svg).count("NaN") == blank.name.count("NaN") + blank.material.count("NaN")
}

test "a name that's wrapped inside a word loses no letter" {
  blank = Blank { ..plain_blank(), material: "aaNaNNaNNaNNaNNaNNaNNaN" }
  job = Job { prescription: rx("-4"), frame: box_frame() }
  check_numbers_are_real(drawn(job, blank) else "", blank)
}

// The outline is 280.5 by 203.5 pixels at full scale, so it's shrunk to 270 pixels across.
fn lopsided_order() -> Order {
  Order {
    form: Form { sphere: Power { quarters: 7 }, cylinder: Power { quarters: -25 }, axis: 35 },
    corners: Outline.read(lopsided).points,
    pupil: Point { x: -3, y: 1.5 },
  }
}

const lopsided_scale = 270.0 / 51.0

// Where a pixel of the front view is, from the pupil. The middle of the outline is at (200, 220).
fn lopsided_place(x: F64, y: F64) -> Place {
  Place { x: (x - 200.0) / lopsided_scale + 2.5, y: (220.0 - y) / lopsided_scale - 2.0 }
}

// Each element of this kind, up to the next tag.
fn elements(svg: Str, tag: Str) -> List<Text> {
  svg.replace("'", "\"")
    .split('<')
    .filter(part => part.starts_with("{tag} "))
    .map(part => Text(part))
}

fn attribute(element: Str, name: Str) -> F64 {
  (_, some(rest)) = element.cut_text(" {name}=\"") else panic("{element} has no {name}")
  rest.cut('"').0.to_float() else panic("{name} isn't a number")
}

fn words_in(element: Str) -> Str { element.cut('>').1 else "" }

test "each panel has its own material's words and figures" {
  job = lopsided_order().job()
  high = Blank {
    ..plain_blank(),
    name: "h",
    material: "High",
    index: 1.74,
    density: 1.47,
    price: 90,
  }

  blanks = [plain_blank(), Blank { ..high, base_curve: 4, min_center: 1.5 }]
  svg = picture(job, compare(job, blanks, 0.5), :left) else ""
  panels = svg.split_text("<g ").list()[1..].map(panel => {
    elements(panel, "text").map(element => Text(words_in(element))).join(" | ")
  })

  // These are the figures of test/lopsided.out.
  expect panels == [
    "High | 4.8 g, price 90.00 | 1.78 mm thinner: visibly thinner | "
      + "2.06 | 1.54 | 2.35 | 3.55 | 2.06 | 1.31 | 2.60 | 3.69 | + | "
      + "Thickest edge 4.19 mm at 144°, upper nasal | Center 1.96 mm, blank h",
    "Plain | 5.2 g, price 20.00 | The cheapest of these | "
      + "2.61 | 1.82 | 3.03 | 4.91 | 2.61 | 1.47 | 3.42 | 5.14 | + | "
      + "Thickest edge 5.97 mm at 144°, upper nasal | Center 2.45 mm, blank plain",
  ]
}

test "panels of one material name their blanks, and only one is the cheapest" {
  // These are flat plates, each as thick as its minimum center.
  plate = Blank { ..plain_blank(), base_curve: 0 }
  blanks = [
    plate,
    Blank { ..plate, name: "value", min_center: 1.3, price: 40 },
    Blank { ..plate, name: "unshown", min_center: 1.2, price: 60 },
    Blank { ..plate, name: "thin", min_center: 1.1, price: 90 },
    Blank { ..plate, name: "other", material: "Other", min_center: 2.1 },
  ]
  job = Job { prescription: rx("0"), frame: box_frame() }
  svg = picture(job, compare(job, blanks, 0.5), :right) else ""
  titles = svg.split_text("<g ").list()[1..].map(panel => {
    lines = elements(panel, "text")
    "{words_in(lines[0])} | {words_in(lines[2])}"
  })

  expect titles == [
    "Plain (thin) | 0.90 mm thinner: visibly thinner",
    "Plain (value) | 0.70 mm thinner: visibly thinner",
    "Plain (plain) | The cheapest of these",
    "Other | 0.10 mm thicker: no visible difference",
  ]
}

test "each label is beside its edge, and the rim is as wide as the edge is thick" {
  order = lopsided_order()
  svg = drawn(order.job(), plain_blank()) else ""
  check_figures_are_clear(lens_panels(order.job(), [plain_blank()])[0])
  labels = elements(svg, "text").filter(element => words_in(element).to_float() is not none)
  expect labels.size == 8
  for step, label in labels {
    at = lopsided_place(attribute(label, "x"), attribute(label, "y"))
    edge = order.rim_toward(45 * step)

    // The ring is at the upper left corner, and the figure there has moved off it.
    most = if step == 3 { 7.1 } else { 7.0 }
    expect (at.x - edge.x).hypot(at.y - edge.y) < most and at.x.hypot(at.y) > edge.x.hypot(edge.y)
  }

  strokes = elements(svg, "line")
  expect strokes.size > 200
  for stroke in strokes {
    at = lopsided_place(attribute(stroke, "x1"), attribute(stroke, "y1"))
    share = order.thickness(plain_blank(), 2.45, at) / 5.97
    expect attribute(stroke, "stroke-width").is_near(18.0 * share, 0.1)
  }
}

test "the cross section has the thickest edge on the side where the front view has it" {
  frame = box_frame(Point { x: each(-3, 3), y: 2 })
  section = cross_section(made(rx("-5"), frame), frame)
  is_thicker_on_left = section[121].y - section[0].y > section[61].y - section[60].y
  expect is_thicker_on_left == (frame.pupil.x > 0)
}

// The corners of each polygon, in pixels.
fn polygons(svg: Str) -> List<List<Pixel>> {
  elements(svg, "polygon").map(element => {
    points = element.split('"').get(1) else panic("its points come first")
    points.words().map(point => {
      [x, y] = point.split(',').filter_map(number => number.to_float()) else panic("it's a pair")
      Pixel { x, y }
    })
  })
}

test "the panels fill rows of three, each with its own cross section, all to one scale" {
  job = Job { prescription: rx("-5"), frame: box_frame() }
  indexes: List<RefractiveIndex> = [1.5, 1.6, 1.7, 1.8]
  blanks = indexes.map(index => Blank { ..plain_blank(), material: "M{index}", index })
  comparison = compare(job, blanks, 0.5)
  panels = (picture(job, comparison, :right) else "").split_text("<g ").list()[1..]
  expect panels.size == 4
  for index, lens in comparison.offers {
    panel = panels[index]
    expect panel.contains("translate({400 * (index % 3)}.0 ")
    expect panel.contains(".0 84.0)") == (index < 3)

    // The cut runs from corner to corner, at 5.5 pixels to the millimeter, with the front on top.
    section = polygons(panel)[1]
    expect (section[60].x - section[0].x).is_near(5.5 * 60.0, 0.11)
    expect (section[121].y - section[0].y).is_near(5.5 * F64(lens.thickest()), 0.11)

    // Of the four, the lowest index has the thickest edge, which is 7.435 mm.
    widest = elements(panel, "line").map(stroke => attribute(stroke, "stroke-width")).max()
    expect (widest else 0.0).is_near(18.0 * F64(lens.thickest()) / 7.435, 0.11)
  }
}

test "an even edge has no ring" {
  svg = drawn(Job { prescription: rx("-4"), frame: round_frame(25.0) }, plain_blank()) else ""
  expect svg.contains("all around") and not svg.contains("<circle")
}

fn fitted(outline: Outline, fitting: Fitting, right: Prescription, left: Prescription) -> PairJob? {
  PairJob {
    right: Job { prescription: right, frame: try fitting.frame(outline, :right) },
    left: Job { prescription: left, frame: try fitting.frame(outline, :left) },
    bridge: fitting.bridge,
    tolerance: 1,
  }
}

fn with_mount(job: PairJob, mount_edge: Minimum?) -> PairJob {
  PairJob { ..job, right: Job { ..job.right, mount_edge }, left: Job { ..job.left, mount_edge } }
}

fn pair_panels(job: PairJob, blanks: [Blank]) -> List<Text> {
  svg = pair_picture(job, compare_pairs(job, blanks, 0.5)) else panic("there's a pair")
  svg.split_text("<g ").list()[1..].map(part => Text(part))
}

// These are the pairs of test/pair_hidden_cheapest.out. The outline is 52 mm wide.
fn sample_pair_panels() -> List<Text> {
  outline = Outline.read(traced)
  fitting = Fitting { bridge: 17, pd: :separate(30, 34.5), height: :separate(22, 21.5) }
  job = fitted(outline, fitting, rx("-3", "-0.5", 170), rx("-1.5"))
    else panic("the pupils are inside")
  cr = Blank { ..plain_blank(), material: "CR-39", index: 1.498, density: 1.32, base_curve: 4 }
  pair_panels(job, [
    Blank { ..cr, name: "CR-A" },
    Blank { ..cr, name: "CR-T", diameter: 60, base_curve: 3, price: 15 },
    Blank { ..cr, name: "CR-B", base_curve: 2, price: 90 },
    Blank {
      ..cr,
      name: "PC-A",
      material: "Poly",
      index: 1.586,
      density: 1.2,
      min_center: 1.5,
      price: 45,
    },
  ])
}

test "a pair's panel has its name, weight, price and verdict, and each lens's figures" {
  words = sample_pair_panels().map(panel => {
    elements(panel, "text").map(element => Text(words_in(element))).join(" | ")
  })

  expect words.size == 3
  expect words[0].starts_with("Poly | 8.3 g, price 90.00 | 1.06 mm thinner: visibly thinner | 2.73")
  expect words[1]
    == "CR-39 (CR-B, CR-T) | 11.6 g, price 105.00 | 0.21 mm thinner: no visible difference | "
      + "3.41 | 3.42 | 2.87 | 3.56 | 4.92 | 4.53 | 3.50 | 3.29 | "
      + "Thickest edge 5.31 mm at 152°, upper temporal | Center 2.00 mm, blank CR-B | "
      + "3.04 | 2.78 | 2.42 | 2.72 | 3.05 | 2.86 | 2.70 | 3.00 | "
      + "Thickest edge 3.28 mm at 33°, upper temporal | Center 2.00 mm, blank CR-T"
  expect words[2].starts_with("CR-39 (CR-A, CR-T) | 11.7 g, price 35.00 | The cheapest of these |")
}

test "the right lens is on the left, the bridge apart, and every pair is at one scale" {
  scale = 270.0 / 52.0
  for index, panel in sample_pair_panels() {
    shapes = polygons(panel)
    [right, right_cut, left, left_cut] = shapes else panic("each lens has two views")

    // The outline begins at its nasal end.
    expect (left[0].x - right[0].x).is_near(17.0 * scale, 0.11) and left[0].y == right[0].y
    expect right.all(corner => right[0].x - 270.1 <= corner.x <= right[0].x)
    expect left.all(corner => left[0].x <= corner.x <= left[0].x + 270.1)

    middle = (left[0].x + right[0].x) / 2.0
    pupils = elements(panel, "path")
      .filter(path => path.contains("h12"))
      .filter_map(path => (path.cut('M').1 else "").cut(',').0.to_float())
    expect (middle - pupils[0]).is_near(30.0 * scale, 0.11)
    expect (pupils[1] - middle).is_near(34.5 * scale, 0.11)

    // Both thickest edges are at the corner that's 50 mm from the nasal end.
    rings = elements(panel, "circle").map(circle => attribute(circle, "cx"))
    expect (right[0].x - rings[0]).is_near(50.0 * scale, 0.11)
    expect (rings[1] - left[0].x).is_near(50.0 * scale, 0.11)

    (right_edge, left_edge) = [(4.46, 2.61), (5.31, 3.28), (5.52, 3.28)][index]
    expect right_cut[60].x < middle < left_cut[0].x
    expect (right_cut[121].y - right_cut[0].y).is_near(right_edge * scale, 0.14)
    expect (left_cut[61].y - left_cut[60].y).is_near(left_edge * scale, 0.14)

    left_rim = elements(panel, "line").filter(stroke => attribute(stroke, "x1") > middle)
    widest = left_rim.map(stroke => attribute(stroke, "stroke-width")).max() else 0.0
    expect widest.is_near(18.0 * left_edge / 5.52, 0.11)
  }
}

// The widths of DejaVu Sans from the space to the tilde, in hundredths of an em, from the font's
// file.
const regular_widths = [
  32, 40, 46, 84, 64, 95, 78, 27, 39, 39, 50, 84, 32, 36, 32, 34, 64, 64, 64, 64, 64, 64, 64, 64,
  64, 64, 34, 34, 84, 84, 84, 53, 100, 68, 69, 70, 77, 63, 58, 77, 75, 29, 29, 66, 56, 86, 75, 79,
  60, 79, 69, 63, 61, 73, 68, 99, 69, 61, 69, 39, 34, 39, 84, 50, 50, 61, 63, 55, 63, 62, 35, 63,
  63, 28, 28, 58, 28, 97, 63, 61, 63, 63, 41, 52, 39, 63, 59, 82, 59, 59, 52, 64, 34, 64, 84,
]

const bold_widths = [
  35, 46, 52, 84, 70, 100, 87, 31, 46, 46, 52, 84, 38, 42, 38, 37, 70, 70, 70, 70, 70, 70, 70, 70,
  70, 70, 40, 40, 84, 84, 84, 58, 100, 77, 76, 73, 83, 68, 68, 82, 84, 37, 37, 77, 64, 100, 84, 85,
  73, 85, 77, 72, 68, 81, 77, 110, 77, 72, 73, 46, 37, 46, 84, 50, 50, 67, 72, 59, 72, 68, 44, 72,
  71, 34, 34, 67, 34, 104, 71, 69, 72, 72, 49, 60, 48, 71, 65, 92, 65, 65, 58, 71, 37, 71, 84,
]

fn text_area(element: Str) -> Area {
  is_bold = element.contains("font-weight")
  size = if element.contains("font-size") { attribute(element, "font-size") } else { 13.0 }
  widths = if is_bold { bold_widths } else { regular_widths }
  units = words_in(element).replace("°", "*").bytes.sum(letter => widths[Int(letter) - 32])
  reach = size * F64(units) / 200.0
  (x, y) = (attribute(element, "x"), attribute(element, "y"))
  Area { left: x - reach, right: x + reach, top: y - 0.93 * size, bottom: y + 0.24 * size }
}

fn check_text_is_clear(panel: Str, figures: Int = 16) {
  border = elements(panel, "rect")[0]
  texts = elements(panel, "text")
  expect texts.count(text => words_in(text).to_float() is not none) == figures
  areas = texts.map(text => text_area(text))
  for at, a in areas {
    expect 8.0 < a.left and a.right < 8.0 + attribute(border, "width")
    expect 8.0 < a.top and a.bottom < 8.0 + attribute(border, "height")
    for b in areas[..at] {
      expect a.right <= b.left or b.right <= a.left or a.bottom <= b.top or b.bottom <= a.top
    }
  }
}

test "long names are given in full, and stay in their panel" {
  name = each("W".repeat(150), "Photochromic gray with a hard coat, ".repeat(6) + "UV")
  fitting = Fitting { bridge: 16, pd: :single(62), height: :single(20) }
  job = try fitted(box_frame().outline, fitting, rx("-9"), rx("+2"))
  long = Blank { ..plain_blank(), name, material: name }
  panels = pair_panels(job, [long, Blank { ..long, name: "thin", min_center: 1, price: 90 }])
  for panel in panels { check_text_is_clear(panel) }

  words = elements(panels[1], "text").map(element => Text(words_in(element))).join("")
  expect words.starts_with("{name} ({name}, {name})") and words.count("blank {name}") == 2
}

test "no text overlaps at any bridge, even with the pupils in a corner" {
  bridge: Measurement = each(0.02, 8, 18, 26, 100)
  inset: Measurement = each(0.01, 24, 47.99)
  pd = bridge.div(2, :down) + inset
  fitting = Fitting { bridge, pd: :separate(pd, pd), height: :separate(0.01, each(18, 35.99)) }
  job = try fitted(box_frame().outline, fitting, rx("-3"), rx("-1", "-1", 30))
  check_text_is_clear(
    pair_panels(job, [Blank { ..plain_blank(), diameter: 130, base_curve: 1 }])[0]
  )
}

const percents = [2, 20, 100, 100, 200]

fn stretched_outline(edit rng: random.Rng, across: Int, up: Int) -> Outline {
  Outline.of(random_order(edit rng).corners.map(corner => Point {
    x: Mm.units(corner.x.units * across / 100),
    y: Mm.units(corner.y.units * up / 100),
  }))
}

test "no text overlaps or leaves its panel, whatever the outline's shape and size" (
  seed: u64,
  mount_edge: Minimum?,
) {
  var rng = random.new(seed)
  (across, up) = (percents[rng.below(5)], percents[rng.below(5)])
  outline = stretched_outline(edit rng, across, up)
  loop {
    gap = rng.between(1, 10 * percents[rng.below(5)])
    pd = Measurement.units(min(10_000, gap + rng.between(1, 60 * across)))
    height = Measurement.units(rng.between(1, 50 * up))
    fitting = Fitting {
      bridge: Measurement.units(2 * gap),
      pd: :separate(pd, pd),
      height: :single(height),
    }

    job = fitted(outline, fitting, rx("-2"), rx("0", "-1", 70)) else continue
    wide = Blank { ..plain_blank(), diameter: 200, base_curve: 1 }
    if job.right.frame.least_diameter() > wide.diameter { continue }

    check_text_is_clear(pair_panels(with_mount(job, mount_edge), [wide])[0])
    return
  }
}

// These fill two rows of panels.
fn four_materials() -> List<Blank> {
  List.filled_by(4, number => Blank { ..plain_blank(), material: "M{number}" })
}

// How far down the sheet a panel begins.
fn panel_top(panel: Str) -> F64 {
  (panel.cut(')').0.cut(' ').1 else "").to_float() else panic("a panel begins with its place")
}

fn check_mount_note(svg: Str, words: Str) {
  parts = svg.split_text("<g ").list()
  [above, note] = elements(parts[0], "text").last_items(2) else panic("the header has two lines")
  expect words_in(note) == words and svg.count("mount") == 1

  // A line of 13 pixels reaches 12.1 above its baseline, and 3.2 below it.
  expect attribute(above, "y") + 3.2 < attribute(note, "y") - 12.1
  sheet_height = attribute(elements(parts[0], "rect")[0], "height")
  expect parts.size == 5
  for panel in parts[1..] {
    expect attribute(note, "y") + 3.2 < panel_top(panel)
    expect panel_top(panel) + 8.0 + attribute(elements(panel, "rect")[0], "height") < sheet_height
  }
}

test "a mount's need is said once, between the header and the lenses" {
  job = Job { prescription: rx("+4"), frame: box_frame(), mount_edge: 2 }
  svg = picture(job, compare(job, four_materials(), 0.5), :right) else ""
  check_mount_note(svg, "The mount needs an edge of at least 2.00 mm.")
  expect svg.count("Center 5.63 mm") == 4
  expect not (try drawn(Job { ..job, mount_edge: none }, plain_blank())).contains("mount")
}

test "a mount's need is said once, between the header and the pairs" {
  fitting = Fitting { bridge: 16, pd: :single(64), height: :single(18) }
  plain = try fitted(box_frame().outline, fitting, rx("+4"), rx("-1"))
  job = with_mount(plain, 0.75)
  svg = pair_picture(job, compare_pairs(job, four_materials(), 0.5)) else ""
  check_mount_note(svg, "The mount needs an edge of at least 0.75 mm.")

  without = try pair_picture(plain, compare_pairs(plain, four_materials(), 0.5))
  expect without.contains("translate(0.0 110.0)") and not without.contains("mount")
}

fn lens_panels(job: Job, blanks: [Blank]) -> List<Text> {
  svg = picture(job, compare(job, blanks, 0.5), :right) else panic("there's a lens")
  svg.split_text("<g ").list()[1..].map(part => Text(part))
}

// All of a panel's text, with its lines run together.
fn all_words(panel: Str) -> Text {
  elements(panel, "text").map(element => Text(words_in(element))).join("")
}

test "two long titles of one material can each be read, with their blanks" {
  frame = try Frame.of(Outline.read(rectangle), Point { x: 3, y: 2 })
  blanks = read_blanks(long_named_blanks)
  panels = lens_panels(Job { prescription: rx("-4"), frame }, blanks)
  expect panels.size == 2
  for at, panel in panels {
    check_text_is_clear(panel, figures: 8)
    expect all_words(panel).starts_with("{blanks[at].material} ({blanks[at].name})")
  }
}

// From one letter to several lines, in words of any length or as a single word.
fn random_name(edit rng: random.Rng) -> Text {
  letters = ["W", "mw@%", "il.,-", "abcdefghnorstuvxyz 0123456789 ", "ABCDGHMNOQ() "][rng.below(5)]
  var name = "N"
  for _ in 0..rng.below([20, 60, 200][rng.below(3)]) { name.push(letters[rng.below(letters.size)]) }
  name
}

fn box_around(corners: [Pixel]) -> Area {
  (xs, ys) = (corners.map(at => at.x).sorted(), corners.map(at => at.y).sorted())
  Area { left: xs[0], right: xs[xs.size - 1], top: ys[0], bottom: ys[ys.size - 1] }
}

// The title is above the lens and its ring, and the caption is below the cross section.
fn check_words_cover_no_drawing(panel: Str) {
  [front, cut_through] =
    polygons(panel).map(corners => box_around(corners)) else panic("a lens has two views")
  expect front.bottom < cut_through.top
  for text in elements(panel, "text") {
    if words_in(text) == "+" or words_in(text).to_float() is not none { continue }
    expect text_area(text).bottom < front.top - 15.0 or cut_through.bottom < text_area(text).top
  }
}

// Each panel is on the sheet, and below any that's in the row above.
fn check_panels_fit(svg: Str) {
  parts = svg.split_text("<g ").list()
  panels = parts[1..]
  for at, panel in panels {
    bottom = panel_top(panel) + 8.0 + attribute(elements(panel, "rect")[0], "height")
    expect bottom < attribute(elements(parts[0], "rect")[0], "height")
    if panels.get(at + 3) is some(below) { expect bottom < panel_top(below) }
  }
}

test "any name is given in full in one lens's panel, and covers nothing" (seed: u64) {
  var rng = random.new(seed)
  material = "{random_name(edit rng)}A"
  blanks: List<Blank> = [
    Blank { ..plain_blank(), name: "{random_name(edit rng)}a", material, min_center: 1, price: 90 },
    Blank { ..plain_blank(), name: "{random_name(edit rng)}b", material, price: 10 },
    Blank { ..plain_blank(), name: "{random_name(edit rng)}c", material: "Short", min_center: 3 },
    Blank { ..plain_blank(), material: "{random_name(edit rng)}B", min_center: 4 },
  ]
  job = Job { prescription: rx("-{rng.between(1, 9)}"), frame: box_frame() }
  svg = picture(job, compare(job, blanks, 0.5), :right) else ""
  check_panels_fit(svg)
  panels = svg.split_text("<g ").list()[1..]
  expect panels.size == 4
  for at, panel in panels {
    check_text_is_clear(panel, figures: 8)
    check_words_cover_no_drawing(panel)
    blank = blanks[at]
    name: Text = if at < 2 { "{material} ({blank.name})" } else { blank.material }
    expect all_words(panel).starts_with(name) and all_words(panel).ends_with("blank {blank.name}")
  }
}

fn pixel_in(element: Str, x: Str, y: Str) -> Pixel {
  Pixel { x: attribute(element, x), y: attribute(element, y) }
}

fn Area.gap_to(self, at: Pixel) -> F64 {
  max(0.0, max(@left - at.x, at.x - @right)).hypot(max(0.0, max(@top - at.y, at.y - @bottom)))
}

fn figure_areas(panel: Str) -> List<Area> {
  figures = elements(panel, "text").filter(text => words_in(text).to_float() is not none)
  figures.map(text => text_area(text))
}

// The two ends of each line that leads from an edge to its figure.
fn leaders(panel: Str) -> List<(Pixel, Pixel)> {
  elements(panel, "path").map(path => {
    steps = path.split('"').get(1) else panic("its steps come first")
    [x1, y1, x2, y2] = steps
        .replace("M", "")
        .replace(" L", ",")
        .split(',')
        .filter_map(number => { number.to_float() })
      else panic("it's a straight line")
    (Pixel { x: x1, y: y1 }, Pixel { x: x2, y: y2 })
  })
}

// No figure touches other text, the pupil's mark, the ring, the rim, a line or the cross section.
fn check_figures_are_clear(panel: Str) {
  check_text_is_clear(panel, figures: 8)
  areas = figure_areas(panel)
  for circle in elements(panel, "circle") {
    reach = attribute(circle, "r") + attribute(circle, "stroke-width") / 2.0
    for area in areas { expect area.gap_to(pixel_in(circle, "cx", "cy")) > reach }
  }

  // The strokes are about 3 pixels long, and each begins where the last ended.
  for stroke in elements(panel, "line") {
    reach = attribute(stroke, "stroke-width") / 2.0
    start = pixel_in(stroke, "x1", "y1")
    for area in areas { expect area.gap_to(start) > reach }
  }

  for (start, end) in leaders(panel) {
    for step in 0..=400 {
      part = F64(step) / 400.0
      at = Pixel { x: start.x + (end.x - start.x) * part, y: start.y + (end.y - start.y) * part }
      expect areas.all(area => area.gap_to(at) > 0.0)
    }
  }

  section_box = box_around(polygons(panel)[1])
  expect areas.all(area => area.bottom < section_box.top)
}

test "in a cat-eye frame, the ring stays on the thickest edge and strikes out no figure" {
  frame = try Frame.of(Outline.read(cat_eye), Point { x: 2, y: 2 })
  job = Job { prescription: rx("+1", "-1", 50), frame }
  panels = lens_panels(job, read_blanks(sample_blanks))

  // CR-39 is thickest at 139°, on the upper side.
  expect panels.size == 5 and panels[4].contains("<circle cx='122.9' cy='138.3'")
  for panel in panels { check_figures_are_clear(panel) }
}

test "no figure of one lens is covered, even with the pupil at the rim or in a corner" {
  pupil = Point { x: each(-23.99, -21, 0, 23.99), y: each(-17.99, 0, 15, 17.99) }
  job = Job { prescription: rx(each("-3", "+1"), "-1", 30), frame: box_frame(pupil) }
  check_figures_are_clear(
    lens_panels(job, [Blank { ..plain_blank(), diameter: 130, base_curve: 2 }])[0]
  )
}

test "no figure of one lens is covered, whatever the outline's shape and size" (
  seed: u64,
  mount_edge: Minimum?,
) {
  var rng = random.new(seed)
  (across, up) = (percents[rng.below(5)], percents[rng.below(5)])
  outline = stretched_outline(edit rng, across, up)
  wide = Blank { ..plain_blank(), material: random_name(edit rng), diameter: 200, base_curve: 2 }
  var checked = 0
  while checked < 5 {
    pupil = Point {
      x: Mm.units(rng.between(-300 * across, 300 * across)),
      y: Mm.units(rng.between(-300 * up, 300 * up)),
    }

    frame = Frame.of(outline, pupil) else continue
    if frame.least_diameter() > wide.diameter { continue }

    prescription = rx(["-1", "0", "+1"][rng.below(3)], "-1", rng.between(1, 180))
    check_figures_are_clear(lens_panels(Job { prescription, frame, mount_edge }, [wide])[0])
    checked += 1
  }
}
