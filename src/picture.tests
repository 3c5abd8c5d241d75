// Tests what the pictures show. legibility.tests tests that their text can be read.
import ./catalog { Blank, RefractiveIndex }
import ./comparison { compare }
import ./fitting { Fitting }
import ./legibility { check_figures_are_clear }
import ./lens { cut }
import ./model { Order, Place }
import ./outline { Outline, Point }
import ./prescription { Form, Power, Prescription }
import ./samples {
  box_frame, frame_of, lopsided, made, plain_blank, point_at, round_frame, rx, traced,
}
import ./sheets { fitted, lens_sheet, pair_sheet, with_mount }
import ./svg_reader { CrossSection, Part, Sheet }

// The cross section before it's scaled.
fn section_in_mm(lens: Lens, frame: Frame) -> CrossSection {
  CrossSection.of(cross_section(lens, frame).map(spot => Pixel { x: spot.x, y: spot.y }))
}

// The outline is 280.5 by 203.5 pixels at full scale, so it's shrunk to 270 pixels across.
fn lopsided_order() -> Order {
  Order {
    form: Form { sphere: Power { quarters: 7 }, cylinder: Power { quarters: -25 }, axis: 35 },
    corners: Outline.read(lopsided).points,
    pupil: Point { x: -3, y: 1.5 },
  }
}

const lopsided_scale = 270.0 / 51.0

// Where a pixel of the front view is, from the pupil. The middle of the outline is at (200, 220).
fn lopsided_place(x: F64, y: F64) -> Place {
  Place { x: (x - 200.0) / lopsided_scale + 2.5, y: (220.0 - y) / lopsided_scale - 2.0 }
}

// These are the pairs of test/reports/pair_hidden_cheapest.out. The outline is 52 mm wide.
fn sample_pair_panels() -> List<Part> {
  outline = Outline.read(traced)
  fitting = Fitting { bridge: 17, pd: :separate(30, 34.5), height: :separate(22, 21.5) }
  job = fitted(outline, fitting, rx("-3", "-0.5", 170), rx("-1.5"))
    else panic("the pupils are inside")
  cr = Blank { ..plain_blank(), material: "CR-39", index: 1.498, density: 1.32, base_curve: 4 }
  pair_sheet(job, [
    Blank { ..cr, name: "CR-A" },
    Blank { ..cr, name: "CR-T", diameter: 60, base_curve: 3, price: 15 },
    Blank { ..cr, name: "CR-B", base_curve: 2, price: 90 },
    Blank {
      ..cr,
      name: "PC-A",
      material: "Poly",
      index: 1.586,
      density: 1.2,
      min_center: 1.5,
      price: 45,
    },
  ]).panels
}

// These fill two rows of panels.
fn four_materials() -> List<Blank> {
  List.filled_by(4, number => Blank { ..plain_blank(), material: "M{number}" })
}

// Only a name may spell NaN, and it may be wrapped in the middle of that.
fn check_numbers_are_real(drawn: Sheet, blank: Blank) {
  expect drawn.svg.ends_with("</svg>\n")
  expect not drawn.svg.split('<').any(element => element.cut('>').0.contains("NaN"))
  expect drawn.all_words().count("NaN") == blank.name.count("NaN") + blank.material.count("NaN")
}

fn check_mount_note(drawn: Sheet, words: Str) {
  [above, note] = drawn.header.elements("text").last_items(2) else panic("the header has two lines")
  expect note.words() == words and drawn.svg.count("mount") == 1

  // A line of 13 pixels reaches 12.1 above its baseline, and 3.2 below it.
  expect above.number("y") + 3.2 < note.number("y") - 12.1
  expect drawn.panels.size == 4
  for panel in drawn.panels {
    expect note.number("y") + 3.2 < panel.top()
    expect panel.top() + panel.border().bottom < drawn.height()
  }
}

test "any lens that can be made can be drawn" (
  prescription: Prescription,
  blank: Blank,
  mount_edge: Minimum?,
) {
  reach = F64(blank.diameter) / 2.0 - 0.001
  frame = frame_of([point_at(reach, 0.0), point_at(reach / 2.0, 2.0), point_at(1.0, 4.0)])
  job = Job { prescription, frame, mount_edge }
  if cut(job, blank) is :refused(_) { return }

  check_numbers_are_real(lens_sheet(job, [blank]), blank)
}

test "a material's name can't add markup" {
  job = Job { prescription: rx("-4"), frame: box_frame() }
  svg = lens_sheet(job, [Blank { ..plain_blank(), material: "<b>A&B" }]).svg
  expect svg.contains("&lt;b&gt;A&amp;B") and not svg.contains("<b>")
}

test "a name that's wrapped inside a word loses no letter" {
  blank = Blank { ..plain_blank(), material: "aaNaNNaNNaNNaNNaNNaNNaN" }
  job = Job { prescription: rx("-4"), frame: box_frame() }
  check_numbers_are_real(lens_sheet(job, [blank]), blank)
}

test "each panel has its own material's words and figures" {
  job = lopsided_order().job()
  high = Blank {
    ..plain_blank(),
    name: "h",
    material: "High",
    index: 1.74,
    density: 1.47,
    price: 90,
  }

  blanks = [plain_blank(), Blank { ..high, base_curve: 4, min_center: 1.5 }]
  panels = lens_sheet(job, blanks, :left).panels.map(panel => panel.lines().join(" | "))

  // These are the figures of test/reports/lopsided.out.
  expect panels == [
    "High | 4.8 g, price 90.00 | 1.78 mm thinner: visibly thinner | "
      + "2.06 | 1.54 | 2.35 | 3.55 | 2.06 | 1.31 | 2.60 | 3.69 | + | "
      + "Thickest edge 4.19 mm at 144°, upper nasal | Center 1.96 mm, blank h",
    "Plain | 5.2 g, price 20.00 | The cheapest of these | "
      + "2.61 | 1.82 | 3.03 | 4.91 | 2.61 | 1.47 | 3.42 | 5.14 | + | "
      + "Thickest edge 5.97 mm at 144°, upper nasal | Center 2.45 mm, blank plain",
  ]
}

test "panels of one material name their blanks, and only one is the cheapest" {
  // These are flat plates, each as thick as its minimum center.
  plate = Blank { ..plain_blank(), base_curve: 0 }
  blanks = [
    plate,
    Blank { ..plate, name: "value", min_center: 1.3, price: 40 },
    Blank { ..plate, name: "unshown", min_center: 1.2, price: 60 },
    Blank { ..plate, name: "thin", min_center: 1.1, price: 90 },
    Blank { ..plate, name: "other", material: "Other", min_center: 2.1 },
  ]
  job = Job { prescription: rx("0"), frame: box_frame() }
  titles = lens_sheet(job, blanks).panels.map(panel => "{panel.lines()[0]} | {panel.lines()[2]}")
  expect titles == [
    "Plain (thin) | 0.90 mm thinner: visibly thinner",
    "Plain (value) | 0.70 mm thinner: visibly thinner",
    "Plain (plain) | The cheapest of these",
    "Other | 0.10 mm thicker: no visible difference",
  ]
}

test "the panels fill rows of three, each with its own cross section, all to one scale" {
  job = Job { prescription: rx("-5"), frame: box_frame() }
  indexes: List<RefractiveIndex> = [1.5, 1.6, 1.7, 1.8]
  blanks = indexes.map(index => Blank { ..plain_blank(), material: "M{index}", index })
  comparison = compare(job, blanks, 0.5)
  panels = lens_sheet(job, blanks).panels
  expect panels.size == 4
  for index, lens in comparison.offers {
    panel = panels[index]
    expect panel.svg.contains("translate({400 * (index % 3)}.0 ")
    expect panel.svg.contains(".0 84.0)") == (index < 3)

    // The cut runs from corner to corner, at 5.5 pixels to the millimeter, with the front on top.
    section = CrossSection.of(panel.polygons()[1])
    expect (section.right.x - section.left.x).is_near(5.5 * 60.0, 0.11)
    expect section.left.thickness.is_near(5.5 * F64(lens.thickest()), 0.11)

    // Of the four, the lowest index has the thickest edge, which is 7.435 mm.
    widest = panel.elements("line").map(stroke => stroke.number("stroke-width")).max()
    expect (widest else 0.0).is_near(18.0 * F64(lens.thickest()) / 7.435, 0.11)
  }
}

test "each label is beside its edge, and the rim is as wide as the edge is thick" {
  order = lopsided_order()
  panel = lens_sheet(order.job(), [plain_blank()]).panels[0]
  check_figures_are_clear(panel)
  labels = panel.figures()
  expect labels.size == 8
  for step, label in labels {
    at = lopsided_place(label.number("x"), label.number("y"))
    edge = order.rim_toward(45 * step)

    // The ring is at the upper left corner, and the figure there has moved off it.
    most = if step == 3 { 7.1 } else { 7.0 }
    expect (at.x - edge.x).hypot(at.y - edge.y) < most and at.x.hypot(at.y) > edge.x.hypot(edge.y)
  }

  strokes = panel.elements("line")
  expect strokes.size > 200
  for stroke in strokes {
    at = lopsided_place(stroke.number("x1"), stroke.number("y1"))
    share = order.thickness(plain_blank(), 2.45, at) / 5.97
    expect stroke.number("stroke-width").is_near(18.0 * share, 0.1)
  }
}

test "the ring is on the thickest corner, with y upward" {
  // The outline is 264 by 198 pixels, centered on (200, 220). Its upper right corner is farthest.
  job = Job { prescription: rx("-4"), frame: box_frame(Point { x: -3, y: -2 }) }
  circle = lens_sheet(job, [plain_blank()]).panels[0].elements("circle")[0]
  expect circle.pixel("cx", "cy") == Pixel { x: 332.0, y: 121.0 }
}

test "an even edge has no ring" {
  svg = lens_sheet(Job { prescription: rx("-4"), frame: round_frame(25.0) }, [plain_blank()]).svg
  expect svg.contains("all around") and not svg.contains("<circle")
}

test "the cross section is as thick as the lens, at its middle and its ends" {
  frame = box_frame()
  section = section_in_mm(made(rx("-5"), frame), frame)
  expect section.left.x.is_near(-30.0, 1e-6) and section.right.x.is_near(30.0, 1e-6)
  expect section.middle.thickness.is_near(2.0, 1e-6)
  expect section.left.thickness.is_near(7.436, 0.001)
}

test "the cross section has the thickest edge on the side where the front view has it" {
  frame = box_frame(Point { x: each(-3, 3), y: 2 })
  section = section_in_mm(made(rx("-5"), frame), frame)
  is_thicker_on_left = section.left.thickness > section.right.thickness
  expect is_thicker_on_left == (frame.pupil.x > 0)
}

test "a pair's panel has its name, weight, price and verdict, and each lens's figures" {
  words = sample_pair_panels().map(panel => panel.lines().join(" | "))
  expect words.size == 3
  expect words[0].starts_with("Poly | 8.3 g, price 90.00 | 1.06 mm thinner: visibly thinner | 2.73")
  expect words[1]
    == "CR-39 (CR-B, CR-T) | 11.6 g, price 105.00 | 0.21 mm thinner: no visible difference | "
      + "3.41 | 3.42 | 2.87 | 3.56 | 4.92 | 4.53 | 3.50 | 3.29 | "
      + "Thickest edge 5.31 mm at 152°, upper temporal | Center 2.00 mm, blank CR-B | "
      + "3.04 | 2.78 | 2.42 | 2.72 | 3.05 | 2.86 | 2.70 | 3.00 | "
      + "Thickest edge 3.28 mm at 33°, upper temporal | Center 2.00 mm, blank CR-T"
  expect words[2].starts_with("CR-39 (CR-A, CR-T) | 11.7 g, price 35.00 | The cheapest of these |")
}

test "the right lens is on the left, the bridge apart, and every pair is at one scale" {
  scale = 270.0 / 52.0
  for index, panel in sample_pair_panels() {
    shapes = panel.polygons()
    [right, right_side, left, left_side] = shapes else panic("each lens has two views")

    // The outline begins at its nasal end.
    expect (left[0].x - right[0].x).is_near(17.0 * scale, 0.11) and left[0].y == right[0].y
    expect right.all(corner => right[0].x - 270.1 <= corner.x <= right[0].x)
    expect left.all(corner => left[0].x <= corner.x <= left[0].x + 270.1)

    middle = (left[0].x + right[0].x) / 2.0
    pupils = panel.pupils().map(pupil => pupil.x)
    expect (middle - pupils[0]).is_near(30.0 * scale, 0.11)
    expect (pupils[1] - middle).is_near(34.5 * scale, 0.11)

    // Both thickest edges are at the corner that's 50 mm from the nasal end.
    rings = panel.elements("circle").map(circle => circle.number("cx"))
    expect (right[0].x - rings[0]).is_near(50.0 * scale, 0.11)
    expect (rings[1] - left[0].x).is_near(50.0 * scale, 0.11)

    (right_edge, left_edge) = [(4.46, 2.61), (5.31, 3.28), (5.52, 3.28)][index]
    (right_cut, left_cut) = (CrossSection.of(right_side), CrossSection.of(left_side))
    expect right_cut.right.x < middle < left_cut.left.x
    expect right_cut.left.thickness.is_near(right_edge * scale, 0.14)
    expect left_cut.right.thickness.is_near(left_edge * scale, 0.14)

    left_rim = panel.elements("line").filter(stroke => stroke.number("x1") > middle)
    widest = left_rim.map(stroke => stroke.number("stroke-width")).max() else 0.0
    expect widest.is_near(18.0 * left_edge / 5.52, 0.11)
  }
}

test "a mount's need is said once, between the header and the lenses" {
  job = Job { prescription: rx("+4"), frame: box_frame(), mount_edge: 2 }
  drawn = lens_sheet(job, four_materials())
  check_mount_note(drawn, "The mount needs an edge of at least 2.00 mm.")
  expect drawn.svg.count("Center 5.63 mm") == 4
  expect not lens_sheet(Job { ..job, mount_edge: none }, [plain_blank()]).svg.contains("mount")
}

test "a mount's need is said once, between the header and the pairs" {
  fitting = Fitting { bridge: 16, pd: :single(64), height: :single(18) }
  plain = try fitted(box_frame().outline, fitting, rx("+4"), rx("-1"))
  drawn = pair_sheet(with_mount(plain, 0.75), four_materials())
  check_mount_note(drawn, "The mount needs an edge of at least 0.75 mm.")

  without = pair_sheet(plain, four_materials()).svg
  expect without.contains("translate(0.0 110.0)") and not without.contains("mount")
}
