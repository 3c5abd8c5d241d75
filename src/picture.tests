import ./catalog { Blank, RefractiveIndex }
import ./comparison { compare }
import ./lens { cut }
import ./model { Order, Place }
import ./outline { Point }
import ./prescription { Form, Power, Prescription }
import ./samples { box_frame, frame_of, made, plain_blank, point_at, round_frame, rx }

fn drawn(job: Job, blank: Blank) -> Text? { picture(job, compare(job, [blank], 0.5), :right) }

test "the ring is on the thickest corner, with y upward" {
  // The outline is 264 by 198 pixels, centered on (200, 220). Its upper right corner is farthest.
  job = Job { prescription: rx("-4"), frame: box_frame(Point { x: -3, y: -2 }) }
  svg = drawn(job, plain_blank()) else ""
  expect svg.replace("'", "\"").contains(`<circle cx="332.0" cy="121.0"`)
}

test "a material's name can't add markup" {
  job = Job { prescription: rx("-4"), frame: box_frame() }
  svg = drawn(job, Blank { ..plain_blank(), material: "<b>A&B" }) else ""
  expect svg.contains("&lt;b&gt;A&amp;B") and not svg.contains("<b>")
}

test "the cross section is as thick as the lens, at its middle and its ends" {
  frame = box_frame()
  section = cross_section(made(rx("-5"), frame), frame)
  expect section[0].x.is_near(-30.0, 1e-6) and section[60].x.is_near(30.0, 1e-6)
  expect (section[91].y - section[30].y).is_near(2.0, 1e-6)
  expect (section[121].y - section[0].y).is_near(7.436, 0.001)
}

test "any lens that can be made can be drawn" (prescription: Prescription, blank: Blank) {
  reach = F64(blank.diameter) / 2.0 - 0.001
  frame = frame_of([point_at(reach, 0.0), point_at(reach / 2.0, 2.0), point_at(1.0, 4.0)])
  job = Job { prescription, frame }
  if cut(job, blank) is :refused(_) { return }

  svg = drawn(job, blank) else ""
  expect svg.ends_with("</svg>\n")
  expect svg.count("NaN") == blank.name.count("NaN") + blank.material.count("NaN")
}

// The outline is 280.5 by 203.5 pixels at full scale, so it's shrunk to 270 pixels across.
fn lopsided_order() -> Order {
  corners = [(-22, -16), (10, -19), (25, -4), (16, 3), (23, 15), (-26, 18)]
  Order {
    form: Form { sphere: Power { quarters: 7 }, cylinder: Power { quarters: -25 }, axis: 35 },
    corners: corners.map(((x, y)) => Point { x: Mm(x), y: Mm(y) }),
    pupil: Point { x: -3, y: 1.5 },
  }
}

const lopsided_scale = 270.0 / 51.0

// Where a pixel of the front view is, from the pupil. The middle of the outline is at (200, 220).
fn lopsided_place(x: F64, y: F64) -> Place {
  Place { x: (x - 200.0) / lopsided_scale + 2.5, y: (220.0 - y) / lopsided_scale - 2.0 }
}

// Each element of this kind, up to the next tag.
fn elements(svg: Str, tag: Str) -> List<Text> {
  svg.replace("'", "\"")
    .split('<')
    .filter(part => part.starts_with("{tag} "))
    .map(part => Text(part))
}

fn attribute(element: Str, name: Str) -> F64 {
  (_, some(rest)) = element.cut_text(" {name}=\"") else panic("{element} has no {name}")
  rest.cut('"').0.to_float() else panic("{name} isn't a number")
}

fn words_in(element: Str) -> Str { element.cut('>').1 else "" }

test "each panel has its own material's words and figures" {
  job = lopsided_order().job()
  high = Blank {
    ..plain_blank(),
    name: "h",
    material: "High",
    index: 1.74,
    density: 1.47,
    price: 90,
  }

  blanks = [plain_blank(), Blank { ..high, base_curve: 4, min_center: 1.5 }]
  svg = picture(job, compare(job, blanks, 0.5), :left) else ""
  panels = svg.split_text("<g ").list()[1..].map(panel => {
    elements(panel, "text").map(element => Text(words_in(element))).join(" | ")
  })

  // These are the figures of test/lopsided.out.
  expect panels == [
    "High | 4.8 g, price 90.00 | 1.78 mm thinner: visibly thinner | "
      + "2.06 | 1.54 | 2.35 | 3.55 | 2.06 | 1.31 | 2.60 | 3.69 | + | "
      + "Thickest edge 4.19 mm at 144°, upper nasal | Center 1.96 mm, blank h",
    "Plain | 5.2 g, price 20.00 | The cheapest of these | "
      + "2.61 | 1.82 | 3.03 | 4.91 | 2.61 | 1.47 | 3.42 | 5.14 | + | "
      + "Thickest edge 5.97 mm at 144°, upper nasal | Center 2.45 mm, blank plain",
  ]
}

test "panels of one material name their blanks, and only one is the cheapest" {
  // These are flat plates, each as thick as its minimum center.
  plate = Blank { ..plain_blank(), base_curve: 0 }
  blanks = [
    plate,
    Blank { ..plate, name: "value", min_center: 1.3, price: 40 },
    Blank { ..plate, name: "unshown", min_center: 1.2, price: 60 },
    Blank { ..plate, name: "thin", min_center: 1.1, price: 90 },
    Blank { ..plate, name: "other", material: "Other", min_center: 2.1 },
  ]
  job = Job { prescription: rx("0"), frame: box_frame() }
  svg = picture(job, compare(job, blanks, 0.5), :right) else ""
  titles = svg.split_text("<g ").list()[1..].map(panel => {
    lines = elements(panel, "text")
    "{words_in(lines[0])} | {words_in(lines[2])}"
  })

  expect titles == [
    "Plain (thin) | 0.90 mm thinner: visibly thinner",
    "Plain (value) | 0.70 mm thinner: visibly thinner",
    "Plain (plain) | The cheapest of these",
    "Other | 0.10 mm thicker: no visible difference",
  ]
}

test "each label is beside its edge, and the rim is as wide as the edge is thick" {
  order = lopsided_order()
  svg = drawn(order.job(), plain_blank()) else ""
  labels = elements(svg, "text").filter(element => words_in(element).to_float() is not none)
  expect labels.size == 8
  for step, label in labels {
    at = lopsided_place(attribute(label, "x"), attribute(label, "y"))
    edge = order.rim_toward(45 * step)
    expect (at.x - edge.x).hypot(at.y - edge.y) < 7.0 and at.x.hypot(at.y) > edge.x.hypot(edge.y)
  }

  strokes = elements(svg, "line")
  expect strokes.size > 200
  for stroke in strokes {
    at = lopsided_place(attribute(stroke, "x1"), attribute(stroke, "y1"))
    share = order.thickness(plain_blank(), 2.45, at) / 5.97
    expect attribute(stroke, "stroke-width").is_near(18.0 * share, 0.1)
  }
}

test "the cross section has the thickest edge on the side where the front view has it" {
  frame = box_frame(Point { x: each(-3, 3), y: 2 })
  section = cross_section(made(rx("-5"), frame), frame)
  is_thicker_on_left = section[121].y - section[0].y > section[61].y - section[60].y
  expect is_thicker_on_left == (frame.pupil.x > 0)
}

// The corners of each polygon, in pixels.
fn polygons(svg: Str) -> List<List<Pixel>> {
  elements(svg, "polygon").map(element => {
    points = element.split('"').get(1) else panic("its points come first")
    points.words().map(point => {
      [x, y] = point.split(',').filter_map(number => number.to_float()) else panic("it's a pair")
      Pixel { x, y }
    })
  })
}

test "the panels fill rows of three, each with its own cross section, all to one scale" {
  job = Job { prescription: rx("-5"), frame: box_frame() }
  indexes: List<RefractiveIndex> = [1.5, 1.6, 1.7, 1.8]
  blanks = indexes.map(index => Blank { ..plain_blank(), material: "M{index}", index })
  comparison = compare(job, blanks, 0.5)
  panels = (picture(job, comparison, :right) else "").split_text("<g ").list()[1..]
  expect panels.size == 4
  for index, lens in comparison.offers {
    panel = panels[index]
    expect panel.contains("translate({400 * (index % 3)}.0 ")
    expect panel.contains(".0 84.0)") == (index < 3)

    // The cut runs from corner to corner, at 5.5 pixels to the millimeter, with the front on top.
    section = polygons(panel)[1]
    expect (section[60].x - section[0].x).is_near(5.5 * 60.0, 0.11)
    expect (section[121].y - section[0].y).is_near(5.5 * F64(lens.thickest()), 0.11)

    // Of the four, the lowest index has the thickest edge, which is 7.435 mm.
    widest = elements(panel, "line").map(stroke => attribute(stroke, "stroke-width")).max()
    expect (widest else 0.0).is_near(18.0 * F64(lens.thickest()) / 7.435, 0.11)
  }
}

test "an even edge has no ring" {
  svg = drawn(Job { prescription: rx("-4"), frame: round_frame(25.0) }, plain_blank()) else ""
  expect svg.contains("all around") and not svg.contains("<circle")
}
