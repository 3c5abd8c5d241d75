// Tests that a picture's names and figures can be read: none is cut off or covered.
import random
import ./catalog { Blank, Minimum, read_blanks }
import ./fitting { Fitting, Measurement }
import ./frame { Frame }
import ./lens { Job }
import ./millimeters { Mm }
import ./model { random_order }
import ./outline { Outline, Point }
import ./placement { Area, Line, Pixel }
import ./samples {
  box_frame, cat_eye, long_named_blanks, plain_blank, rectangle, rx, sample_blanks,
}
import ./sheets { fitted, lens_sheet, pair_sheet, with_mount }
import ./svg_reader { Part, Sheet, box_around }

fn check_text_is_clear(panel: Part, figures: Int) {
  expect panel.figures().size == figures
  border = panel.border()
  areas = panel.elements("text").map(text => text.text_area())
  for at, a in areas {
    expect border.left < a.left and a.right < border.right
    expect border.top < a.top and a.bottom < border.bottom
    for b in areas[..at] {
      expect a.right <= b.left or b.right <= a.left or a.bottom <= b.top or b.bottom <= a.top
    }
  }
}

fn Area.gap_to(self, at: Pixel) -> F64 {
  max(0.0, max(@left - at.x, at.x - @right)).hypot(max(0.0, max(@top - at.y, at.y - @bottom)))
}

// No figure touches other text, the pupil's mark, the ring, the rim, a line or the cross section.
pub fn check_figures_are_clear(panel: Part) {
  check_text_is_clear(panel, figures: 8)
  areas = panel.figures().map(text => text.text_area())
  for circle in panel.elements("circle") {
    reach = circle.number("r") + circle.number("stroke-width") / 2.0
    for area in areas { expect area.gap_to(circle.pixel("cx", "cy")) > reach }
  }

  // The strokes are about 3 pixels long, and each begins where the last ended.
  for stroke in panel.elements("line") {
    reach = stroke.number("stroke-width") / 2.0
    start = stroke.pixel("x1", "y1")
    for area in areas { expect area.gap_to(start) > reach }
  }

  for Line { start, end } in panel.leaders() {
    for step in 0..=400 {
      part = F64(step) / 400.0
      at = Pixel { x: start.x + (end.x - start.x) * part, y: start.y + (end.y - start.y) * part }
      expect areas.all(area => area.gap_to(at) > 0.0)
    }
  }

  section_box = box_around(panel.polygons()[1])
  expect areas.all(area => area.bottom < section_box.top)
}

// The title is above the lens and its ring, and the caption is below the cross section.
fn check_words_cover_no_drawing(panel: Part) {
  [front, cut_through] =
    panel.polygons().map(corners => box_around(corners)) else panic("a lens has two views")
  expect front.bottom < cut_through.top
  for text in panel.elements("text") {
    if text.words() == "+" or text.is_figure() { continue }
    expect text.text_area().bottom < front.top - 15.0 or cut_through.bottom < text.text_area().top
  }
}

// Each panel is on the sheet, and below any that's in the row above.
fn check_panels_fit(drawn: Sheet) {
  panels = drawn.panels
  for at, panel in panels {
    bottom = panel.top() + panel.border().bottom
    expect bottom < drawn.height()
    if panels.get(at + 3) is some(below) { expect bottom < below.top() }
  }
}

const percents = [2, 20, 100, 100, 200]

fn stretched_outline(edit rng: random.Rng, across: Int, up: Int) -> Outline {
  Outline.of(random_order(edit rng).corners.map(corner => Point {
    x: Mm.units(corner.x.units * across / 100),
    y: Mm.units(corner.y.units * up / 100),
  }))
}

// From one letter to several lines, in words of any length or as a single word.
fn random_name(edit rng: random.Rng) -> Text {
  letters = ["W", "mw@%", "il.,-", "abcdefghnorstuvxyz 0123456789 ", "ABCDGHMNOQ() "][rng.below(5)]
  var name = "N"
  for _ in 0..rng.below([20, 60, 200][rng.below(3)]) { name.push(letters[rng.below(letters.size)]) }
  name
}

test "two long titles of one material can each be read, with their blanks" {
  frame = try Frame.of(Outline.read(rectangle), Point { x: 3, y: 2 })
  blanks = read_blanks(long_named_blanks)
  panels = lens_sheet(Job { prescription: rx("-4"), frame }, blanks).panels
  expect panels.size == 2
  for at, panel in panels {
    check_text_is_clear(panel, figures: 8)
    expect panel.all_words().starts_with("{blanks[at].material} ({blanks[at].name})")
  }
}

test "any name is given in full in one lens's panel, and covers nothing" (seed: u64) {
  var rng = random.new(seed)
  material = "{random_name(edit rng)}A"
  blanks: List<Blank> = [
    Blank { ..plain_blank(), name: "{random_name(edit rng)}a", material, min_center: 1, price: 90 },
    Blank { ..plain_blank(), name: "{random_name(edit rng)}b", material, price: 10 },
    Blank { ..plain_blank(), name: "{random_name(edit rng)}c", material: "Short", min_center: 3 },
    Blank { ..plain_blank(), material: "{random_name(edit rng)}B", min_center: 4 },
  ]
  job = Job { prescription: rx("-{rng.between(1, 9)}"), frame: box_frame() }
  drawn = lens_sheet(job, blanks)
  check_panels_fit(drawn)
  panels = drawn.panels
  expect panels.size == 4
  for at, panel in panels {
    check_text_is_clear(panel, figures: 8)
    check_words_cover_no_drawing(panel)
    blank = blanks[at]
    name: Text = if at < 2 { "{material} ({blank.name})" } else { blank.material }
    expect panel.all_words().starts_with(name) and panel.all_words().ends_with("blank {blank.name}")
  }
}

test "in a cat-eye frame, the ring stays on the thickest edge and strikes out no figure" {
  frame = try Frame.of(Outline.read(cat_eye), Point { x: 2, y: 2 })
  job = Job { prescription: rx("+1", "-1", 50), frame }
  panels = lens_sheet(job, read_blanks(sample_blanks)).panels

  // CR-39 is thickest at 139°, on the upper side.
  expect panels.size == 5
  expect panels[4].elements("circle")[0].pixel("cx", "cy") == Pixel { x: 122.9, y: 138.3 }
  for panel in panels { check_figures_are_clear(panel) }
}

test "no figure of one lens is covered, even with the pupil at the rim or in a corner" {
  pupil = Point { x: each(-23.99, -21, 0, 23.99), y: each(-17.99, 0, 15, 17.99) }
  job = Job { prescription: rx(each("-3", "+1"), "-1", 30), frame: box_frame(pupil) }
  wide = Blank { ..plain_blank(), diameter: 130, base_curve: 2 }
  check_figures_are_clear(lens_sheet(job, [wide]).panels[0])
}

test "no figure of one lens is covered, whatever the outline's shape and size" (
  seed: u64,
  mount_edge: Minimum?,
) {
  var rng = random.new(seed)
  (across, up) = (percents[rng.below(5)], percents[rng.below(5)])
  outline = stretched_outline(edit rng, across, up)
  wide = Blank { ..plain_blank(), material: random_name(edit rng), diameter: 200, base_curve: 2 }
  var checked = 0
  while checked < 5 {
    pupil = Point {
      x: Mm.units(rng.between(-300 * across, 300 * across)),
      y: Mm.units(rng.between(-300 * up, 300 * up)),
    }

    frame = Frame.of(outline, pupil) else continue
    if frame.least_diameter() > wide.diameter { continue }

    prescription = rx(["-1", "0", "+1"][rng.below(3)], "-1", rng.between(1, 180))
    check_figures_are_clear(lens_sheet(Job { prescription, frame, mount_edge }, [wide]).panels[0])
    checked += 1
  }
}

test "long names are given in full, and stay in their panel" {
  name = each("W".repeat(150), "Photochromic gray with a hard coat, ".repeat(6) + "UV")
  fitting = Fitting { bridge: 16, pd: :single(62), height: :single(20) }
  job = try fitted(box_frame().outline, fitting, rx("-9"), rx("+2"))
  long = Blank { ..plain_blank(), name, material: name }
  panels = pair_sheet(job, [long, Blank { ..long, name: "thin", min_center: 1, price: 90 }]).panels
  for panel in panels { check_text_is_clear(panel, figures: 16) }

  words = panels[1].all_words()
  expect words.starts_with("{name} ({name}, {name})") and words.count("blank {name}") == 2
}

test "no text overlaps at any bridge, even with the pupils in a corner" {
  bridge: Measurement = each(0.02, 8, 18, 26, 100)
  inset: Measurement = each(0.01, 24, 47.99)
  pd = bridge.div(2, :down) + inset
  fitting = Fitting { bridge, pd: :separate(pd, pd), height: :separate(0.01, each(18, 35.99)) }
  job = try fitted(box_frame().outline, fitting, rx("-3"), rx("-1", "-1", 30))
  wide = Blank { ..plain_blank(), diameter: 130, base_curve: 1 }
  check_text_is_clear(pair_sheet(job, [wide]).panels[0], figures: 16)
}

test "no text overlaps or leaves its panel, whatever the outline's shape and size" (
  seed: u64,
  mount_edge: Minimum?,
) {
  var rng = random.new(seed)
  (across, up) = (percents[rng.below(5)], percents[rng.below(5)])
  outline = stretched_outline(edit rng, across, up)
  loop {
    gap = rng.between(1, 10 * percents[rng.below(5)])
    pd = Measurement.units(min(10_000, gap + rng.between(1, 60 * across)))
    height = Measurement.units(rng.between(1, 50 * up))
    fitting = Fitting {
      bridge: Measurement.units(2 * gap),
      pd: :separate(pd, pd),
      height: :single(height),
    }

    job = fitted(outline, fitting, rx("-2"), rx("0", "-1", 70)) else continue
    wide = Blank { ..plain_blank(), diameter: 200, base_curve: 1 }
    if job.right.frame.least_diameter() > wide.diameter { continue }

    check_text_is_clear(pair_sheet(with_mount(job, mount_edge), [wide]).panels[0], figures: 16)
    return
  }
}
