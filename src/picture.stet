// An SVG picture to show the patient: each offered lens from the front and in cross section.
part pair_picture

import markup
import ./advice { Visible }
import ./comparison { Comparison }
import ./eye { Eye }
import ./frame { Bounds, Frame, Spot }
import ./glasses { Pair, PairComparison, PairJob }
import ./lens { Job, Lens }
import ./lettering { Style }
import ./measures { edge_toward, thickest_edge }
import ./millimeters { Mm }
import ./placement { Area, Line, Pixel }
import ./wording {
  Summary, baseline, has_even_edge, hundredths, lens_summaries, pair_summaries, thickness_change,
  verdict, where_thickest,
}

// Sizes are in pixels.
const columns = 3
const header_height = 84.0
const panel_width = 400.0
const face_width = 270.0
const face_height = 200.0
const face_top = 120.0
const figures_height = face_height + 84.0  // from the title to the cross section
const section_top = 372.0
const line_height = 18.0
const name_line_height = 22.0
const caption_width = 350.0
const widest_rim = 18.0
const ring_reach = 15.0

// What the panels share, so that they can be compared by eye. The box around the outline is
// centered on `middle`.
type Scale { bounds: Bounds, middle: Pixel, pixels_per_mm: F64, thickest_edge: Mm }

// Returns none if there's no lens to draw.
pub fn picture(job: Job, comparison: Comparison, eye: Eye) -> Text? {
  offers = comparison.offers[..]
  if offers.is_empty() { return none }

  summaries = lens_summaries(job, comparison)
  names = summaries.map(summary => Style.title.wrap(summary.name, caption_width))
  captions = offers.map(lens => wrapped_caption(lens, job.frame, eye))
  drop = name_line_height * F64(most_rows(names) - 1)
  bounds = job.frame.bounds()
  thickest_edges = offers.map(lens => thickest_edge(lens, job.frame).thickness)
  scale = Scale {
    bounds,
    middle: Pixel { x: panel_width / 2.0, y: drop + face_top + face_height / 2.0 },
    pixels_per_mm: magnification(bounds),
    thickest_edge: thickest_edges.max() else panic("there's an offer"),
  }

  sections = offers.map(lens => cross_section(lens, job.frame))
  depth = sections.flat_map(section => section.map(point => point.y)).max()
    else panic("a lens reaches its own center")
  caption_top = drop + section_top + depth * scale.pixels_per_mm + 28.0
  panel_height = caption_top + line_height * F64(most_rows(captions)) + 6.0
  cheapest = baseline(summaries)
  note = mount_note(job, header_height)
  var panels = List<Html>()
  for index, lens in offers {
    x = panel_width * F64(index % columns)
    y = note.bottom + panel_height * F64(index / columns)
    summary = summaries[index]
    judged = judgment(summary, cheapest, comparison.advice.visible)
    panels.push(panel(Pixel { x, y }, panel_width, panel_height, """
      {title(names[index], summary, judged, panel_width / 2.0, drop)}
      {face(lens, job.frame, scale)}
      {side_view(sections[index], scale, Pixel { x: panel_width / 2.0, y: drop + section_top })}
      {paragraph(captions[index], Pixel { x: panel_width / 2.0, y: caption_top })}
      """))
  }

  width = panel_width * F64(offers.size.clamp(2, columns))
  height = note.bottom + panel_height * F64(offers.size.ceil_div(columns))
  header: Html = """
    <text x="16" y="32" font-size="20" text-anchor="start">The {eye.name} eye: {job.prescription.text()}</text>
    <text x="16" y="55" text-anchor="start">Facing the wearer, with the {eye.rightward} side on the right. A wider, redder rim is a thicker edge, in mm.</text>
    <text x="16" y="73" text-anchor="start">Below each lens is a cut through its pupil (+) and its thickest edge, to the same scale.</text>{note.line}
    """
  sheet(width, height, header, panels)
}

// Every panel has room for the longest, so that the lenses line up.
fn most_rows(paragraphs: [List<Text>]) -> Int {
  paragraphs.map(lines => lines.size).max() else panic("there's an offer")
}

// The last line of a header. The panels begin at its bottom.
data MountNote { line: Html, bottom: F64 }

// It's empty, and takes no room, if the job has no mount.
fn mount_note(job: Job, top: F64) -> MountNote {
  needed = job.mount_edge else return MountNote { line: "", bottom: top }
  line: Html = """

    <text x="16" y="{px(top + 7.0)}" text-anchor="start">The mount needs an edge of at least {hundredths(needed)} mm.</text>
    """
  MountNote { line, bottom: top + line_height }
}

// In pixels per millimeter.
fn magnification(bounds: Bounds) -> F64 {
  min(5.5, min(face_width / bounds.width(), face_height / bounds.height()))
}

fn sheet(width: F64, height: F64, header: Html, panels: [Html]) -> Text {
  svg: Html = """
    <svg xmlns="http://www.w3.org/2000/svg" viewBox="0 0 {px(width)} {px(height)}" width="{px(width)}" height="{px(height)}" font-family="sans-serif" font-size="13" fill="#1d2730" text-anchor="middle">
    <rect width="{px(width)}" height="{px(height)}" fill="#f1f4f7"/>
    {header}
    {panels}</svg>

    """
  svg.xml()
}

fn panel(corner: Pixel, width: F64, height: F64, contents: Html) -> Html {
  """
    <g transform="translate({px(corner.x)} {px(corner.y)})">
    <rect x="8" y="8" width="{px(width - 16.0)}" height="{px(height - 16.0)}" rx="10" fill="#ffffff" stroke="#d5dbe1"/>
    {contents}
    </g>

    """
}

fn px(length: F64) -> Text { length.to_fixed(1) }

fn judgment(offer: Summary, cheapest: Summary, visible: Visible) -> Text {
  if offer.is_cheapest { return "The cheapest of these" }
  "{thickness_change(offer, cheapest)}: {verdict(offer, cheapest, visible)}"
}

// `drop` is the room for the longest name's extra lines.
fn title(name_lines: [Text], offer: Summary, judged: Str, middle: F64, drop: F64) -> Html {
  x = px(middle)
  var name = List<Html>()
  for index, line in name_lines {
    y = px(34.0 + name_line_height * F64(index))
    name.push("<text x='{x}' y='{y}' font-size='17' font-weight='bold'>{line}</text>")
  }

  """
    {name}
    <text x="{x}" y="{px(drop + 54.0)}">{offer.weight.text()} g, price {offer.price.text()}</text>
    <text x="{x}" y="{px(drop + 72.0)}">{judged}</text>
    """
}

fn wrapped_caption(lens: Lens, frame: Frame, eye: Eye) -> List<Text> {
  thickest = hundredths(thickest_edge(lens, frame).thickness)
  lines: List<Text> = [
    "Thickest edge {thickest} mm {where_thickest(lens, frame, eye)}",
    "Center {hundredths(lens.surfaces.center)} mm, blank {lens.blank.name}",
  ]
  lines.flat_map(line => Style.plain.wrap(line, caption_width))
}

// `start` is the middle of the first line's baseline.
fn paragraph(lines: [Text], start: Pixel) -> Html {
  var parts = List<Html>()
  for index, line in lines {
    if index > 0 { parts.push("\n") }
    parts.push("""
      <text x="{start.x.round()}" y="{px(start.y + line_height * F64(index))}">{line}</text>
      """)
  }

  Html.join(parts)
}

fn Scale.place(self, spot: Spot) -> Pixel {
  Pixel {
    x: @middle.x + (spot.x - (@bounds.left + @bounds.right) / 2.0) * @pixels_per_mm,
    y: @middle.y - (spot.y - (@bounds.bottom + @bounds.top) / 2.0) * @pixels_per_mm,
  }
}

// The thickness as a part of the greatest in the picture.
fn Scale.share_of(self, thickness: Mm) -> F64 { F64(thickness) / F64(@thickest_edge) }

fn polygon(corners: [Pixel]) -> Html {
  points = corners.map(corner => "{px(corner.x)},{px(corner.y)}").join(" ")
  "<polygon points='{points}' fill='#dcecf7' stroke='#34566f'/>"
}

data RimPoint { pixel: Pixel, thickness: Mm }

// The spots are far finer than a screen, so this keeps one every three pixels.
fn rim_points(lens: Lens, frame: Frame, scale: Scale) -> List<RimPoint> {
  var points = List<RimPoint>()
  for index, spot in frame.edge {
    pixel = scale.place(spot)
    if points.last() is some(last) and pixel.distance_to(last.pixel) < 3.0 { continue }
    points.push(RimPoint { pixel, thickness: lens.edge[index] })
  }

  points
}

fn rimmed_outline(points: [RimPoint], scale: Scale) -> Html {
  var parts: List<Html> = [polygon(points.map(point => point.pixel))]
  for index, start in points {
    end = points[(index + 1) % points.size]
    parts.push(rim(start.pixel, end.pixel, scale.share_of(start.thickness)))
  }

  Html.join(parts)
}

// Where the middle of a figure goes, in this direction from a place on the edge.
fn beside(edge: Pixel, degrees: Int) -> Pixel {
  angle = F64(degrees).to_radians()
  Pixel { x: edge.x + 32.0 * angle.cos(), y: edge.y - 24.0 * angle.sin() }
}

fn figure(thickness: Mm, middle: Pixel) -> Html {
  "<text x='{px(middle.x)}' y='{px(middle.y + 4.0)}'>{hundredths(thickness)}</text>"
}

fn ring(at: Pixel) -> Html {
  "<circle cx='{px(at.x)}' cy='{px(at.y)}' r='13' fill='none' stroke='#1d2730' stroke-width='2.5'/>"
}

// An edge that's even has no ring.
fn ring_place(lens: Lens, frame: Frame, scale: Scale) -> Pixel? {
  if has_even_edge(lens, frame) { return none }
  scale.place(thickest_edge(lens, frame).spot)
}

fn leader(line: Line) -> Html {
  Line { start, end } = line
  "<path d='M{px(start.x)},{px(start.y)} L{px(end.x)},{px(end.y)}' stroke='#34566f'/>"
}

// A figure and its place. One that has moved far has a line from its edge.
data Label { thickness: Mm, area: Area, leader: Line? }

// The eight figures, kept in the room, and off what's drawn, the ring and each other.
fn placed_labels(room: Area, drawn: [Area], lens: Lens, frame: Frame, scale: Scale) -> List<Label> {
  var taken = copy drawn
  if ring_place(lens, frame, scale) is some(at) {
    taken.push(Area.around(at, 2.0 * ring_reach, 2.0 * ring_reach))
  }

  var labels = List<Label>()
  for degrees in 0..360 by 45 {
    place = edge_toward(lens, frame, F64(degrees))
    edge = scale.place(place.spot)
    width = Style.plain.width("{hundredths(place.thickness)} ")
    outside = Area.around(beside(edge, degrees), width, line_height)
    inside = Area.around(beside(edge, degrees + 180), width, line_height)
    wanted = if room.holds(outside) { outside } else { inside }
    area = wanted.moved_clear(room, taken) else panic("the room around a lens holds eight figures")
    is_far = area.middle().distance_to(outside.middle()) > line_height
    labels.push(Label {
      thickness: place.thickness,
      area,
      leader: if is_far { Line { start: edge, end: area.nearest_to(edge) } } else { none },
    })

    taken.push(area)
  }

  labels
}

// The front view of a lens that has its panel to itself.
fn face(lens: Lens, frame: Frame, scale: Scale) -> Html {
  room = Area.around(scale.middle, panel_width - 16.0, figures_height)
  points = rim_points(lens, frame, scale)
  pupil = scale.place(Spot { x: 0.0, y: 0.0 })

  // The rim counts only for its own width, so a figure that's clear of it stays where it is.
  rim_areas = points.map(point => {
    width = widest_rim * scale.share_of(point.thickness)
    Area.around(point.pixel, width, width)
  })

  labels = placed_labels(room, rim_areas + [Area.around(pupil, 18.0, 26.0)], lens, frame, scale)
  areas = labels.map(label => label.area)
  var parts: List<Html> = [rimmed_outline(points, scale)]
  for label in labels {
    // A line breaks off where it would strike out another figure.
    if label.leader is some(line) { parts.append(line.parts_outside(areas).map(leader)) }
    parts.push(figure(label.thickness, label.area.middle()))
  }

  parts.push("<text x='{px(pupil.x)}' y='{px(pupil.y + 6.0)}' font-size='20'>+</text>")
  if ring_place(lens, frame, scale) is some(at) { parts.push(ring(at)) }
  Html.join(parts)
}

// Yellow darkens to red with the share of the greatest thickness.
fn rim(start: Pixel, end: Pixel, share: F64) -> Html {
  red = (255.0 - 85.0 * share * share).to_int_clamped(0, 255)
  green = (245.0 - 225.0 * share * share).to_int_clamped(0, 255)
  blue = (140.0 - 110.0 * share).to_int_clamped(0, 255)
  color = "#{red.hex(2)}{green.hex(2)}{blue.hex(2)}"
  """
    <line x1="{px(start.x)}" y1="{px(start.y)}" x2="{px(end.x)}" y2="{px(end.y)}" stroke="{color}" stroke-width="{px(widest_rim * share)}" stroke-linecap="round"/>
    """
}

// The outline of a cut through the pupil and the thickest edge, in millimeters. x runs along the
// cut from its middle, in the same sense as in the front view, and y runs back from the front
// vertex.
fn cross_section(lens: Lens, frame: Frame) -> List<Spot> {
  thickest = thickest_edge(lens, frame).spot
  opposite = edge_toward(lens, frame, thickest.y.atan2(thickest.x).to_degrees() + 180.0).spot
  (left, right) = if thickest.x < opposite.x { (thickest, opposite) } else { (opposite, thickest) }
  var front = List<Spot>(), back = List<Spot>()
  for step in 0..=60 {
    part = F64(step) / 60.0

    // A back that only just reaches the spots may fall short at an end, which lies between two.
    sags = lens.surfaces.sags_at(left.toward(right, part)) else continue
    x = (part - 0.5) * (left.radius() + right.radius())
    front.push(Spot { x, y: sags.front })
    back.push(Spot { x, y: F64(lens.surfaces.center) + sags.back })
  }

  front + back.reversed()
}

fn side_view(section: [Spot], scale: Scale, top: Pixel) -> Html {
  polygon(section.map(point => Pixel {
    x: top.x + point.x * scale.pixels_per_mm,
    y: top.y + point.y * scale.pixels_per_mm,
  }))
}
