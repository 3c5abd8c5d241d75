// An SVG picture to show the patient: each offered lens from the front and in cross section.
part pair_picture, views

import markup
import ./advice { Visible }
import ./comparison { Comparison }
import ./eye { Eye }
import ./frame { Bounds, Frame, Spot }
import ./glasses { Pair, PairComparison, PairJob }
import ./lens { Job, Lens }
import ./lettering { Style }
import ./measures { edge_toward, thickest_edge }
import ./millimeters { Mm }
import ./placement { Area, Line, Pixel }
import ./wording {
  Summary, baseline, has_even_edge, hundredths, lens_summaries, pair_summaries, thickness_change,
  verdict, where_thickest,
}

// Sizes are in pixels.
const columns = 3
const header_height = 84.0
const panel_width = 400.0
const face_width = 270.0
const face_height = 200.0
const face_top = 120.0
const figures_height = face_height + 84.0  // from the title to the cross section
const section_top = 372.0
const line_height = 18.0
const name_line_height = 22.0
const caption_width = 350.0

// Returns none if there's no lens to draw.
pub fn picture(job: Job, comparison: Comparison, eye: Eye) -> Text? {
  offers = comparison.offers[..]
  if offers.is_empty() { return none }

  summaries = lens_summaries(job, comparison)
  names = summaries.map(summary => Style.title.wrap(summary.name, caption_width))
  captions = offers.map(lens => wrapped_caption(lens, job.frame, eye))
  drop = name_line_height * F64(most_rows(names) - 1)
  bounds = job.frame.bounds()
  thickest_edges = offers.map(lens => thickest_edge(lens, job.frame).thickness)
  scale = Scale {
    bounds,
    middle: Pixel { x: panel_width / 2.0, y: drop + face_top + face_height / 2.0 },
    pixels_per_mm: magnification(bounds),
    thickest_edge: thickest_edges.max() else panic("there's an offer"),
  }

  room = Area.around(scale.middle, panel_width - 16.0, figures_height)
  sections = offers.map(lens => cross_section(lens, job.frame))
  depth = sections.flat_map(section => section.map(point => point.y)).max()
    else panic("a lens reaches its own center")
  caption_top = drop + section_top + depth * scale.pixels_per_mm + 28.0
  panel_height = caption_top + line_height * F64(most_rows(captions)) + 6.0
  cheapest = baseline(summaries)
  note = mount_note(job, header_height)
  var panels = List<Html>()
  for index, lens in offers {
    x = panel_width * F64(index % columns)
    y = note.bottom + panel_height * F64(index / columns)
    summary = summaries[index]
    judged = judgment(summary, cheapest, comparison.advice.visible)
    panels.push(panel(Pixel { x, y }, panel_width, panel_height, """
      {title(names[index], summary, judged, panel_width / 2.0, drop)}
      {front_view(:alone, room, lens, job.frame, scale)}
      {side_view(sections[index], scale, Pixel { x: panel_width / 2.0, y: drop + section_top })}
      {paragraph(captions[index], Pixel { x: panel_width / 2.0, y: caption_top })}
      """))
  }

  width = panel_width * F64(offers.size.clamp(2, columns))
  height = note.bottom + panel_height * F64(offers.size.ceil_div(columns))
  header: Html = """
    <text x="16" y="32" font-size="20" text-anchor="start">The {eye.name} eye: {job.prescription.text()}</text>
    <text x="16" y="55" text-anchor="start">Facing the wearer, with the {eye.rightward} side on the right. A wider, redder rim is a thicker edge, in mm.</text>
    <text x="16" y="73" text-anchor="start">Below each lens is a cut through its pupil (+) and its thickest edge, to the same scale.</text>{note.line}
    """
  sheet(width, height, header, panels)
}

// Every panel has room for the longest, so that the lenses line up.
fn most_rows(paragraphs: [List<Text>]) -> Int {
  paragraphs.map(lines => lines.size).max() else panic("there's an offer")
}

// The last line of a header. The panels begin at its bottom.
data MountNote { line: Html, bottom: F64 }

// It's empty, and takes no room, if the job has no mount.
fn mount_note(job: Job, top: F64) -> MountNote {
  needed = job.mount_edge else return MountNote { line: "", bottom: top }
  line: Html = """

    <text x="16" y="{px(top + 7.0)}" text-anchor="start">The mount needs an edge of at least {hundredths(needed)} mm.</text>
    """
  MountNote { line, bottom: top + line_height }
}

// In pixels per millimeter.
fn magnification(bounds: Bounds) -> F64 {
  min(5.5, min(face_width / bounds.width(), face_height / bounds.height()))
}

fn sheet(width: F64, height: F64, header: Html, panels: [Html]) -> Text {
  svg: Html = """
    <svg xmlns="http://www.w3.org/2000/svg" viewBox="0 0 {px(width)} {px(height)}" width="{px(width)}" height="{px(height)}" font-family="sans-serif" font-size="13" fill="#1d2730" text-anchor="middle">
    <rect width="{px(width)}" height="{px(height)}" fill="#f1f4f7"/>
    {header}
    {panels}</svg>

    """
  svg.xml()
}

fn panel(corner: Pixel, width: F64, height: F64, contents: Html) -> Html {
  """
    <g transform="translate({px(corner.x)} {px(corner.y)})">
    <rect x="8" y="8" width="{px(width - 16.0)}" height="{px(height - 16.0)}" rx="10" fill="#ffffff" stroke="#d5dbe1"/>
    {contents}
    </g>

    """
}

fn px(length: F64) -> Text { length.to_fixed(1) }

fn judgment(offer: Summary, cheapest: Summary, visible: Visible) -> Text {
  if offer.is_cheapest { return "The cheapest of these" }
  "{thickness_change(offer, cheapest)}: {verdict(offer, cheapest, visible)}"
}

// `drop` is the room for the longest name's extra lines.
fn title(name_lines: [Text], offer: Summary, judged: Str, middle: F64, drop: F64) -> Html {
  x = px(middle)
  var name = List<Html>()
  for index, line in name_lines {
    y = px(34.0 + name_line_height * F64(index))
    name.push("<text x='{x}' y='{y}' font-size='17' font-weight='bold'>{line}</text>")
  }

  """
    {name}
    <text x="{x}" y="{px(drop + 54.0)}">{offer.weight.text()} g, price {offer.price.text()}</text>
    <text x="{x}" y="{px(drop + 72.0)}">{judged}</text>
    """
}

fn wrapped_caption(lens: Lens, frame: Frame, eye: Eye) -> List<Text> {
  thickest = hundredths(thickest_edge(lens, frame).thickness)
  lines: List<Text> = [
    "Thickest edge {thickest} mm {where_thickest(lens, frame, eye)}",
    "Center {hundredths(lens.surfaces.center)} mm, blank {lens.blank.name}",
  ]
  lines.flat_map(line => Style.plain.wrap(line, caption_width))
}

// `start` is the middle of the first line's baseline.
fn paragraph(lines: [Text], start: Pixel) -> Html {
  var parts = List<Html>()
  for index, line in lines {
    if index > 0 { parts.push("\n") }
    parts.push("""
      <text x="{start.x.round()}" y="{px(start.y + line_height * F64(index))}">{line}</text>
      """)
  }

  Html.join(parts)
}
