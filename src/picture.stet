// An SVG picture to show the patient: a header, and a panel for each offered lens or pair. This
// file has the layout that both pictures share. Sizes are in pixels, and text is placed by its
// baseline.
part lens_picture, pair_picture, views

import markup
import ./advice { Visible }
import ./catalog { Minimum }
import ./comparison { Comparison }
import ./eye { Eye }
import ./frame { Bounds, Frame, Spot }
import ./glasses { PairComparison, PairJob }
import ./lens { Job, Lens }
import ./lettering { Style }
import ./measures { edge_toward, thickest_edge }
import ./millimeters { Mm }
import ./placement { Area, Line, Pixel }
import ./wording {
  Summary, baseline, has_even_edge, hundredths, lens_summaries, pair_summaries, thickness_change,
  verdict, where_thickest,
}

const line_height = 18.0  // of plain text

// The header has a heading for each eye, and then some notes.
const header_left = 16.0
const first_heading = 32.0
const heading_height = 26.0
const gap_above_notes = 23.0
const gap_below_notes = 11.0

// A panel has a title, front views, cross sections and captions, from the top down.
const panel_margin = 8.0  // outside its border
const first_name_line = 34.0
const name_line_height = 22.0
const price_line = 54.0
const face_top = 120.0
const section_top = 372.0
const gap_above_caption = 28.0
const gap_below_caption = 6.0
const caption_width = 350.0

// An outline is magnified to fit this box, but no more than the limit.
const face_width = 270.0
const face_height = 200.0
const max_pixels_per_mm = 5.5

// The figures may go this far above and below that box, and still clear the title and the cross
// section.
const figure_margin = 42.0

// What's written at the top of a panel.
data Title { name: List<Text>, weight_and_price: Text, judgment: Text }

fn titles_of(offers: [Summary], visible: Visible, width: F64) -> List<Title> {
  cheapest = baseline(offers)
  offers.map(offer => Title {
    name: Style.title.wrap(offer.name, width),
    weight_and_price: "{offer.weight} g, price {offer.price}",
    judgment: judgment(offer, cheapest, visible),
  })
}

fn judgment(offer: Summary, cheapest: Summary, visible: Visible) -> Text {
  if offer.is_cheapest { return "The cheapest of these" }
  "{thickness_change(offer, cheapest)}: {verdict(offer, cheapest, visible)}"
}

// A lens to draw, with what the layout has to know of it.
data Subject { lens: read Lens, frame: read Frame, section: List<Spot>, caption: List<Text> }

fn Subject.of(lens: Lens, frame: Frame, eye: Eye) -> Subject {
  Subject {
    lens,
    frame,
    section: cross_section(lens, frame),
    caption: wrapped_caption(lens, frame, eye),
  }
}

fn wrapped_caption(lens: Lens, frame: Frame, eye: Eye) -> List<Text> {
  thickest = hundredths(thickest_edge(lens, frame).thickness)
  lines: List<Text> = [
    "Thickest edge {thickest} mm {where_thickest(lens, frame, eye)}",
    "Center {hundredths(lens.surfaces.center)} mm, blank {lens.blank.name}",
  ]
  lines.flat_map(line => Style.plain.wrap(line, caption_width))
}

// What all the panels share, so that they can be compared by eye. Each has room for the longest
// name, the deepest cross section and the longest caption.
type Layout {
  pixels_per_mm: F64,
  thickest_edge: Mm,
  drop: F64,  // how far a name's extra lines move the rest down
  section_height: F64,
  caption_height: F64,
}

fn Layout.of(titles: [Title], subjects: [Subject], bounds: Bounds) -> Layout {
  var name_rows = 1, caption_rows = 0, thickest: Mm = 0, depth = 0.0
  for title in titles { name_rows = max(name_rows, title.name.size) }
  for subject in subjects {
    caption_rows = max(caption_rows, subject.caption.size)
    thickest = max(thickest, thickest_edge(subject.lens, subject.frame).thickness)
    for point in subject.section { depth = max(depth, point.y) }
  }

  to_fit = min(face_width / bounds.width(), face_height / bounds.height())
  pixels_per_mm = min(max_pixels_per_mm, to_fit)
  Layout {
    pixels_per_mm,
    thickest_edge: thickest,
    drop: name_line_height * F64(name_rows - 1),
    section_height: depth * pixels_per_mm,
    caption_height: line_height * F64(caption_rows),
  }
}

fn Layout.face_middle(self, x: F64) -> Pixel {
  Pixel { x, y: @drop + face_top + face_height / 2.0 }
}

fn Layout.caption_top(self) -> F64 { @drop + section_top + @section_height + gap_above_caption }
fn Layout.panel_height(self) -> F64 { @caption_top() + @caption_height + gap_below_caption }

// Here and below, `x` is where the thing is centered in its panel.
fn Layout.scale(self, bounds: Bounds, x: F64) -> Scale {
  Scale {
    bounds,
    middle: @face_middle(x),
    pixels_per_mm: @pixels_per_mm,
    thickest_edge: @thickest_edge,
  }
}

fn Layout.room_for_figures(self, width: F64, x: F64) -> Area {
  Area.around(@face_middle(x), width, face_height + 2.0 * figure_margin)
}

fn Layout.title(self, title: Title, x: F64) -> Html {
  var name = List<Html>()
  for index, line in title.name {
    y = first_name_line + name_line_height * F64(index)
    name.push("<text x='{px(x)}' y='{px(y)}' font-size='17' font-weight='bold'>{line}</text>")
  }

  """
    {name}
    <text x="{px(x)}" y="{px(@drop + price_line)}">{title.weight_and_price}</text>
    <text x="{px(x)}" y="{px(@drop + price_line + line_height)}">{title.judgment}</text>
    """
}

fn Layout.captioned_section(self, subject: Subject, x: F64) -> Html {
  """
    {side_view(subject.section, @pixels_per_mm, Pixel { x, y: @drop + section_top })}
    {paragraph(subject.caption, Pixel { x, y: @caption_top() })}
    """
}

// `start` is the middle of the first line's baseline.
fn paragraph(lines: [Text], start: Pixel) -> Html {
  var parts = List<Html>()
  for index, line in lines {
    if index > 0 { parts.push("\n") }
    parts.push("""
      <text x="{start.x.round()}" y="{px(start.y + line_height * F64(index))}">{line}</text>
      """)
  }

  Html.join(parts)
}

// The panels begin at its bottom.
data Header { lines: Html, bottom: F64 }

// `sides` says which way round the wearer is.
fn Header.of(headings: [Text], sides: Str, mount_edge: Minimum?) -> Header {
  var lines = List<Html>(), y = first_heading
  for index, heading in headings {
    if index > 0 { y += heading_height }
    lines.push("""
      <text x="{header_left}" y="{y}" font-size="20" text-anchor="start">{heading}</text>

      """)
  }

  y += gap_above_notes
  lines.push("""
    <text x="{header_left}" y="{y}" text-anchor="start">Facing the wearer, with {sides}. A wider, redder rim is a thicker edge, in mm.</text>
    <text x="{header_left}" y="{y + line_height}" text-anchor="start">Below each lens is a cut through its pupil (+) and its thickest edge, to the same scale.</text>
    """)
  y += line_height
  if mount_edge is some(needed) {
    y += line_height
    lines.push("""

      <text x="{header_left}" y="{px(y)}" text-anchor="start">The mount needs an edge of at least {hundredths(needed)} mm.</text>
      """)
  }

  Header { lines: Html.join(lines), bottom: y + gap_below_notes }
}

// The panels fill its rows in turn, from the left.
data Grid { count: Int, columns: Int, panel_width: F64, panel_height: F64 }

// The whole picture. `contents` draws what's in the panel at an index.
fn sheet(header: Header, grid: Grid, contents: fn(Int) -> Html) -> Text {
  panels = List.filled_by(grid.count, index => {
    corner = Pixel {
      x: grid.panel_width * F64(index % grid.columns),
      y: header.bottom + grid.panel_height * F64(index / grid.columns),
    }

    panel(corner, grid.panel_width, grid.panel_height, contents(index))
  })

  width = grid.panel_width * F64(grid.columns)
  height = header.bottom + grid.panel_height * F64(grid.count.ceil_div(grid.columns))
  svg: Html = """
    <svg xmlns="http://www.w3.org/2000/svg" viewBox="0 0 {px(width)} {px(height)}" width="{px(width)}" height="{px(height)}" font-family="sans-serif" font-size="13" fill="#1d2730" text-anchor="middle">
    <rect width="{px(width)}" height="{px(height)}" fill="#f1f4f7"/>
    {header.lines}
    {panels}</svg>

    """
  svg.xml()
}

fn panel(corner: Pixel, width: F64, height: F64, contents: Html) -> Html {
  """
    <g transform="translate({px(corner.x)} {px(corner.y)})">
    <rect x="{panel_margin}" y="{panel_margin}" width="{px(width - 2.0 * panel_margin)}" height="{px(height - 2.0 * panel_margin)}" rx="10" fill="#ffffff" stroke="#d5dbe1"/>
    {contents}
    </g>

    """
}

fn px(length: F64) -> Text { length.to_fixed(1) }
