// The picture of each offered pair. The middle of a panel is the middle of the bridge, and each
// lens keeps its text to its own side of that.
part of picture

const pair_columns = 2
const pair_header_height = 110.0
const temporal_margin = 75.0

// What the pairs' panels share.
type Layout {
  pixels_per_mm: F64,
  thickest_edge: Mm,
  offset: F64,  // from the middle of the bridge to the middle of a lens
  drop: F64,    // the room for the longest name's extra lines
  depth: F64,   // of the deepest cross section
  caption_rows: Int,
}

// How far out a cross section and its caption are. They're under their lens, if that leaves room.
fn Layout.column(self) -> F64 { max(@offset, caption_width / 2.0 + 6.0) }

fn Layout.middle(self) -> F64 { @column() + face_width / 2.0 + temporal_margin }
fn Layout.caption_top(self) -> F64 { @drop + section_top + @depth + 28.0 }

// Facing the wearer, the right lens is on the left.
fn Layout.outward(self, eye: Eye, distance: F64) -> F64 {
  if eye is :right { @middle() - distance } else { @middle() + distance }
}

// This eye's side of the panel, between the title and the cross section. It stops short of the
// middle of the bridge, which the other lens's ring may cross.
fn Layout.room_for_figures(self, eye: Eye) -> Area {
  middle = Pixel { x: @outward(eye, @middle() / 2.0), y: @drop + face_top + face_height / 2.0 }
  Area.around(middle, @middle() - 2.0 * ring_reach, figures_height)
}

fn Layout.of(job: PairJob, offers: [Pair], summaries: [Summary]) -> Layout {
  var thickest_edge_of_all: Mm = 0, depth = 0.0, name_rows = 1, caption_rows = 0
  for at, pair in offers {
    name_rows = max(name_rows, wrapped_name(summaries[at].name).size)
    for eye in Eye.all {
      lens = pair.lens(eye)
      frame = job.for_eye(eye).frame
      thickest_edge_of_all = max(thickest_edge_of_all, thickest_edge(lens, frame).thickness)
      caption_rows = max(caption_rows, wrapped_caption(lens, frame, eye).size)
      for point in cross_section(lens, frame) { depth = max(depth, point.y) }
    }
  }

  bounds = job.right.frame.bounds()
  pixels_per_mm = magnification(bounds)
  offset = (F64(job.bridge) + bounds.width()) / 2.0 * pixels_per_mm
  Layout {
    pixels_per_mm,
    thickest_edge: thickest_edge_of_all,
    offset,
    drop: name_line_height * F64(name_rows - 1),
    depth: depth * pixels_per_mm,
    caption_rows,
  }
}

// Returns none if there's no pair to draw.
pub fn pair_picture(job: PairJob, comparison: PairComparison) -> Text? {
  offers = comparison.offers[..]
  if offers.is_empty() { return none }

  summaries = pair_summaries(job, comparison)
  layout = Layout.of(job, offers, summaries)
  width = 2.0 * layout.middle()
  height = layout.caption_top() + line_height * F64(layout.caption_rows) + 6.0
  cheapest = baseline(summaries)
  note = mount_note(job.right, pair_header_height)  // Both eyes have the same mount.
  var panels = List<Html>()
  for index, pair in offers {
    summary = summaries[index]
    judged = judgment(summary, cheapest, comparison.advice.visible)
    contents: Html = """
      {title(wrapped_name(summary.name), summary, judged, layout.middle(), layout.drop)}
      {half_panel(pair.right, job.right.frame, :right, layout)}
      {half_panel(pair.left, job.left.frame, :left, layout)}
      """
    x = width * F64(index % pair_columns)
    y = note.bottom + height * F64(index / pair_columns)
    panels.push(panel(Pixel { x, y }, width, height, contents))
  }

  header: Html = """
    <text x="16" y="32" font-size="20" text-anchor="start">Right eye: {job.right.prescription.text()}</text>
    <text x="16" y="58" font-size="20" text-anchor="start">Left eye: {job.left.prescription.text()}</text>
    <text x="16" y="81" text-anchor="start">Facing the wearer, with the right lens on the left. A wider, redder rim is a thicker edge, in mm.</text>
    <text x="16" y="99" text-anchor="start">Below each lens is a cut through its pupil (+) and its thickest edge, to the same scale.</text>{note.line}
    """
  sheet(
    width * F64(min(offers.size, pair_columns)),
    note.bottom + height * F64(offers.size.ceil_div(pair_columns)),
    header,
    panels,
  )
}

fn wrapped_name(name: Str) -> List<Text> { Style.title.wrap(name, 2.0 * caption_width) }

fn half_panel(lens: Lens, frame: Frame, eye: Eye, layout: Layout) -> Html {
  scale = Scale {
    bounds: frame.bounds(),
    middle: Pixel {
      x: layout.outward(eye, layout.offset),
      y: layout.drop + face_top + face_height / 2.0,
    },
    pixels_per_mm: layout.pixels_per_mm,
    thickest_edge: layout.thickest_edge,
  }

  x = layout.outward(eye, layout.column())
  """
    {front_view(:in_pair, layout.room_for_figures(eye), lens, frame, scale)}
    {side_view(cross_section(lens, frame), scale, Pixel { x, y: layout.drop + section_top })}
    {paragraph(wrapped_caption(lens, frame, eye), Pixel { x, y: layout.caption_top() })}
    """
}
