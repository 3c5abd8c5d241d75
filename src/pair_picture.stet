// The picture of each offered pair. The middle of a panel is the middle of the bridge, and each
// lens keeps its text to its own side of that.
part of picture

const max_pair_columns = 2
const temporal_margin = 75.0  // beyond a lens, for its figures
const caption_margin = 6.0    // between a caption and the middle of the bridge

// Where things go across a pair's panel. `offset` is from the middle of the bridge to the middle of
// a lens.
type Spread { offset: F64 }

// How far out a cross section and its caption are. They're under their lens, if that leaves room.
fn Spread.column(self) -> F64 { max(@offset, caption_width / 2.0 + caption_margin) }

fn Spread.middle(self) -> F64 { @column() + face_width / 2.0 + temporal_margin }

// Facing the wearer, the right lens is on the left.
fn Spread.outward(self, eye: Eye, distance: F64) -> F64 {
  if eye is :right { @middle() - distance } else { @middle() + distance }
}

// Returns none if there's no pair to draw.
pub fn pair_picture(job: PairJob, comparison: PairComparison) -> Text? {
  if comparison.offers.is_empty() { return none }

  titles =
    titles_of(pair_summaries(job, comparison), comparison.advice.visible, 2.0 * caption_width)
  rights = comparison.offers.map(pair => Subject.of(pair.right, job.right.frame, :right))
  lefts = comparison.offers.map(pair => Subject.of(pair.left, job.left.frame, :left))
  bounds = job.right.frame.bounds()
  layout = Layout.of(titles, rights + lefts, bounds)
  spread = Spread { offset: (F64(job.bridge) + bounds.width()) / 2.0 * layout.pixels_per_mm }
  header = Header.of(
    ["Right eye: {job.right.prescription}", "Left eye: {job.left.prescription}"],
    "the right lens on the left",
    job.right.mount_edge,  // Both eyes have the same mount.
  )
  grid = Grid {
    count: titles.size,
    columns: min(titles.size, max_pair_columns),
    panel_width: 2.0 * spread.middle(),
    panel_height: layout.panel_height(),
  }

  sheet(header, grid, at => """
    {layout.title(titles[at], spread.middle())}
    {half_panel(rights[at], :right, layout, spread)}
    {half_panel(lefts[at], :left, layout, spread)}
    """)
}

fn half_panel(subject: Subject, eye: Eye, layout: Layout, spread: Spread) -> Html {
  // The figures stop short of the middle of the bridge, which the other lens's ring may cross.
  half = spread.middle()
  room = layout.room_for_figures(half - 2.0 * ring_reach, spread.outward(eye, half / 2.0))
  scale = layout.scale(subject.frame.bounds(), spread.outward(eye, spread.offset))
  """
    {front_view(:in_pair, room, subject.lens, subject.frame, scale)}
    {layout.captioned_section(subject, spread.outward(eye, spread.column()))}
    """
}
