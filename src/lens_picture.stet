// The picture of each offered lens, which has a panel to itself.
part of picture

const lens_panel_width = 400.0
const max_lens_columns = 3
const min_lens_columns = 2  // The header is wider than one panel.

// Returns none if there's no lens to draw.
pub fn picture(job: Job, comparison: Comparison, eye: Eye) -> Text? {
  if comparison.offers.is_empty() { return none }

  titles = titles_of(lens_summaries(job, comparison), comparison.advice.visible, caption_width)
  subjects = comparison.offers.map(lens => Subject.of(lens, job.frame, eye))
  bounds = job.frame.bounds()
  layout = Layout.of(titles, subjects, bounds)
  header = Header.of(
    ["The {eye.name} eye: {job.prescription}"],
    "the {eye.rightward} side on the right",
    job.mount_edge,
  )
  grid = Grid {
    count: titles.size,
    columns: titles.size.clamp(min_lens_columns, max_lens_columns),
    panel_width: lens_panel_width,
    panel_height: layout.panel_height(),
  }

  sheet(header, grid, at => lens_panel(titles[at], subjects[at], bounds, layout))
}

fn lens_panel(title: Title, subject: Subject, bounds: Bounds, layout: Layout) -> Html {
  middle = lens_panel_width / 2.0
  room = layout.room_for_figures(lens_panel_width - 2.0 * panel_margin, middle)
  """
    {layout.title(title, middle)}
    {front_view(:alone, room, subject.lens, subject.frame, layout.scale(bounds, middle))}
    {layout.captioned_section(subject, middle)}
    """
}
