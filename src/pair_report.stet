// The report on a pair of glasses.
part of report

pub fn pair_report(job: PairJob, comparison: PairComparison) -> Text {
  advice = comparison.advice
  var sections: List<Text> = [pair_heading(job) + advice_lines(advice)]
  if not advice.shown.is_empty() {
    summaries = pair_summaries(job, comparison)
    sections.push(pairs(offers_title(advice), comparison.offers, summaries))
    if summaries.size > 1 { sections.push(verdicts(summaries, advice.visible)) }
  }

  if not comparison.unpaired.is_empty() { sections.push(obstacles(comparison.unpaired)) }
  sections.push(eye_report(job.right, comparison, comparison.right_refused, :right))
  sections.push(eye_report(job.left, comparison, comparison.left_refused, :left))
  sections.join("\n")
}

fn pair_heading(job: PairJob) -> Text {
  "Right eye      {job.right.prescription}\nLeft eye       {job.left.prescription}\n"
}

fn pairs(title: Str, offers: [Pair], summaries: [Summary]) -> Text {
  var rows: List<List<Text>> = [["Material", "Right", "Left", "Thickest", "Weight", "Price"]]
  for at, pair in offers {
    summary = summaries[at]
    rows.push([
      pair.material(),
      pair.right.blank.name,
      pair.left.blank.name,
      hundredths(summary.thickest),
      "{summary.weight} g",
      "{summary.price}",
    ])
  }

  section(title, rows, 3)
}

fn obstacles(unpaired: [Unpaired]) -> Text {
  var rows = List<List<Text>>()
  for Unpaired { material, obstacle } in unpaired {
    why: Text = match obstacle {
      :no_lens => "no blank makes either lens"
      :no_right_lens => "no blank makes the right lens"
      :no_left_lens => "no blank makes the left lens"
      :unlike_curves => "the base curves are too far apart"
    }

    rows.push([material, why])
  }

  section("Materials that can't make this pair", rows, 2)
}

fn eye_report(job: Job, comparison: PairComparison, refused: [Refused], eye: Eye) -> Text {
  var sections: List<Text> = ["{eye.name.upper_ascii()} LENS\n{heading(job)}"]
  if not comparison.offers.is_empty() {
    var shown = List<Named>()
    for at, name in offer_names(comparison.advice) {
      shown.push(Named { name, lens: comparison.offers[at].lens(eye) })
    }

    sections.push(materials("The {eye.name} lens of each pair (mm)", job.frame, shown))
    sections.append(details(job, shown, eye))
  }

  if not refused.is_empty() { sections.push(refusals(refused)) }
  sections.join("\n")
}
