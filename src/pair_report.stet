// The report on a pair of glasses.
part of report

pub fn pair_report(job: PairJob, comparison: PairComparison) -> Text {
  offers = comparison.offers[..]
  var sections: List<Text> = [pair_heading(job, comparison)]
  if comparison.cheapest() is some(cheapest) {
    sections.push(pairs(job, offers))
    if offers.size > 1 {
      others = offers.filter_map(pair => {
        if pair.blanks() == cheapest.blanks() { none } else { pair_summary(pair, offers, job) }
      })

      sections.push(verdicts(others, pair_summary(cheapest, offers, job), comparison.visible))
    }
  }

  if not comparison.unpaired.is_empty() { sections.push(obstacles(comparison.unpaired)) }
  sections.push(eye_report(job.right, offers, comparison.right.refused, :right))
  sections.push(eye_report(job.left, offers, comparison.left.refused, :left))
  sections.join("\n")
}

fn pair_heading(job: PairJob, comparison: PairComparison) -> Text {
  var text = "Right eye      {job.right.prescription}\n"
  text += "Left eye       {job.left.prescription}\n"
  if comparison.offers.first() is some(pair) {
    text += "Thinnest pair  {origin(pair.blanks())}: "
    text += "{hundredths(pair.thickest())} mm at its thickest\n"
  }

  if comparison.best_value() is some(best) {
    text += "Best value     {origin(best.source)}: "
    text += why_best("pair", best, comparison.candidates, comparison.visible)
  }

  if comparison.costs_less() is some(cheaper) {
    text += "Costs less     {origin(cheaper.source)}: {why_cheaper(cheaper)}"
  }

  text
}

fn origin(blanks: Blanks) -> Text {
  "{blanks.right.material}, from blanks {blanks.right.name} and {blanks.left.name}"
}

fn pairs(job: PairJob, offers: [Pair]) -> Text {
  var rows: List<List<Text>> = [["Material", "Right", "Left", "Thickest", "Weight", "Price"]]
  for pair in offers {
    summary = pair_summary(pair, offers, job)
    rows.push([
      pair.material(),
      pair.right.blank.name,
      pair.left.blank.name,
      hundredths(summary.thickest),
      "{summary.weight} g",
      "{summary.price}",
    ])
  }

  section(offers_title("pair", offers.any(pair => pair_shares_material(pair, offers))), rows, 3)
}

fn obstacles(unpaired: [Unpaired]) -> Text {
  var rows = List<List<Text>>()
  for Unpaired { material, obstacle } in unpaired {
    why: Text = match obstacle {
      :no_lens => "no blank makes either lens"
      :no_right_lens => "no blank makes the right lens"
      :no_left_lens => "no blank makes the left lens"
      :unlike_curves => "the base curves are too far apart"
    }

    rows.push([material, why])
  }

  section("Materials that can't make this pair", rows, 2)
}

fn eye_report(job: Job, offers: [Pair], refused: [Refused], eye: Eye) -> Text {
  var sections: List<Text> = ["{eye.name.upper_ascii()} LENS\n{heading(job)}"]
  if not offers.is_empty() {
    var shown = List<Named>()
    for pair in offers {
      shown.push(Named { name: pair_name(pair, offers), lens: pair.lens(eye) })
    }

    sections.push(materials("The {eye.name} lens of each pair (mm)", job.frame, shown))
    sections.append(details(job, shown, eye))
  }

  if not refused.is_empty() { sections.push(refusals(refused)) }
  sections.join("\n")
}
