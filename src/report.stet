// The text that the command prints.
part pair_report

import unicode
import ./advice { Advice, Candidate, Visible, cheapest_thinner_than }
import ./catalog { one_diopter_radius }
import ./comparison { Comparison }
import ./eye { Eye }
import ./frame { Frame }
import ./glasses { Pair, PairComparison, PairJob, Unpaired }
import ./lens { Job, Lens }
import ./measures { edge_toward, thickest_edge, thinnest_edge }
import ./prescription { across }
import ./sketch { sketch }
import ./trial { Refused }
import ./wording {
  Source, Summary, baseline, exactly, hundredths, lens_summaries, offer_names, pair_summaries,
  shares_material, thickness_change, verdict, weight, weight_change, where_thickest,
}

pub fn report(job: Job, comparison: Comparison, eye: Eye) -> Text {
  advice = comparison.advice
  var sections: List<Text> = [heading(job, outline_line(eye)) + advice_lines(advice)]
  if not advice.shown.is_empty() {
    var shown = List<Named>()
    for at, name in offer_names(advice) { shown.push(Named { name, lens: comparison.offers[at] }) }

    sections.push(materials(offers_title(advice), job.frame, shown))
    if shown.size > 1 {
      sections.push(verdicts(lens_summaries(job, comparison), advice.visible))
    }

    sections.append(details(job, shown, eye))
  }

  if not comparison.refused.is_empty() { sections.push(refusals(comparison.refused)) }
  sections.join("\n")
}

// A lens that's shown, and what the tables call it.
data Named { name: Text, lens: read Lens }

// The sketch is of the first lens.
fn details(job: Job, shown: [Named], eye: Eye) -> List<Text> {
  [
    sketch(shown[0].lens, shown[0].name, job.frame, eye),
    thickest_edges(job.frame, shown, eye),
    edges(job.frame, shown, eye),
    curves(job, shown),
  ]
}

// A pair mirrors a right lens's outline, so a left lens alone might be expected to as well.
table outline_line(eye: Eye) -> Str {
  :right => ""
  :left  => "Outline        taken as the left lens's own, not mirrored\n"
}

fn heading(job: Job, about_outline: Str = "") -> Text {
  diameter = exactly(job.frame.least_diameter())
  var text = "Prescription   {job.prescription}\n{about_outline}"
  text += "Blank needed   {diameter} mm across, with the pupil at {job.frame.pupil}\n"
  if job.mount_edge is some(needed) {
    text += "Mount needs    an edge of at least {hundredths(needed)} mm\n"
  }

  text
}

fn advice_lines<S: Source>(advice: Advice<S>) -> Text {
  var text = ""
  if advice.shown.first() is some(thinnest) {
    text += "Thinnest {S.noun}  {describe(thinnest)} at its thickest\n"
  }

  if advice.best_value() is some(best) {
    text += "Best value     {describe(best)} for {best.price}, {why_best(best, advice)}\n"
  }

  if advice.costs_less() is some(cheaper) {
    reason = "the cheapest that looks as thin as the best value"
    text += "Costs less     {describe(cheaper)} for {cheaper.price}, {reason}\n"
  }

  text
}

// Words such as "CR-39, from blank CR-2: 6.42 mm".
fn describe<S: Source>(choice: Candidate<S>) -> Text {
  names = choice.source.blank_names()
  noun = if names.size == 1 { "blank" } else { "blanks" }
  "{choice.material}, from {noun} {names.join(" and ")}: {hundredths(choice.thickest)} mm"
}

fn why_best<S: Source>(best: Candidate<S>, advice: Advice<S>) -> Text {
  match cheapest_thinner_than(best, advice.candidates, advice.visible) {
    some(thinner) => "the cheapest; a visibly thinner {S.noun} costs {thinner.price}"
    none => "the cheapest that looks as thin"
  }
}

fn offers_title<S: Source>(advice: Advice<S>) -> Text {
  repeats_material = advice.shown.any(offer => shares_material(offer, advice))
  extras = if repeats_material { ", with the cheapest and the best value" } else { "" }
  "The thinnest {S.noun} in each material{extras} (mm)"
}

// A table under a title. Its first columns hold words, and the rest hold numbers.
fn section(title: Str, rows: [List<Text>], word_columns: Int) -> Text {
  alignments = List.filled_by(rows[0].size, column => {
    if column < word_columns { unicode.Align.left } else { unicode.Align.right }
  })

  lines = unicode.format_table(rows, alignments).lines().map(line => "  {line}\n")
  "{title}\n{lines.join("")}"
}

fn materials(title: Str, frame: Frame, shown: [Named]) -> Text {
  var rows: List<List<Text>> = [
    ["Material", "Blank", "Center", "Thinnest edge", "Thickest edge", "Weight", "Price"],
  ]
  for Named { lens, .. } in shown {
    rows.push([
      lens.blank.material,
      lens.blank.name,
      hundredths(lens.surfaces.center),
      hundredths(thinnest_edge(lens)),
      hundredths(thickest_edge(lens, frame).thickness),
      "{weight(lens, frame)} g",
      "{lens.blank.price}",
    ])
  }

  section(title, rows, 2)
}

fn verdicts(offers: [Summary], visible: Visible) -> Text {
  cheapest = baseline(offers)
  var rows = List<List<Text>>()
  for offer in offers {
    if offer.is_cheapest { continue }
    rows.push([
      offer.name,
      verdict(offer, cheapest, visible),
      thickness_change(offer, cheapest),
      weight_change(offer, cheapest),
      "+{offer.price - cheapest.price}",
    ])
  }

  title = "Against {cheapest.name}, the cheapest of these"
  section("{title} ({exactly(visible)} mm at the thickest point counts as visible)", rows, 2)
}

fn edges(frame: Frame, shown: [Named], eye: Eye) -> Text {
  var header: List<Text> = ["Angle", "Toward"]
  header.append(shown.map(named => named.name))
  var rows: List<List<Text>> = [header]
  for degrees in 0..360 by 15 {
    var row: List<Text> = [
      "{degrees}°".pad_start(5),
      if degrees % 45 == 0 { eye.direction(degrees) } else { "" },
    ]
    for Named { lens, .. } in shown {
      row.push(hundredths(edge_toward(lens, frame, F64(degrees)).thickness))
    }

    rows.push(row)
  }

  section("Edge thickness all the way around the {eye.name} lens (mm)", rows, 2)
}

fn thickest_edges(frame: Frame, shown: [Named], eye: Eye) -> Text {
  var rows = List<List<Text>>()
  for Named { name, lens } in shown {
    thickness = hundredths(thickest_edge(lens, frame).thickness)
    rows.push([name, "{thickness} mm {where_thickest(lens, frame, eye)}"])
  }

  section("Where the thickest edge falls", rows, 2)
}

fn curves(job: Job, shown: [Named]) -> Text {
  axis = job.prescription.axis
  var rows: List<List<Text>> = [
    ["Material", "Front", "Back at {axis}°", "Radius", "Back at {across(axis)}°", "Radius"],
  ]
  for Named { name, lens } in shown {
    front: List<Text> = [name, "{lens.blank.base_curve}"]
    rows.push(
      front + back_curve(lens.surfaces.back_along_axis) + back_curve(lens.surfaces.back_across_axis)
    )
  }

  section("Curves (diopters at index 1.530, and radii in mm)", rows, 1)
}

fn back_curve(curvature: F64) -> List<Text> {
  diopters = (curvature * F64(one_diopter_radius)).to_fixed(2)
  if diopters == "0.00" {
    [diopters, "flat"]
  } else {
    ["-{diopters}", (1.0 / curvature).to_fixed(2)]
  }
}

fn refusals(refused: [Refused]) -> Text {
  var rows = List<List<Text>>()
  for Refused { blank, reason } in refused {
    why: Text = match reason {
      :too_small => "too small to cover the outline: {exactly(blank.diameter)} mm across"
      :convex_back => "too flat: its back would be convex"
      :too_steep => "its back would be too steep to reach the edge"
    }

    rows.push([blank.material, blank.name, why])
  }

  section("Blanks that can't make this lens", rows, 3)
}
