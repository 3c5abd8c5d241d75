// The text that the command prints.
import unicode
import ./advice { Visible, cheapest_thinner_than }
import ./catalog { one_diopter_radius }
import ./comparison { Comparison }
import ./eye { Eye }
import ./frame { Frame }
import ./lens { Job, Lens }
import ./measures { edge_toward, thickest_edge, thinnest_edge }
import ./prescription { across }
import ./sketch { sketch }
import ./trial { Refused }
import ./wording {
  exactly, hundredths, lens_name, shares_material, thickness_change, verdict, weight, weight_change,
  where_thickest,
}

pub fn report(job: Job, comparison: Comparison, eye: Eye) -> Text {
  var sections: List<Text> = [heading(job, comparison)]
  if comparison.cheapest() is some(cheapest) {
    sections.push(materials(job.frame, comparison.offers))
    if comparison.offers.size > 1 {
      sections.push(verdicts(job.frame, comparison.offers, cheapest, comparison.visible))
    }

    thinnest = comparison.offers[0]
    sections.push(sketch(thinnest, lens_name(thinnest, comparison.offers), job.frame, eye))
    sections.push(thickest_edges(job.frame, comparison.offers, eye))
    sections.push(edges(job.frame, comparison.offers, eye))
    sections.push(curves(job, comparison.offers))
  }

  if not comparison.refused.is_empty() { sections.push(refusals(comparison.refused)) }
  sections.join("\n")
}

fn heading(job: Job, comparison: Comparison) -> Text {
  diameter = exactly(job.frame.least_diameter())
  var text = "Prescription   {job.prescription}\n"
  text += "Blank needed   {diameter} mm across, with the pupil at {job.frame.pupil}\n"
  if comparison.offers.first() is some(lens) {
    text += "Thinnest lens  {lens.blank.material}, from blank {lens.blank.name}: "
    text += "{hundredths(lens.thickest())} mm at its thickest\n"
  }

  if comparison.best_value() is some(best) {
    text += "Best value     {best.material}, from blank {best.source.name}: "
    text += "{hundredths(best.thickest)} mm for {best.price}, "
    text += match cheapest_thinner_than(best, comparison.candidates, comparison.visible) {
      some(thinner) => "the cheapest; a visibly thinner lens costs {thinner.price}\n"
      none => "the cheapest that looks as thin\n"
    }
  }

  text
}

// A table under a title. Its first columns hold words, and the rest hold numbers.
fn section(title: Str, rows: [List<Text>], word_columns: Int) -> Text {
  alignments = List.filled_by(rows[0].size, column => {
    if column < word_columns { unicode.Align.left } else { unicode.Align.right }
  })

  lines = unicode.format_table(rows, alignments).lines().map(line => "  {line}\n")
  "{title}\n{lines.join("")}"
}

fn materials(frame: Frame, offers: [Lens]) -> Text {
  var rows: List<List<Text>> = [
    ["Material", "Blank", "Center", "Thinnest edge", "Thickest edge", "Weight", "Price"],
  ]
  for lens in offers {
    rows.push([
      lens.blank.material,
      lens.blank.name,
      hundredths(lens.surfaces.center),
      hundredths(thinnest_edge(lens)),
      hundredths(thickest_edge(lens, frame).thickness),
      "{weight(lens, frame)} g",
      "{lens.blank.price}",
    ])
  }

  has_extras = offers.any(lens => shares_material(lens, offers))
  extras = if has_extras { ", with the cheapest and the best value" } else { "" }
  section("The thinnest lens in each material{extras} (mm)", rows, 2)
}

fn verdicts(frame: Frame, offers: [Lens], cheapest: Lens, visible: Visible) -> Text {
  var rows = List<List<Text>>()
  for lens in offers {
    if lens.blank == cheapest.blank { continue }
    rows.push([
      lens_name(lens, offers),
      verdict(lens, cheapest, visible),
      thickness_change(lens, cheapest),
      weight_change(lens, cheapest, frame),
      "+{lens.blank.price - cheapest.blank.price}",
    ])
  }

  title = "Against {lens_name(cheapest, offers)}, the cheapest of these"
  section("{title} ({exactly(visible)} mm at the thickest point counts as visible)", rows, 2)
}

fn edges(frame: Frame, offers: [Lens], eye: Eye) -> Text {
  var header: List<Text> = ["Angle", "Toward"]
  header.append(offers.map(lens => lens_name(lens, offers)))
  var rows: List<List<Text>> = [header]
  for degrees in 0..360 by 15 {
    var row: List<Text> = [
      "{degrees}°".pad_start(5),
      if degrees % 45 == 0 { eye.direction(degrees) } else { "" },
    ]
    for lens in offers {
      row.push(hundredths(edge_toward(lens, frame, F64(degrees)).thickness))
    }

    rows.push(row)
  }

  section("Edge thickness all the way around the {eye.name} lens (mm)", rows, 2)
}

fn thickest_edges(frame: Frame, offers: [Lens], eye: Eye) -> Text {
  var rows = List<List<Text>>()
  for lens in offers {
    thickness = hundredths(thickest_edge(lens, frame).thickness)
    rows.push([lens_name(lens, offers), "{thickness} mm {where_thickest(lens, frame, eye)}"])
  }

  section("Where the thickest edge falls", rows, 2)
}

fn curves(job: Job, offers: [Lens]) -> Text {
  axis = job.prescription.axis
  var rows: List<List<Text>> = [
    ["Material", "Front", "Back at {axis}°", "Radius", "Back at {across(axis)}°", "Radius"],
  ]
  for lens in offers {
    front: List<Text> = [lens_name(lens, offers), "{lens.blank.base_curve}"]
    rows.push(
      front + back_curve(lens.surfaces.back_along_axis) + back_curve(lens.surfaces.back_across_axis)
    )
  }

  section("Curves (diopters at index 1.530, and radii in mm)", rows, 1)
}

fn back_curve(curvature: F64) -> List<Text> {
  diopters = (curvature * F64(one_diopter_radius)).to_fixed(2)
  if diopters == "0.00" {
    [diopters, "flat"]
  } else {
    ["-{diopters}", (1.0 / curvature).to_fixed(2)]
  }
}

fn refusals(refused: [Refused]) -> Text {
  var rows = List<List<Text>>()
  for Refused { blank, reason } in refused {
    why: Text = match reason {
      :too_small => "too small to cover the outline: {exactly(blank.diameter)} mm across"
      :convex_back => "too flat: its back would be convex"
      :too_steep => "its back would be too steep to reach the edge"
    }

    rows.push([blank.material, blank.name, why])
  }

  section("Blanks that can't make this lens", rows, 3)
}
