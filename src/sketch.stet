// Draws a lens in characters, with its edge shaded by thickness and labeled on eight sides.
import ./eye { Eye }
import ./frame { Bounds, Frame, Spot }
import ./lens { Lens }
import ./measures { edge_toward, thickest_edge, thinnest_edge }
import ./wording { has_even_edge, hundredths, where_thickest }

// The most room that the outline takes. A character is about twice as tall as it's wide.
const max_columns = 50.0
const max_rows = 19.0

// Room for the labels.
const side_margin = 10
const top_margin = 1

const shades: [u8; 3] = ['.', 'o', '#']

pub fn sketch(lens: Lens, name: Str, frame: Frame, eye: Eye) -> Text {
  var sheet = Sheet.around(frame.bounds())
  thinnest = thinnest_edge(lens)
  thickest = thickest_edge(lens, frame)
  is_even = has_even_edge(lens, frame)
  levels = lens.edge.map(thickness => {
    if is_even { return 1 }
    shades.size * (thickness - thinnest).units / ((thickest.thickness - thinnest).units + 1)
  })

  // Where spots share a character, the thickest is drawn last.
  for level, shade in shades {
    for index, spot in frame.edge {
      if levels[index] == level { sheet.mark(spot, shade) }
    }
  }

  sheet.mark(Spot { x: 0.0, y: 0.0 }, '+')
  if not is_even { sheet.mark(thickest.spot, 'X') }
  for degrees in 0..360 by 45 {
    place = edge_toward(lens, frame, F64(degrees))
    sheet.label(place.spot, degrees, hundredths(place.thickness))
  }

  thickness = "{hundredths(thickest.thickness)} mm {where_thickest(lens, frame, eye)}"
  key: Text = if is_even {
    "o edge: {thickness}"
  } else {
    ". o # thin to thick   X thickest: {thickness}"
  }

  """
    The {eye.name} lens in {name}, facing the wearer ({eye.rightward} side on the right)
    {sheet.text()}
      + pupil   {key}

    """
}

type Sheet { bounds: Bounds, columns_per_mm: F64, rows: List<List<u8>> }

fn Sheet.around(bounds: Bounds) -> Sheet {
  columns_per_mm = min(max_columns / bounds.width(), 2.0 * max_rows / bounds.height())
  var sheet = Sheet { bounds, columns_per_mm, rows: [] }
  (last_row, last_column) = sheet.cell(Spot { x: bounds.right, y: bounds.bottom })
  sheet.rows =
    List.filled(last_row + 1 + top_margin, List.filled(last_column + 1 + side_margin, u8(' ')))
  sheet
}

fn Sheet.cell(self, spot: Spot) -> (Int, Int) {
  row = ((@bounds.top - spot.y) * @columns_per_mm / 2.0).round().to_int()
  column = ((spot.x - @bounds.left) * @columns_per_mm).round().to_int()
  (
    top_margin + (row else panic("the spot is on the sheet")),
    side_margin + (column else panic("the spot is on the sheet")),
  )
}

fn Sheet.mark(edit self, spot: Spot, character: u8) {
  (row, column) = @cell(spot)
  @rows[row][column] = character
}

// Writes the text in the first clear place outward from the spot, which lies at this angle. If a
// narrow outline leaves no such place, the label is left to the report's table.
fn Sheet.label(edit self, spot: Spot, degrees: Int, text: Str) {
  down = if 0 < degrees < 180 { -1 } else if degrees > 180 { 1 } else { 0 }
  right = if 90 < degrees < 270 { -1 } else if degrees % 180 == 90 { 0 } else { 1 }
  padded = " {text} "
  (spot_row, spot_column) = @cell(spot)
  var row = spot_row, start = spot_column - (1 - right) * (padded.size - 1) / 2
  while 0 <= row < @rows.size and 0 <= start <= @rows[row].size - padded.size {
    if @rows[row][start..start + padded.size].all(character => character == ' ') {
      for offset, character in padded.bytes { @rows[row][start + offset] = character }
      return
    }

    row += down
    start += right
  }
}

fn Sheet.text(self) -> Text {
  @rows.map(row => row.trim_end().utf8_lossy()).filter(line => not line.is_empty()).join("\n")
}
