import ./catalog { Blank }
import ./millimeters { Mm }
import ./outline { Point }
import ./samples { box_frame, frame_of, made, plain_blank, round_frame, rx }

fn picture_rows(text: Str) -> List<Text> {
  lines = text.lines()
  lines[1..lines.size - 1].map(line => Text(line))
}

test "the X is on the corner that's thickest" {
  frame = box_frame(Point { x: -3, y: -2 })
  rows = picture_rows(sketch(made(rx("-4"), frame), "Plain", frame, :left))
  expect rows[1].ends_with("#X")
  expect rows.join("").count("X") == 1 and rows.join("").count("+") == 1
}

test "an even edge has no X and no shading" {
  frame = round_frame(25.0)
  text = sketch(made(rx("-4"), frame), "Plain", frame, :right)
  expect not text.contains("X") and not text.contains("#")
  expect text.contains("all around")
}

type Extent = Mm where 0.001 <= it <= 70

test "any proportions can be drawn" (left: Extent, right: Extent, down: Extent, up: Extent) {
  frame = frame_of([
    Point { x: -left, y: 0 },
    Point { x: 0, y: -down },
    Point { x: right, y: 0 },
    Point { x: 0, y: up },
  ])
  lens = made(rx("-2"), frame, Blank { ..plain_blank(), diameter: 140 })
  rows = picture_rows(sketch(lens, "Plain", frame, :right))
  expect rows.size <= 22 and rows.all(row => row.size <= 71)
}
