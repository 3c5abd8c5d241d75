import ./catalog { Blank }
import ./comparison { compare }
import ./outline { Point }
import ./prescription { Prescription }
import ./samples { box_frame, frame_of, made, plain_blank, point_at, rx }

fn drawn(job: Job, blank: Blank) -> Text? { picture(job, compare(job, [blank]), :right, 0.5) }

test "the ring is on the thickest corner, with y upward" {
  // The outline is 264 by 198 pixels, centered on (200, 220). Its upper right corner is farthest.
  job = Job { prescription: rx("-4"), frame: box_frame(Point { x: -3, y: -2 }) }
  svg = drawn(job, plain_blank()) else ""
  expect svg.replace("'", "\"").contains(`<circle cx="332.0" cy="121.0"`)
}

test "a material's name can't add markup" {
  job = Job { prescription: rx("-4"), frame: box_frame() }
  svg = drawn(job, Blank { ..plain_blank(), material: "<b>A&B" }) else ""
  expect svg.contains("&lt;b&gt;A&amp;B") and not svg.contains("<b>")
}

test "the cross section is as thick as the lens, at its middle and its ends" {
  frame = box_frame()
  section = cross_section(made(rx("-5"), frame), frame)
  expect section[0].x.is_near(-30.0, 1e-6) and section[60].x.is_near(30.0, 1e-6)
  expect (section[91].y - section[30].y).is_near(2.0, 1e-6)
  expect (section[121].y - section[0].y).is_near(7.436, 0.001)
}

test "any lens that can be made can be drawn" (prescription: Prescription, blank: Blank) {
  reach = F64(blank.diameter) / 2.0 - 0.001
  frame = frame_of([point_at(reach, 0.0), point_at(reach / 2.0, 2.0), point_at(1.0, 4.0)])
  svg = drawn(Job { prescription, frame }, blank) else return
  expect svg.ends_with("</svg>\n")
  expect svg.count("NaN") == blank.name.count("NaN") + blank.material.count("NaN")
}
