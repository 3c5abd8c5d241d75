const room = Area { left: 0.0, right: 200.0, top: 0.0, bottom: 100.0 }

fn label_at(x: F64, y: F64) -> Area { Area.around(Pixel { x, y }, 30.0, 14.0) }

fn is_at(area: Area?, x: F64, y: F64) -> Bool {
  area is some(found) and found.middle().distance_to(Pixel { x, y }) < 1e-9
}

test "a label that's clear stays where it is" {
  expect is_at(label_at(50.0, 50.0).moved_clear(room, [label_at(80.0, 50.0)]), 50.0, 50.0)
}

test "a label takes the shortest way off another, and into the room" {
  expect is_at(label_at(50.0, 50.0).moved_clear(room, [label_at(50.0, 58.1)]), 50.0, 44.0)
  expect is_at(label_at(190.9, 50.0).moved_clear(room, []), 184.9, 50.0)
}

test "a full room has no place for a label" {
  expect label_at(50.0, 50.0).moved_clear(room, [room]) is none
}

test "a line breaks off at a label, and goes on beyond it" {
  line = Line { start: Pixel { x: 0.0, y: 50.0 }, end: Pixel { x: 100.0, y: 50.0 } }
  expect line.parts_outside([label_at(50.0, 60.0)]) == [line]

  [first, second] = line.parts_outside([label_at(50.0, 50.0)]) else panic("it has two parts")
  expect first.start == line.start and 34.0 <= first.end.x <= 35.0
  expect second.end == line.end and 65.0 <= second.start.x <= 66.0
}
