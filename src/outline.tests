const notched = "x,y\n0,0\n40,0\n40,30\n20,10\n0,30\n"

test "an outline may be closed, spaced out or have a repeated point" {
  expect Outline.read("x, y\r\n0, 0\r\n9.5, 0\r\n9.5, 0\r\n0, -7.125\r\n0, 0\r\n").points
    == [Point { x: 0, y: 0 }, Point { x: 9.5, y: 0 }, Point { x: 0, y: -7.125 }]
}

test "an outline needs an area" {
  points = each("", "1,1\n", "1,1\n1,1\n1,1\n", "0,0\n5,5\n0,0\n", "0,0\n5,5\n2,2\n9,9\n")
  expect Outline.read("x,y\n{points}") fails OutlineError.no_area
}

test "an outline may not cross, touch or double back on itself" {
  points = each(
    "0,0\n9,9\n9,0\n0,9\n",
    "0,0\n9,0\n9,9\n5,0\n0,9\n",
    "0,0\n9,0\n5,0\n5,9\n",
    "0,0\n9,0\n0,9\n0,0\n9,0\n0,9\n",
  )
  expect Outline.read("x,y\n{points}") fails OutlineError.crosses_itself(_, _)
}

test "a coordinate has to be a number in range" {
  cell = each("wide", "1000.001", "0.0001", "")
  expect Outline.read("x,y\n0,0\n{cell},0\n0,9\n") fails csv.RecordError { line: 3, .. }
}

test "a point in a notch or on the edge isn't inside" {
  outline = Outline.read(notched)
  expect outline.surrounds(Point { x: 20, y: 9.999 })
  expect outline.surrounds(Point { x: 5, y: 10 })
  expect not outline.surrounds(Point { x: 20, y: 10 })
  expect not outline.surrounds(Point { x: 20, y: 20 })
  expect not outline.surrounds(Point { x: 10, y: 0 })
  expect not outline.surrounds(Point { x: -5, y: 30 })
  expect not outline.surrounds(Point { x: -5, y: 0 })
}

type GridLine = Int where 0 <= it <= 4

test "the sweep finds a crossing whenever trying every pair does" (
  corners: [(GridLine, GridLine); 6],
) {
  outline = Outline { points: corners.map(((x, y)) => Point { x: Mm(x), y: Mm(y) }) }
  var is_crossed = false
  for i in 0..6 {
    for j in i + 2..min(i + 5, 6) {
      if outline.side(i).meets(outline.side(j)) { is_crossed = true }
    }
  }

  expect (outline.crossing() is not none) == is_crossed
}
